1799308800000000 -
1799308860000000 A
1799308860009000 A
1799308860072000 B
1799308860194000 A
1799308860266000 B
1799308980000000 A
1799308980080000 B
1799308980224000 A
1799308980230000 B
1799308980290000 A
1799308980304000 B
1799308980386000 B
1799308980446000 A
1799308980512000 A
1799308980592000 B
1799309100000000 A
1799309100072000 B
1799309100194000 A
1799309100266000 B
1799309100800000 A
1799309100872000 B
1799309100980000 A
1799309101052000 B
1799309400000000 B
1799309400090000 A
1799309400342000 B
1799309400432000 A
1799309400459000 B
1799309400549000 A
1799309401269000 B
1799309401359000 A
1799309401386000 B
1799309401476000 A
1799309760000000 A
1799309760065000 B
1799309760236000 A
1799309760301000 B
1799309900000000 A
1799309900194000 A
1799310000000000 A
1799310000194000 A
1799310100000000 A
1799310100194000 A
1799310200000000 A
1799310200194000 A
1799310300000000 B
1799310300075000 A
1799310300195000 B
1799310300270000 A
1799310800000000 A
1799310800069000 B
1799310800381000 A
1799310800450000 B
1799311500000000 -
