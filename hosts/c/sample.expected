vehicle 2027-01-07 08:01:00.000 A>B 50.0 km/h car, spacings 2.69 m
bounce 2027-01-07 08:01:00.009 A
vehicle 2027-01-07 08:03:00.000 A>B 45.0 km/h towing, spacings 2.80 3.60 m
vehicle 2027-01-07 08:03:00.230 B>A 60.0 km/h car, spacings 2.60 m
vehicle 2027-01-07 08:05:00.000 A>B 50.0 km/h car, spacings 2.69 m
vehicle 2027-01-07 08:05:00.800 A>B 50.0 km/h car, spacings 2.50 m
vehicle 2027-01-07 08:10:00.000 B>A 40.0 km/h semi, spacings 3.80 1.30 9.00 1.30 m
quarter 2027-01-07 08:00:00.000 reliable
  A>B 4 at 48.8 km/h, car 3, towing 1
  B>A 2 at 50.0 km/h, car 1, semi 1
vehicle 2027-01-07 08:16:00.000 A>B 55.4 km/h van, spacings 3.63 m
unexplained 2027-01-07 08:18:20.000 A
unexplained 2027-01-07 08:18:20.194 A
unexplained 2027-01-07 08:20:00.000 A
unexplained 2027-01-07 08:20:00.194 A
unexplained 2027-01-07 08:21:40.000 A
unexplained 2027-01-07 08:21:40.194 A
unexplained 2027-01-07 08:23:20.000 A
unexplained 2027-01-07 08:23:20.194 A
outage 2027-01-07 08:16:00.301 to 2027-01-07 08:25:00.000 B
vehicle 2027-01-07 08:25:00.000 B>A 48.0 km/h car, spacings 2.60 m
quarter 2027-01-07 08:15:00.000 UNRELIABLE (a hose failed)
  A>B 1 at 55.4 km/h, van 1
  B>A 1 at 48.0 km/h, car 1
vehicle 2027-01-07 08:33:20.000 A>B 52.2 km/h truck, spacings 5.52 m
quarter 2027-01-07 08:30:00.000 reliable
  A>B 1 at 52.2 km/h, truck 1
  B>A 0
day 2027-01-07 08:00:00.000 to 2027-01-07 08:45:00.000 local time, INCOMPLETE (2 of 96 quarters are reliable, and only those are counted)
  A>B 5, car 3, towing 1, truck 1
  A>B 85th percentile 52 km/h
  B>A 2, car 1, semi 1
  B>A 85th percentile 60 km/h
  morning peak none
  afternoon peak none
average weekday in local time, INCOMPLETE (no totals, since some times have no mean)
  morning peak none
  afternoon peak none
  no mean from 00:00 to 08:00
  08:00 A>B 4.00, B>A 2.00, from 1 quarter
  no mean from 08:15 to 08:30
  08:30 A>B 1.00, B>A 0.00, from 1 quarter
  no mean from 08:45 to 24:00
average weekend day in local time, INCOMPLETE (no totals, since some times have no mean)
  morning peak none
  afternoon peak none
  no mean from 00:00 to 24:00
summary of the reliable quarters
  average daily traffic none (it needs the totals of both averages)
  A>B 85th percentile 52 km/h
  B>A 85th percentile 60 km/h
