#!/bin/sh
# Builds the library for C, and runs the C callers' tests. It runs in the package's folder.
set -eu

stet build --lib c roadtube.stet -o dist/c
compile() {
  cc -O2 -Wall -Wextra -Werror -iquote dist/c "$1" dist/c/libroadtube.a -pthread -lm -o "dist/$(basename "$1" .c)"
}

compile hosts/c/load.c
dist/load

# README.md's example prints just what's shown below it.
first_block() { awk -v fence='```'"$1" '$0 == fence { inside = 1; next } inside && /^```/ { exit } inside' README.md; }
first_block c > dist/example.c
compile dist/example.c
dist/example > dist/sample.out
first_block text | diff - dist/sample.out

compile hosts/c/survey.c
dist/survey 1000 < hosts/c/sample.log > dist/sample.out
diff hosts/c/sample.expected dist/sample.out

printf '0 A\n1000000 A\n' | dist/survey 1000 > dist/sample.out
grep -qxF 'quarter 1970-01-01 00:00:00.000 UNRELIABLE (many pulses doubtful)' dist/sample.out

# An empty log is no survey, and a log's lines may end in CRLF.
dist/survey 1000 < /dev/null > dist/sample.out 2>&1
test ! -s dist/sample.out
awk '{ printf "%s\r\n", $0 }' hosts/c/sample.log | dist/survey 1000 > dist/sample.out
diff hosts/c/sample.expected dist/sample.out

# Bad lines are reported, and leave the results as they were.
status=0
sed '3a\
nonsense\
5 A\
-5 B\
99999999999999999 A' hosts/c/sample.log | dist/survey 1000 > dist/sample.out 2> dist/sample.err || status=$?
test $status = 1
diff hosts/c/sample.expected dist/sample.out
diff - dist/sample.err <<END
line 4: expected a time, and then A, B or -
line 5: the time is in the past
line 6: the time is out of range
line 7: the time is too far ahead
END

# A blank line is a bad one, but a last line needs no newline.
status=0
printf '0 -\n\n1000000 A\n1072000 B\n1194400 A\n1266400 B' |
  dist/survey 1000 > dist/sample.out 2> dist/sample.err || status=$?
test $status = 1
echo 'line 2: expected a time, and then A, B or -' | diff - dist/sample.err
sed '/^day/,$d' dist/sample.out > dist/pulses.out
diff - dist/pulses.out <<END
vehicle 1970-01-01 00:00:01.000 A>B 50.0 km/h car, spacings 2.70 m
quarter 1970-01-01 00:00:00.000 partial
  A>B 1 at 50.0 km/h, car 1
  B>A 0
END

# A line with a zero byte is bad too, as in a log that was carried on after a power cut.
for rest in '1266400 B' ''; do
  status=0
  printf '0 -\n1000000 A\n1072000 B\n1194400 A\000%s\n900000000 -\n' "$rest" |
    dist/survey 1000 > dist/sample.out 2> dist/sample.err || status=$?
  test $status = 1
  echo 'line 4: it has a zero byte' | diff - dist/sample.err
  grep -E '^(vehicle|bounce|unexplained)' dist/sample.out > dist/pulses.out
  diff - dist/pulses.out <<END
unexplained 1970-01-01 00:00:01.000 A
unexplained 1970-01-01 00:00:01.072 B
END
done

# Wherever the zero byte is, the results are those of the log without that line. That includes a
# first line, which would begin the survey, and a last one with no newline.
skips_line() {
  status=0
  dist/survey 1000 < dist/zero.log > dist/sample.out 2> dist/sample.err || status=$?
  test $status = 1
  echo "line $1: it has a zero byte" | diff - dist/sample.err
  diff hosts/c/sample.expected dist/sample.out
}

line_count=$(($(wc -l < hosts/c/sample.log)))
for before in 0 3 $line_count; do
  line="$(sed -n "$((before > 0 ? before : 1))s/ .*//p" hosts/c/sample.log) A "
  for at in $(seq 0 ${#line}); do
    {
      awk "NR <= $before" hosts/c/sample.log
      printf "%.${at}s\000%s" "$line" "$(echo "$line" | cut -c $((at + 1))-)"
      test $before = $line_count || echo
      awk "NR > $before" hosts/c/sample.log
    } > dist/zero.log
    skips_line $((before + 1))
  done
done

for arguments in '50' '1000 10' '1000 -735' '1000 855' '1000 60x' '1000 x' \
  '1000 0 -1' '1000 0 14' '1000 0 10081' '1000 0 x' '1000 10 120' '1000 0 0 0'; do
  status=0
  dist/survey $arguments < /dev/null 2> /dev/null || status=$?
  test $status = 2
done

has_line() { grep -qxF "$1" dist/sample.out || { echo "missing: $1"; exit 1; }; }

# Days are in local time, even before 1970, and quarters stay on the logger's clock.
printf '0 -\n86400000000 -\n' | dist/survey 1000 -300 > dist/sample.out
has_line 'quarter 1970-01-01 00:00:00.000 reliable'
has_line 'day 1969-12-31 19:00:00.000 to 1970-01-01 00:00:00.000 local time, INCOMPLETE (20 of 96 quarters are reliable, and only those are counted)'
has_line '  A>B 0.00'

# A silence of two hours and five minutes is long just when the limit is under that.
for limit in 15 124; do
  printf '0 -\n7500000000 -\n' | dist/survey 1000 0 $limit > dist/sample.out
  test "$(grep -cF 'UNRELIABLE (both hoses silent)' dist/sample.out)" = 9
done
printf '0 -\n7500000000 -\n' | dist/survey 1000 60 > dist/plain.out
for limit in 0 125 10080; do
  printf '0 -\n7500000000 -\n' | dist/survey 1000 60 $limit | diff dist/plain.out -
done

# Monday to Sunday, with one car a quarter on weekdays, two on Saturday and four on Sunday.
awk 'BEGIN {
  monday = 1799020800
  print monday "000000 -"
  for (quarter = 0; quarter < 7 * 96; quarter++) {
    for (car = 1; car <= (quarter < 5 * 96 ? 1 : quarter < 6 * 96 ? 2 : 4); car++) {
      at = monday + 900 * quarter + 60 * car
      print at "000000 A\n" at "072000 B\n" at "194400 A\n" at "266400 B"
    }
  }
  print monday + 7 * 86400 "000000 -"
}' | dist/survey 1000 0 > dist/sample.out
has_line 'day 2027-01-10 00:00:00.000 to 2027-01-11 00:00:00.000 local time, complete'
has_line '  afternoon peak 12:00 with 16'
has_line '  A>B 288.00, car 288.00'
has_line '  afternoon peak 12:00 with 12.00'
has_line '  23:45 A>B 3.00, B>A 0.00, from 2 quarters'
has_line '  average daily traffic A>B 150.86, B>A 0.00'
