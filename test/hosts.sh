#!/bin/sh
# Builds the library for C, and runs the C callers' tests. It runs in the package's folder.
set -eu

stet build --lib c roadtube.stet -o dist/c
compile() {
  cc -O2 -Wall -Wextra -Werror -iquote dist/c "hosts/c/$1.c" dist/c/libroadtube.a -pthread -lm -o "dist/$1"
}

compile load
dist/load

compile survey
dist/survey 1000 < hosts/c/sample.log > dist/sample.out
diff hosts/c/sample.expected dist/sample.out

printf '0 A\n1000000 A\n' | dist/survey 1000 > dist/sample.out
grep -qxF 'quarter 1970-01-01 00:00:00.000 UNRELIABLE (many pulses doubtful)' dist/sample.out

# Bad lines are reported, and leave the results as they were.
status=0
sed '3a\
nonsense\
5 A\
-5 B\
99999999999999999 A' hosts/c/sample.log | dist/survey 1000 > dist/sample.out 2> dist/sample.err || status=$?
test $status = 1
diff hosts/c/sample.expected dist/sample.out
diff - dist/sample.err <<END
line 4: expected a time, and then A, B or -
line 5: the time is in the past
line 6: the time is out of range
line 7: the time is too far ahead
END

status=0
dist/survey 50 < /dev/null 2> /dev/null || status=$?
test $status = 2
