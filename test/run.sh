#!/bin/sh
# Has the built program, $PROGRAM, rediscover equalities that are known from the literature.
set -eu

# Checks that the first equality of a search is the given one.
expect_first() {
  expected=$1
  shift
  "$PROGRAM" "$@" > out
  [ "$(head -n 1 out)" = "$expected" ] || { echo "$*: got $(head -n 1 out)"; exit 1; }
}

expect_first '1729 = 1^3 + 12^3 = 9^3 + 10^3' 3 2 100
expect_first '635318657 = 59^4 + 158^4 = 133^4 + 134^4' 4 2 5000
expect_first '160426514 = 10^6 + 15^6 + 23^6 = 3^6 + 19^6 + 22^6' 6 3 200
expect_first '61917364224 = 144^5 = 27^5 + 84^5 + 110^5 + 133^5' 5 1 150 --against 4
expect_first '15527402881 = 353^4 = 30^4 + 120^4 + 272^4 + 315^4' 4 1 360 --against 4
expect_first '2056364173794800 = 10^7 + 14^7 + 123^7 + 149^7 = 15^7 + 90^7 + 129^7 + 146^7' 7 4 150

# The fourth taxicab number is the first with four ways, which make six equalities.
"$PROGRAM" 3 2 20000 | cut -d ' ' -f 1 | uniq -c > counts
[ "$(awk '$1 == 6 { print $2; exit }' counts)" = 6963472309248 ]
