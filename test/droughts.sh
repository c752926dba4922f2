#!/bin/sh
# Tries droughts in the built program, with the processor's own instructions and the largest ponds.
set -eu
. "$(dirname "$0")/one_core.sh"
examples="$(dirname "$0")/../examples"
heath="$examples/heath.csv"

# Every run matches the plain version's, and one core gives the same report as all of them.
"$PROGRAM" "$heath" --check > report
expect_same_on_one_core report "$heath"

# With a toll of 0, the column might as well not be there.
awk 'NR == 1 { print $0 ",dries"; next } { print $0 "," NR * 4 }' "$examples/fenwick.csv" > dry.csv
"$PROGRAM" "$examples/fenwick.csv" --runs 200 > report
"$PROGRAM" dry.csv --runs 200 --toll 0 | diff report -
"$PROGRAM" dry.csv --runs 200 --toll 7 --check > /dev/null

# More ponds than fit in one page, which droughts take from the largest count down to none.
awk 'BEGIN {
  print "kind,name,x,y,capacity,newts,dries"
  for (i = 0; i < 37; i++) print "pond,p" i "," i % 7 * 90 "," i * 7 ",16777216,16777216," 100 - i
  print "site,new,0,0,16777216,,0.01"
}' > large.csv
"$PROGRAM" large.csv --check --runs 70 --birth 0.0001 --death 0 --migration 0 --years 0.1 > /dev/null

# A toll isn't taken a newt at a time, which would be hours of work here, and the droughts stop with
# the last newt. An optimized build takes under a second.
timeout 45 "$PROGRAM" large.csv --check --runs 70 --birth 0 --death 0 --migration 0 --toll 10 \
  --years 1e300 > report
test "$(grep -c ' 0\.0 (0\.0 to ' report)" = 2

# Among 16 million newts, the same droughts wipe out the same runs as they do among ten.
survival() {
  printf 'kind,name,x,y,capacity,newts,dries\npond,Mill,0,0,%s,%s,100\nsite,Ash,50,0,5,,\n' \
    "$1" "$1" > lake.csv
  "$PROGRAM" lake.csv --birth 0 --death 0.01 --migration 0 --toll 100 --years 0.2 --runs 200 |
    grep '|$'
}

survival 10 > few
survival 16777216 | diff few -
