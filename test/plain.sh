#!/bin/sh
# Has the built program compare each of its runs with the plain version's. The tests in src/ run
# vector code a lane at a time, so it takes a script to try the processor's own instructions. This
# one does that without droughts or stocking, which have scripts of their own.
set -eu
reserve="$(dirname "$0")/../examples/fenwick.csv"

"$PROGRAM" "$reserve" --check > /dev/null

# Lanes that end at once, rates that are 0 or subnormal, and ponds that are nearly always full.
"$PROGRAM" "$reserve" --check --runs 70 --years 1e-9 > /dev/null
"$PROGRAM" "$reserve" --check --runs 70 --birth 0 --death 0 --migration 0 > /dev/null
"$PROGRAM" "$reserve" --check --runs 70 --birth 100 --death 0.0001 --migration 0.0005 --range 1e9 \
  --years 1000 > /dev/null

# A billion ranges apart, the least rate of migration is 1e-40.
cat > far.csv << END
kind,name,x,y,capacity,newts
pond,west,-1e9,0,200,150
pond,middle,0,0,200,150
site,east,1e9,0,200,
END
"$PROGRAM" far.csv --check --runs 70 --birth 0.0001 --migration 0.0001 --range 1 > /dev/null
"$PROGRAM" far.csv --check --runs 70 --birth 0 --death 0 --migration 0.0001 --range 1 \
  --years 1e39 > /dev/null

# More ponds than one instruction can choose among, each with a count that fits in a byte.
"$PROGRAM" "$(dirname "$0")/../examples/scattered.csv" --check --runs 70 --years 5 > /dev/null

# More ponds than there are lanes, and the largest pond.
awk 'BEGIN {
  print "kind,name,x,y,capacity,newts"
  for (i = 0; i < 300; i++) print "pond,p" i "," i % 17 * 90 "," i * 7 "," 1 + i % 5 "," i % 2
  print "site,lake,0,0,16777216,"
}' > many.csv
"$PROGRAM" many.csv --check --runs 70 --years 2 > /dev/null

# Counts that carry into their second, third and fourth bytes, in more ponds than fit in one page.
for capacity in 256 65536 16777216; do
  awk -v most=$capacity 'BEGIN {
    print "kind,name,x,y,capacity,newts"
    for (i = 0; i < 37; i++) print "pond,p" i "," i % 7 * 90 "," i * 7 "," most "," most - i % 2
    print "site,new,0,0," most ","
  }' > large.csv
  years=$(awk -v most=$capacity 'BEGIN { print 100000 / most }')
  "$PROGRAM" large.csv --check --runs 70 --birth 100 --death 0.0001 --migration 0.0001 \
    --years "$years" > /dev/null
done
