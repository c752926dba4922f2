#!/bin/sh
# Reading, setting up, ranking and printing take time in proportion to the number of options. These
# runs have almost no events, so any work that's done for every two options would show.
set -eu

write_grid() {
  awk -v sites="$1" 'BEGIN {
    print "kind,name,x,y,capacity,newts"
    print "pond,Mill,0,0,1,1"
    for (i = 0; i < sites; i++) print "site,s" i "," i % 20 * 120 "," int(i / 20) * 90 ",32,"
  }' > grid.csv
}

expect_ranked_in_time() {
  sites=$1 dig=$2 options=$3
  write_grid "$sites"

  # An optimized build takes a second or two. The limit leaves room for a development build.
  if ! timeout 45 "$PROGRAM" grid.csv --dig "$dig" --runs 10 --years 1 > report; then
    echo "$options options weren't ranked in time"
    exit 1
  fi

  test "$(grep -c '|$' report)" = "$options"
}

expect_ranked_in_time 100000 1 100001
expect_ranked_in_time 450 2 101476
expect_ranked_in_time 1000 2 500501

# Listing these pairs would take gigabytes.
write_grid 5000
code=0
timeout 45 "$PROGRAM" grid.csv --dig 2 --stock 2 > report 2> complaint || code=$?
test "$code" = 2
test ! -s report
grep -q -e '--dig 2 allows at most 1,000 sites, and this reserve has 5,000' complaint
