#!/bin/sh
# Reading, setting up, ranking and printing take time in proportion to the number of options. These
# runs have almost no events, so any work that's done for every two options would show.
set -eu

expect_options() {
  sites=$1 dig=$2 options=$3
  awk -v sites="$sites" 'BEGIN {
    print "kind,name,x,y,capacity,newts"
    print "pond,Mill,0,0,1,1"
    for (i = 0; i < sites; i++) print "site,s" i "," i % 20 * 120 "," int(i / 20) * 90 ",32,"
  }' > grid.csv

  # An optimized build takes about a second. The limit leaves room for a development build.
  if ! timeout 45 "$PROGRAM" grid.csv --dig "$dig" --runs 10 --years 1 > report; then
    echo "$options options weren't ranked in time"
    exit 1
  fi

  test "$(grep -c '|$' report)" = "$options"
}

expect_options 100000 1 100001
expect_options 450 2 101476
