#!/bin/sh
# A seed's report doesn't change when the program is tuned. --check can't show that alone, since the
# plain version shares its random numbers and its rates with the fast one.
set -eu
examples="$(dirname "$0")/../examples"

expect_report() {
  checksum=$1 reserve=$2
  shift 2
  "$PROGRAM" "$examples/$reserve.csv" "$@" > report
  if [ "$(cksum < report | cut -d ' ' -f 1)" != "$checksum" ]; then
    echo "The report has changed for $reserve $*:"
    cat report
    exit 1
  fi
}

expect_report 1115800058 fenwick --runs 200
expect_report 1704913338 fenwick --runs 40 --dig 2 --years 30 --seed 7
expect_report 1796405966 fenwick --runs 9000 --years 1 --death 6
expect_report 4215186327 scattered --runs 70 --years 20
expect_report 2151580820 scattered --runs 70 --years 0.5 --migration 2 --range 3000
expect_report 3388962852 heath
expect_report 143235223 heath --runs 70 --dig 2 --years 30 --toll 40
expect_report 683072816 spring --death 0.25 --years 10 --stock 2
