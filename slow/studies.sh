#!/bin/sh
# Times the studies that the program is tuned on, and checks their reports.
#
#     stet build -o tmp/newts && PROGRAM=tmp/newts slow/studies.sh
set -eu
examples="$(dirname "$0")/../examples"

study() {
  checksum=$1 reserve=$2
  shift 2
  found=$(env time -f "$reserve: %e s, %M KB" "$PROGRAM" "$examples/$reserve.csv" "$@" | cksum)
  test "${found% *}" = "$checksum"
}

study 4155516621 fenwick --dig 2 --runs 10000
study 3547594673 scattered --runs 2000
study 2528854861 heath --dig 2 --runs 50000
