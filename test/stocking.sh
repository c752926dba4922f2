#!/bin/sh
# Tries the largest stocks in the built program, and compares each run with the plain version's.
set -eu

# The sites are sure to dry and lose every newt, and nothing else happens. So an option survives
# just if a newt was left behind in the lake.
cat > lake.csv << END
kind,name,x,y,capacity,newts,dries
pond,Lake,0,0,16777216,16777216,
site,West,-1e9,0,16777216,,100
site,East,1e9,0,16777216,,100
END

study() {
  "$PROGRAM" lake.csv --check --runs 70 --birth 0 --death 0 --migration 0 --toll 100 --years 1000 \
    "$@" > report
}

expect_surviving_and_lost() {
  surviving=$1 lost=$2
  shift 2
  study "$@"
  test "$(grep -c ' 100\.0 (.* to 100\.0) ' report)" = "$surviving"
  test "$(grep -c ' 0\.0 (0\.0 to ' report)" = "$lost"
}

expect_surviving_and_lost 3 0 --stock 16777215
expect_surviving_and_lost 1 2 --stock 16777216
grep -qx 'Each new pond is stocked with 16,777,216 newts from Lake' report

expect_surviving_and_lost 4 0 --stock 8388607 --dig 2
expect_surviving_and_lost 3 1 --stock 8388608 --dig 2

# With one more each, the pair would take more than the lake has.
code=0
study --stock 8388609 --dig 2 2> complaint || code=$?
test "$code" = 2
test ! -s report
grep -q -e '--stock 8388609 would take 16,777,218 newts' complaint
