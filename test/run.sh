#!/bin/sh
# Runs the built program, $PROGRAM, at the size that SPEC.md speaks of: ten ponds, a dozen sites and
# a thousand runs each, of several thousand events.
set -eu
. "$(dirname "$0")/one_core.sh"
reserve="$(dirname "$0")/../examples/fenwick.csv"

# An optimized build takes under a tenth of a second. The limits leave room for a development build.
timeout 30 "$PROGRAM" "$reserve" > report
cat report
grep -Eq '^1,000 runs for each option, [3-9],[0-9]{3} events in an average run' report

# Every option, and digging nothing, has a survival figure with its interval.
test "$(grep -Ec '  [0-9.]+ \([0-9.]+ to [0-9.]+\)  ' report)" = 13

# One core gives the same report as all of them.
expect_same_on_one_core report "$reserve"
