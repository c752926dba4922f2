# A helper for other scripts to source. It has no #!, so it isn't run as a test.

# Runs the program on one core, with the other arguments, and expects the report in the file $1.
expect_same_on_one_core() {
  expected=$1
  shift
  command -v taskset > /dev/null || return 0
  core=$(taskset -cp $$ | sed 's/.*: //; s/[,-].*//')
  timeout 90 taskset -c "$core" "$PROGRAM" "$@" | diff "$expected" -
}
