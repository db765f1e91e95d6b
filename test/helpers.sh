# What the scripts in this folder share. It has no #! line, so that it isn't run as one of them.

max_seconds=0  # How long expect_exit lets a run take. With 0 there's no limit.

fail() {
  echo "$*" >&2
  exit 1
}

# expect_exit CODE ARGUMENT...
# Runs the built program, $PROGRAM, and checks its exit code. Its messages are left in the file err,
# and the caller chooses where its output goes.
expect_exit() {
  expected=$1
  shift
  code=0
  timeout "$max_seconds" "$PROGRAM" "$@" 2> err || code=$?
  [ "$code" = "$expected" ] || fail "$*: expected exit code $expected, but got $code: $(cat err)"
}
