# The scripts here source this to test exit codes. It has no #! line, so it isn't run as a test.

# Runs a command, and keeps its exit code in $code. It's also kept in the file "code", since a
# command at the start of a pipe is in a shell of its own.
record_exit() {
  code=0
  "$@" || code=$?
  echo "$code" > code
}

# Expects the command that was last recorded to have exited with this code.
expect_recorded() {
  test "$(cat code)" = "$1"
  rm code
}

# Runs a command, and expects this exit code: expect_exit CODE COMMAND...
expect_exit() {
  expected_code=$1
  shift
  record_exit "$@"
  expect_recorded "$expected_code"
}
