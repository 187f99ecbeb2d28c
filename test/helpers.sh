# The scripts here read this file first. Each runs in an empty folder, with the built program's path
# in $PROGRAM.
set -eu
tests=$(dirname "$0")
examples=$tests/../examples

# A script may set this to the seconds that each run has. 0 is no limit.
time_limit=0

fail() {
  echo "$1"
  exit 1
}

# Takes an exit code and the program's arguments. Saves what it prints in the files out and err.
expect_exit() {
  expected_code=$1
  shift
  code=0
  timeout "$time_limit" "$PROGRAM" "$@" > out 2> err || code=$?
  [ "$code" != 124 ] || fail "$*: took more than $time_limit s"
  [ "$code" = "$expected_code" ] ||
    fail "$*: expected exit code $expected_code, but got $code: $(cat err)"
}

# Takes a file, and some text that has to be in it.
expect_text() {
  grep -qF -- "$2" "$1" || fail "expected '$2' in $1, but got: $(cat "$1")"
}

# Expects the latest report to begin with the lines on standard input.
expect_top() {
  cat > expected
  head -n "$(wc -l < expected)" out | diff expected -
}
