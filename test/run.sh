#!/bin/sh
# Runs the built program, $PROGRAM, on the example in README.md.
set -eu
here=$(dirname "$0")
example=$here/../examples/northbridge.json

# Runs the program, saves what it prints in the file out, and checks its exit code.
expect_exit() {
  expected=$1
  shift
  code=0
  "$PROGRAM" "$@" > out || code=$?
  [ "$code" = "$expected" ] || { echo "$*: expected exit code $expected, but got $code"; exit 1; }
}

expect_exit 1 check "$example"
diff "$here/check.out" out

expect_exit 1 signing "$example" "Nuno Faria"
diff "$here/signing.out" out

expect_exit 2 check missing.json
expect_exit 2 signing "$example"

if [ -w /dev/full ]; then
  code=0
  "$PROGRAM" check "$example" > /dev/full || code=$?
  [ "$code" = 3 ] || { echo "lost output: expected exit code 3, but got $code"; exit 1; }
fi
