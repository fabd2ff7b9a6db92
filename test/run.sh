#!/bin/sh
# Runs the built program, $PROGRAM, on the larger example in README.md.
set -eu
here=$(dirname "$0")
example=$here/../examples/northbridge.json
plan=$here/../examples/summer.json

# Runs the program, saves what it prints in the file out, and checks its exit code.
expect_exit() {
  expected=$1
  shift
  code=0
  "$PROGRAM" "$@" > out || code=$?
  [ "$code" = "$expected" ] || { echo "$*: expected exit code $expected, but got $code"; exit 1; }
}

expect_exit 1 check "$example"
diff "$here/check.out" out

expect_exit 1 signing "$example" "Nuno Faria"
diff "$here/signing.out" out

expect_exit 1 plan "$example" "$plan"
diff "$here/plan.out" out

expect_exit 2 check missing.json
expect_exit 2 signing "$example"
expect_exit 2 plan "$example" missing.json

expect_lost() {
  code=0
  "$PROGRAM" "$@" > /dev/full 2> err || code=$?
  [ "$code" = 3 ] || { echo "$* to a full disk: expected exit code 3, but got $code"; exit 1; }
  grep -q "^squad: output was lost: " err
}

if [ -w /dev/full ]; then
  expect_lost check "$example"
  expect_lost signing "$example" "Nuno Faria"
  expect_lost plan "$example" "$plan"
  expect_lost --help
  expect_lost -h
  expect_lost help signing
  expect_lost check --help
fi
