#!/bin/sh
# Tests the output and exit codes of the built program, $PROGRAM. It runs in an empty folder.
set -eu

# Runs a command, saves what it prints in the files out and err, and checks its exit code.
expect_exit() {
  expected_code=$1
  shift
  code=0
  "$@" > out 2> err || code=$?
  if [ "$code" != "$expected_code" ]; then
    echo "$*: expected exit code $expected_code, but got $code: $(cat err)"
    exit 1
  fi
}

expect_text() {
  grep -qF -- "$2" "$1" || { echo "expected '$2' in $1, but got: $(cat "$1")"; exit 1; }
}

echo 'enum Chain { End, Link(u8, Chain) }' > types
echo 'Chain = Link(1, Link(2, End))' > samples
expect_exit 0 "$PROGRAM" types samples
expect_text out 'breaks a cycle'

if [ -w /dev/full ]; then
  expect_exit 3 sh -c '"$PROGRAM" types samples > /dev/full'
  expect_text err 'the output is incomplete'
fi

echo 'enum Chain { End, Link(u8, inline Chain) }' > types
expect_exit 1 "$PROGRAM" types samples
expect_text err "impossible: Chain.Link.1 can't be inline"

expect_exit 2 "$PROGRAM" missing
expect_text err 'no such file or folder'

expect_exit 0 "$PROGRAM" --help
expect_text out usage
