#!/bin/sh
# Tests the output and exit codes of the built program.
. "$(dirname "$0")/helpers.sh"

# Runs a command, saves what it prints in the files out and err, and checks its exit code.
expect_exit() {
  expected_code=$1
  shift
  code=0
  "$@" > out 2> err || code=$?
  [ "$code" = "$expected_code" ] ||
    fail "$*: expected exit code $expected_code, but got $code: $(cat err)"
}

expect_text() {
  grep -qF -- "$2" "$1" || fail "expected '$2' in $1, but got: $(cat "$1")"
}

printf 'R = red\n---\nRRR\n---\nRRR\n' > model
printf '2 1x2 red\n2 1x1 red\n' > stock
expect_exit 0 "$PROGRAM" model stock
expect_text out 'Loose sections: none'

expect_exit 2 "$PROGRAM" model missing
expect_text err 'no such file or folder'

if [ -w /dev/full ]; then
  expect_exit 4 sh -c '"$PROGRAM" model stock > /dev/full'
  expect_text err 'the output is incomplete'
fi

expect_exit 0 "$PROGRAM" --help
expect_text out usage
