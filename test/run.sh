#!/bin/sh
# Tests the output and exit codes of the built program, $PROGRAM. It runs in an empty folder.
set -eu

# Runs a command, saves what it prints in the files out and err, and checks its exit code.
expect_exit() {
  expected_code=$1
  shift
  code=0
  "$@" > out 2> err || code=$?
  if [ "$code" != "$expected_code" ]; then
    echo "$*: expected exit code $expected_code, but got $code: $(cat out err)"
    exit 1
  fi
}

expect_text() {
  grep -qF -- "$2" "$1" || { echo "expected '$2' in $1, but got: $(cat "$1")"; exit 1; }
}

# This is the example in README.md.
cp -R "$(dirname "$0")/../example" .
expect_exit 1 "$PROGRAM" example/approved example/signed --boxes example/boxes.txt --report report.html
expect_text out 'page 1: 2 changes'
expect_text out 'page 2: unchanged'
expect_text out 'change 1: page 1, removed'
expect_text out 'change 2: page 1, added'
expect_text out 'box "Buyer" on page 2: new ink'
expect_text out 'box "Seller" on page 2: no new ink'
[ "$(grep -c '<img' report.html)" = 4 ]

expect_exit 0 "$PROGRAM" example/signed example/signed
expect_exit 3 "$PROGRAM" example/approved/page-1.png example/signed/page-2.png

expect_exit 2 "$PROGRAM" example/approved missing
expect_text err 'no such file or folder'

# The program's limits, which only the built one has, bear on where a link may lead.
ln -s example/signed/new.html inward
expect_exit 2 "$PROGRAM" example/approved example/signed --report inward
expect_text err "the report can't replace example/signed, or go inside it"
[ ! -e example/signed/new.html ]
ln -s "$PWD/example/new.html" outward
expect_exit 1 "$PROGRAM" example/approved example/signed --report outward
expect_text example/new.html CHANGED

# A pipe can't be read in pieces as a file is.
mkfifo pipe
cat example/signed/page-2.png > pipe &
expect_exit 0 "$PROGRAM" example/signed/page-2.png pipe
cat example/signed/page-2.png > pipe &
expect_exit 0 "$PROGRAM" example/signed/page-2.png pipe --any-order
expect_text out 'page 1, sheet "pipe": unchanged'

expect_exit 0 "$PROGRAM" --help
expect_text out usage
expect_text out 1,700
