#!/bin/sh
# Tests the built program's output and exit codes on small input.
. "$(dirname "$0")/helpers.sh"

examples=$(dirname "$0")/../examples

expect_exit 0 "$PROGRAM" --notes "$examples/study.txt"
expect_text out 'sangsih  1^    3      1/4     21:30'

expect_exit 1 "$PROGRAM" "$examples/piece.txt"
expect_text out "after pengecet  clash: 5+6 isn't on your list"

expect_exit 2 "$PROGRAM" missing
expect_text err 'no such file or folder'

expect_exit 0 "$PROGRAM" --help
expect_text out usage

if [ -w /dev/full ]; then
  expect_exit 3 sh -c '"$PROGRAM" "$1" > /dev/full' sh "$examples/study.txt"
  expect_text err 'the output is incomplete'
  expect_exit 101 sh -c '"$PROGRAM" --help > /dev/full'
fi
