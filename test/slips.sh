#!/bin/sh
# Runs scores that are far larger than any real one, where the search for a slip has most to do.
set -e

legend='notes = 1
rest = .
high = .
low = .
overline = _
pair = a b'

expect_refusal() {
  code=0
  "$PROGRAM" --check > out 2> err || code=$?
  test "$code" = 2
  test ! -s out
  grep -qF -- "$1" err
}

# Only the last of 50,000 low dots has a note under it, past 20,000 more lines of dots.
deep() {
  awk -v gap="$1" 'BEGIN {
    for (n = 1; n <= 50000; n++) { notes = notes "1"; dots = dots "." }
    print "a: " notes "\n   " dots
    for (n = 1; n <= 20000; n++) print "   ."
    print gap "   __\nb: .." substr(dots, 4) "1\nb: ."
    print "c: " substr(dots, 2) "1\ncycle = 50000"
  }'
  echo "$legend"
}

deep "" | expect_refusal ":2:50003: this dot would lower the note above it"
deep '\n' | "$PROGRAM" --practice a --width 1000000 > out
test "$(grep '^a:' out | grep -o 1 | wc -l)" -eq 50000

# Only the last of 50,000 names is a slip for another.
{
  awk 'BEGIN { for (n = 1; n <= 50000; n++) print "part" n ": 1"; print "Part7: 1\ncycle = 1" }'
  echo "$legend"
} | expect_refusal ':50001:1: "Part7" differs from "part7" on line 7'
