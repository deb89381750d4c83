#!/bin/sh
# Runs far more dots and names than any real score has, so that their checks have most to do.
. "$(dirname "$0")/helpers.sh"

legend='notes = 1
rest = .
high = .
low = .
overline = _
pair = a b'

# Only the last of 50,000 low dots has a note under it, past 20,000 more lines of dots.
deep() {
  awk -v gap="$1" 'BEGIN {
    for (n = 1; n <= 50000; n++) { notes = notes "1"; dots = dots "." }
    print "a: " notes "\n   " dots
    for (n = 1; n <= 20000; n++) print "   ."
    print gap "   __\nb: .." substr(dots, 4) "1\nb: ."
    print "c: " substr(dots, 2) "1\ncycle = 50000"
  }'
  echo "$legend"
}

deep "" | expect_exit 2 "$PROGRAM" --check
test ! -s out
expect_text err ":2:50003: this dot would lower the note above it"
deep '\n' | expect_exit 0 "$PROGRAM" --practice a --width 1000000
test "$(grep '^a:' out | grep -o 1 | wc -l)" -eq 50000

# Only the last of 50,000 names is a slip for another.
{
  awk 'BEGIN { for (n = 1; n <= 50000; n++) print "part" n ": 1"; print "Part7: 1\ncycle = 1" }'
  echo "$legend"
} | expect_exit 2 "$PROGRAM" --check
test ! -s out
expect_text err ':50001:1: "Part7" differs from "part7" on line 7'
