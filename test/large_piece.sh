#!/bin/sh
# Runs pieces far longer than any real one: one with many sections, and one with the most beats.
. "$(dirname "$0")/helpers.sh"

legend='notes = 1 2 5
rest = .
hold = -
pair = a b'

# The refrain is entered from each of the other sections, and every one has a part of its own.
sections=5000
{
  echo "$legend"
  awk -v sections="$sections" 'BEGIN {
    printf "cycle = 2\nsection = refrain\na: - 1\nb: 5 .\norder ="
    for (n = 1; n <= sections; n++) printf " s%d refrain*3", n
    for (n = 1; n <= sections; n++) printf "\nsection = s%d\na: - 2\nb: . .\nc%d: 5 -", n, n
  }'
} > many.txt

expect_exit 1 "$PROGRAM" --melody --practice a --practice c7 --notes --check many.txt
grep -qxF "Check of a and b: 1 hole, 5,001 clashes" out
test "$(grep -c '^tacet$' out)" -eq "$sections"
test "$(grep -c '^a  *1 ' out)" -eq $((3 * sections))

# 4096 * 512 playings of 2048 beats make 2^32 beats, so the repeats mustn't be played out.
longest() {
  echo "$legend"
  awk -v more="$1" 'BEGIN {
    printf "section = x 2048\na: -"
    for (beat = 1; beat < 2048; beat++) printf "1"
    printf "\nb: "
    for (beat = 0; beat < 2048; beat++) printf "."
    printf "\norder ="
    for (word = 0; word < 4096; word++) printf " x*512"
    print more
  }'
}

longest "" | expect_exit 1 "$PROGRAM"
grep -qxF "Check of a and b: 1 hole, 0 clashes" out
grep -q '^x  *1  *1 .* at the start  hole' out

longest " x" | expect_exit 2 "$PROGRAM"
expect_text err "section x makes the piece longer than 4294967296 beats"
