#!/bin/sh
# Runs a score far longer than any real one through every report, then one that's a single clash
# throughout, and then the finest rhythm that can be counted.
. "$(dirname "$0")/helpers.sh"

beats=20000
{
  printf 'cycle = %s\nnotes = 1 2 3 5 6\nrest = .\nhigh = .\nlow = .\noverline = _\n' "$beats"
  printf 'pair = polos sangsih\n'
  awk -v beats="$beats" 'BEGIN {
    for (beat = 0; beat < beats; beat++) {
      print "\n         _______\n         _______\npolos:   6 . 2 .\n         ."
      print "         _______\n         _______\n           .\nsangsih: . 1 3 ."
      print "jublag:  5"
    }
  }'
} > large.txt

expect_exit 1 "$PROGRAM" --melody --practice polos --practice sangsih --notes --check large.txt
grep -qxF "Check of polos and sangsih: 20,000 holes, 20,000 clashes" out
test "$(grep '^melody:' out | grep -o '6 1 2 \.' | wc -l)" -eq "$beats"
test "$(grep -c '^sangsih  1^ ' out)" -eq "$beats"

awk -v beats="$beats" 'BEGIN {
  print "cycle = " beats "\nnotes = 3 5\noverline = _\npair = a b"
  for (beat = 0; beat < beats; beat++) print "   _______\n   _______\na: 3 3 3 3\nb: 5"
}' > same.txt

expect_exit 1 "$PROGRAM" same.txt
grep -qxF "Check of a and b: 0 holes, 1 clash" out
grep -qxF "1     20000   7:4   8:4   clash: 3+5 isn't on your list (80,000 times)" out
test "$(grep '^check ' out | grep -o '!' | wc -l)" -eq $((4 * beats))

# The first player leaves only the last 1/2^30 of the beat open.
awk 'BEGIN {
  print "cycle = 1\nnotes = 1\nrest = .\noverline = _\npair = a b"
  for (level = 1; level <= 30; level++) {
    row = "   "
    for (sign = 1; sign <= 31; sign++) row = row (sign >= level ? "_" : " ")
    print row
  }
  print "a: 111111111111111111111111111111.\nb: ."
}' > fine.txt

expect_exit 1 "$PROGRAM" fine.txt
grep -q '^1+1073741823/1073741824  1/1073741824 .* hole' out
