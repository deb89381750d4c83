# Reviews

## 2027-01-09, at 8245f7d: no bug found

### What I tried
- 5,000 generated scores against a model that I wrote apart from the tests. They had loops and pieces
  with repeats, holds across joins, fractional cycles, signs down to 1/32 of a beat, and typed and
  combining marks. The check with its exit code, and `--notes`, agreed in full. So did the melody's notes,
  times and sequence of marks, and the practice parts, when read back at widths from 1 to 300.
- The 15 given cases, and the two scores in examples/.
- Odd text: a byte order mark, CR LF, no-break spaces, a Balinese title, a name in wide characters, an
  empty file, a file cut short, a score pasted twice, and the program's own output. Each was read
  rightly or refused.
- Large input: 100,000 signs on a line, 20,000 parts, 20,000 stacked dots, and a refrain with 1,000 ways
  in. Each took under a second. So did `--notes` on two million notes, in about 550 MB.

### For the owner to decide
README.md or NOTES.md allows each of these, but they could hurt a composer. The worst is first.

1. **A dot above an overline changes the other player's note, with no warning.** This dot is meant to
   raise sangsih's 6, but it lowers polos's 3, and the check reports `3v+6`. Should it be refused?
   ```
            ___
   polos:   1 3
              .
            ___
   sangsih: . 6
   ```
2. **A `#` inside a section's name cuts the order short, with no warning.** With `section = x#1` and
   `order = y x#1*2 y`, the piece is played as `y x`. If x is `1 5` against `. .`, and y is `- 1` against
   `6 .`, the 5+6 after x is missed, and the exit code is 0. With the name `x1` it's found. Should a `#`
   in the middle of a word be refused?
3. **A `together` line inside a section serves every section.** With `together = 3+5` under
   `section = a`, a 3+5 in section b passes too. Should such a line be refused, or be that section's own?
4. **One join can multiply the rows of one clash** (question 2 in NOTES.md). A refrain of `- 3 3` against
   `5 5 5` has six ways in, and just one carries a 3 into it. The check says `6 clashes`, in six rows whose
   numbers add up to 13, though the mistake is written with just three strokes. The ticket asked for
   fewer rows.
5. **The melody has no `!` for a clash that's heard only at a later playing.** `--melody` on
   examples/piece.txt shows no clash, though the check has one. The ticket says that the melody's marks are
   where the composer looks to mend them.
6. **A note played alone between two strokes ends the row** (question 1 in NOTES.md). So
   `3 1 3 1 3 1 3` against `5 . 5 . 5 . 5` still gets four rows for the same wrong pair, and interlocking
   parts often go like that.

## 2027-01-09, at 4660364: no bug found

This review looked where the one above didn't.

### What I tried
- Earlier builds, on 3,000 generated loops and pieces. Holes, the melody, the practice parts, `--notes` and
  the exit code are as they were before the ticket (7835c93). For every way into a section, each clash's
  row and number match that build's rows. A loop's music and notes are also as they were before sections
  came (dee256d).
- The same scores, changed in ways whose effect is known: the pair swapped, the rows broken elsewhere, the
  repeats written out in the order, and up to 27 more overlines on every sign. The findings always agreed.
- 60,000 damaged scores, with lines lost, doubled, swapped, shifted or commented out, and with stray
  characters. None panicked, and every refusal was one line, with nothing else printed. I didn't check the
  answers for the 9,320 that were accepted.
- About 14,800 characters as the overline, and those that passed as a gong mark too. Each was refused or
  drawn rightly.
- Odd options, widths and ways to write a cycle, and parts named `melody`, `check` and `beat`.
- A score through a link, a slow pipe and a file name that isn't UTF-8, with its own output appended, in
  UTF-16, quoted as in mail, and inside Markdown. Each was read rightly or refused. A closed or full
  output gave exit code 3, and a reader that stopped early 141.

### For the owner to decide
These go on from the six above. The worst is first.

7. **A row that's commented out leaves its dots to its neighbour, with no warning.** NOTES.md allows it,
   since a comment counts as a blank line. Here the old row's low dot raises the new row's 6. With
   `together = 3+6` the check reports a `3+6^` that wasn't meant. With `together = 3+6^` it misses the
   3+6 that was, and the exit code is 0. A remark between a row and its low dots does the same. Should a
   dot that touches a comment's line be refused?
   ```
   polos:    3 1
   #sangsih: 5 .
             .
   sangsih:  6 .
   ```
8. **A name that's mistyped in one section makes a new part, with no warning.** With `jublag:` in section
   a and `Jublag:` in section b, `--practice jublag` says `tacet` for b, so the player doesn't get that
   music. A zero-width space in the name does the same, and can't be seen. NOTES.md says that names have to
   match. In a score with no sections the slip is refused, since the part comes out short. Should names
   that differ only in case, or in what can't be seen, be refused?
9. **The warning about a dot above an overline holds only for typed overlines.** README.md says that such
   a dot "never raises the note under it", and NOTES.md says much the same. But a dot that's typed above
   `1̅`, whose overline is a combining mark, does raise it. That's surely what the composer means, so I
   count it as a slip in the wording. Should both files say "a typed overline"?
