# Notes

## Rules that must always hold
1. An octave dot belongs to exactly one note, and is never read as a rest. One that the rules put in doubt is refused.
2. Durations are exact: each overline halves one, and nothing is rounded.
3. Every part fills the gong cycle exactly, or the score is refused. In a section, that is the section's cycle.
4. Only my own list decides which notes may sound together.
5. I'm told of every hole and every unlisted pair of notes that's heard when the piece is played in its order, at every join and repeat, and of none that isn't.
6. The combined melody has every note that either player strikes, at its time, and no other.
7. A practice part says just what I wrote for that player.
8. The number on a clash's row is exactly how many rows it would take if every stroke had its own. A clash comes once where it begins, even if that's only a hold, and once more whenever either player or both strike it again.

## Other rules
These are the ones that neither SPEC.md nor README.md gives.

### Reading a score
- Reading stops at the first mistake that's found, and nothing else is printed. That needn't be the highest one on the page, since the whole score is searched for one kind of mistake after another: in its lines, legend, sections and order, parts' names, signs, overlines and dots, and then in each section's parts.
- Lines end with LF or CR LF. Any other line break, such as a lone CR, is refused if more follows it on the line, even in a comment. So are a tab in the music, and a control character outside a comment.
- Only `together` and `section` lines may be repeated. When an unknown key is refused, `section` and `order` are among the keys suggested only if the score already has one of them.
- On a legend line, only the first `#` needs a space or a tab before it, since any other is in the comment. A no-break space won't do.
- The same sign may serve in a row and above or below it, but can't have two meanings in a row, or be both a dot and an overline. `:`, `=` and `#` can't be signs.
- A part's name needs a digit, or a letter that the legend doesn't use as a dot or an overline. `pair` and `--practice` have to give it character for character.
- In comparing rows' names, case goes by Unicode's usual rules, so `ß` is `ss`, and Turkish `İ` isn't `i`. The invisible characters are Unicode's default ignorable ones, U+2800 and U+FFF9 to U+FFFB.
- A gong mark in one of the pair's parts is refused, and so is a part with nothing but holds.
- Only a note takes octave dots, on one side only, and the dots in a stack have to be the same sign. In every rule for dots, a gong mark, a rest and a hold aren't notes, and an overline on the dot's own line isn't below it.
- A typed overline with no sign under it is refused. A combining one covers only its own sign, and can't run across a space or a bar line.
- A blank line, or one with only a comment, parts a dot or an overline from its row.
- Two sections can't have one name, no row may stand above the first, and an order needs sections and may name no others. A refusal that's about a section gives its name.
- A sign may have up to 30 overlines, and a cycle or a whole piece up to 2^32 beats, so that every time can be counted exactly. More is refused.

### Time
- Time comes from the signs alone. Rows of different parts don't have to line up.
- The first sign of a part is at beat 1, and a sign lasts from where it's struck. A gong that closes the cycle is written on its last beat.
- A hold after a rest is more rest, and so is one after a section that leaves its part out.
- A piece with sections doesn't loop, even if it has just one.

### The check
- An entry on the composer's list covers those two notes in exactly those octaves, whichever player has which. Unisons and octaves have to be listed too.
- A hole is one row, however many signs it's written with. A hole or a clash that runs over the end of the cycle is listed at both ends, and counted twice, since the heading counts rows. Counts have commas from 1,000 on.
- A finding is `always` only if it's the same in all its columns at every playing, so one whose beat, length or number depends on the join is listed for each way of entering.
- The rows go by section as written, then by beat, then `at the start` first and the others as their sections are written.

### Printed music
- Music is printed with the legend's first sign for each meaning, or with combining marks where it has none. If it has no hold, the melody uses `-`, or `=` if that's taken. If it has no rest, and a piece begins in silence, the melody uses the first of `.`, `0` and `=` that isn't taken.
- A hold in the melody means that nobody strikes and some note still rings, which needn't be the last one struck.
- In the melody the players go by their initials, or by a and b if those wouldn't tell them apart.
- A practice part is drawn above all the parts that aren't in the pair, and without the partner's. Bar lines are left out, and the music is spaced by its beats.
- Parts outside the pair keep one order throughout, that of their first rows. A part has no row where it's left out. Its holds are drawn as written, whatever they carry on.
- Lines of music are 80 columns wide unless `--width` says otherwise. A beat is never split, even if it's wider than that.
- The line `Order:` comes right under the heading, or under the melody's key. It has the order's words as they were typed, with single spaces, or else the sections' names.
- Each section is laid out as a score of its own would be, under `Section NAME`, with a blank line above and below that.
