# Notes

## Open questions about the spec
- **Whose is a dot that's typed between two notes?** It could lower the upper note or raise the lower one. The score is refused, and a blank line between the rows settles it.
- **May a high dot stand above a note's overlines?** Here a dot can't reach across an overline. So one that's typed there is a low dot of the note right above it, with no warning, and is refused only if there's no such note. The other way is to refuse it whenever there's a note under the overlines too, which would ask for a blank line between most rows.
- **Does a held note count as sounding?** Here it does. It fills a hole, and a partner's note against it has to be on the composer's list.
- **How wide is an entry on the composer's list?** It covers those two notes in exactly those octaves, whichever player has which. Unisons and octaves have to be listed too.
- **Where does the cycle begin?** Gamelan counting leans on the end of a group, and the spec doesn't say how to count. The first sign of a part is at beat 1, and a sign lasts from where it's struck. A gong that closes the cycle is written on its last beat.
- **Is a hole or a clash that runs over the end of the cycle one finding or two?** Here it's listed at both ends, and counted twice. It could be listed once, where it begins.
- **May a combining overline run across a space or a bar line?** Here it's refused, though a typed overline may. It could be passed over where it joins two overlined signs.
- **Should practice parts keep the composer's bar lines?** Here they're left out, and the music is spaced by its beats.

## Rules that must always hold
1. An octave dot belongs to exactly one note, and is never read as a rest.
2. Durations are exact: each overline halves one, and nothing is rounded.
3. Every part fills the gong cycle exactly, or the score is refused.
4. Only my own list decides which notes may sound together.
5. I'm told of every hole and every unlisted pair of notes, and of none that isn't there.
6. The combined melody has every note that either player strikes, at its time, and no other.
7. A practice part says just what I wrote for that player.

## Other rules
- Time comes from the signs alone. Rows of different parts don't have to line up.
- Only the pair is checked. The slower part neither fills a hole nor makes a clash.
- A hold after a rest is more rest. A hold at the start of a part carries on from the end of the cycle. A part with nothing but holds is refused.
- A hole, or a clash with no new stroke, is one finding.
- A line with only a comment counts as a blank line, so it parts a dot or an overline from its row.
- Only a note takes octave dots, on one side only, and the dots in a stack have to be the same sign.
- An overline with no sign under it is refused, and so are a gong mark in the pair's parts, a tab in the music, and a control character outside a comment.
- Lines end with LF or CR LF. Any other line break, such as a lone CR, is refused if more follows it on the line, even in a comment.
- A bar line can't have an overline of its own, whether that's typed above it or is a combining mark. A typed overline that also covers a sign may run across one.
- The same sign may serve in a row and above or below it, but can't have two meanings in a row, or be both a dot and an overline. `:`, `=` and `#` can't be signs.
- A part's name needs a digit, or a letter that the legend doesn't use as a dot or an overline. Names have to match character for character, in case and in how an accent is typed.
- Legend lines may stand anywhere, and only `together` may be repeated. A `#` in the title is part of the title.
- A sign may have up to 30 overlines, and a cycle up to 2^32 beats, so that every time can be counted exactly. More is refused.
- Reading stops at the first mistake, and nothing else is printed.
- Music is printed with the legend's first sign for each meaning, or with combining marks where it has none. If it has no hold, the melody uses `-`, or `=` if that's taken.
- A hold in the melody means that nobody strikes and some note still rings, which needn't be the last one struck.
- In the melody the players go by their initials, or by a and b if those wouldn't tell them apart.
- A practice part is drawn above all the parts that aren't in the pair, and without the partner's.
- Lines of music are 80 columns wide unless `--width` says otherwise. A beat is never split, even if it's wider than that.
