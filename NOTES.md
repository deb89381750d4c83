# Notes

## Open questions about the spec
- **Whose is a dot that's typed between two notes?** It could lower the upper note or raise the lower one. The score is refused, and a blank line between the rows settles it.
- **Does a held note count as sounding?** Here it does. It fills a hole, and a partner's note against it has to be on the composer's list.
- **How wide is an entry on the composer's list?** It covers those two notes in exactly those octaves, whichever player has which. Unisons and octaves have to be listed too.
- **Where does the cycle begin?** Gamelan counting leans on the end of a group, and the spec doesn't say how to count. The first sign of a part is at beat 1, and a sign lasts from where it's struck. A gong that closes the cycle is written on its last beat.

## Rules that must always hold
1. An octave dot belongs to exactly one note, and is never read as a rest.
2. Durations are exact: each overline halves one, and nothing is rounded.
3. Every part fills the gong cycle exactly, or the score is refused.
4. Only my own list decides which notes may sound together.
5. I'm told of every hole and every unlisted pair of notes, and of none that isn't there.
6. The combined melody has every note that either player strikes, at its time, and no other.
7. A practice part says just what I wrote for that player.
