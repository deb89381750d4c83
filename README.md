# kotekan

Reads gamelan parts in number notation, and checks how two players interlock. It prints the melody
that they make together, a practice part for each, and the places where they leave a hole or sound
notes together that the composer hasn't listed.

Build it with `stet build`, which writes tmp/main. Then:

    tmp/main examples/study.txt                      # the melody, both practice parts and the check
    tmp/main examples/study.txt --melody --width 40
    tmp/main examples/study.txt --practice sangsih   # any part, by its name
    tmp/main examples/study.txt --check
    tmp/main --notes < examples/study.txt            # every note's beat and length, as it was read

It exits with 1 if it printed a check that found something, 2 if the score or an option was refused,
3 if output was lost, 141 if a pipe's reader stopped early, and otherwise 0. A refusal gives the line
and column of the character that's wrong, or the start of the line for a mistake in the legend, a
part's name or a part's length.

## Writing a score

This is examples/study.txt:

```
title    = Small study
cycle    = 4
notes    = 1 2 3 5 6
gongs    = G P
rest     = .
hold     = -
bar      = |
high     = .
low      = .
overline = _
pair     = polos sangsih
together = 1+1 3+1^

         _______   _______   _______   _______
         _______   _______   _______   ___
polos:   6 1 . 6 | 1 . 6 1 | 3 5 . 3 | 5 . 3
         .     .       .
         _______   _______   _______   _______
         _______   _______   _______   ___
                             .     .
sangsih: . 1 2 . | 1 2 . 1 | 1 . 6 1 | . . 5

jublag:  6         -         3         -
         .
gong:    .         P         .         G
```

And these are its melody and its check. The `with` row has the second player's note wherever the two
strike different notes at once.

```
Small study

Combined melody
p polos, s sangsih, + both, - still ringing, ? hole, ! clash

beat    1         2         3         4
        _______   _______   _______   _____
        _______   _______   _______   ___
melody: 6 1 2 6   1 2 6 1   3 5 6 3   5 . 3
        .     .       .

                            .     .
with                        1     1       5
player  p + s p   + s p +   + p s +   p   +
check                                   ? !
jublag: 6         -         3         -
        .

gong:   .         P         .         G

Check of polos and sangsih: 1 hole, 1 clash

beat   length  polos at  sangsih at  what happens
4+1/4  1/4     16:42     21:42       hole: neither player sounds
4+1/2  1/2     16:44     21:44       clash: 3+5 isn't on your list
```

**The legend** is the `key = value` lines. It needs `cycle`, `notes` and `pair`. A sign is one
character, a key may list several with spaces between them, and a sign that isn't listed is refused.

| Key | Gives |
|-|-|
| `cycle` | the beats in the gong cycle, such as `8` or `7+1/2` |
| `pair` | the names of the two parts that interlock |
| `notes`, `gongs` | the note numbers, and the gong marks |
| `rest`, `hold` | the signs for a silence, and for letting the sign before carry on |
| `bar` | signs that are only for the eye, and take no time |
| `high`, `low`, `overline` | the signs that are typed on the lines above and below a row |
| `together` | the notes that the pair may sound at once. `1^` is a high 1, and `6v` a low 6 |
| `title` | a heading for the music |

**A row** begins with its part's name and a colon. More rows with that name continue the part. Each
note, gong mark, rest or hold lasts a beat, and each overline in its column halves that. Every part,
gongs included, has to add up to the cycle. `#` begins a comment. A typed overline may run across a bar
line, but one on a bar line alone is refused, and so is a combining one.

**An octave dot** stands right above its note, under any overlines, or right below it. Two stacked
dots make two octaves. A dot that touches no note, or one above and one below, is refused. A blank
line between two rows keeps their dots apart.

Unicode's combining dots (U+0307, U+0323) and overlines (U+0305, U+0304, U+033F) work too, and need
no line in the legend.

## What's proved, and what's only tested

The proofs begin once the text has been sorted into lines, each character has its column, and the
legend has been read. They end before anything is drawn or printed. Between those, for every score
that's accepted, it's proved that:
- Each sign in a row means what the legend says. No dot adds, removes or changes a rest.
- All that's typed above or below the rows is one of the legend's dots or overlines, with no combining
  mark on it.
- Each stack of typed dots touches exactly one note. A note's octave is the number of dots that are
  stacked on it or combined with it, upward for high ones and downward for low ones.
- A sign lasts exactly a beat, halved once for each overline that's typed above it in its column or
  combined with it. A bar line takes no time, and has no combining mark.
- Each name that begins a row has exactly one part, and the pair is the two that the legend names, in
  that order. A part has all the signs of its rows, in order, and no others.
- Every part fills the cycle, with no gap or overlap. A note sounds through its holds, even over the
  end of the cycle, and a rest is silent.
- At every instant, a hole is found exactly when neither player sounds. A clash is found exactly when
  both do and those two notes aren't on the list.
- The combined melody has every note that either player strikes, at its time and as that player's,
  and no other. It rests exactly when both players are silent, and otherwise some note rings.

Only tested:
- Splitting and sorting the lines, and so that a line of dots is never taken for a part's row, or for
  more of a comment.
- Finding the columns, and reading the legend, with its cycle and its list.
- That a well-written score is accepted, that a typed overline with no sign under it is refused, and
  what each refusal says.
- Where one finding ends and the next begins, and the places that it names.
- All that's drawn or printed, the practice parts included, and the exit codes.

The tests generate scores with different legends, layouts and page widths, and up to four parts beside
the pair, in rhythms down to an eighth of a beat. They read each row of the melody and of the practice
parts back by its columns, and compare those, the check and the list of notes with a plain model. They
also give those scores comments, other line endings and stray characters. The built program is run on
a score of 20,000 beats, and on a sign with 30 overlines.

Checked at run time: it isn't proved that the program never panics. An overflow or an index that's out
of range would stop it, and not give a wrong answer.
