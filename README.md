# kotekan

Reads gamelan parts in number notation, and checks how two players interlock. It prints the melody
that they make together, a practice part for each, and the places where they leave a hole or sound
notes together that the composer hasn't listed.

Build it with `stet build`, which writes tmp/main. Then:

    tmp/main examples/study.txt                      # the melody, both practice parts and the check
    tmp/main examples/study.txt --melody --width 40
    tmp/main examples/study.txt --practice sangsih   # any part, by its name
    tmp/main examples/study.txt --check
    tmp/main --notes < examples/study.txt            # every note's beat and length, as it was read

It exits with 1 if it printed a check that found something, 2 if the score or an option was refused,
3 if output was lost, and otherwise 0. A refusal gives the line and column of the mistake.

## Writing a score

This is examples/study.txt:

```
title    = Small study
cycle    = 4
notes    = 1 2 3 5 6
gongs    = G P
rest     = .
hold     = -
bar      = |
high     = .
low      = .
overline = _
pair     = polos sangsih
together = 1+1 3+1^

         _______   _______   _______   _______
         _______   _______   _______   ___
polos:   6 1 . 6 | 1 . 6 1 | 3 5 . 3 | 5 . 3
         .     .       .
         _______   _______   _______   _______
         _______   _______   _______   ___
                             .     .
sangsih: . 1 2 . | 1 2 . 1 | 1 . 6 1 | . . 5

jublag:  6         -         3         -
         .
gong:    .         P         .         G
```

And these are its melody and its check. The `with` row has the second player's note wherever the two
strike different notes at once.

```
Small study

Combined melody
p polos, s sangsih, + both, - still ringing, ? hole, ! clash

beat    1         2         3         4
        _______   _______   _______   _____
        _______   _______   _______   ___
melody: 6 1 2 6   1 2 6 1   3 5 6 3   5 . 3
        .     .       .

                            .     .
with                        1     1       5
player  p + s p   + s p +   + p s +   p   +
check                                   ? !
jublag: 6         -         3         -
        .

gong:   .         P         .         G

Check of polos and sangsih: 1 hole, 1 clash

beat   length  polos at  sangsih at  what happens
4+1/4  1/4     16:42     21:42       hole: neither player sounds
4+1/2  1/2     16:44     21:44       clash: 3+5 isn't on your list
```

**The legend** is the `key = value` lines. It needs `cycle`, `notes` and `pair`. A sign is one
character, a key may list several with spaces between them, and a sign that isn't listed is refused.

| Key | Gives |
|-|-|
| `cycle` | the beats in the gong cycle, such as `8` or `7+1/2` |
| `pair` | the names of the two parts that interlock |
| `notes`, `gongs` | the note numbers, and the gong marks |
| `rest`, `hold` | the signs for a silence, and for letting the sign before carry on |
| `bar` | signs that are only for the eye, and take no time |
| `high`, `low`, `overline` | the signs that are typed on the lines above and below a row |
| `together` | the notes that the pair may sound at once. `1^` is a high 1, and `6v` a low 6 |
| `title` | a heading for the music |

**A row** begins with its part's name and a colon. More rows with that name continue the part. Each
note, gong mark, rest or hold lasts a beat, and each overline in its column halves that. Every part,
gongs included, has to add up to the cycle. `#` begins a comment.

**An octave dot** stands right above its note, under any overlines, or right below it. Two stacked
dots make two octaves. A dot that touches no note, or one above and one below, is refused. A blank
line between two rows keeps their dots apart.

Unicode's combining dots (U+0307, U+0323) and overlines (U+0305, U+0304, U+033F) work too, and need
no line in the legend.

## What's proved, and what's only tested

Proved, for every score:
- A stack of typed dots is accepted only if it touches exactly one note, and that note gets them all.
  No dot adds, removes or changes a rest. Finding the stacks in the text is only tested.
- A sign lasts exactly a beat, halved once for each overline. Counting its overlines is only tested.
- Every part of an accepted score fills the cycle, with no gap or overlap. A note sounds through its
  holds, even over the end of the cycle, and a rest is silent.
- At every instant, a hole is found exactly when neither player sounds. A clash is found exactly when
  both do and those two notes aren't on the list. Reading the list is only tested.
- The combined melody has every note that either player strikes, at its time, and no other. Where it
  rests or rings on is only tested.

Only tested: reading the legend, the rows and combining marks, and all that's drawn or printed. On
generated music, the findings and the drawn melody are compared with a plain model, and practice parts
are read back and compared with what was typed. The built program is run on a score of 20,000 beats.
