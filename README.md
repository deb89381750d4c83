# kotekan

In Balinese gamelan, two players often share one fast melody, each filling the other's gaps. This is
called *kotekan*. The *polos* is the part that mostly plays on the beat, and the *sangsih* is the part
that plays between its notes. Together they are the *pair*.

This command is for a composer who types such parts in number notation. It prints the melody that the
pair makes together and a practice part for each player, and it checks the pair for two kinds of trouble:
- A **hole** is a time when neither player sounds.
- A **clash** is a time when both sound, and their two notes aren't on the composer's list of those that
  may sound together.

A note that's held still sounds, so it can fill a hole or make a clash. Only the pair is checked, so a
slower part or a gong does neither.

## Running it

Build it with `stet build`, which writes tmp/main. This score is examples/study.txt. It begins with a
legend, which says what each sign means. In its rows, a number is a note and a `.` is a rest. A dot
above or below a note changes its octave, and each overline halves its length.

```
title    = Small study
cycle    = 4
notes    = 1 2 3 5 6
gongs    = G P
rest     = .
hold     = -
bar      = |
high     = .
low      = .
overline = _
pair     = polos sangsih
together = 1+1 3+1^

         _______   _______   _______   _______
         _______   _______   _______   ___
polos:   6 1 . 6 | 1 . 6 1 | 3 5 . 3 | 5 . 3
         .     .       .
         _______   _______   _______   _______
         _______   _______   _______   ___
                             .     .
sangsih: . 1 2 . | 1 2 . 1 | 1 . 6 1 | . . 5

jublag:  6         -         3         -
         .
gong:    .         P         .         G
```

This command prints its melody and its check:

```
$ tmp/main examples/study.txt --melody --check
Small study

Combined melody
p polos, s sangsih, + both, - still ringing, ? hole, ! clash

beat    1         2         3         4
        _______   _______   _______   _____
        _______   _______   _______   ___
melody: 6 1 2 6   1 2 6 1   3 5 6 3   5 . 3
        .     .       .

                            .     .
with                        1     1       5
player  p + s p   + s p +   + p s +   p   +
check                                   ? !
jublag: 6         -         3         -
        .

gong:   .         P         .         G

Check of polos and sangsih: 1 hole, 1 clash

beat   length  polos at  sangsih at  what happens
4+1/4  1/4     16:42     21:42       hole: neither player sounds
4+1/2  1/2     16:44     21:44       clash: 3+5 isn't on your list
```

The `player` row says who strikes each note. The `with` row has the second player's note wherever the
two strike different notes at once. The check gives the line and column of each player's sign, so the
clash is between the 3 at line 16, column 44, and the 5 below it.

These are the other ways to run it:

    tmp/main examples/study.txt                      # the melody, both practice parts and the check
    tmp/main examples/study.txt --melody --width 40  # the melody, on a narrower page
    tmp/main examples/study.txt --practice sangsih   # any part, by its name
    tmp/main --notes < examples/study.txt            # every note's beat and length, as it was read

The exit code says how it went:

| Code | Meaning |
|-|-|
| 0 | It printed its reports, and any check among them found nothing. |
| 1 | It printed a check that found a hole or a clash. |
| 2 | The score or an option was refused. |
| 3 | A report couldn't be written, as on a full disk. |
| 101 | The text of `--help` couldn't be written, or the program met a bug of its own. |
| 141 | A pipe's reader stopped early. |

A refusal gives the line and column of the character that's wrong, or the start of the line for a
mistake in the legend, a section's line, the order, a part's name or a part's length.

## Writing a score

**The legend** is the `key = value` lines. It needs `notes` and `pair`, and `cycle` unless every
section has its own. A sign is one character, a key may list several with spaces between them, and a
sign that isn't listed is refused. On these lines, a `#` begins a comment after a space or a tab, and is
otherwise refused, as in `section = x#1`. Only the title keeps a `#` as part of its text.

| Key | Gives |
|-|-|
| `cycle` | the beats in the gong cycle, such as `8` or `7+1/2` |
| `pair` | the names of the two parts that interlock |
| `notes`, `gongs` | the note numbers, and the gong marks |
| `rest`, `hold` | the signs for a silence, and for letting the sign before carry on |
| `bar` | signs that are only for the eye, and take no time |
| `high`, `low`, `overline` | the signs that are typed on the lines above and below a row |
| `together` | the notes that the pair may sound at once. `1^` is a high 1, and `6v` a low 6 |
| `title` | a heading for the music |
| `section`, `order` | the sections of a whole piece, and how they're played. See below |

**A row** begins with its part's name and a colon. More rows with that name continue the part. Each
note, gong mark, rest or hold lasts a beat, and each overline in its column halves that. Every part,
gongs included, has to add up to the cycle. `#` begins a comment. A typed overline may run across a bar
line, but one on a bar line alone is refused, and so is a combining one.

**A part's name** has to be typed the same way on all its rows. Two names that differ only in case, in
invisible characters or in how an accent is typed are refused. Any other spelling is another part: with
`jublag` in one section and `jublak` in the next, each is `tacet` in the other's, with no warning.

**An octave dot** stands right above its note, under any typed overlines, or right below it. Two
stacked dots make two octaves. A dot that touches no note, or one above and one below, is refused. A
blank line between two rows keeps their dots apart.

If one sign is both `high` and `low`, only its place says whose dot it is. So it's refused:
- Right above or below a line with only a comment, which may have parted it from its row. A blank line
  between the two settles it. When you comment out a row, comment out its dots too. A comment at the end
  of a row, or of a line of dots, is fine.
- As a low dot, if the next row has a note in its column, with only lines of dots and overlines between
  the rows, and a typed overline anywhere on those below the dot. A blank line under the low dots settles
  it, and printed music has one there.

A dot above a typed overline never raises the note under it. If it isn't refused, it lowers the note
right above it, as in the study. `--notes` shows where each dot went.

Unicode's combining dots (U+0307, U+0323) and overlines (U+0305, U+0304, U+033F) work too, and need
no line in the legend. A dot that's typed right above a note with a combining overline raises it.

## A clash that keeps coming

When the same clash comes several times in a row, the check lists it once. In examples/clash.txt, the
pair begins with three strokes of 3 against 5:

```
cycle    = 4
notes    = 1 2 3 5 6
gongs    = G P
rest     = .
overline = _
pair     = polos sangsih

         ___ ___
polos:   3 3 3 1 . 2
         ___ ___
sangsih: 5 5 5 . . 1
gong:    .   P   . G
```

```
$ tmp/main examples/clash.txt --melody --check
Combined melody
p polos, s sangsih, + both, - still ringing, ? hole, ! clash

beat    1     2     3     4
        ___   ___
melody: 3 3   3 1   .     2
with    5 5   5           1
player  + +   + p         +
check   ! !   !     ?     !
gong:   .     P     .     G

Check of polos and sangsih: 1 hole, 2 clashes

beat  length  polos at  sangsih at  what happens
1     1+1/2   9:10      11:10       clash: 3+5 isn't on your list (3 times)
3     1       9:18      11:18       hole: neither player sounds
4     1       9:20      11:20       clash: 2+1 isn't on your list
```

The row has the beat and the places of the first stroke, and lasts to the end of the last. The heading
counts it once, and the melody keeps a `!` under every stroke. It makes no difference whether both
players strike again, or one holds.

The same clash is the same two notes, in the same octaves, with the same player on each, so 3+5, 5+3
and 3+5^ are three clashes. A row ends as soon as anything else is heard, even a note that's played
alone, and at the latest with its section or the cycle.

## A piece with sections

A score with no sections is one gong cycle, which loops. This is examples/piece.txt, which is played
through once:

```
title    = Small piece
cycle    = 4
notes    = 1 2 3 5 6
gongs    = G P
rest     = .
hold     = -
overline = _
pair     = polos sangsih
together = 3+6
order    = pengawak*2 pengecet*3 pengawak

section = pengawak
polos:   - 1 . 3
sangsih: . . 2 .
jublag:  1 - 3 -
gong:    . P . G

section = pengecet 2
         ___ ___
polos:   - 5 . 5
         ___ ___
sangsih: 6 . . .
gong:    .   G
```

Its polos begins each section with a hold, so what's heard there depends on what came before:

```
$ tmp/main examples/piece.txt --check
Check of polos and sangsih: 2 holes, 1 clash

section   beat  length  polos at  sangsih at  when            what happens
pengawak  1     1       13:10     14:10       at the start    hole: neither player sounds
pengecet  1     1/2     20:10     22:10       after pengecet  clash: 5+6 isn't on your list
pengecet  2     1/2     20:14     22:14       always          hole: neither player sounds
```

**A section** has the rows from its `section` line to the next. Its name is one word without `*` or `#`,
and may be followed by a cycle of its own. The rest of the legend serves all sections, and may stand
anywhere, but a `together` line below the first `section` line is refused. Both of the pair must be in
every section. Any other part may be left out, and is silent there. A part that's there has to fill the
section's cycle, with more than holds.

**The order** has to name every section, and a count is 1 to 999. Without an order, each section is
played once, as written. A hold that begins a section carries on what that part was sounding just
before, which is silence at the piece's start.

**The check** counts beats from the section's start, and a finding ends with its section at the latest.
One that's the same at every playing of its section is listed once, as `always`. Any other is listed for
each way of entering that gives it: `at the start`, or `after` the section that's played just before. So
if a join makes a clash come more times in a row, each way of entering has a whole row for it, with
its own number.

**The melody and the practice parts** give the order, and then draw each section once, as written. The
melody and its marks show a section's first playing, so the clash above is only in the check. A part's
own practice part has `tacet` where it's left out.

**`--notes`** lists each part through the whole piece, repeats included, with beats counted from the
piece's start. A note's length runs through its holds across joins, and stops at the piece's end.

## What's proved, and what's only tested

`stet prove` checks the proved rules against the code, for all scores at once. `stet test --scripts`
tries the other rules on many scores.

The proofs begin once the text has been sorted into lines, each character has its column, and the
legend has been read. They end before anything is drawn or printed. Between those, for every score
that's accepted, it's proved that:
- Each sign in a row means what the legend says. No dot adds, removes or changes a rest.
- All that's typed above or below the rows is one of the legend's dots or overlines, with no combining
  mark on it.
- Each stack of typed dots touches exactly one note. A note is an octave higher for each high dot that's
  stacked right above it or combined with it, and likewise lower for each low dot. A dot above its
  typed overline doesn't count.
- No dot that's both `high` and `low` touches a line with only a comment. None lowers a note while the
  next row has a note in its column, with only lines of dots and overlines between the rows, and a typed
  overline below the dot.
- A sign lasts exactly a beat, halved once for each overline that's typed above it in its column or
  combined with it. A bar line takes no time, and has no combining mark.
- Each section runs from its `section` line to the next, no row is outside the sections, and the order
  plays every one. A score with no such line is a single section, with the legend's cycle.
- In each section, each name that begins a row has exactly one part, and the pair is the two that the
  legend names, in that order. A part has all the signs of its rows there, in order, and no others.
- Every part in a section fills that section's cycle, with no gap or overlap. A note sounds through its
  holds, and a rest is silent.
- A player's hold at the start of a section carries on what that player sounded at the end of the one
  before, or silence at the piece's start. In a score with no sections, it carries on from the end of
  the cycle.
- At every instant of every playing, with all the repeats written out, the check has a hole for that
  playing exactly when neither player sounds. It has a clash exactly when both do and those two notes
  aren't on the list. It has no row for a join that's never played.
- A clash that keeps coming is one row, until it stops or its section or cycle ends. The row's number is
  exactly how many strokes of the clash were found in that time. It has the beat and the places of the
  first, and ends with the last. Finding the strokes is only tested.
- However a section is entered, its combined melody has every note that either player strikes, at its
  time and as that player's, and no other. It rests exactly when both players are silent, and otherwise
  some note rings.

The rest is only tested:
- Splitting and sorting the lines is tested, and so that a line of dots is never taken for a part's row,
  or for more of a comment, and that a comment's line is never taken for a blank one.
- Finding the columns is tested. So is reading the legend, with its cycle and its list, each section's
  name and cycle, and the order's names and counts, and so is the order that's used when none is given.
- Tests show that a `together` line in a section is refused, and so are two names that are nearly alike,
  and a `#` on a legend's line with no space or tab before it.
- They show that a well-written score is accepted, that a typed overline with no sign under it is refused,
  what each refusal says, and which of two mistakes is reported.
- They show that a clash counts once where it begins and once at each new stroke, that a hole is a single
  row, and that a row's lines and columns point to the right signs.
- They show that no row of the check is listed twice, that one that's heard at every playing says
  `always`, and that the rows are in order.
- They show that the melody is a section's first playing, with a mark for each hole and each stroke of a
  clash.
- The beats and lengths that `--notes` lists are tested.
- All that's drawn or printed is tested, with the practice parts and the blank lines under low dots, and
  so are the exit codes.

The tests generate scores with different legends, layouts and page widths, and up to four parts beside
the pair, in rhythms down to an eighth of a beat. They read each row of the melody and of the practice
parts back by its columns, and compare those, the check and the list of notes with a plain model. They
also give those scores comments, other line endings and stray characters. They generate pieces of up to
four sections too, and compare all that's printed with a model that plays every repeat. In small
scores they misplace comments, high dots, legend lines and `#`s, and mistype a name, and expect a
refusal or the music that was meant. The built program is run on a score of 20,000 beats, on a clash
that comes 80,000 times, on a sign with 30 overlines, on a piece with 5,000 sections, on 20,000 stacked
dots, on 50,000 names, and, without `--notes`, on a piece of 2^32 beats.

It isn't proved that the program never panics. Overflows and indexes are checked as it runs, so one
that's out of range would stop it, and not give a wrong answer.

## Finding your way in the code

`read` in src/score.stet lists the steps from a score's text to its timed parts, and each step has a
module. src/report.stet prints the reports. The melody marks the incidents that src/interlock.stet finds,
and the check lists the findings that src/findings.stet folds them into. NOTES.md has the rules that must
always hold, and the smaller ones that this page leaves out.

A module's tests stand beside it. src/model.tests is the plain model, src/command has the tests of the
whole command, and the scripts in test/ run the built program.
