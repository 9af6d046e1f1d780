# quantize

quantize turns a melody that you played into written rhythm. You give it the moment when each note
began, a tempo and the meters, and it prints bars of note lengths, with ties and nested tuplets.

No one plays exactly in time, so a rhythm that's true to the playing can be hard to read. quantize
puts a price on each millisecond that it moves a note, and on each complication, such as a tie or a
tuplet. It prints the rhythm that costs the least in all, and you can set every price.

## Getting started
Build the program with `stet release -o out/quantize`, and then give it some times in seconds:

    $ echo 0.5 1.01 1.33 1.67 1.78 1.89 2.02 2.5 3.75 4.46 | out/quantize --tempo 60 --meters 3/4,3/8,2/4
    1  3/4  | r1/8 1/8 3:2[1/8 1/8 3:2[1/16 1/16 1/16]] 1/8 1/8 |
    2  3/8  | ~3/16 3/16 |
    3  2/4  | 1/2 |

                       amount  each     cost
    timing error (ms)  79.999     1   79.999
    ties and rests          2    15       30
    dots                    2     5       10
    beams                  14    10      140
    tuplet numbers          6    12       72
    nesting                 1    20       20
    subdivisions            0    25        0
    total                            351.999

Each of the first three lines is a bar, in which `1/8` is an eighth note, `r` marks a rest, `~` a tie,
and `3:2[…]` a triplet. The table below them is the bill, which shows what the rhythm costs. The last
note was played 40 ms before the third bar, and has moved into it. Add `--notes` to see how far each
note moved.

## Input
A file, or standard input, has the times in seconds, in order, with spaces or line breaks between
them. A `#` starts a comment, which ends with its line. Each note lasts until the next, and the last
one until the end of its bar, unless `--end` holds it for longer. Give exactly one of `--tempo`,
`--beats` and `--downbeats`.

| Option | Default | Meaning |
|-|-|-|
| `-t`, `--tempo` | | Quarter notes per minute, in every meter. `90x16,72` is sixteen bars at 90, and 72 from then on |
| `--start` | 0 | With `--tempo`, the second at which bar 1 begins. It may be negative |
| `--beats` | | A file with the time of every beat |
| `--downbeats` | | A file with the time of every bar line |
| `--end` | | The second at which the last note ended, on the same clock as the notes |
| `-m`, `--meters` | `4/4` | Each bar's meter. `4/4x8,6/8,3/4` is eight bars of 4/4, one of 6/8, and 3/4 from then on |
| `-d`, `--max-depth` | 2 | How deeply tuplets may nest: 0 for no tuplets, 1 for no nesting, up to 8 |
| `--tuplets` | `3:2,5:4,7:4` | The tuplets that may be used. Others are `2:3`, `5:3` and `11:8` |
| `--shortest` | `1/32` | The shortest note, as it's written |
| `--error-cost` | 1 | For each millisecond that a note is moved |
| `--tie-cost` | 15 | For each tied note, and each rest |
| `--dot-cost` | 5 | For each dotted note or rest |
| `--beam-cost` | 10 | For each beam or flag: one on an eighth, two on a sixteenth and so on |
| `--tuplet-cost` | 12 | For each tuplet, times its first number, so 5:4 costs more than 3:2 |
| `--nesting-cost` | 20 | For each tuplet, times the number of tuplets around it |
| `--subdivision-cost` | 25 | For each note or bracket in a tuplet that starts between the tuplet's pulses |

For a plainer rhythm, lower `--error-cost`, and for a more exact one, raise it. The exit code is 2
for a bad option or bad input, 3 if the output couldn't be written, and 141 if its reader has gone,
as after `| head`.

## Following your tempo
If you didn't play to a click, tap along with the recording, and give the taps in a file that's laid
out as the notes are, on the same clock. The first tap starts bar 1. A beat is the meter's pulse, so
7/8 has seven and 2/2 has two, but in meters of 6, 9, 12 and so on it's three pulses.

    $ echo 2 2.5 3 3.6 4.4 5.4 6.6 8 > taps
    $ echo 2 2.5 2.75 3 3.4 3.87 4.41 5.4 | out/quantize --beats taps --bars
    1  4/4  | 1/4 1/8 1/8 3:2[1/4 1/4 1/4] |
    2  4/4  | 1/4 3/4 |

    bar  starts (s)    tempo
      1    2.000000  100.000
      2    4.400000   48.000
    …

`--bars` lists each bar's start and tempo. Look there for a missed tap, which makes one bar too slow
and shifts all that follows.

- Between two taps, written time passes evenly, even inside a note or a tuplet. After the last tap,
  a quarter keeps the length that it had in the last gap.
- Where a list of tempos changes, that bar line's time is rounded to the microsecond, and the new
  tempo counts from there. Equal neighbors are no change.
- Written times are otherwise exact, and then rounded to the microsecond, with a half going later.
- A note from before bar 1 is written in bar 1 or later.

## Holding the last note
`--end` says when you let go. The piece then reaches the bar line that's nearest to that moment, by
the times that `--bars` shows, or the later of two that are equally near.

    $ echo 0 0.5 1.01 1.5 2 | out/quantize --tempo 120 --end 7.9
    1  4/4  | 1/4 1/4 1/4 1/4 |
    2  4/4  | 1/1 |
    3  4/4  | ~1/1 |
    4  4/4  | ~1/1 |
    …

- The added bars follow your meters and timing, even past the last tap, and are billed like any
  others. The end's distance from its bar line costs nothing.
- You get the cheapest rhythm that reaches that line. So a last note that's a little early may move
  into an added bar to save a tie, and very dear ties spread the last few notes over those bars,
  even ones that you played exactly.
- If the piece gets that far anyway, or has no notes, `--end` changes nothing.
- An end that's earlier than the last note was played is refused.

## Slips that aren't refused
These three are valid input, so you get a rhythm and no warning.
- A comma separates the tempos of a list. So `-t 92,5` means one bar at 92, and the rest at 5. Write
  `-t 92.5` for ninety-two and a half.
- Every number in the file starts a note. So a file with a start and an end on each line, such as a
  label file from Audacity, gives two notes for each. Keep just the starts.
- Limits that are too tight stretch the whole piece, since no note is ever left out. With
  `--shortest 1/4 -d 0`, a run of eighths becomes quarters, and each is later than the one before.
  Only the timing error in the bill and the list from `--notes` show that this has happened.

## Notation
Each line is a bar, with its number and its meter. Lengths are fractions of a whole note.

| Written | Meaning |
|-|-|
| `1/4`, `3/8` | A played note starts, as a quarter or a dotted quarter |
| `~1/4` | A quarter that's tied to the note before it, even across a bar line or a bracket |
| `r1/4` | A rest, which only comes before the first note |
| `3:2[1/8 1/8 1/8]` | Three in the time of two, so each length inside counts for 2/3 of itself |

A bar may hold any plain notes, dotted notes and tuplets that leave its beat in view. The same goes
for the inside of a tuplet, so 5:4 is read as a bar of five pulses. A note or a bracket has to
start and end in one of these ways:
- On pulses, which are the quarters of 3/4 or the eighths of 7/8.
- On the fourths of one pulse, or of one half, quarter and so on of a pulse, as in `1/16 1/8 1/16`.
- On the fourths of one pair of pulses, as in `3/8 1/8`. An even meter pairs its pulses from the
  start, so 4/4 shows its middle. In an odd meter, any two neighbors are a pair.

Meters of 6, 9, 12 and so on have beats of three pulses. There it covers whole beats, or else stays
in one beat, which is read as a bar of three.

## What's proved and what's tested
The Stet compiler proves some things about this program for every possible input. Others are only
tested, on some inputs.

### What's proved
These are true of any rhythm that the search returns:
- Every bar adds up to its meter exactly, and every tuplet adds up to its bracket.
- Each bar has the meter that you gave for it, with repeats counted and the last one going on.
- As many notes start as were played. They're matched in order, so none starts twice or is lost.
- No tuplet is nested too deeply or missing from your list. Every note is plain or has one dot, and
  no note, dot or tuplet's pulse is shorter than `--shortest`.
- Every note and bracket leaves the beat in view, by the rules under Notation.
- The bill's amounts and its total are right for the rhythm, at the tempos or taps that you gave.
- Every beat or bar line that you tapped falls at exactly its tap's time, in any meter and inside any
  tuplet. A note that you played on a tap may still be moved, if that's cheaper.
- If you played any notes and gave an end, the bars reach the bar line that's nearest to it, or the
  later of two. So you always let go before the middle of the bar that would come next.

### That you get the cheapest rhythm
This is proved, except for one step that's checked on every run.

The search first works out a lowest cost. It's proved that no rhythm which keeps the rules above costs
less, however many bars it has and however far it moves a note, even across a tap or a change of
tempo. None with fewer bars costs as little. A rhythm that breaks the rules under Notation, as
`3/16 3/16 1/8` does in 4/4, is never tried, even if it would cost less.

The program then builds the rhythm, and checks that it has just that cost. If it didn't, the program
would stop with a panic and print no rhythm.

It follows that there are no spare bars. The piece ends with the bar in which its last note starts, or
at the bar line that's nearest to your end, if that's later.

### What's only tested
The proofs start from the times, taps and options as they were read, and stop before anything is
turned into text. They say nothing of a run that panics or never ends. So only tests show that:
- The search finishes, and passes its own check. Its answers are compared with those of two slow,
  plain searches, which also tests the definitions that the proofs rest on.
- It finishes in reasonable time, even with a hole in the taps, a stray note, or dear ties or beams.
- An end which the piece reaches anyway leaves the very same rhythm.
- The arithmetic fits, at the ends of the ranges in NOTES.md. An overflow would be a panic, and not a
  wrong answer.
- Your times, taps and options are read correctly and passed to the search, and bad ones are refused.
- The table of `--bars` is right, including each bar's tempo.
- The printed text and costs match the rhythm. A separate reader adds up the printed fractions, and
  works out each line of the bill and of `--notes` again.

## Speed
With the defaults, a thousand notes take about a second, with one tempo or a thousand taps, and the
time grows in step with the piece. The search never settles for less than the cheapest rhythm, so
the runs below take longer. They have a thousand notes at a tempo of 120 unless they say otherwise,
and were timed on one core of a server with AVX2.

When notes have to move a long way, the time grows faster than the piece does:
- **A hole in the taps** that lasts a minute takes up to 17 s, or 200 s with ten thousand notes.
- **A very high `--tie-cost`** takes 1 to 2 s, or up to 19 s if the piece has a pause or a held note
  of two minutes.
- **A very high `--beam-cost`** takes 1 to 3 s in 2/4 and 4/4, and up to 18 s in 3/4, 3/8, 5/8, 6/8
  and 7/8.
- **A very low `--error-cost`** of 0.001 takes 5 s. With a stray note two minutes late, 0.01 or 0.001
  takes up to 12 s.
- **More notes than the limits have room for** have to spread out. If a hundred of the notes are at
  one moment, the run takes 4 s.
- **A very long silence or last note** is slow if ties are dear. At `--tie-cost 5000`, an hour of it
  takes 5 s after a few notes, and 35 s after a thousand.

Two settings make any of those slower still:
- **With deeper nesting,** at `-d 3`, a minute's hole in the taps takes 180 s.
- **With a huge `--error-cost`,** that hole takes 20 s at 1000000. If the costs have no large common
  factor, as at 999999.999, it takes 145 s.

Other runs are slow because there's more to try, or more to write:
- **Very long bars** have many places for a tuplet. Uneven playing takes 7 s in 16/4, 17 s in 32/4,
  100 s in 128/4 and over five minutes in 998/4. Even eighths take 180 s in 500/4, but only 0.3 s in
  501/4, whose beats of three leave fewer places.
- **A shorter `--shortest`** doubles the time with each halving.
- **Deeper nesting** takes 4 s at `-d 8`.
- **Deep nesting that costs next to nothing** is far slower. With free tuplets or
  `--error-cost 1000000`, each level takes up to six times as long, and at `-d 8` four notes take 95 s.
- **A very late `--end`** that adds a million bars takes 40 s and 260 MB.
- **A very long list of meters** is slow if there are as many tempos, or far more taps. A list of
  20,000 adds 12 s with 20,000 tempos, and 50 s with two million taps.

## Working on the program
`stet prove --thorough` checks the proofs, and `stet test --thorough --scripts` runs the tests.
NOTES.md has the rules that a change has to keep. The code is in src/, and the longer proofs are in
src/proofs/.

| To learn | Read |
|-|-|
| What's claimed of the rhythm | quantize.stet, whose terms are defined in allowed.stet |
| How the search works, and why it's right | search.stet, whose heading is a guide to the rest |
| What a rhythm is defined to cost | reading.stet and pace.stet |
| Which file does what about time | The heading of timing.stet |
| What's proved of taps, and of the end | drift.stet and ending.stet |

src/cheapest.tests compares the search with a model that tries every rhythm, on 3,150 small pieces.
Most of those have a start, tempos or taps, and a third have an end. It also compares it with a plain
search, at the default limits and at wider ones, and on 120 longer pieces whose notes move a long way.

test/waits.sh times a thousand notes with a hole in the taps, a stray note, and dear ties and beams.
Two scripts take minutes, and so are run by hand. slow/waits.sh draws 35 more pieces of that kind, and
slow/far.sh runs the longest pieces that the ranges allow.
