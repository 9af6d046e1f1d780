# quantize

Turns the moments when a melody's notes began into written rhythm, with ties and nested tuplets. It
prints the rhythm that has the lowest total cost, where you set what timing errors and each
complication cost. Build it with `stet release -o out/quantize`.

    $ echo 0.5 1.01 1.33 1.67 1.78 1.89 2.02 2.5 3.75 4.46 | out/quantize --tempo 60 --meters 3/4,3/8,2/4
    1  3/4  | r1/8 1/8 3:2[1/8 1/8 3:2[1/16 1/16 1/16]] 1/8 1/8 |
    2  3/8  | ~3/16 3/16 |
    3  2/4  | 1/2 |

                       amount  each     cost
    timing error (ms)  79.999     1   79.999
    ties and rests          2    15       30
    dots                    2     5       10
    beams                  14    10      140
    tuplet numbers          6    12       72
    nesting                 1    20       20
    subdivisions            0    25        0
    total                            351.999

The last note was played 40 ms before the third bar, and has moved into it. `--notes` lists how far
each note moved.

## Input
A file, or standard input, has the times in seconds from the start of the first bar, in order, with
spaces or line breaks between them. A `#` starts a comment, which ends with its line. Each note
lasts until the next, and the last one until the end of its bar.

| Option | Default | Meaning |
|-|-|-|
| `-t`, `--tempo` | required | Quarter notes per minute, in every meter |
| `-m`, `--meters` | `4/4` | Each bar's meter. `4/4x8,6/8,3/4` is eight bars of 4/4, one of 6/8, and 3/4 from then on |
| `-d`, `--max-depth` | 2 | How deeply tuplets may nest: 0 for no tuplets, 1 for no nesting, up to 8 |
| `--tuplets` | `3:2,5:4,7:4` | The tuplets that may be used. Others are `2:3`, `5:3` and `11:8` |
| `--shortest` | `1/32` | The shortest note, as it's written |
| `--error-cost` | 1 | For each millisecond that a note is moved |
| `--tie-cost` | 15 | For each tied note, and each rest |
| `--dot-cost` | 5 | For each dotted note or rest |
| `--beam-cost` | 10 | For each beam or flag: one on an eighth, two on a sixteenth and so on |
| `--tuplet-cost` | 12 | For each tuplet, times its first number, so 5:4 costs more than 3:2 |
| `--nesting-cost` | 20 | For each tuplet, times the number of tuplets around it |
| `--subdivision-cost` | 25 | For each note or bracket in a tuplet that starts between the tuplet's pulses |

For a plainer rhythm, lower `--error-cost`, and for a more exact one, raise it. The exit code is 2
for a bad option or bad input, 3 if the output couldn't be written, and 141 if its reader has gone,
as after `| head`.

## Notation
Each line is a bar, with its number and its meter. Lengths are fractions of a whole note.

| Written | Meaning |
|-|-|
| `1/4`, `3/8` | A played note starts, as a quarter or a dotted quarter |
| `~1/4` | A quarter that's tied to the note before it, even across a bar line or a bracket |
| `r1/4` | A rest, which only comes before the first note |
| `3:2[1/8 1/8 1/8]` | Three in the time of two, so each length inside counts for 2/3 of itself |

A bar may hold any plain notes, dotted notes and tuplets that leave its beat in view. The same goes
for the inside of a tuplet, so 5:4 is read as a bar of five pulses. A note or a bracket has to
start and end in one of these ways:
- On pulses, which are the quarters of 3/4 or the eighths of 7/8.
- On the fourths of one pulse, or of one half, quarter and so on of a pulse, as in `1/16 1/8 1/16`.
- On the fourths of one pair of pulses, as in `3/8 1/8`. An even meter pairs its pulses from the
  start, so 4/4 shows its middle. In an odd meter, any two neighbors are a pair.

Meters of 6, 9, 12 and so on have beats of three pulses. There it covers whole beats, or else stays
in one beat, which is read as a bar of three.

## What's proved and what's tested
Proved, of any rhythm that the search returns:
- Every bar adds up to its meter exactly, and every tuplet to its bracket.
- Each bar has the meter that you gave for it, with repeats counted and the last one going on.
- As many notes start as were played. They're matched in order, so none starts twice or is lost.
- No tuplet is nested too deeply or missing from your list. Every note is plain or has one dot, and
  no note, dot or tuplet's pulse is shorter than `--shortest`.
- Every note and bracket leaves the beat in view, by the rules under Notation.
- The bill's amounts and its total are the rhythm's own, with each written time worked out exactly
  and then rounded to the microsecond. src/reading.stet defines them, apart from the code.

**That the cost is the lowest** is proved, but for one step that's checked at run time:
- Proved: the search works out a figure, and no rhythm that keeps the rules above costs less,
  however many bars it has and however far it moves a note. None with fewer bars costs as little.
- Checked on every call: the rhythm that's written out costs just that figure. If it didn't, the
  program would panic and print no rhythm.
- Proved from those two: the piece ends with the bar in which its last note starts.

The proofs start from the times and options as they were read, and stop before anything is turned
into text. They say nothing of a run that panics or never ends. So these are only tested:
- That the search finishes, and passes its check. It's compared with a model that tries every rhythm
  on about a thousand small pieces, and with a plain search at the default limits and wider ones.
  Those also test the definitions that the proofs rest on.
- That the arithmetic fits, on pieces at the ends of the ranges in NOTES.md. An overflow would be a
  panic, and not a wrong answer.
- Reading the times and options, and passing them to the search.
- That the printed text and costs match the rhythm. A separate reader adds up the printed fractions
  and works out each line of the bill and of `--notes` again.

## Speed
With the defaults, a thousand notes take a second or two, and the time grows in step with the piece.
The search never settles for less than the cheapest rhythm, so these take longer:

| What | For example, at 120 |
|-|-|
| A very high `--tie-cost` or `--beam-cost` | A thousand notes take 5 to 30 s |
| A very low `--error-cost` | At 0.001, a hundred notes take 10 s |
| A shorter `--shortest` | Each halving doubles the time |
| Deeper nesting | At `-d 8`, a thousand notes take 15 s |
| Deep nesting that costs next to nothing | With free tuplets or `--error-cost 1000000`, each level takes about six times as long. At `-d 8`, four notes take over five minutes |
| More notes than the limits have room for | 250 notes that are 20 ms apart take 8 s. A hundred at one moment make the whole piece over ten times as slow |
| A very long silence, with dear ties | At `--tie-cost 5000`, an hour of it takes 15 s |
