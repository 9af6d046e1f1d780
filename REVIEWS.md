# Reviews

## 2027-01-07, at 13ec6a8
I found no wrong answer and no panic. There are two bugs, and both are slow runs.

### Bugs
**1. A very high `--beam-cost` takes many minutes in 3/4 or 6/8.** It's how a user asks for no
eighths. These are a thousand even eighths:

    seq 0 0.25 249.75 | tmp/main -t 120 -m 3/4 --beam-cost 1000000

- Right: a total of 24827344.442 in 200 bars, or with `-m 6/8`, 249755000 in 500 bars. README.md says
  that with a very high `--beam-cost`, "a thousand notes take 5 to 30 s". A plain search in C that
  prunes nothing finds those totals in 9 s and 4 s.
- Seen: neither had printed anything when I stopped it after 9 minutes. In 4/4 it takes 1.4 s. In 6/8,
  100 notes take 6 s, 200 take 33 s and 400 take 176 s, with the right total for 400. A thousand
  unevenly played notes ran for over 4 minutes in 3/4, 3/8, 5/8, 6/8 and 7/8.

**2. A very high `--tie-cost` takes minutes if the piece has one long pause or a held last note.**
These are a thousand eighths in 4/4, with a pause of two minutes in the middle or at the end:

    (seq 0 0.25 124.75; seq 245 0.25 369.75) | tmp/main -t 120 --tie-cost 1000000
    seq 0 0.25 249.75 | tmp/main -t 120 --tie-cost 1000000 --end 370

- Right: an answer in seconds. README.md says 5 to 30 s for a thousand notes with a very high
  `--tie-cost`. Its row for long silences gives 15 s for a whole hour, though at `--tie-cost 5000`.
- Seen: the first took 367 s, and I stopped the second after 400 s. With no pause it takes 2 s, with
  one of 10 s it takes 18 s, and with one of 30 s it takes 74 s.

### For the owner to decide
These follow README.md or NOTES.md, but could hurt a user. None gives a warning.
- **Dear ties move notes that were played exactly.** `0 0.5 1 1.5` with `-t 120 --tie-cost 5000` is
  four quarters. Add `--end 8`, and the last two move by 1 s and 2.5 s, into bars 2 and 3. The ticket
  only speaks of adding bars (question 1 in NOTES.md). A silence is closed up in the same way.
- **Notes from long before bar 1 are crammed into it.** The same notes with `-t 120 --start 60` become
  nested 32nds, each a minute late. A thousand notes that are all before bar 1 take 36 s.
- **Some slips are valid input.** `-t 92,5`, with a decimal comma, is one bar at 92 and the rest at 5.
  A label file with a start and an end on each line, as Audacity writes, gives two notes for each.
  `--beats /dev/stdin` with no FILE leaves no notes to read, and prints an empty bill.
- **Nothing limits a run's time.** Four notes at `-d 8 --error-cost 1000000` ran until I stopped them
  after a minute. Milder settings are slow too: at `-d 5 --error-cost 100`, a hundred notes take 44 s.

### What I tried
- 63,000 small random pieces, against a separate reader and an exact search in Python. They mixed
  meters, lists of tempos, both kinds of taps, six tuplets, free and dear costs, notes at one moment
  or before bar 1, and ends within a microsecond of the middle of a bar. Every sum, total, count of
  bars and row of `--bars` and `--notes` agreed. An end that was reached anyway never changed the output.
- 8,000 runs at the ends of the ranges in NOTES.md. None panicked, but I stopped 140 of them after 2 s.
- Odd text (a byte order mark, UTF-16, `nan`, exponents, halves of a microsecond), bad and repeated
  options, a folder as a file, one file as both notes and taps, the program piped into itself, a
  full disk, and closed input and output.
- About 90 timed runs, of up to 10,000 notes or 500,000 bars, mostly four at a time on four cores.

## 2027-01-07, a second look, at 4e238b3
I found no wrong answer and no panic. There are two more slow runs, and neither needs a very high
cost. The code hasn't changed since the review above, so its two bugs are still open.

### Bugs
**1. With a low `--error-cost`, one late note turns seconds into minutes.** README.md suggests a lower
one for a plainer rhythm. These are a thousand eighths, and a stray note two minutes after them:

    (seq 0 0.25 249.75; echo 370) | tmp/main -t 120 -m 2/4 --error-cost 0.01

- Right: a total of 11157.5 in 253 bars, in seconds. A plain search in C that prunes nothing finds
  that in 7 s. README.md says that a very low `--error-cost` is slower, but only warns of silences
  "with dear ties", and these ties have their default cost.
- Seen: the right total, after 284 s. Without the stray note it takes 8 s, and it's no slower with
  the pause in the middle, at the start or as an `--end`. With the note at 280 it takes 101 s, and at
  310 it takes 207 s.

**2. A hole in the taps takes minutes, with every cost and limit at its default.** Here the player
stops tapping for a minute, and plays on:

    (seq 0 0.5 100; seq 160 0.5 250) > /tmp/taps
    seq 0 0.25 249.75 | tmp/main --beats /tmp/taps --bars

- Right: a total of 3510336.59 in 96 bars, in seconds. The plain search finds that in 6 s. README.md
  tells the user to look for missed taps in `--bars`, which only prints when the search is over. It
  does warn of "more notes than the limits have room for", but with 8 s, or "over ten times as slow".
- Seen: the right total, after 168 s. A hole of 30 s takes 75 to 98 s, and no hole takes 0.5 s.

### For the owner to decide
- **Very long bars are slow, and README.md's Speed table doesn't say so.** They're the only way to
  ask for no bar lines. The thousand eighths above take 215 s at `-t 120 -m 500/4`, but 0.4 s at
  `-m 501/4`. A thousand unevenly played notes take 5 s in 16/4 and 14 s in 32/4, and I stopped them
  after 200 s in 998/4.
- **Limits that are too tight stretch the whole piece, with no warning.** At
  `-t 120 --shortest 1/4 -d 0`, those eighths become quarters, and the last is 250 s late. That's the
  cheapest rhythm allowed, and only the bill and `--notes` show what happened.

### What I tried
- 25,000 pieces made from a known rhythm and played exactly, with up to 157 notes, four levels of
  nesting, tuplet numbers up to 32, bars of up to 33 pulses and notes down to 1/1024. By a separate
  reader, each answer kept the limits, had the printed total, and cost no more than the known rhythm.
  I stopped three more after 10 s. I also read the output for twelve common figures at four tempos.
- The ticket's second rule, against a build of 0b01fc8, from before `--end`. The output was the same
  for 2,000 random pieces, and for one of 10,000 notes, which took about as long.
- Files reached through links, named pipes and `<(…)`, odd file names, 300 MB of comments, and odd
  ways to write a tempo or a cost.
- Notes, taps and a reader that each stalled for 400 s, pipes that don't block, a terminal as input,
  signals while reading and searching, and a limit on the output file's size.
- About 100 timed runs, mostly four at a time on four cores: chords, grace notes, each note twice,
  wrong tempos, milliseconds for seconds, eleven tuplets, coarse and fine `--shortest`, and 100,000
  notes, which take 104 s.
