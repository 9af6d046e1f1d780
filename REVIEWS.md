# Reviews

## 2027-01-07, at 13ec6a8
I found no wrong answer and no panic. There are two bugs, and both are slow runs.

### Bugs
**1. A very high `--beam-cost` takes many minutes in 3/4 or 6/8.** It's how a user asks for no
eighths. These are a thousand even eighths:

    seq 0 0.25 249.75 | tmp/main -t 120 -m 3/4 --beam-cost 1000000

- Right: a total of 24827344.442 in 200 bars, or with `-m 6/8`, 249755000 in 500 bars. README.md says
  that with a very high `--beam-cost`, "a thousand notes take 5 to 30 s". A plain search in C that
  prunes nothing finds those totals in 9 s and 4 s.
- Seen: neither had printed anything when I stopped it after 9 minutes. In 4/4 it takes 1.4 s. In 6/8,
  100 notes take 6 s, 200 take 33 s and 400 take 176 s, with the right total for 400. A thousand
  unevenly played notes ran for over 4 minutes in 3/4, 3/8, 5/8, 6/8 and 7/8.

**2. A very high `--tie-cost` takes minutes if the piece has one long pause or a held last note.**
These are a thousand eighths in 4/4, with a pause of two minutes in the middle or at the end:

    (seq 0 0.25 124.75; seq 245 0.25 369.75) | tmp/main -t 120 --tie-cost 1000000
    seq 0 0.25 249.75 | tmp/main -t 120 --tie-cost 1000000 --end 370

- Right: an answer in seconds. README.md says 5 to 30 s for a thousand notes with a very high
  `--tie-cost`. Its row for long silences gives 15 s for a whole hour, though at `--tie-cost 5000`.
- Seen: the first took 367 s, and I stopped the second after 400 s. With no pause it takes 2 s, with
  one of 10 s it takes 18 s, and with one of 30 s it takes 74 s.

### For the owner to decide
These follow README.md or NOTES.md, but could hurt a user. None gives a warning.
- **Dear ties move notes that were played exactly.** `0 0.5 1 1.5` with `-t 120 --tie-cost 5000` is
  four quarters. Add `--end 8`, and the last two move by 1 s and 2.5 s, into bars 2 and 3. The ticket
  only speaks of adding bars (question 1 in NOTES.md). A silence is closed up in the same way.
- **Notes from long before bar 1 are crammed into it.** The same notes with `-t 120 --start 60` become
  nested 32nds, each a minute late. A thousand notes that are all before bar 1 take 36 s.
- **Some slips are valid input.** `-t 92,5`, with a decimal comma, is one bar at 92 and the rest at 5.
  A label file with a start and an end on each line, as Audacity writes, gives two notes for each.
  `--beats /dev/stdin` with no FILE leaves no notes to read, and prints an empty bill.
- **Nothing limits a run's time.** Four notes at `-d 8 --error-cost 1000000` ran until I stopped them
  after a minute. Milder settings are slow too: at `-d 5 --error-cost 100`, a hundred notes take 44 s.

### What I tried
- 63,000 small random pieces, against a separate reader and an exact search in Python. They mixed
  meters, lists of tempos, both kinds of taps, six tuplets, free and dear costs, notes at one moment
  or before bar 1, and ends within a microsecond of the middle of a bar. Every sum, total, count of
  bars and row of `--bars` and `--notes` agreed. An end that was reached anyway never changed the output.
- 8,000 runs at the ends of the ranges in NOTES.md. None panicked, but I stopped 140 of them after 2 s.
- Odd text (a byte order mark, UTF-16, `nan`, exponents, halves of a microsecond), bad and repeated
  options, a folder as a file, one file as both notes and taps, the program piped into itself, a
  full disk, and closed input and output.
- About 90 timed runs, of up to 10,000 notes or 500,000 bars, mostly four at a time on four cores.
