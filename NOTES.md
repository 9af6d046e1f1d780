# Notes

## Rules that must always hold
1. Every bar adds up to its meter exactly, and so does every tuplet to its bracket.
2. Each note that I played starts once, in the order that I played it, even if it's tied across a
   change of meter.
3. No rhythm that keeps these rules, and those under Notation in README.md, costs less than the one
   that I get. That's by the timing that I gave, and includes any that moves a note into another
   bar, or across a tap or a change of tempo.
4. I never get a tuplet that's nested deeper than I allowed, a tuplet that I didn't list, or a note
   that's shorter than I allowed. These three are my limits.
5. The cost that's printed is the cost of the rhythm that's printed.
6. Every beat or bar line that I tapped is written at exactly its tap's time, so no drift builds up,
   whatever the meters and tuplets.
7. If I played any notes, the bars reach the bar line that's nearest to my end.
8. At the default limits and in ordinary meters, a hole in my taps, a two-minute pause, or dear ties
   or beams never turn a thousand notes into minutes of waiting. The exception is a hole in my taps
   with a huge `--error-cost`, such as 999999.999, which may take minutes.

## Other rules
These are the ones that neither SPEC.md nor README.md gives.

### What's written
- No notes give no bars, and a cost of 0, whatever the end.
- Notes that begin at the same moment are written one after another, and pay for the timing error.
- Silence pays for its ties, one or more in each bar. So with a low `--error-cost` or a high
  `--tie-cost`, the cheapest rhythm closes it up.
- If several rhythms are the cheapest and have the fewest bars, the same one is always printed.
- A run takes as long as the cheapest rhythm needs. It's never cut short or refused for being slow.

### Timing
- Every time that I give is rounded to the microsecond as it's read, before it's compared with any
  other. Positions in a bar are never rounded.
- Timing error is real milliseconds, so the same fraction of a beat costs more in a slow bar.
- The lists of tempos and meters count bars separately.
- Spare taps add no bars.
- The start of bar 1 counts as a bar line that may be the nearest to `--end`.
- With taps, a bar's tempo in `--bars` is its quarters divided by its exact length in minutes, to
  three decimals, with a half going up.

### What's accepted
- A line ends at LF, CR LF, CR or any other of Unicode's line breaks.
- A note that's earlier than the one before it is refused, with its line number.
- There have to be two taps or more. Each one, even a spare one, has to be later than the one before,
  by a gap that means a tempo from 1 to 10,000. A refusal names the option, and a faulty tap's line.
- `--start` with taps is refused.
- A refusal of `--end` names the option. With no notes, any valid time will do.
- A meter's lower number is a power of two, so 4/3 is refused. So is a meter whose pulse is shorter
  than `--shortest`.
- A tuplet's pulse is a plain note. Its two numbers differ and each is less than twice the other, so
  5:2 is given as 5:4.
- `--error-cost` can't be 0, since the rhythm would then ignore the performance. Other costs can.
- To keep the arithmetic exact, numbers have ranges: times within a million seconds of 0, on either
  side, a tempo from 1 to 10,000, costs up to a million, 999 pulses in a bar, tuplet numbers up to
  32, and notes down to 1/1024. Tempos and costs have up to three decimal places.
