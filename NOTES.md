# Notes

## Rules that must always hold
1. Every bar adds up to its meter exactly, and so does every tuplet to its bracket.
2. Each note that I played starts once, in the order that I played it, even if it's tied across a
   change of meter.
3. No rhythm within my limits costs less than the one that I get, by the timing that I gave, even
   one that moves a note into another bar, or across a tap or a change of tempo. If I gave an end,
   that's of the rhythms that keep rule 7.
4. I never get a tuplet that's nested deeper than I allowed, a tuplet that I didn't list, or a note
   that's shorter than I allowed.
5. The cost that's printed is the cost of the rhythm that's printed.
6. Every beat or bar line that I tapped is written at exactly its tap's time, so no drift builds up,
   whatever the meters and tuplets.
7. If I played any notes, the bars reach the bar line that's nearest to my end.
8. At the default limits and in ordinary meters, a hole in my taps, a two-minute pause, or dear ties
   or beams never turn a thousand notes into minutes of waiting.

## Other rules
- The limits are the tuplets' depth, the list of tuplets and the shortest note. Where a note may
  stand in its bar follows the usual rules of engraving, and isn't an option.
- Notes that begin at the same moment are written one after another, and pay for the timing error.
- A tempo always counts quarters, so a change of meter doesn't change the speed.
- A meter's lower number is a power of two, so 4/3 is refused.
- A run takes as long as the cheapest rhythm needs. It's never cut short or refused for being slow.
- Silence pays for its ties, one or more in each bar. So with a low `--error-cost` or a high
  `--tie-cost`, the cheapest rhythm closes it up.
- Played and written times are rounded to the microsecond before they're compared, and for a written
  time a half goes later. Positions in a bar are never rounded.
- Timing error is real milliseconds, so the same fraction of a beat costs more in a slow bar.
- The timing comes from exactly one of `--tempo`, `--beats` and `--downbeats`.
- Bar 1 begins at `--start`, or at the first tap. `--start` with taps is refused.
- Any time may be negative. A note from before bar 1 is written in bar 1 or later.
- The lists of tempos and meters count bars separately. Where the tempo changes, that bar line's
  time is rounded to the microsecond, and the new tempo counts from there. Equal neighbors are no
  change.
- A tapped beat is the meter's pulse, or three pulses in meters of 6, 9, 12 and so on.
- Between two taps, written time passes evenly, even inside a note or a tuplet that spans a tap.
  After the last tap, a quarter keeps the length that it had in the last gap. Spare taps add no bars.
- There have to be two taps or more. Each one, even a spare one, has to be later than the one before,
  by a gap that means a tempo from 1 to 10,000. A refusal names the option, and a faulty tap's line.
- `--bars` gives each printed bar's start and tempo. With taps, that's its quarters divided by its
  exact length in minutes, to three decimals, with a half going up.
- A line ends at LF, CR LF, CR or any other of Unicode's line breaks.
- A time that's earlier than the one before it is refused, with its line number.
- The piece ends with the bar in which its last note starts, or at the bar line that's nearest to
  `--end`, if that's later. No notes give no bars, and a cost of 0, whatever the end.
- The nearest bar line goes by the times that `--bars` shows, and of two it's the later. The start of
  bar 1 counts as one.
- The last note is tied through the bars that `--end` adds, which are billed like any others. The end
  itself costs nothing, and changes nothing if the piece gets that far anyway.
- `--end` may change how earlier notes are written, even ones that were played exactly.
- `--end` is read and rounded as a note's time is. It's refused, by name, if it's then earlier than
  the last note was played. With no notes, any valid time will do.
- If several rhythms cost the same, one with the fewest bars is printed, and always the same one.
- `--error-cost` can't be 0, since the rhythm would then ignore the performance. Other costs can.
- A meter whose pulse is shorter than `--shortest` is refused.
- A note is only dotted if its dot is as long as `--shortest`, and never has two dots.
- A tuplet's pulse is a plain note that's as long as `--shortest`, or longer. Its two numbers differ
  and each is less than twice the other, so 5:2 is given as 5:4.
- To keep the arithmetic exact, numbers have ranges: times within a million seconds of 0, a tempo
  from 1 to 10,000, costs up to a million, 999 pulses in a bar, tuplet numbers up to 32, and notes
  down to 1/1024. Tempos and costs have up to three decimal places.
