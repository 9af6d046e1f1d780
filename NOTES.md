# Notes

## Open questions about the spec
- **Which rhythms do "the limits allow"?** The spec only names tuplet depth. A search also needs a
  shortest note and a list of tuplets, so those are options too. Where a note may stand in its bar
  follows the usual rules of engraving, and isn't an option.
- **What about notes that begin at the same moment?** A melody has no chords or grace notes here, so
  they're written one after another, and pay for the timing error.
- **Which note does the tempo count?** Always the quarter, so that a change of meter doesn't change
  the speed.
- **Are meters such as 4/3 wanted?** They're refused. A meter's lower number is a power of two.
- **May a run take minutes?** The spec asks for the lowest cost and gives no time, so the search runs
  until it's done. README.md lists what makes it slow. It could refuse such runs, or stop early with
  a rhythm that may not be the cheapest.
- **Should a long silence cost a tie for each bar?** It does, so with a low `--error-cost` or a high
  `--tie-cost`, the cheapest rhythm closes it up. At `-t 120 --tie-cost 5000`, a note that's played
  at 60 s is written at 2 s. Whole bars of silence could be free instead.

## Rules that must always hold
1. Every bar adds up to its meter exactly, and so does every tuplet to its bracket.
2. Each note that I played starts once, in the order that I played it, even if it's tied across a
   change of meter.
3. No rhythm within my limits costs less than the one that I get, even one that moves a note into
   another bar.
4. I never get a tuplet that's nested deeper than I allowed, a tuplet that I didn't list, or a note
   that's shorter than I allowed.
5. The cost that's printed is the cost of the rhythm that's printed.

## Other rules
- Played and written times are rounded to the microsecond before they're compared. Positions in a
  bar are never rounded.
- A time may be negative. That note is written in the first bar or later.
- A line ends at LF, CR LF, CR or any other of Unicode's line breaks.
- A time that's earlier than the one before it is refused, with its line number.
- The piece ends with the bar in which its last note starts. No notes give no bars, and a cost of 0.
- If several rhythms cost the same, one with the fewest bars is printed, and always the same one.
- `--error-cost` can't be 0, since the rhythm would then ignore the performance. Other costs can.
- A meter whose pulse is shorter than `--shortest` is refused.
- A note is only dotted if its dot is as long as `--shortest`, and never has two dots.
- A tuplet's pulse is a plain note that's as long as `--shortest`, or longer. Its two numbers differ
  and each is less than twice the other, so 5:2 is given as 5:4.
- To keep the arithmetic exact, numbers have ranges: times within a million seconds of 0, a tempo
  from 1 to 10,000, costs up to a million, 999 pulses in a bar, tuplet numbers up to 32, and notes
  down to 1/1024. Tempos and costs have up to three decimal places.
