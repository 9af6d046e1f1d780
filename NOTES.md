# Notes

## Open questions about the spec
- **Which rhythms do "the limits allow"?** The spec only names tuplet depth. A search also needs a
  shortest note and a list of tuplets, so those are options too. Where a note may stand in its bar
  follows the usual rules of engraving, and isn't an option.
- **What about notes that begin at the same moment?** A melody has no chords or grace notes here, so
  they're written one after another, and pay for the timing error.
- **Which note does the tempo count?** Always the quarter, so that a change of meter doesn't change
  the speed.
- **Are meters such as 4/3 wanted?** They're refused. A meter's lower number is a power of two.

## Rules that must always hold
1. Every bar adds up to its meter exactly, and so does every tuplet to its bracket.
2. Each note that I played starts once, in the order that I played it, even if it's tied across a
   change of meter.
3. No rhythm within my limits costs less than the one that I get, even one that moves a note into
   another bar.
4. I never get a tuplet that's nested deeper than I allowed, a tuplet that I didn't list, or a note
   that's shorter than I allowed.
5. The cost that's printed is the cost of the rhythm that's printed.
