// How much further the search should reach after a try has failed. Any reach that's long enough
// gives the same rhythm, so this only decides the time.
//
// A longer reach makes a skip dearer, and so lets more tuplets past their ceilings. While those
// still rule out most tuplets, a try is quick, and going too far would cost more than another try.
// Once they don't, every try takes about as long as a sweep of the piece, so it pays to have few.
import ./costs { Cost, Weights }
import ./limits { Limits }
import ./timing { Micros }

// Most playing needs no more than this.
const usual_reach = 400_000

// Returns how many times as long the next reach should be, or none if it should grow gently.
pub fn leap(
  reach: Micros,
  skip_cost: Cost,
  times: [Micros],
  limits: Limits,
  weights: Weights,
) -> Int? {
  // With more levels than a sweep takes on, only the ceilings keep the work down.
  if limits.max_depth > 2 { return none }

  // A tuplet can save a few skips, so they start to win when a skip costs a third of a bracket.
  bracket = try limits.ratios.map(ratio => weights.of_bracket(ratio, 0)).min()
  if 3 * skip_cost < bracket { return none }

  // The next step would take in half of the piece, and no reach can take in more than all of it. A
  // short piece is quick at any step, and has nothing to gain.
  if 16 * notes_in_reach(times, reach) >= max(times.size, 1000) { return 256 }

  if reach < usual_reach or skip_cost < 3 * bracket { none } else { 8 }
}

// Returns how many notes are within reach of each note, on average.
fn notes_in_reach(times: [Micros], reach: Micros) -> Int {
  pairs = times.sum(time => {
    times.partition_point(other => other <= time + reach)
      - times.partition_point(other => other < time - reach)
  })

  pairs / max(times.size, 1)
}
