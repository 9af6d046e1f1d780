// Chooses the reach and the price of a tie for each try of the search. A try that succeeds has
// found a cheapest rhythm, so these figures decide the time and never the cost.
//
// The reach has to be worth more than a tie, so very dear ties would make every try a slow one.
// They are therefore discounted, and by less after each try that fails.
//
// A longer reach makes a skip dearer, and so lets more tuplets past their ceilings. While those
// still rule out most tuplets, a try is quick, and going too far would cost more than another try.
// Once they don't, every try takes about as long as a sweep of the piece, so it pays to have few.
import ./costs { Cost, Weights }
import ./limits { Limits }
import ./timing { Micros }

// This is long enough for most playing.
const first_reach = 200_000

// At first, a tie costs no more than moving a note this far. That's enough to do without most ties.
const first_tie_worth = 2_000_000

// A gentle step lengthens the reach by one part in this many. That's as far as it can overshoot,
// at a stage when too long a reach costs more than another try.
const gentle_step_parts = 2

// After a gentle step, a tie may cost this many times as much. That outgrows the reach, so that a
// try which failed only by its discount isn't repeated many times over.
const gentle_tie_growth = 3

// Ordinary playing seldom needs more than this, so there's no short leap before it.
const usual_reach = 400_000

// Two of these take the reach from half a second to half a minute, with one try in between.
const short_leap = 8

// When the next reach would take in half of the piece, the whole of it is hardly slower. So this
// leap is meant to be the last, and leaves room for notes that move well past the piece's end.
const last_leap = 256

// A shorter piece is quick at any step, and has nothing to gain by the last leap.
const notes_in_a_long_piece = 1000

// With more levels of tuplets than a sweep takes on, only the ceilings keep the work down.
const deepest_swept = 2

// A tuplet can save about this many skips, so tuplets start to win when those cost a whole bracket.
const skips_saved_by_a_tuplet = 3

// Once a skip costs as much as this many brackets, the ceilings rule out few tuplets.
const brackets_in_a_dear_skip = 3

// One try of the search, in which a note is written within `reach` of when it was played, or else
// skipped.
pub type Attempt {
  pub readonly reach: Micros,
  pub readonly weights: Weights,  // with the discount on ties
  pub readonly skip_cost: Cost,
}
  claim @reach > 0 and @skip_cost > 0

  // A skip and the tie in its place together cost no more than a note that's out of reach.
  claim @skip_cost == @weights.error.units * @reach - 1000 * @weights.tie.units

pub fn Attempt.first(full: Weights) -> Attempt {
  claim result.weights.is_discount_of(full)

  at_least(first_reach, full.with_tie_at_most(full.of_error(first_tie_worth)))
}

// Returns what to try after this has failed. `full` has no discount.
pub fn Attempt.next(self, times: [Micros], limits: Limits, full: Weights) -> Attempt {
  claim result.weights.is_discount_of(full)

  tie = @weights.of_tie()
  if @leap(times, limits) is some(factor) {
    return at_least(factor * @reach, full.with_tie_at_most(factor * tie))
  }

  at_least(gently_longer(@reach), full.with_tie_at_most(gentle_tie_growth * tie))
}

// Lengthens the reach, if need be, until it's worth more than a tie.
fn at_least(shortest: Micros, weights: Weights) -> Attempt {
  require shortest > 0
  claim result.weights == weights

  var reach = shortest
  while weights.of_error(reach) <= weights.of_tie() { reach = gently_longer(reach) }
  Attempt { reach, weights, skip_cost: weights.of_error(reach) - weights.of_tie() }
}

fn gently_longer(reach: Micros) -> Micros { reach + reach / gentle_step_parts }

// Returns how many times as long the next reach should be, or none if it should grow gently.
fn Attempt.leap(self, times: [Micros], limits: Limits) -> Int? {
  if limits.max_depth > deepest_swept { return none }

  bracket = try limits.ratios.map(ratio => @weights.of_bracket(ratio, 0)).min()
  if skips_saved_by_a_tuplet * @skip_cost < bracket { return none }

  after_short_leap = short_leap * notes_in_reach(times, @reach)
  if 2 * after_short_leap >= max(times.size, notes_in_a_long_piece) { return last_leap }

  if @reach < usual_reach or @skip_cost < brackets_in_a_dear_skip * bracket { return none }
  short_leap
}

// Returns how many notes are within reach of each note, on average.
fn notes_in_reach(times: [Micros], reach: Micros) -> Int {
  pairs = times.sum(time => {
    times.partition_point(other => other <= time + reach)
      - times.partition_point(other => other < time - reach)
  })

  pairs / max(times.size, 1)
}
