// Finds the cheapest rhythm for a piece. The claims of `quantize` are what README.md calls proved
// of the search.
//
// Each function here hands an easier job to the next, and proofs/quantize.stet shows that the
// answer is the same. search.stet does the last of them.
part proofs/quantize

import ./allowed { allows_every_pulse, is_allowed, is_cheapest, is_no_better, none_beats }
import ./costs { Weights }
import ./ending { reaches_end }
import ./limits { Limits }
import ./piece { Piece }
import ./reach { Attempt }
import ./reading { total_cost }
import ./rhythm { Bar, onsets }
import ./search
import ./timeline

// Every meter's pulse has to be as long as the shortest note, or longer.
pub fn quantize(piece: Piece, limits: Limits, weights: Weights) -> List<Bar> {
  require piece.sections.all(section => section.meter.unit >= limits.shortest)
  claim is_allowed(result, piece, limits)

  // No allowed rhythm is cheaper, however many bars it has and however far it moves a note.
  // - The search's figure is proved to be that low. That the rhythm costs no more than the figure
  //   is checked on every call, in search.stet.
  claim none_beats(total_cost(result, piece, weights), result.size, piece, limits, weights)

  // The piece ends with the bar in which its last note starts, unless it takes more to reach the
  // end.
  claim if result.last() is some(bar) {
    onsets(bar.items) > 0 or not reaches_end(result.size - 1, piece)
  }

  // The last note never loses as much as half a bar of the time for which it was held.
  claim not ending.is_cut_short(result, piece)

  bars = without_early_notes(piece, limits, weights)
  proof last_bar_is_needed(bars, piece, limits, weights)
  proof ending.reaching_is_enough(bars, piece)
  bars
}

// A note from before the first bar has to move as far as the bar in any rhythm, so only the rest of
// its move is searched. Otherwise it would lengthen the reach for the whole piece.
fn without_early_notes(piece: Piece, limits: Limits, weights: Weights) -> List<Bar> {
  proved require allows_every_pulse(piece, limits)
  claim is_cheapest(result, piece, limits, weights)

  moved = Piece { ..piece, times: piece.times.map(time => max(time, piece.timing.start())) }
  bars = in_lowest_terms(moved, limits, weights)
  proof early_notes_change_no_choice(bars, piece, moved, limits, weights)
  bars
}

// Only the weights' proportions matter, and smaller costs are likelier to fit in a strip.
fn in_lowest_terms(piece: Piece, limits: Limits, weights: Weights) -> List<Bar> {
  proved require allows_every_pulse(piece, limits)
  claim is_cheapest(result, piece, limits, weights)

  (lowest, scale) = weights.in_lowest_terms()
  bars = with_growing_reach(piece, limits, lowest)
  proof scale_changes_no_choice(bars, piece, limits, lowest, weights, scale)
  bars
}

// A search with a short reach is quick, and knows when it has failed. reach.stet chooses each try.
fn with_growing_reach(piece: Piece, limits: Limits, weights: Weights) -> List<Bar> {
  proved require allows_every_pulse(piece, limits)
  claim is_cheapest(result, piece, limits, weights)

  var attempt = Attempt.first(weights)
  loop {
    // The tries differ from the real job only in the price of a tie, which they never raise.
    invariant attempt.weights.is_discount_of(weights)

    if at_a_discount(piece, limits, weights, attempt) is some(bars) { return bars }
    attempt = attempt.next(piece.times, limits, weights)
  }
}

// An attempt's ties may cost less than they do in `weights`. If its answer gains nothing by that,
// it's the cheapest at their full price too. Returns none if it does gain, or if there's no answer.
fn at_a_discount(piece: Piece, limits: Limits, weights: Weights, attempt: Attempt) -> List<Bar>? {
  proved require allows_every_pulse(piece, limits) and attempt.weights.is_discount_of(weights)
  claim if result is some(bars) { is_cheapest(bars, piece, limits, weights) }

  bars = try search.cheapest_in_reach(piece, limits, attempt)
  if attempt.weights.of_rhythm(bars, piece) != weights.of_rhythm(bars, piece) { return none }

  proof unused_discount_changes_no_choice(bars, piece, limits, attempt.weights, weights)
  bars
}
