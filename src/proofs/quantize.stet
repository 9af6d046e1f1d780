// Why the cheapest rhythm stays the cheapest through each of quantize.stet's changes to the job,
// and why it has no spare bars.
part of quantize

// Early notes

spec fn is_from_first_bar(moved: Piece, played: Piece) -> Bool {
  moved.timing == played.timing
    and moved.sections == played.sections
    and moved.end == played.end
    and moved.times == played.times.map(time => max(time, played.timing.start()))
}

spec fn time_before_first_bar(times: [Int], start: Int) -> Int {
  range_list(0, times.size).sum(note => max(start - times[note], 0))
}

proof fn every_rhythm_pays_for_early_notes(
  bars: [Bar],
  played: Piece,
  moved: Piece,
  limits: Limits,
  weights: Weights,
) {
  require is_from_first_bar(moved, played), is_allowed(bars, played, limits)
  claim total_cost(bars, played, weights)
    == total_cost(bars, moved, weights)
      + weights.error.units * time_before_first_bar(played.times, played.timing.start())

  starts = reading.of_bars(bars, timeline.of(played.timing, played.sections)).starts
  reading.starts_lie_within_bars(bars, timeline.of(played.timing, played.sections))
  timeline.starts_as_given(played.timing, played.sections)
  prove reading.timing_error(starts, played.times)
    == reading.timing_error(starts, moved.times)
      + time_before_first_bar(played.times, played.timing.start())
}

proof fn early_notes_change_no_choice(
  bars: [Bar],
  played: Piece,
  moved: Piece,
  limits: Limits,
  weights: Weights,
) {
  require is_from_first_bar(moved, played), is_allowed(bars, moved, limits)
  require none_beats(total_cost(bars, moved, weights), bars.size, moved, limits, weights)
  claim is_allowed(bars, played, limits)
  claim none_beats(total_cost(bars, played, weights), bars.size, played, limits, weights)

  every_rhythm_pays_for_early_notes(bars, played, moved, limits, weights)

  // Each rival pays the same extra, so they keep their order.
  prove every rival: List<Bar> {
    if is_allowed(rival, played, limits) {
      is_no_better(rival, total_cost(bars, played, weights), bars.size, played, weights)
    }
  } by {
    // No rival starts a note before the first bar either.
    every_rhythm_pays_for_early_notes(rival, played, moved, limits, weights)
  }
}

// Lowest terms

proof fn scale_changes_no_choice(
  bars: [Bar],
  played: Piece,
  limits: Limits,
  small: Weights,
  large: Weights,
  scale: Int,
) {
  require large.is_multiple_of(small, scale)
  require none_beats(total_cost(bars, played, small), bars.size, played, limits, small)
  claim none_beats(total_cost(bars, played, large), bars.size, played, limits, large)

  // Each rival's cost grows by the same factor, so they keep their order.
  prove every rival: List<Bar> {
    total_cost(rival, played, large) == scale * total_cost(rival, played, small)
  }
}

// The discount on ties

// No rival is cheaper at the full price of a tie than at the discount.
proof fn unused_discount_changes_no_choice(
  bars: [Bar],
  played: Piece,
  limits: Limits,
  discounted: Weights,
  full: Weights,
) {
  spec cost = total_cost(bars, played, full)

  require discounted.is_discount_of(full)
  require none_beats(cost, bars.size, played, limits, discounted)

  claim none_beats(cost, bars.size, played, limits, full)

  prove every rival: List<Bar> {
    total_cost(rival, played, discounted) <= total_cost(rival, played, full)
  }
}

// Spare bars

// If the last bar started no note, and the end was reached without it, the rhythm without it would
// be shorter and no dearer.
proof fn last_bar_is_needed(bars: [Bar], played: Piece, limits: Limits, weights: Weights) {
  require is_allowed(bars, played, limits)
  require none_beats(total_cost(bars, played, weights), bars.size, played, limits, weights)
  claim if bars.last() is some(bar) {
    onsets(bar.items) > 0 or not reaches_end(bars.size - 1, played)
  }

  if bars.last() is some(bar) and onsets(bar.items) <= 0 and reaches_end(bars.size - 1, played) {
    start = timeline.of(played.timing, played.sections)
    shorter = bars[..bars.size - 1]
    reading.starts_lie_within_bars(bars, start)
    reading.starts_lie_within_bars(shorter, start)
    reading.later_bars_only_add(bars, bars.size - 1, start, weights)

    // The notes start at the same times, so the timing error is the same.
    prove reading.of_bars(shorter, start).starts == reading.of_bars(bars, start).starts

    // It's one of the rivals that the rhythm has beaten.
    prove is_allowed(shorter, played, limits)
  }
}
