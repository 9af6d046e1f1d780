// Which rhythms are allowed for a piece, and what it means for one to be the cheapest. These are
// the terms in which `quantize` claims what it does. reading.stet says what a rhythm costs.
import ./costs { Weights }
import ./ending { reaches_end }
import ./limits { Limits }
import ./piece { Piece, has_meter }
import ./reading { total_cost }
import ./rhythm { Bar, onsets }

// Whether each bar has the meter that was given for it, and keeps every limit.
pub spec fn keeps_limits(bars: [Bar], piece: Piece, limits: Limits) -> Bool {
  every index, bar in bars {
    has_meter(piece.sections, index, bar.meter) and limits.allows(bar.items, bar.meter, 0)
  }
}

// An allowed rhythm also starts every played note once, and nothing else, and it reaches any end
// that was given. That its bars and tuplets add up is a claim of their types.
pub spec fn is_allowed(bars: [Bar], piece: Piece, limits: Limits) -> Bool {
  keeps_limits(bars, piece, limits)
    and bars.sum(bar => onsets(bar.items)) == piece.times.size
    and reaches_end(bars.size, piece)
}

// Whether no allowed rhythm costs less than `cost`, or as little with fewer than `size` bars.
pub spec fn none_beats(
  cost: Int,
  size: Int,
  piece: Piece,
  limits: Limits,
  weights: Weights,
) -> Bool {
  every rival: List<Bar> {
    if is_allowed(rival, piece, limits) { is_no_better(rival, cost, size, piece, weights) }
  }
}

pub spec fn is_no_better(
  rival: [Bar],
  cost: Int,
  size: Int,
  piece: Piece,
  weights: Weights,
) -> Bool {
  rival_cost = total_cost(rival, piece, weights)
  rival_cost > cost or (rival_cost == cost and rival.size >= size)
}

pub spec fn is_cheapest(bars: [Bar], piece: Piece, limits: Limits, weights: Weights) -> Bool {
  is_allowed(bars, piece, limits)
    and none_beats(total_cost(bars, piece, weights), bars.size, piece, limits, weights)
}

// Whether every meter's pulse is as long as the shortest note, or longer.
pub spec fn allows_every_pulse(piece: Piece, limits: Limits) -> Bool {
  every section in piece.sections { section.meter.unit >= limits.shortest }
}
