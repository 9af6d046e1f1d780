// A cheaper form of the search's rows, for when they're wide. Every row of a bar or a tuplet gets
// the same cells, which hold only a cost in an Int, so that vector instructions can work on them.
part proofs/strip

import ./costs { Cost, Weights }
import ./relaxed { Relaxed, Way }
import ./row { Row }
import ./timing { Micros }

// This stands for any cost that's as high or higher, and leaves room to add two more to it.
const too_dear = 1 << 61

pub type SmallCost = Int where 0 <= it <= too_dear
pub type SmallSum = Int where 0 <= it <= 2 * too_dear

// The notes that are within reach at some moment from `start` to `end`. A list of costs has a cell
// for `first` notes done, and one more for each of these.
pub type Strip {
  pub readonly start: Micros,
  pub readonly end: Micros,
  first: Int,
  times: [Micros],
  weights: Weights,
  skip_cost: Cost,
  origin: Micros,
  moves: List<SmallCost>,      // of each note, back to `origin`
  unreached: List<SmallCost>,  // quicker to copy than to fill
}
  claim @skip_cost > 0 and @origin <= @start and @unreached.size == @size()
  claim @has_its_notes()

pub spec fn Strip.size(self) -> Int { @moves.size + 1 }

pub spec fn Strip.problem(self) -> Relaxed {
  Relaxed { times: @times, weights: @weights, skip: max(@skip_cost, 1) }
}

// Returns the strip from one row to a later one, or none if moving its notes may cost too much for
// an Int.
pub fn Strip.between(
  entry: Row,
  exit: Row,
  times: [Micros],
  weights: Weights,
  reach: Micros,
) -> Strip? {
  from times
  spec problem = Relaxed { times, weights, skip: max(entry.skip_cost, 1) }
  proved require entry.skip_cost > 0 and entry.time <= exit.time and reach >= 0
  proved require problem.is_window(entry.window()) and problem.is_window(exit.window())
  proved require entry.skip_cost == weights.error.units * reach - problem.tie()
  proved require exit.skip_cost == entry.skip_cost
  claim if result is some(strip) {
    strip.problem() == problem and strip.runs_from(entry) and strip.runs_to(exit)
  }

  origin = entry.time - reach
  if weights.of_error(exit.time + reach - origin) > too_dear { return none }

  proof relaxed.windows_move_on(problem, entry.window(), exit.window())
  moves = List.filled_by(exit.last() - entry.first, at => {
    SmallCost(i128(weights.error.units) * (times[entry.first + at] - origin))
  })

  Strip {
    start: entry.time,
    end: exit.time,
    first: entry.first,
    times,
    weights,
    skip_cost: entry.skip_cost,
    origin,
    unreached: List<SmallCost>.filled(moves.size + 1, too_dear),
    moves,
  }
}

pub fn Strip.unreached_costs(self) -> List<SmallCost> {
  claim result.size == @size()

  @unreached
}

// Returns the costs of the row that the strip starts at. The notes past its window are skipped.
pub fn Strip.costs_of(self, row: Row) -> List<SmallCost> {
  proved require @runs_from(row)
  claim result.size == @size()
  claim every way: Way {
    if row.covers(way) { @covers(result, way) }
  }

  List.filled_by(@moves.size + 1, at => {
    skipped = max(@first + at - row.last(), 0)
    cost = row.cost(@first + at - skipped) else panic("ties and skips reach every cell")
    SmallCost(min(cost + skipped * @skip_cost, too_dear))
  })
}

// Returns the costs once another note has begun at `time`, as a tie or as the next played note.
// Its shape is still to pay for. A played note that's out of reach costs a skip and a tie.
pub simd fn Strip.begin_note(self, before: [SmallCost], time: Micros) -> List<SmallSum> {
  proved require before.size == @size() and @start <= time <= @end
  claim result.size == @size()
  claim every way: Way {
    if @covers(before, way) { @has_begun(result, time, way) }
  }

  moves = @moves[..]
  to_origin = SmallCost(@weights.of_error(time - @origin))
  (tie, most) = (SmallCost(@weights.of_tie()), SmallCost(@skip_cost + @weights.of_tie()))
  var after = List<SmallSum>.filled(before.size, 0)
  after[0] = before[0] + tie
  for at in 0..moves.size {
    after[at + 1] = min(before[at + 1] + tie, before[at] + min((to_origin - moves[at]).abs(), most))
  }

  proof note_has_begun(self, before, time, after)
  after
}

// Ends the notes that have begun, for `shape` more, in each cell where that's the cheapest so far.
pub simd fn end_note(begun: [SmallSum], shape: SmallCost, edit best: [SmallCost]) {
  require begun.size == best.size
  claim every at, cost in best { cost == min(old best[at], begun[at] + shape) }

  for at in 0..best.size { best[at] = min(best[at], begun[at] + shape) }
}

// Offers the costs, which have no steps, to the row that the strip ends at. Returns false if one
// was too high to keep.
pub fn Strip.offer_to(self, costs: [SmallCost], edit row: Row) -> Bool {
  proved require costs.size == @size() and @runs_to(row)
  claim row.improves(old row)
  claim if result {
    every way: Way {
      if @covers(costs, way) { row.covers(way) }
    }
  }

  for at, cost in costs {
    if cost == too_dear { return false }
    row.offer(@first + at, cost, :given)
  }

  true
}
