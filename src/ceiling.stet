// Costs that are too high to matter. They let the search pass over most tuplets without filling
// them, and never change the cost of its answer.
part proofs/ceiling

import ./costs { Cost, Weights }
import ./reading { Reading }
import ./relaxed { Relaxed, Way, Window }
import ./row { Row }
import ./timing { Micros }

// For each cell of a row, a cost at which a way to that cell is no better than one already known.
pub type Ceiling { time: Micros, first: Int, pub readonly skip_cost: Cost, costs: List<Cost> }
  claim @costs.size > 0

pub spec fn Ceiling.window(self) -> Window {
  Window { time: @time, first: @first, last: @first + @costs.size - 1 }
}

// Outside the window it changes by a skip for each note, as what a row covers does.
spec fn Ceiling.at(self, done: Int) -> Int {
  nearest = max(@first, min(done, @window().last))
  @costs[nearest - @first] + (done - nearest) * @skip_cost
}

// Whether the way is too dear to matter.
pub spec fn Ceiling.rules_out(self, way: Way) -> Bool { @at(way.done) <= way.cost }

// Whether a way that has got to `time` will be too dear when it gets here, however it goes on.
pub spec fn Ceiling.dooms(self, problem: Relaxed, time: Int, way: Way) -> Bool {
  opaque

  @limit_from(problem, time, way.done) <= way.cost
}

// Whether it's safe to forget the way: the row has one that's as cheap, or it's too dear to matter.
pub spec fn is_beaten(way: Way, row: Row, ceiling: Ceiling?) -> Bool {
  row.covers(way) or (ceiling is some(limit) and limit.rules_out(way))
}

// A new way has to beat what the row holds, and also stay under `outer` if there is one.
pub fn Ceiling.of(row: Row, outer: read Ceiling?) -> Ceiling {
  proved require if outer is some(limit) {
    limit.window() == row.window() and limit.skip_cost == row.skip_cost
  }

  claim result.window() == row.window() and result.skip_cost == row.skip_cost
  claim every way: Way {
    if result.rules_out(way) { is_beaten(way, row, outer) }
  }

  costs = List.filled_by(row.last() - row.first + 1, index => {
    known = row.cost(row.first + index)
    some(limit) = outer else return known else panic("ties and skips reach every cell")
    if known is some(cost) { min(cost, limit.costs[index]) } else { limit.costs[index] }
  })

  Ceiling { time: row.time, first: row.first, skip_cost: row.skip_cost, costs }
}

// Returns the ceiling for ways that have yet to pay `cost`.
pub fn Ceiling.less(self, cost: Cost) -> Ceiling {
  claim result.window() == @window() and result.skip_cost == @skip_cost
  claim every way: Way { result.rules_out(way) == @rules_out(way.plus(cost)) }

  Ceiling {
    time: @time,
    first: @first,
    skip_cost: @skip_cost,
    costs: @costs.map(limit => limit - cost),
  }
}

// Returns what a way to an earlier row has to stay under, if it's to end under this ceiling. Each
// note on the way is skipped, or else costs at least the error of moving it to between the two.
pub fn Ceiling.earlier(self, row: Row, times: [Micros], weights: Weights) -> Ceiling {
  spec problem = Relaxed { times, weights, skip: max(@skip_cost, 1) }
  proved require @skip_cost > 0 and row.time <= @window().time
  proved require problem.is_window(row.window()) and problem.is_window(@window())
  claim result.window() == row.window() and result.skip_cost == @skip_cost
  claim every way: Way {
    if result.rules_out(way) { @dooms(problem, row.time, way) }
  }

  proof relaxed.windows_move_on(problem, row.window(), @window())
  last = @first + @costs.size - 1
  var limit = @costs[last - @first], costs = List.filled(row.last() - row.first + 1, limit)
  for done in reverse row.first..last {
    invariant limit == @limit_from(problem, row.time, done)
    invariant every index, cost in costs {
      if row.first + index >= done { cost == @limit_from(problem, row.time, row.first + index) }
    }

    // The way either does another note, or arrives with just these done.
    played = times[done]
    proof error_to_get_between(problem, row.time, @time, done)
    limit -= min(weights.of_error(played - played.clamp(row.time, @time)), @skip_cost)
    if done >= @first { limit = max(limit, @costs[done - @first]) }
    if done <= row.last() { costs[done - row.first] = limit }
  }

  ceiling = Ceiling { time: row.time, first: row.first, skip_cost: @skip_cost, costs }
  proof window_is_enough(self, problem, ceiling)
  ceiling
}

// Whether some way to the row is still worth following.
pub fn Ceiling.admits(self, row: Row) -> Bool {
  proved require @window() == row.window() and @skip_cost == row.skip_cost
  claim result or every way: Way {
    if row.covers(way) { @rules_out(way) }
  }

  @costs.size.any_below(index => row.cost(@first + index) is some(cost) and cost < @costs[index])
}

test "an earlier ceiling leaves room for the cheapest way on" {
  times = [0, 100, 200, 300]
  var end = Row.new(250, times, 100, 1000), start = Row.new(50, times, 100, 1000)
  for done, cost in [50, 40, 120] { end.offer(2 + done, cost, :given) }

  // The first and the last note have to move by 50, which costs 50 for each.
  weights = Weights { error: 0.001, tie: 0, dot: 0, beam: 0, tuplet: 0, nesting: 0, subdivision: 0 }
  ceiling = Ceiling.of(end, none).less(5).earlier(start, times, weights)
  expect ceiling.costs == [15, 65, 65]

  start.offer(1, 65, :given)
  expect not ceiling.admits(start)
  start.offer(1, 64, :given)
  expect ceiling.admits(start)
}
