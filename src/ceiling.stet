// Costs that are too high to matter. They let the search pass over most tuplets without filling
// them, and never change the cost of its answer.
import ./costs { Cost }
import ./grid { Micros }
import ./row { Row }

// For each cell of a row, a cost at which a way to that cell is no better than one already known.
pub type Ceiling { pub readonly time: Micros, first: Int, costs: List<Cost> }

// A new way has to beat what the row holds, and also stay under `outer` if there is one.
pub fn Ceiling.of(row: Row, outer: read Ceiling?) -> Ceiling {
  costs = List.filled_by(row.last() - row.first + 1, index => {
    known = row.cost(row.first + index)
    some(limit) = outer else return known else panic("ties and skips reach every cell")
    if known is some(cost) { min(cost, limit.costs[index]) } else { limit.costs[index] }
  })

  Ceiling { time: row.time, first: row.first, costs }
}

// Returns the ceiling for ways that have yet to pay `cost`.
pub fn Ceiling.less(self, cost: Cost) -> Ceiling {
  Ceiling { time: @time, first: @first, costs: @costs.map(limit => limit - cost) }
}

// Returns the ceiling for an earlier row, from which a way still has to get here. `least_cost` is
// the least that each played note can cost in between.
pub fn Ceiling.earlier(self, row: Row, least_cost: fn(Int) -> Cost) -> Ceiling {
  last = @first + @costs.size - 1
  var limit = @costs[last - @first], costs = List.filled(row.last() - row.first + 1, limit)
  for done in reverse row.first..last {
    // The way either does another note, or arrives with just these done.
    limit -= least_cost(done)
    if done >= @first { limit = max(limit, @costs[done - @first]) }
    if done <= row.last() { costs[done - row.first] = limit }
  }

  Ceiling { time: row.time, first: row.first, costs }
}

// Whether some way to the row is still worth following.
pub fn Ceiling.admits(self, row: Row) -> Bool {
  @costs.size.any_below(index => row.cost(@first + index) is some(cost) and cost < @costs[index])
}

test "an earlier ceiling leaves room for the cheapest way on" {
  times = [0, 100, 200, 300]
  var end = Row.new(250, times, 100, 1000), start = Row.new(50, times, 100, 1000)
  for done, cost in [50, 40, 90] { end.offer(2 + done, cost, :begin) }

  ceiling = Ceiling.of(end, none).less(5).earlier(start, _ => 10)
  expect ceiling.costs == [45, 55, 65]

  start.offer(1, 55, :begin)
  expect not ceiling.admits(start)
  start.offer(1, 54, :begin)
  expect ceiling.admits(start)
}
