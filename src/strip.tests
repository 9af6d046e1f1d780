const weights = Weights {
  error: 0.001,
  tie: 0.03,
  dot: 0,
  beam: 0,
  tuplet: 0,
  nesting: 0,
  subdivision: 0,
}

// A note's move costs one for each microsecond, and a tie 30,000. A reach of 100,000 leaves 70,000
// for a skip.
const times: List<Micros> = [0, 50_000, 190_000, 400_000]

fn row_at(time: Micros) -> Row { Row.new(time, times, 100_000, 70_000) }

fn entry(cost: Cost) -> Row {
  var row = row_at(60_000)
  row.offer(0, cost, :given)
  row.offer_skips()
  row
}

fn strip_from(row: Row) -> Strip {
  Strip.between(row, row_at(160_000), times, weights, 100_000) else panic("these costs are small")
}

test "a note is a tie or the next played note, and out of reach it's a skip and a tie" {
  strip = strip_from(entry(0))
  expect strip.costs_of(entry(0)) == [0, 70_000, 140_000, 210_000]
  expect strip.begin_note([0, 200_000, 200_000, 300_000], 60_000)
    == [30_000, 60_000, 210_000, 300_000]
  expect strip.begin_note([0, 200_000, 200_000, 300_000], 160_000)
    == [30_000, 100_000, 230_000, 230_000]
}

test "the last row gets the cheapest ways, and they pay for the notes that they miss" {
  strip = strip_from(entry(0))
  var best = strip.unreached_costs(), row = row_at(160_000)
  end_note([0, 500_000, 500_000, 7], 5, edit best)
  end_note([9, 500_000, 500_000, 0], 10, edit best)
  expect strip.offer_to(best, edit row)
  expect row.first == 2 and row.cost(2) == 140_005 and row.cost(3) == 10
}

test "costs that are too high for an Int never reach a row" {
  dear = entry(each(too_dear, 1 << 100))
  strip = strip_from(dear)
  var best = strip.unreached_costs(), row = row_at(160_000)
  end_note(strip.begin_note(strip.costs_of(dear), 60_000), 0, edit best)
  expect not strip.offer_to(best, edit row)
}

test "there's no strip if moving a note may cost too much for an Int" {
  exact = Weights { ..weights, error: 1_000_000, tie: 0 }
  reach = 2_000_000_000
  row = Row.new(0, times, reach, exact.of_error(reach))
  expect Strip.between(row, row, times, exact, reach) is none
}
