// What the search knows about one written moment: for each number of notes that may be done by
// then, the cheapest way to get there.
import ./costs { Cost }
import ./grid { Micros }
import ./limits { Limits }
import ./rhythm { Meter, Note, Plain, Ratio }

// The last step of such a way.
pub type Step =
  | begin  // Nothing has been written yet.
  | skip   // A played note was left out (see search.stet).
  | note(Note)
  | tuplet(ratio: Ratio, unit: Plain)

pub data Cell { cost: Cost, step: Step }

// A row only has cells for `first` to `last` notes done. The notes before `first` were played too
// long ago to be written from now on, and those from `last` on are still too far ahead.
pub type Row {
  pub readonly time: Micros,
  pub readonly first: Int,
  skip_cost: Cost,
  cells: List<Cell?>,
}

// Makes a row for the notes that were played within `reach` of `time`, with no way to it yet.
pub fn Row.new(time: Micros, times: [Micros], reach: Micros, skip_cost: Cost) -> Row {
  first = times.partition_point(played => played < time - reach)
  last = times.partition_point(played => played <= time + reach)
  Row { time, first, skip_cost, cells: List<Cell?>.filled(last - first + 1, none) }
}

// Whether the last step of every way to this row keeps the limits, if the row is at tick `end`.
pub spec fn Row.keeps(self, limits: Limits, meter: Meter, depth: Int, end: Int) -> Bool {
  every cell in @cells {
    match cell?.step {
      some(:note(note)) => limits.allows_at(:note(note.length), meter, depth, end)
      some(:tuplet(ratio, unit)) => limits.allows_at(:tuplet(ratio, unit), meter, depth, end)
      some(:begin | :skip) | none => true
    }
  }
}

pub fn Row.last(self) -> Int { @first + @cells.size - 1 }

pub fn Row.cell(self, done: Int) -> Cell? { @cells[done - @first] }

pub fn Row.cost(self, done: Int) -> Cost? { @cell(done)?.cost }

// Keeps this way of having `done` notes done, if it's cheaper than any so far. Notes that it leaves
// out of reach are skipped.
pub fn Row.offer(edit self, done: Int, cost: Cost, step: Step) {
  missed = max(@first - done, 0)
  total = cost + missed * @skip_cost
  edit cell = @cells[done + missed - @first]
  if cell is some(known) and known.cost <= total { return }

  cell = Cell { cost: total, step: if missed > 0 { :skip } else { step } }
}

// Adds the ways that skip notes here, to those that have been offered so far.
pub fn Row.offer_skips(edit self) {
  for done in @first..@last() {
    if @cost(done) is some(cost) { @offer(done + 1, cost + @skip_cost, :skip) }
  }
}

test "a row keeps the first of the cheapest ways, and pays for the notes that they miss" {
  var row = Row.new(1000, [0, 899, 900, 1100, 1101], 100, 7)
  expect row.first == 2 and row.last() == 4

  row.offer(0, 1, :begin)
  row.offer(3, 20, :begin)
  row.offer(3, 20, :skip)
  row.offer_skips()
  expect row.cell(2) == Cell { cost: 15, step: :skip }
  expect row.cell(3) == Cell { cost: 20, step: :begin }
  expect row.cell(4) == Cell { cost: 27, step: :skip }
}
