// What the search knows about one written moment: for each number of notes that may be done by
// then, the cheapest way to get there.
import ./costs { Cost }
import ./limits { Limits, Symbol }
import ./relaxed { Way, Window }
import ./rhythm { Meter, Note, Plain, Ratio }
import ./timing { Micros }

// The last step of such a way.
//
// A cost is `given` when it was put in the row with no step: at the piece's start, in an excerpt's
// first row, or from a strip. Such a row is only ever a group's entry, or has its costs copied into
// another row under a tuplet's step. Tracing stops at the entry and fills each tuplet again, so it
// never follows that step.
pub type Step =
  | given
  | skip  // A played note was left out (see search.stet).
  | note(Note)
  | tuplet(ratio: Ratio, unit: Plain)

pub data Cell { cost: Cost, step: Step }

// A row only has cells for `first` to `last` notes done. The notes before `first` were played too
// long ago to be written from now on, and those from `last` on are still too far ahead.
pub type Row {
  pub readonly time: Micros,
  pub readonly first: Int,
  pub readonly skip_cost: Cost,
  cells: List<Cell?>,
}
  claim @cells.size > 0

pub spec fn Row.window(self) -> Window {
  Window { time: @time, first: @first, last: @first + @cells.size - 1 }
}

pub spec fn Row.known(self, done: Int) -> Int? {
  if 0 <= done - @first < @cells.size and @cells[done - @first] is some(cell) {
    cell.cost
  } else {
    none
  }
}

// Whether the row knows of a way that's as cheap as this one. If this one is behind the row's
// window, it has yet to pay for the notes that it missed. If it's ahead, it has already paid for
// notes that the row has yet to skip.
pub spec fn Row.covers(self, way: Way) -> Bool {
  nearest = max(@first, min(way.done, @window().last))
  @known(nearest) is some(cost) and cost + (way.done - nearest) * @skip_cost <= way.cost
}

// Whether this is the same row as `before`, with no dearer ways.
pub spec fn Row.improves(self, before: Row) -> Bool {
  @window() == before.window()
    and @skip_cost == before.skip_cost
    and every done in @first..=@window().last {
      if before.known(done) is some(was) { @known(done) is some(now) and now <= was }
    }
}

// Whether no cell is dearer than a skip from the one before it.
pub spec fn Row.has_skips(self, up_to: Int) -> Bool {
  every done in @first..up_to {
    if @known(done) is some(cost) { @known(done + 1) is some(next) and next <= cost + @skip_cost }
  }
}

// Makes a row for the notes that were played within `reach` of `time`, with no way to it yet.
pub fn Row.new(time: Micros, times: [Micros], reach: Micros, skip_cost: Cost) -> Row {
  proved require times.is_sorted() and reach >= 0
  claim result.time == time and result.skip_cost == skip_cost
  claim 0 <= result.first and result.window().last <= times.size
  claim every note, played in times {
    (note < result.first) == (played < time - reach)
      and (note < result.window().last) == (played <= time + reach)
  }

  claim result.is_empty()

  (earliest, latest) = (time - reach, time + reach)
  first = times.partition_point(played => played < earliest)
  last = times.partition_point(played => played <= latest)

  Row { time, first, skip_cost, cells: List<Cell?>.filled(last - first + 1, none) }
}

// Whether every way to this row has its last step, and that keeps the limits if the row is at tick
// `end`.
pub spec fn Row.keeps(self, limits: Limits, meter: Meter, depth: Int, end: Int) -> Bool {
  every cell in @cells {
    match cell?.step {
      some(:note(note)) => limits.allows_at(:note(note.length), meter, depth, end)
      some(:tuplet(ratio, unit)) => limits.allows_at(:tuplet(ratio, unit), meter, depth, end)
      some(:given) => false
      some(:skip) | none => true
    }
  }
}

pub spec fn Row.is_empty(self) -> Bool {
  every cell in @cells { cell is none }
}

// Whether each step that's new since `before` is a skip, or writes `symbol`.
pub spec fn Row.has_only_new(self, before: Row, symbol: Symbol?) -> Bool {
  @cells.size == before.cells.size and every index, cell in @cells {
    cell == before.cells[index] or match cell?.step {
      some(:note(note)) => symbol == Symbol.note(note.length)
      some(:tuplet(ratio, unit)) => symbol == Symbol.tuplet(ratio, unit)
      some(:given) => false
      some(:skip) | none => true
    }
  }
}

pub fn Row.last(self) -> Int { @first + @cells.size - 1 }

pub fn Row.cell(self, done: Int) -> Cell? { @cells[done - @first] }

pub fn Row.cost(self, done: Int) -> Cost? {
  claim result == @known(done)

  @cell(done)?.cost
}

// Keeps this way of having `done` notes done, if it's cheaper than any so far. Notes that it leaves
// out of reach are skipped.
pub fn Row.offer(edit self, done: Int, cost: Cost, step: Step) {
  claim @improves(old self) and @covers(Way { done, cost })

  missed = max(@first - done, 0)
  total = cost + missed * @skip_cost
  edit cell = @cells[done + missed - @first]
  if cell is some(known) and known.cost <= total { return }

  cell = Cell { cost: total, step: if missed > 0 { :skip } else { step } }
}

// Adds the ways that skip notes here, to those that have been offered so far.
pub fn Row.offer_skips(edit self) {
  claim @improves(old self) and @has_only_new(old self, none) and @has_skips(@window().last)

  for done in @first..@last() {
    invariant @improves(old self) and @has_only_new(old self, none) and @has_skips(done)

    if @cost(done) is some(cost) { @offer(done + 1, cost + @skip_cost, :skip) }
  }
}

// A row that has its skips also covers a way that goes on to skip some notes.
pub proof fn covers_skips(row: Row, way: Way, count: Int) {
  require row.has_skips(row.window().last), row.covers(way), count >= 0
  decreases count
  claim row.covers(Way { done: way.done + count, cost: way.cost + count * row.skip_cost })

  if count > 0 { covers_skips(row, way, count - 1) }
}

test "a row keeps the first of the cheapest ways, and pays for the notes that they miss" {
  var row = Row.new(1000, [0, 899, 900, 1100, 1101], 100, 7)
  expect row.first == 2 and row.last() == 4

  row.offer(0, 1, :given)
  row.offer(3, 20, :given)
  row.offer(3, 20, :skip)
  row.offer_skips()
  expect row.cell(2) == Cell { cost: 15, step: :skip }
  expect row.cell(3) == Cell { cost: 20, step: :given }
  expect row.cell(4) == Cell { cost: 27, step: :skip }
}
