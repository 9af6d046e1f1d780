// Fills the rows of one bar or tuplet, from the row at its start. Each row is offered every note
// and tuplet that may end there, and a tuplet is filled in the same way, unless its ceiling rules
// it out.
part of search

// All that it takes to fill a group. It knows when the notes were played, but nothing of the bars.
type Filler {
  times: [Micros],
  limits: read Limits,
  weights: Weights,
  reach: Micros,
  skip_cost: Cost,
}
  claim @times.is_sorted() and @reach > 0 and @skip_cost > 0
  claim @skip_cost == @weights.error.units * @reach - 1000 * @weights.tie.units

// A bar, or a tuplet whose notes lie inside `depth` brackets.
type Group { meter: Meter, grid: Grid, depth: Size }

fn Group.inside(self, tick: Int, ratio: Ratio, unit: Plain) -> Group {
  require tick >= 0
  claim is_inside(result, self, tick, ratio, unit)
  claim result.time(0) == @time(tick)
    and result.time(result.length()) == @time(tick + ratio.in_time_of * unit)

  proof timeline.tuplet_keeps_time(@timeline(), tick, ratio, unit)
  Group {
    meter: Meter { count: ratio.count, unit },
    grid: @grid.inside(tick, ratio),
    depth: @depth + 1,
  }
}

fn Filler.cost_of_place(self, group: Group, tick: Int) -> Cost {
  claim result == @place_cost(group, tick)

  if group.depth > 0 { @weights.of_place_in_tuplet(tick, group.meter.unit) } else { 0 }
}

fn Filler.new_row(self, time: Micros) -> Row {
  claim @is_row_at(result, time) and result.is_empty()

  Row.new(time, @times, @reach, @skip_cost)
}

// Returns the tick of the row that follows `rows`, if those begin at the group's start.
fn Filler.tick_after<T>(self, rows: [T]) -> Int {
  claim result == @next_tick(rows)

  rows.size * @limits.shortest
}

// Returns the group's rows, which are a shortest note apart, starting with `entry`. Ways that can't
// end the group under `goal` may be left out.
fn Filler.fill(self, group: Group, entry: Row, goal: read Ceiling?) -> List<Row> {
  proved require @may_fill(group, entry, goal)
  claim result.size == group.length() / @limits.shortest + 1 and result[0] == entry
  claim @are_filled(group, result, goal)

  var rows: List<Row> = [entry]
  proof entry_is_filled(self, group, entry, goal)
  for index in 0..group.meter.length() / @limits.shortest {
    invariant rows.size == index + 1 and rows[0] == entry and @are_filled(group, rows, goal)

    row = @next_row(group, rows, goal)
    rows.push(row)
  }

  rows
}

// Returns the row that follows `rows`.
fn Filler.next_row(self, group: Group, rows: [Row], goal: read Ceiling?) -> Row {
  proved require rows.size > 0 and @next_tick(rows) <= group.length()
  proved require @may_fill(group, rows[0], goal) and @are_filled(group, rows, goal)
  claim @is_filled(group, rows[0], goal, rows.size, result)

  end = @tick_after(rows)
  symbols = @limits.symbols_ending_at(group.meter, group.depth, end)
  proof symbols_start_at_rows(self, group, rows, goal, symbols)

  var row = @row_of_notes(group, rows, symbols)

  // A tuplet has to beat the plain notes, which is why those come first. Its last row has the
  // skips of its own ways, so none have to be added after it.
  proof timeline.time_goes_on(group.timeline(), end, group.length())
  outer = if goal is some(limit) { some(limit.earlier(row, @times, @weights)) } else { none }
  spec notes = row
  for at, symbol in symbols {
    invariant row.improves(notes) and row.keeps(@limits, group.meter, group.depth, end)
    invariant every tried in symbols[..at] {
      if tried is :tuplet(_, _) { @has_tried(group, rows, tried, row, outer) }
    }

    :tuplet(ratio, unit) = symbol else continue
    @offer_tuplets(group, rows, ratio, unit, outer, edit row)
  }

  proof stay_tried(self, group, rows, notes, row, outer)
  proof tried_all(self, group, rows, goal, symbols, row, outer)
  row
}

// Returns the row that follows `rows`, with just the ways that end in a note or a skip.
fn Filler.row_of_notes(self, group: Group, rows: [Row], symbols: [Symbol]) -> Row {
  spec tick = @next_tick(rows)
  proved require every symbol in symbols {
    @limits.allows_at(symbol, group.meter, group.depth, tick)
      and @starts_at_a_row(group, rows, symbol)
  }

  claim @is_row_at(result, group.time(tick))
    and result.keeps(@limits, group.meter, group.depth, tick)
  claim every symbol in symbols {
    if symbol is :note(_) { @has_tried(group, rows, symbol, result, none) }
  }

  end = @tick_after(rows)
  var row = @new_row(group.grid.time(end))
  for at, symbol in symbols {
    invariant @is_row_at(row, group.time(end)) and row.keeps(@limits, group.meter, group.depth, end)
    invariant every tried in symbols[..at] { @has_offered(group, rows, tried, row) }

    :note(length) = symbol else continue
    value = @cost_of_place(group, end - length) + @weights.of_value(length)
    proof value_of_note(self, group, end - length, length, value)
    @offer_notes(rows[(end - length) / @limits.shortest], length, value, edit row)
  }

  row.offer_skips()
  proof notes_are_tried(self, group, rows, symbols, row)
  row
}

// Offers a note that's written from one row to the other: as the next played note, and as a tie.
// `value` is the cost of its shape and its place.
fn Filler.offer_notes(self, from: Row, length: Length, value: Cost, edit to: Row) {
  claim to.improves(old to) and @offers_reach(from, value, to, from.window().last + 1)
  claim to.has_only_new(old to, Symbol.note(length))

  for done in from.first..from.last() + 1 {
    invariant to.improves(old to) and @offers_reach(from, value, to, done)

    before = from.cost(done) else continue
    to.offer(done, before + value + @weights.of_tie(), :note(Note { length, is_onset: false }))
    if done < from.last() {
      error = @weights.of_error(from.time - @times[done])
      proof error_is_lateness(self, from.time, done, error)
      to.offer(done + 1, before + value + error, :note(Note { length, is_onset: true }))
    }
  }
}

// Offers the ways that end in a tuplet to the row that follows `rows`, unless none of them can win.
fn Filler.offer_tuplets(
  self,
  group: Group,
  rows: [Row],
  ratio: Ratio,
  unit: Plain,
  outer: read Ceiling?,
  edit row: Row,
) {
  spec symbol = Symbol.tuplet(ratio, unit)
  proved require unit >= @limits.shortest and @starts_at_a_row(group, rows, symbol)
  proved require @is_row_at(row, group.time(@next_tick(rows)))
  proved require if outer is some(limit) {
    limit.window() == row.window() and limit.skip_cost == row.skip_cost
  }

  claim row.improves(old row) and row.has_only_new(old row, symbol)
  claim @has_tried(group, rows, symbol, row, outer)

  start = @tick_after(rows) - ratio.in_time_of * unit
  from = rows[start / @limits.shortest]
  bracket = @cost_of_place(group, start) + @weights.of_bracket(ratio, group.depth)
  to_beat = Ceiling.of(row, outer).less(bracket)
  spec candidate = Candidate { group, rows, ratio, unit, to_beat, row, outer }
  proof timeline.time_goes_on(group.timeline(), start, @next_tick(rows))
  if not to_beat.earlier(from, @times, @weights).admits(from) {
    proof candidate.cannot_win(self)
    return
  }

  inside = group.inside(start, ratio, unit)
  inner = @last_row(inside, from, to_beat)
  for done in inner.first..inner.last() + 1 {
    invariant row.improves(old row) and row.has_only_new(old row, symbol)

    // Each of the tuplet's ways so far has reached the row, with its bracket paid for.
    invariant has_all_of(inner, bracket, row, done)

    if inner.cost(done) is some(cost) { row.offer(done, cost + bracket, :tuplet(ratio, unit)) }
  }

  proof candidate.is_tried(self, inside, inner, row)
}

// Returns the row at the group's end, by a sweep if that's quicker. It may then have no steps.
fn Filler.last_row(self, group: Group, entry: Row, goal: read Ceiling?) -> Row {
  proved require @may_fill(group, entry, goal)
  claim @is_row_at(result, group.time(group.length())) and @beats_all(group, entry, goal, result)

  if @is_worth_sweeping(group, entry) and @swept_row(group, entry) is some(row) { return row }

  var rows = @fill(group, entry, goal)
  proof last_row_beats_all(self, group, rows, goal)
  rows.pop() else panic("the entry is a row")
}
