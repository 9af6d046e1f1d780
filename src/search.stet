// Finds the cheapest rhythm, by dynamic programming from left to right.
//
// The cost of what's still to write depends only on the written moment and on how many notes are
// done, so a Row for each moment is all that has to be kept. Rows pass through bar lines and
// brackets alike, so no note belongs to a bar in advance.
//
// Trying every note at every moment would take quadratic time. So the search solves an easier
// problem, in which a note is either written within some reach of when it was played, or skipped
// for a fixed cost. Any real rhythm is an answer to that problem too, at no greater cost: skip the
// notes that it moves out of reach, and write ties in their places. So if the cheapest answer skips
// nothing, no real rhythm is cheaper. If it does skip, it fails, and quantize.stet tries again.
//
// Where notes do have to move a long way, the rows are wide, and sweep.stet fills most tuplets.
//
// relaxed.stet defines the easier problem. To follow the proof, read proofs/groups.stet first, and
// proofs/bars.stet last.
part sweep, proofs/bars, proofs/groups, proofs/notes, proofs/sweep, proofs/tuplets

import ./allowed {
  allows_every_pulse, is_allowed, is_cheapest, is_no_better, keeps_limits, none_beats,
}
import ./ceiling { Ceiling, is_beaten }
import ./costs { Cost, Weights }
import ./ending { reaches_end }
import ./grid { Grid }
import ./limits { Limits, Symbol }
import ./piece { Piece, has_meter, meter_of }
import ./reach { Attempt }
import ./reading { Reading, total_cost }
import ./relaxed { Relaxed, Way }
import ./rhythm {
  Bar, Item, Length, Meter, Note, Plain, Ratio, Tuplet, length_of, onsets, total_length,
}
import ./row { Row }
import ./strip { SmallCost, SmallSum, Strip, end_note }
import ./timeline
import ./timing { Micros }

// Returns the cheapest rhythm at the attempt's weights, or none if its reach is too short to tell.
pub fn cheapest_in_reach(piece: Piece, limits: Limits, attempt: Attempt) -> List<Bar>? {
  proved require allows_every_pulse(piece, limits)
  claim if result is some(bars) { is_cheapest(bars, piece, limits, attempt.weights) }

  (weights, reach, skip_cost) = (attempt.weights, attempt.reach, attempt.skip_cost)
  Search { piece, limits, weights, reach, skip_cost }.write_bars()
}

type Search {
  piece: read Piece,
  limits: read Limits,
  weights: Weights,
  reach: Micros,
  skip_cost: Cost,
}
  claim @reach > 0 and @skip_cost > 0
  claim @skip_cost == @weights.error.units * @reach - 1000 * @weights.tie.units
  claim every section in @piece.sections { section.meter.unit >= @limits.shortest }

// A bar, or a tuplet whose notes lie inside `depth` brackets.
type Group { meter: Meter, grid: Grid, depth: Size }

fn Group.inside(self, tick: Int, ratio: Ratio, unit: Plain) -> Group {
  require tick >= 0
  claim is_inside(result, self, tick, ratio, unit)

  Group {
    meter: Meter { count: ratio.count, unit },
    grid: @grid.inside(tick, ratio),
    depth: @depth + 1,
  }
}

fn Search.cost_of_place(self, group: Group, tick: Int) -> Cost {
  claim result == @place_cost(group, tick)

  if group.depth > 0 { @weights.of_place_in_tuplet(tick, group.meter.unit) } else { 0 }
}

// Where a bar starts, and the ways to get there.
type BarLine { grid: Grid, row: Row }

fn Search.bar(self, index: Size, grid: Grid) -> Group {
  claim has_meter(@piece.sections, index, result.meter) and result.meter.unit >= @limits.shortest
  claim result.grid == grid and result.depth == 0

  Group { meter: meter_of(@piece.sections, index), grid, depth: 0 }
}

fn Search.new_row(self, time: Micros) -> Row {
  claim @is_row_at(result, time) and result.is_empty()

  Row.new(time, @piece.times, @reach, @skip_cost)
}

// Returns the cheapest answer, or none if it skips a note.
fn Search.write_bars(self) -> List<Bar>? {
  claim if result is some(bars) {
    is_allowed(bars, @piece, @limits)
      and none_beats(total_cost(bars, @piece, @weights), bars.size, @piece, @limits, @weights)
  }

  (lines, least_cost) = try @cheapest_bar_lines()
  var bars = List<Bar>(), done = @piece.times.size, cost = least_cost, excerpt = copy @piece
  for index, line in reverse lines {
    invariant done + bars.sum(bar => onsets(bar.items)) == @piece.times.size
    invariant every bar in bars { @limits.allows(bar.items, bar.meter, 0) }

    invariant bars.size == lines.size - index
    invariant every back, bar in bars {
      has_meter(@piece.sections, lines.size - 1 - back, bar.meter)
    }

    // A row may have cells for the whole piece, but the bar only has room for the last few notes.
    group = @bar(index, line.grid)
    first = (done - @limits.most_notes(group.meter)).clamp(line.row.first, line.row.last())
    excerpt.times = copy @piece.times[first..done]
    (items, done_before) =
      try Search { ..self, piece: excerpt }.write_excerpt(group, line.row, first, cost)
    bars.push(Bar.new(group.meter, items))
    done = first + done_before
    cost = line.row.cost(done) else panic("every step starts from a cell")
  }

  if done != 0 { return none }  // These were skipped before the first bar.

  bars.reverse()
  if @weights.of_rhythm(bars, @piece) != least_cost { panic("the steps cost what their cells say") }
  bars
}

// Returns the start of each bar of the cheapest answer, and its cost, or none if it ends by
// skipping notes that are still out of reach.
fn Search.cheapest_bar_lines(self) -> (List<BarLine>, Cost)? {
  claim if result is some((lines, cost)) {
    none_beats(cost, lines.size, @piece, @limits, @weights)
      and reaches_end(lines.size, @piece)
      and every line in lines { @is_row_at(line.row, line.grid.timeline().time(0)) }
  }

  var grid = Grid.new(@piece.timing, @piece.sections), row = @new_row(grid.time(0))
  row.offer(0, 0, :begin)
  row.offer_skips()
  proof first_bar_line(self, grid, row)

  var lines = List<BarLine>(), best_cost = @cost_of_ending(row), best_size = 0
  var notes_in_reach = row.last()

  // No rhythm may stop short of the end, so until then each bar line replaces the best so far.
  fewest_bars = ending.fewest_bars(@piece)
  while lines.size < fewest_bars or @may_gain_after(row, best_cost) {
    // The row covers every way to write the bars so far.
    invariant @is_bar_line(lines.size, grid, row)
    invariant min(fewest_bars, lines.size) <= best_size <= lines.size
    invariant every line in lines { @is_row_at(line.row, line.grid.timeline().time(0)) }

    // No rhythm with this many bars, or fewer, beats the best so far.
    invariant @is_best_up_to(lines.size, best_cost, best_size)

    group = @bar(lines.size, grid)
    next = @last_row(group, row, none)
    next_grid = grid.starting_at(group.meter.length())
    proof next_bar_line(self, lines.size, group, row, next_grid, next)
    lines.push(BarLine { grid, row })
    (grid, row) = (next_grid, next)

    cost = @cost_of_ending(row)
    proof ending_is_least(self, lines.size, grid, row, cost)
    if lines.size <= fewest_bars or cost < best_cost {
      best_cost = cost
      best_size = lines.size
      notes_in_reach = row.last()
    }
  }

  if notes_in_reach < @piece.times.size { return none }

  proof more_bars_gain_nothing(self, lines.size, grid, row, best_cost, best_size)
  lines.truncate(best_size)
  (lines, best_cost)
}

// Whether a rhythm with more bars might cost less than `best_cost`. No cost is negative, and the
// notes that are left can't start before this bar line. If any of them went uncounted, cheap ties
// would keep the search going for the whole reach, which can be days.
fn Search.may_gain_after(self, row: Row, best_cost: Cost) -> Bool {
  claim result or @cannot_gain(row, best_cost, row.first)

  var delays: Cost = 0
  for done in reverse row.first..row.last() + 1 {
    invariant delays == @delays(row, done) and @cannot_gain(row, best_cost, done)

    if done < row.last() {
      delay = max(row.time - @piece.times[done], 0)
      proof delay_is_lateness(self, row.time, done, delay)
      delays += @weights.of_error(delay)
    }

    if row.cost(done) is some(cost) and cost + delays < best_cost { return true }
  }

  false
}

// Ending here skips the notes that are still out of reach. The last of them pays for its whole
// distance, as it would in a real rhythm, or else a skip would be a cheap way past a long silence.
fn Search.cost_of_ending(self, row: Row) -> Cost {
  proved require @is_row_at(row, row.time)
  claim @is_ending_cost(row, result)

  cost = row.cost(row.last()) else panic("ties and skips reach every cell of a bar line")
  [.., final_time] = @piece.times[row.last()..] else return cost
  skipped = @piece.times.size - row.last()
  cost + skipped * @skip_cost + @weights.of_error(final_time - row.time - @reach)
}

// Returns the group's rows, which are a shortest note apart, starting with `entry`. Ways that can't
// end the group under `goal` may be left out.
fn Search.fill(self, group: Group, entry: Row, goal: read Ceiling?) -> List<Row> {
  proved require @may_fill(group, entry, goal)
  claim result.size == group.length() / @limits.shortest + 1 and result[0] == entry
  claim @are_filled(group, result, goal)

  var rows: List<Row> = [entry]
  proof entry_is_filled(self, group, entry, goal)
  for index in 0..group.meter.length() / @limits.shortest {
    invariant rows.size == index + 1 and rows[0] == entry and @are_filled(group, rows, goal)

    row = @next_row(group, rows, goal)
    rows.push(row)
  }

  rows
}

// Returns the row that follows `rows`.
fn Search.next_row(self, group: Group, rows: [Row], goal: read Ceiling?) -> Row {
  proved require rows.size > 0 and rows.size * @limits.shortest <= group.length()
  proved require @may_fill(group, rows[0], goal) and @are_filled(group, rows, goal)
  claim @is_filled(group, rows[0], goal, rows.size, result)

  spacing = @limits.shortest
  end = rows.size * spacing
  symbols = @limits.symbols_ending_at(group.meter, group.depth, end)
  prove every symbol in symbols { @starts_at_a_row(group, rows, symbol) } by {
    symbol_starts_at_a_row(self, group, rows, goal, symbol)
  }

  var row = @row_of_notes(group, rows, symbols)

  // A tuplet has to beat the plain notes, which is why those come first. Its last row has the
  // skips of its own ways, so none have to be added after it.
  proof timeline.time_goes_on(group.timeline(), end, group.length())
  outer = if goal is some(limit) { some(limit.earlier(row, @piece.times, @weights)) } else { none }
  spec notes = row
  for at, symbol in symbols {
    invariant row.improves(notes) and row.keeps(@limits, group.meter, group.depth, end)
    invariant every tried in symbols[..at] {
      if tried is :tuplet(_, _) { @has_tried(group, rows, tried, row, outer) }
    }

    :tuplet(ratio, unit) = symbol else continue
    @offer_tuplets(group, rows, ratio, unit, outer, edit row)
  }

  proof stay_tried(self, group, rows, notes, row, outer)
  proof tried_all(self, group, rows, goal, symbols, row, outer)
  row
}

// Returns the row that follows `rows`, with just the ways that end in a note or a skip.
fn Search.row_of_notes(self, group: Group, rows: [Row], symbols: [Symbol]) -> Row {
  spec tick = rows.size * @limits.shortest
  proved require every symbol in symbols {
    @limits.allows_at(symbol, group.meter, group.depth, tick)
      and @starts_at_a_row(group, rows, symbol)
  }

  claim @is_row_at(result, group.time(tick))
    and result.keeps(@limits, group.meter, group.depth, tick)
  claim every symbol in symbols {
    if symbol is :note(_) { @has_tried(group, rows, symbol, result, none) }
  }

  spacing = @limits.shortest
  end = rows.size * spacing
  var row = @new_row(group.grid.time(end))
  for at, symbol in symbols {
    invariant @is_row_at(row, group.time(end)) and row.keeps(@limits, group.meter, group.depth, end)
    invariant every tried in symbols[..at] { @has_offered(group, rows, tried, row) }

    :note(length) = symbol else continue
    value = @cost_of_place(group, end - length) + @weights.of_value(length)
    proof value_of_note(self, group, end - length, length, value)
    @offer_notes(rows[(end - length) / spacing], length, value, edit row)
  }

  row.offer_skips()
  prove every symbol in symbols {
    if symbol is :note(_) { @has_tried(group, rows, symbol, row, none) }
  } by {
    offered_is_tried(self, group, rows, symbol, row)
  }

  row
}

// Offers a note that's written from one row to the other: as the next played note, and as a tie.
// `value` is the cost of its shape and its place.
fn Search.offer_notes(self, from: Row, length: Length, value: Cost, edit to: Row) {
  claim to.improves(old to) and @offers_reach(from, value, to, from.window().last + 1)
  claim to.has_only_new(old to, Symbol.note(length))

  for done in from.first..from.last() + 1 {
    invariant to.improves(old to) and @offers_reach(from, value, to, done)
    invariant to.has_only_new(old to, Symbol.note(length))

    before = from.cost(done) else continue
    to.offer(done, before + value + @weights.of_tie(), :note(Note { length, is_onset: false }))
    if done < from.last() {
      error = @weights.of_error(from.time - @piece.times[done])
      proof error_is_lateness(self, from.time, done, error)
      to.offer(done + 1, before + value + error, :note(Note { length, is_onset: true }))
    }
  }
}

// Offers the ways that end in a tuplet to the row that follows `rows`, unless none of them can win.
fn Search.offer_tuplets(
  self,
  group: Group,
  rows: [Row],
  ratio: Ratio,
  unit: Plain,
  outer: read Ceiling?,
  edit row: Row,
) {
  spec symbol = Symbol.tuplet(ratio, unit)
  proved require unit >= @limits.shortest and @starts_at_a_row(group, rows, symbol)
  proved require @is_row_at(row, group.time(rows.size * @limits.shortest))
  proved require if outer is some(limit) {
    limit.window() == row.window() and limit.skip_cost == row.skip_cost
  }

  claim row.improves(old row) and row.has_only_new(old row, symbol)
  claim @has_tried(group, rows, symbol, row, outer)

  start = rows.size * @limits.shortest - ratio.in_time_of * unit
  from = rows[start / @limits.shortest]
  bracket = @cost_of_place(group, start) + @weights.of_bracket(ratio, group.depth)
  to_beat = Ceiling.of(row, outer).less(bracket)
  proof timeline.time_goes_on(group.timeline(), start, rows.size * @limits.shortest)
  if not to_beat.earlier(from, @piece.times, @weights).admits(from) {
    proof no_tuplet_can_win(self, group, rows, ratio, unit, bracket, to_beat, row, outer)
    return
  }

  inside = group.inside(start, ratio, unit)
  proof timeline.tuplet_keeps_time(group.timeline(), start, ratio, unit)
  inner = @last_row(inside, from, to_beat)
  for done in inner.first..inner.last() + 1 {
    invariant row.improves(old row) and row.has_only_new(old row, symbol)

    // Each of the tuplet's ways so far has reached the row, with its bracket paid for.
    invariant has_all_of(inner, bracket, row, done)

    if inner.cost(done) is some(cost) { row.offer(done, cost + bracket, :tuplet(ratio, unit)) }
  }

  proof tuplets_are_tried(
    self,
    group,
    rows,
    ratio,
    unit,
    bracket,
    to_beat,
    inside,
    inner,
    old row,
    row,
    outer,
  )
}

fn Search.last_row(self, group: Group, entry: Row, goal: read Ceiling?) -> Row {
  proved require @may_fill(group, entry, goal)
  claim @is_row_at(result, group.time(group.length())) and @beats_all(group, entry, goal, result)

  if @is_worth_sweeping(group, entry) and @swept_row(group, entry) is some(row) { return row }

  var rows = @fill(group, entry, goal)
  proof last_row_beats_all(self, group, rows, goal)
  rows.pop() else panic("the entry is a row")
}

// Writes the bar that finishes this search's notes at `cost`. They're an excerpt that begins at
// note `first` of the piece, and `line` is the whole piece's row at the bar's start.
fn Search.write_excerpt(self, bar: Group, line: Row, first: Int, cost: Cost) -> (List<Item>, Int)? {
  proved require bar.meter.unit >= @limits.shortest and line.time == bar.time(0)
  claim if result is some((items, done_before)) {
    @is_written(bar, items, @piece.times.size - done_before)
  }

  var entry = @new_row(line.time)
  for done in entry.first..entry.last() + 1 {
    if line.cost(first + done) is some(known) { entry.offer(done, known, :begin) }
  }

  // The cheapest way may start before the excerpt, but then it skips what the bar has no room for.
  rows = @fill(bar, entry, none)
  if rows[rows.size - 1].cost(@piece.times.size) != cost { return none }

  @write_items(bar, rows, @piece.times.size)
}

spec fn Search.is_written(self, group: Group, items: [Item], notes: Int) -> Bool {
  total_length(items) == group.length()
    and onsets(items) == notes
    and @limits.allows(items, group.meter, group.depth)
}

// Follows the steps back from the group's end, where `done_after` notes are done. Returns the
// group's items and how many notes were done before it, or none if a step is a skip.
//
// Filling a group again costs less than keeping the rows of every one that was tried.
fn Search.write_items(self, group: Group, rows: [Row], done_after: Int) -> (List<Item>, Int)? {
  proved require rows.size == group.length() / @limits.shortest + 1
  proved require @are_filled(group, rows, none)
  claim if result is some((items, done_before)) {
    @is_written(group, items, done_after - done_before)
  }

  var items = List<Item>(), end: Size = group.meter.length(), done = done_after
  while end > 0 {
    invariant end + total_length(items) == group.meter.count * group.meter.unit
    invariant done + onsets(items) == done_after
    invariant @limits.allows_from(items.reversed(), group.meter, group.depth, end)

    if end % @limits.shortest != 0 { panic("every length is a multiple of the shortest note") }
    spec later = items.reversed()
    cell = rows[end / @limits.shortest].cell(done) else panic("every step starts from a cell")
    proof row_at_tick(self, group, rows, end)
    match cell.step {
      :begin => panic("only the piece's first row begins")
      :skip => return none
      :note(note) => {
        end -= note.length
        if note.is_onset { done -= 1 }
        items.push(:note(note))
      }
      :tuplet(ratio, unit) => {
        proof symbol_is_whole(@limits, :tuplet(ratio, unit), group.depth, end)
        end -= ratio.in_time_of * unit
        proof row_at_tick(self, group, rows, end)
        proof timeline.tuplet_keeps_time(group.timeline(), end, ratio, unit)
        inside = group.inside(end, ratio, unit)
        (inner, done_before) =
          try @write_items(inside, @fill(inside, rows[end / @limits.shortest], none), done)
        done = done_before
        items.push(:tuplet(Tuplet.new(ratio, unit, inner)))
      }
    }

    prove items.reversed() == [items[items.size - 1]] + later
    proof limits.one_before(@limits, items[items.size - 1], later, group.meter, group.depth, end)
  }

  items.reverse()
  (items, done)
}
