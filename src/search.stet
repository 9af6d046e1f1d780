// Finds the cheapest rhythm, by dynamic programming from left to right.
//
// The cost of what's still to write depends only on the written moment and on how many notes are
// done, so a Row for each moment is all that has to be kept. Rows pass through bar lines and
// brackets alike, so no note belongs to a bar in advance.
//
// Trying every note at every moment would take quadratic time. So the search solves an easier
// problem, in which a note is either written within some reach of when it was played, or skipped
// for a fixed cost. Any real rhythm is an answer to that problem too, at no greater cost: skip the
// notes that it moves out of reach, and write ties in their places. So if the cheapest answer skips
// nothing, no real rhythm is cheaper. If it does skip, the search starts over with a higher price
// and a longer reach.
import ./ceiling { Ceiling }
import ./costs { Cost, Weights }
import ./grid { Grid, Micros }
import ./limits { Limits }
import ./piece { Piece, has_meter, meter_of }
import ./rhythm { Bar, Item, Meter, Note, Plain, Ratio, Tuplet, onsets, total_length }
import ./row { Row }

// Any first reach gives a cheapest rhythm. This one is long enough for most playing.
const first_reach = 200_000

// Every meter's pulse has to be as long as the shortest note, or longer.
pub fn quantize(piece: Piece, limits: Limits, weights: Weights) -> List<Bar> {
  require piece.sections.all(section => section.meter.unit >= limits.shortest)

  // Every played note starts once, and nothing else does.
  claim result.sum(bar => onsets(bar.items)) == piece.times.size

  // Each bar has the meter that was given for it.
  claim every index, bar in result { has_meter(piece.sections, index, bar.meter) }

  // No tuplet is too deep or unlisted, no note, dot or pulse is too short, and the beat is in view.
  claim every bar in result { limits.allows(bar.items, bar.meter, 0) }

  // A note from before the first bar has to move as far as the bar in any rhythm, so only the rest
  // of its move is searched. Otherwise it would lengthen the reach for the whole piece.
  from_first_bar = Piece { ..piece, times: piece.times.map(time => max(time, 0)) }

  var reach = first_reach
  loop {
    invariant reach > 0

    // A skip and the tie in its place together cost no more than a note that's out of reach.
    skip_cost = weights.of_error(reach) - weights.of_tie()
    if skip_cost > 0 {
      search = Search { piece: from_first_bar, limits, weights, reach, skip_cost }
      if search.write_bars() is some(bars) { return bars }
    }

    reach += reach / 2
  }
}

type Search {
  piece: read Piece,
  limits: read Limits,
  weights: Weights,
  reach: Micros,
  skip_cost: Cost,
}
  claim @reach > 0 and @skip_cost > 0
  claim @skip_cost == @weights.error.units * @reach - 1000 * @weights.tie.units
  claim every section in @piece.sections { section.meter.unit >= @limits.shortest }

// A bar, or a tuplet whose notes lie inside `depth` brackets.
type Group { meter: Meter, grid: Grid, depth: Int }

fn Group.inside(self, tick: Int, ratio: Ratio, unit: Plain) -> Group {
  Group {
    meter: Meter { count: ratio.count, unit },
    grid: @grid.inside(tick, ratio),
    depth: @depth + 1,
  }
}

fn Search.cost_of_place(self, group: Group, tick: Int) -> Cost {
  if group.depth > 0 { @weights.of_place_in_tuplet(tick, group.meter.unit) } else { 0 }
}

// Where a bar starts, and the ways to get there.
type BarLine { grid: Grid, row: Row }

fn Search.bar(self, index: Size, grid: Grid) -> Group {
  Group { meter: meter_of(@piece.sections, index), grid, depth: 0 }
}

fn Search.new_row(self, time: Micros) -> Row { Row.new(time, @piece.times, @reach, @skip_cost) }

// Returns the cheapest answer, or none if it skips a note.
fn Search.write_bars(self) -> List<Bar>? {
  claim if result is some(bars) { bars.sum(bar => onsets(bar.items)) == @piece.times.size }
  claim if result is some(bars) {
    every index, bar in bars { has_meter(@piece.sections, index, bar.meter) }
  }

  claim if result is some(bars) {
    every bar in bars { @limits.allows(bar.items, bar.meter, 0) }
  }

  lines = try @cheapest_bar_lines()
  var bars = List<Bar>(), done = @piece.times.size
  for index, line in reverse lines {
    invariant done + bars.sum(bar => onsets(bar.items)) == @piece.times.size
    invariant every bar in bars { @limits.allows(bar.items, bar.meter, 0) }

    invariant bars.size == lines.size - index
    invariant every back, bar in bars {
      has_meter(@piece.sections, lines.size - 1 - back, bar.meter)
    }

    group = @bar(index, line.grid)
    (items, done_before) = try @write_items(group, line.row, done)
    bars.push(Bar.new(group.meter, items))
    done = done_before
  }

  if done != 0 { return none }  // These were skipped before the first bar.

  bars.reverse()
  bars
}

// Returns the start of each bar of the cheapest answer, or none if it ends by skipping notes that
// are still out of reach.
fn Search.cheapest_bar_lines(self) -> List<BarLine>? {
  var grid = Grid.new(@piece.tempo), row = @new_row(0)
  row.offer(0, 0, :begin)
  row.offer_skips()

  var lines = List<BarLine>(), best_cost = @cost_of_ending(row), best_size = 0
  var notes_in_reach = row.last()

  while @may_gain_after(row, best_cost) {
    group = @bar(lines.size, grid)
    next = @last_row(group, row, none)
    lines.push(BarLine { grid, row })
    grid = grid.starting_at(group.meter.length())
    row = next

    cost = @cost_of_ending(row)
    if cost < best_cost {
      best_cost = cost
      best_size = lines.size
      notes_in_reach = row.last()
    }
  }

  if notes_in_reach < @piece.times.size { return none }

  lines.truncate(best_size)
  lines
}

// Whether a rhythm with more bars might cost less than `best_cost`. No cost is negative, and the
// next note can't start before this bar line. If that went uncounted, free ties would keep the
// search going for the whole reach, which can be days.
fn Search.may_gain_after(self, row: Row, best_cost: Cost) -> Bool {
  for done in row.first..=row.last() {
    cost = row.cost(done) else continue
    delay = if @piece.times.get(done) is some(played) { max(row.time - played, 0) } else { 0 }
    if cost + @weights.of_error(delay) < best_cost { return true }
  }

  false
}

// Ending here skips the notes that are still out of reach. The last of them pays for its whole
// distance, as it would in a real rhythm, or else a skip would be a cheap way past a long silence.
fn Search.cost_of_ending(self, row: Row) -> Cost {
  cost = row.cost(row.last()) else panic("ties and skips reach every cell of a bar line")
  [.., final_time] = @piece.times[row.last()..] else return cost
  skipped = @piece.times.size - row.last()
  cost + skipped * @skip_cost + @weights.of_error(final_time - row.time - @reach)
}

// Returns the group's rows, which are a shortest note apart, starting with `entry`. Ways that can't
// end the group under `goal` may be left out.
fn Search.fill(self, group: Group, entry: Row, goal: read Ceiling?) -> List<Row> {
  claim every index in 1..result.size {
    result[index].keeps(@limits, group.meter, group.depth, index * @limits.shortest)
  }

  spacing = @limits.shortest
  var rows: List<Row> = [entry]
  for index in 1..=group.meter.length() / spacing {
    invariant every at in 1..rows.size {
      rows[at].keeps(@limits, group.meter, group.depth, at * spacing)
    }

    invariant rows.size == index

    end = index * spacing
    symbols = @limits.symbols_ending_at(group.meter, group.depth, end)
    var row = @new_row(group.grid.time(end))
    for symbol in symbols {
      invariant row.keeps(@limits, group.meter, group.depth, end)

      :note(length) = symbol else continue
      @offer_notes(
        rows[(end - length) / spacing],
        length,
        @cost_of_place(group, end - length),
        edit row,
      )
    }

    row.offer_skips()

    // A tuplet has to beat the plain notes, which is why those come first. Its last row has the
    // skips of its own ways, so none have to be added after it.
    outer = goal.map(ceiling => @ceiling_at(row, ceiling))
    for symbol in symbols {
      invariant row.keeps(@limits, group.meter, group.depth, end)

      :tuplet(ratio, unit) = symbol else continue
      start = end - symbol.length()
      from = rows[start / spacing]
      bracket = @cost_of_place(group, start) + @weights.of_bracket(ratio, group.depth)
      to_beat = Ceiling.of(row, outer).less(bracket)
      if not @ceiling_at(from, to_beat).admits(from) { continue }

      inner = @last_row(group.inside(start, ratio, unit), from, to_beat)
      for done in inner.first..=inner.last() {
        invariant row.keeps(@limits, group.meter, group.depth, end)

        if inner.cost(done) is some(cost) { row.offer(done, cost + bracket, :tuplet(ratio, unit)) }
      }
    }

    rows.push(row)
  }

  rows
}

fn Search.last_row(self, group: Group, entry: Row, goal: read Ceiling?) -> Row {
  var rows = @fill(group, entry, goal)
  rows.pop() else panic("the entry is a row")
}

fn Search.ceiling_at(self, row: Row, goal: Ceiling) -> Ceiling {
  goal.earlier(row, @piece.times, @weights)
}

// Offers a note that's written from one row to the other: as the next played note, and as a tie.
fn Search.offer_notes(self, from: Row, length: Int, place: Cost, edit to: Row) {
  value = place + @weights.of_value(length)
  for done in from.first..=from.last() {
    before = from.cost(done) else continue
    to.offer(done, before + value + @weights.of_tie(), :note(Note { length, is_onset: false }))
    if done < from.last() {
      error = @weights.of_error(from.time - @piece.times[done])
      to.offer(done + 1, before + value + error, :note(Note { length, is_onset: true }))
    }
  }
}

// Follows the steps back from the group's end, where `done_after` notes are done. Returns the
// group's items and how many notes were done before it, or none if a step is a skip.
//
// Filling the group again costs less than keeping the rows of every tuplet that was tried.
fn Search.write_items(self, group: Group, entry: Row, done_after: Int) -> (List<Item>, Int)? {
  claim if result is some((items, done_before)) {
    total_length(items) == group.meter.count * group.meter.unit
      and onsets(items) == done_after - done_before
      and @limits.allows(items, group.meter, group.depth)
  }

  rows = @fill(group, entry, none)
  var items = List<Item>(), end: Size = group.meter.length(), done = done_after
  while end > 0 {
    invariant end + total_length(items) == group.meter.count * group.meter.unit
    invariant done + onsets(items) == done_after
    invariant @limits.allows_from(items.reversed(), group.meter, group.depth, end)

    if end % @limits.shortest != 0 { panic("every length is a multiple of the shortest note") }
    spec later = items.reversed()
    cell = rows[end / @limits.shortest].cell(done) else panic("every step starts from a cell")
    match cell.step {
      :begin => panic("only the piece's first row begins")
      :skip => return none
      :note(note) => {
        end -= note.length
        if note.is_onset { done -= 1 }
        items.push(:note(note))
      }
      :tuplet(ratio, unit) => {
        end -= ratio.in_time_of * unit
        (inner, done_before) =
          try @write_items(group.inside(end, ratio, unit), rows[end / @limits.shortest], done)
        done = done_before
        items.push(:tuplet(Tuplet.new(ratio, unit, inner)))
      }
    }

    prove items.reversed() == [items[items.size - 1]] + later
    proof limits.one_before(@limits, items[items.size - 1], later, group.meter, group.depth, end)
  }

  items.reverse()
  (items, done)
}
