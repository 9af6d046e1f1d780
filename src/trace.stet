// Turns the search's figure into a rhythm, by following the steps back from the end of the piece.
//
// Only the rows at the bar lines were kept. Filling a group again costs less than keeping the rows
// of every one that was tried.
part of search

// Returns the bars that start at `lines` and cost `least_cost`, or none if they skip a note.
fn Search.trace_bars(self, lines: [BarLine], least_cost: Cost) -> List<Bar>? {
  proved require every line in lines { line.row.time == line.grid.timeline().time(0) }
  claim if result is some(bars) {
    bars.size == lines.size
      and keeps_limits(bars, @piece, @filler.limits)
      and bars.sum(bar => onsets(bar.items)) == @piece.times.size
  }

  var bars = List<Bar>(), done = @piece.times.size, cost = least_cost
  for index, line in reverse lines {
    invariant done + bars.sum(bar => onsets(bar.items)) == @piece.times.size
    invariant every bar in bars { @filler.limits.allows(bar.items, bar.meter, 0) }

    invariant bars.size == lines.size - index
    invariant every back, bar in bars {
      has_meter(@piece.sections, lines.size - 1 - back, bar.meter)
    }

    group = @bar(index, line.grid)
    (items, notes) = try @filler.excerpt(group, line.row, done).trace(group, cost)
    bars.push(Bar.new(group.meter, items))
    done -= notes
    cost = line.row.cost(done) else panic("every step starts from a cell")
  }

  if done != 0 { return none }  // These were skipped before the first bar.

  bars.reverse()
  bars
}

// The notes that one bar may have started, and its first row. A row may have cells for the whole
// piece, but a bar only has room for a few notes, so it's far quicker to fill from these alone.
// They're numbered from 0, as if no others had been played.
type Excerpt { filler: Filler, entry: Row }

// Returns the excerpt for a bar that starts at the row `line`, and ends with `done` notes done.
fn Filler.excerpt(self, bar: Group, line: Row, done: Int) -> Excerpt {
  claim result.filler.limits == @limits and result.filler.is_row_at(result.entry, line.time)

  first = (done - @limits.most_notes(bar.meter)).clamp(line.first, line.last())
  filler = Filler { ..self, times: @times[first..done] }
  var entry = filler.new_row(line.time)
  for within in entry.first..entry.last() + 1 {
    if line.cost(first + within) is some(known) { entry.offer(within, known, :given) }
  }

  Excerpt { filler, entry }
}

// Returns the items of the bar that finishes the excerpt at `cost`, and how many notes they start,
// or none if it has to skip one.
fn Excerpt.trace(self, bar: Group, cost: Cost) -> (List<Item>, Int)? {
  proved require @filler.may_fill(bar, @entry, none)
  claim if result is some((items, notes)) { @filler.is_written(bar, items, notes) }

  // The cheapest way may start before the excerpt, but then it skips what the bar has no room for.
  rows = @filler.fill(bar, @entry, none)
  if rows[rows.size - 1].cost(@filler.times.size) != cost { return none }

  @filler.trace_items(bar, rows, @filler.times.size)
}

spec fn Filler.is_written(self, group: Group, items: [Item], notes: Int) -> Bool {
  total_length(items) == group.length()
    and onsets(items) == notes
    and @limits.allows(items, group.meter, group.depth)
}

// Follows the steps back from the group's end, where `done_after` notes are done. Returns the
// group's items and how many notes they start, or none if a step is a skip.
fn Filler.trace_items(self, group: Group, rows: [Row], done_after: Int) -> (List<Item>, Int)? {
  proved require rows.size == group.length() / @limits.shortest + 1
  proved require @are_filled(group, rows, none)
  claim if result is some((items, notes)) { @is_written(group, items, notes) }

  var items = List<Item>(), end: Size = group.meter.length(), done = done_after
  while end > 0 {
    invariant end + total_length(items) == group.meter.count * group.meter.unit
    invariant done + onsets(items) == done_after
    invariant @limits.allows_from(items.reversed(), group.meter, group.depth, end)

    if end % @limits.shortest != 0 { panic("every length is a multiple of the shortest note") }
    spec later = items.reversed()
    cell = rows[end / @limits.shortest].cell(done) else panic("every step starts from a cell")
    proof row_at_tick(self, group, rows, end)

    // Only the entry can have given costs, and the loop ends before it gets there.
    prove cell.step is not :given
    match cell.step {
      :given => panic("every row after the entry keeps its steps")
      :skip => return none
      :note(note) => {
        end -= note.length
        if note.is_onset { done -= 1 }
        items.push(:note(note))
      }
      :tuplet(ratio, unit) => {
        proof symbol_is_whole(@limits, :tuplet(ratio, unit), group.depth, end)
        end -= ratio.in_time_of * unit
        proof row_at_tick(self, group, rows, end)
        inside = group.inside(end, ratio, unit)
        (inner, notes) =
          try @trace_items(inside, @fill(inside, rows[end / @limits.shortest], none), done)
        done -= notes
        items.push(:tuplet(Tuplet.new(ratio, unit, inner)))
      }
    }

    prove items.reversed() == [items[items.size - 1]] + later
    proof limits.one_before(@limits, items[items.size - 1], later, group.meter, group.depth, end)
  }

  items.reverse()
  (items, done_after - done)
}
