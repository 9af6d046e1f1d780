// Why no way of filling a bar or a tuplet is cheaper than what its rows hold.
//
// Take any allowed items, and a way that the group's entry covers. By induction on the items, the
// row where they end covers the way that goes on through them, unless the group's goal dooms it.
part of search

spec fn Filler.problem(self) -> Relaxed {
  Relaxed { times: @times, weights: @weights, skip: @skip_cost }
}

spec fn Group.length(self) -> Int { @meter.count * @meter.unit }

spec fn Group.timeline(self) -> timeline.Timeline { @grid.timeline() }

spec fn Group.time(self, tick: Int) -> Int { @timeline().time(tick) }

spec fn is_inside(inner: Group, group: Group, tick: Int, ratio: Ratio, unit: Plain) -> Bool {
  tick >= 0
    and inner.meter == Meter { count: ratio.count, unit }
    and inner.timeline() == group.timeline().inside(tick, ratio)
    and inner.depth == group.depth + 1
}

spec fn Filler.is_row_at(self, row: Row, time: Int) -> Bool {
  row.time == time and row.skip_cost == @skip_cost and @problem().is_window(row.window())
}

spec fn Filler.may_fill(self, group: Group, entry: Row, goal: Ceiling?) -> Bool {
  group.meter.unit >= @limits.shortest
    and @is_row_at(entry, group.time(0))
    and if goal is some(limit) {
      limit.is_for(@problem()) and limit.window().time == group.time(group.length())
    } else {
      true
    }
}

// A way into a group, and some items that go on from it.
spec data Rival { way: Way, items: List<Item> }

spec fn Filler.is_rival(self, rival: Rival, group: Group, entry: Row, end: Int) -> Bool {
  entry.covers(rival.way)
    and @limits.allows(rival.items, group.meter, group.depth)
    and total_length(rival.items) == end
}

spec fn Filler.outcome(self, rival: Rival, group: Group) -> Way {
  @problem().after(
    rival.way,
    reading.of_items(rival.items, group.meter.unit, group.timeline(), group.depth),
  )
}

spec fn Filler.is_settled(self, way: Way, row: Row, goal: Ceiling?) -> Bool {
  row.covers(way) or (goal is some(limit) and limit.dooms(@problem(), row.time, way))
}

// Whether the row at tick `end` has settled every rival that ends there.
spec fn Filler.settles_all(
  self,
  group: Group,
  entry: Row,
  goal: Ceiling?,
  end: Int,
  row: Row,
) -> Bool {
  opaque

  every rival: Rival {
    if @is_rival(rival, group, entry, end) { @is_settled(@outcome(rival, group), row, goal) }
  }
}

// Whether the group's last row, or else its goal, beats every rival that fills the group.
spec fn Filler.beats_all(self, group: Group, entry: Row, goal: Ceiling?, row: Row) -> Bool {
  opaque

  every rival: Rival {
    if @is_rival(rival, group, entry, group.length()) {
      is_beaten(@outcome(rival, group), row, goal)
    }
  }
}

spec fn Filler.is_filled(
  self,
  group: Group,
  entry: Row,
  goal: Ceiling?,
  index: Int,
  row: Row,
) -> Bool {
  end = index * @limits.shortest
  @is_row_at(row, group.time(end))
    and (index == 0 or row.keeps(@limits, group.meter, group.depth, end))
    and @settles_all(group, entry, goal, end, row)
}

spec fn Filler.are_filled(self, group: Group, rows: [Row], goal: Ceiling?) -> Bool {
  every index, row in rows { @is_filled(group, rows[0], goal, index, row) }
}

// The tick of the row that follows `rows`. In a sweep, each of those is a list of costs.
spec fn Filler.next_tick<T: Exact>(self, rows: [T]) -> Int { rows.size * @limits.shortest }

// The tick where a symbol starts, if it ends at the row that follows `rows`.
spec fn Filler.start_of<T: Exact>(self, rows: [T], symbol: Symbol) -> Int {
  @next_tick(rows) - limits.room_for(symbol)
}

spec fn Filler.row_before(self, rows: [Row], symbol: Symbol) -> Row? {
  rows.get(@start_of(rows, symbol) / @limits.shortest)
}

spec fn Filler.starts_at_a_row(self, group: Group, rows: [Row], symbol: Symbol) -> Bool {
  start = @start_of(rows, symbol)
  start >= 0 and @row_before(rows, symbol) is some(from) and @is_row_at(from, group.time(start))
}

// Whether every way that ends in this symbol is beaten, in the row that follows `rows`.
spec fn Filler.has_tried(
  self,
  group: Group,
  rows: [Row],
  symbol: Symbol,
  row: Row,
  outer: Ceiling?,
) -> Bool {
  opaque

  start = @start_of(rows, symbol)
  from = @row_before(rows, symbol) else return false
  start >= 0 and every way: Way, item: Item {
    if from.covers(way) and @is_item_for(symbol, item, group, start) {
      is_beaten(@after_item(way, item, group, start), row, outer)
    }
  }
}

spec fn Filler.is_item_for(self, symbol: Symbol, item: Item, group: Group, start: Int) -> Bool {
  limits.symbol_of(item) == symbol and @limits.allows_item(item, group.meter, group.depth, start)
}

spec fn Filler.after_item(self, way: Way, item: Item, group: Group, start: Int) -> Way {
  require start >= 0

  @problem()
    .after(way, reading.of_item(item, start, group.meter.unit, group.timeline(), group.depth))
}

// Rows and ticks

// Every allowed symbol is a whole number of the shortest notes long.
proof fn symbol_is_whole(allowed: Limits, symbol: Symbol, depth: Int, end: Int) {
  spec room = limits.room_for(symbol)

  require allowed.allows_symbol(symbol, depth), end >= room, end % allowed.shortest == 0

  claim room > 0 and (end - room) % allowed.shortest == 0

  if symbol is :note(length) {
    if length.is_power_of_two() {
      rhythm.plain_divides(allowed.shortest, length)
    } else {
      rhythm.plain_divides(allowed.shortest, length / 3)
    }
  }

  if symbol is :tuplet(ratio, unit) { rhythm.plain_divides(allowed.shortest, unit) }
}

proof fn row_at_tick(filler: Filler, group: Group, rows: [Row], tick: Int) {
  spec spacing = filler.limits.shortest

  require filler.are_filled(group, rows, none), rows.size == group.length() / spacing + 1
  require 0 <= tick <= group.length(), tick % spacing == 0

  claim tick / spacing < rows.size and filler.is_row_at(rows[tick / spacing], group.time(tick))
  claim tick == 0 or rows[tick / spacing].keeps(filler.limits, group.meter, group.depth, tick)
}

proof fn symbol_starts_at_a_row(
  filler: Filler,
  group: Group,
  rows: [Row],
  goal: Ceiling?,
  symbol: Symbol,
) {
  spec start = filler.start_of(rows, symbol)

  require filler.are_filled(group, rows, goal)
  require filler.limits.allows_at(symbol, group.meter, group.depth, filler.next_tick(rows))

  claim filler.starts_at_a_row(group, rows, symbol)
  claim filler.row_before(rows, symbol) is some(from)
    and filler.settles_all(group, rows[0], goal, start, from)

  symbol_is_whole(filler.limits, symbol, group.depth, filler.next_tick(rows))
}

proof fn symbols_start_at_rows(
  filler: Filler,
  group: Group,
  rows: [Row],
  goal: Ceiling?,
  symbols: [Symbol],
) {
  require filler.are_filled(group, rows, goal)
  require every symbol in symbols {
    filler.limits.allows_at(symbol, group.meter, group.depth, filler.next_tick(rows))
  }

  claim every symbol in symbols { filler.starts_at_a_row(group, rows, symbol) } by {
    symbol_starts_at_a_row(filler, group, rows, goal, symbol)
  }
}

// Whole rows

proof fn stay_tried(
  filler: Filler,
  group: Group,
  rows: [Row],
  before: Row,
  row: Row,
  outer: Ceiling?,
) {
  require row.improves(before)
  claim every symbol: Symbol {
    if filler.has_tried(group, rows, symbol, before, outer)
        or filler.has_tried(group, rows, symbol, before, none) {
      filler.has_tried(group, rows, symbol, row, outer)
    }
  }
}

proof fn entry_is_filled(filler: Filler, group: Group, entry: Row, goal: Ceiling?) {
  require filler.may_fill(group, entry, goal)
  claim filler.is_filled(group, entry, goal, 0, entry)
}

// Whether `outer` is the ceiling that `goal` puts on the row.
spec fn Filler.is_outer(self, outer: Ceiling?, goal: Ceiling?, row: Row) -> Bool {
  near = outer else return true
  far = goal else return false
  every way: Way {
    if near.rules_out(way) { far.dooms(@problem(), row.time, way) }
  }
}

proof fn tried_all(
  filler: Filler,
  group: Group,
  rows: [Row],
  goal: Ceiling?,
  symbols: [Symbol],
  row: Row,
  outer: Ceiling?,
) {
  spec end = filler.next_tick(rows)

  require rows.size > 0, end <= group.length(), row.time == group.time(end)
  require filler.may_fill(group, rows[0], goal), filler.are_filled(group, rows, goal)
  require filler.is_outer(outer, goal, row)
  require every symbol: Symbol {
    if filler.limits.allows_at(symbol, group.meter, group.depth, end) { symbols.has(symbol) }
  }

  require every symbol in symbols { filler.has_tried(group, rows, symbol, row, outer) }

  claim filler.settles_all(group, rows[0], goal, end, row)

  prove every rival: Rival {
    if filler.is_rival(rival, group, rows[0], end) {
      filler.is_settled(filler.outcome(rival, group), row, goal)
    }
  } by {
    item = rival.items[rival.items.size - 1]
    symbol = limits.symbol_of(item)
    earlier = Rival { way: rival.way, items: rival.items[..rival.items.size - 1] }
    start = total_length(earlier.items)
    last_item_apart(filler, group, end, rival)
    prove filler.limits.allows_at(symbol, group.meter, group.depth, end)
      and start == filler.start_of(rows, symbol)
    symbol_starts_at_a_row(filler, group, rows, goal, symbol)
    if filler.row_before(rows, symbol) is some(from) {
      item_keeps_settled(
        filler,
        group,
        rows,
        goal,
        from,
        filler.outcome(earlier, group),
        item,
        row,
        outer,
      )
    }
  }
}

proof fn last_item_apart(filler: Filler, group: Group, end: Int, rival: Rival) {
  require rival.items.size > 0, total_length(rival.items) == end
  require filler.limits.allows(rival.items, group.meter, group.depth)

  spec item = rival.items[rival.items.size - 1]
  spec earlier = Rival { way: rival.way, items: rival.items[..rival.items.size - 1] }
  spec start = total_length(earlier.items)
  claim start + length_of(item) == end
  claim filler.limits.allows(earlier.items, group.meter, group.depth)
  claim filler.limits.allows_item(item, group.meter, group.depth, start)
  claim filler.outcome(rival, group)
    == filler.after_item(filler.outcome(earlier, group), item, group, start)

  relaxed.one_after_another(
    filler.problem(),
    rival.way,
    reading.of_items(earlier.items, group.meter.unit, group.timeline(), group.depth),
    reading.of_item(item, start, group.meter.unit, group.timeline(), group.depth),
  )
}

proof fn item_keeps_settled(
  filler: Filler,
  group: Group,
  rows: [Row],
  goal: Ceiling?,
  from: Row,
  way: Way,
  item: Item,
  row: Row,
  outer: Ceiling?,
) {
  spec symbol = limits.symbol_of(item)
  spec start = filler.start_of(rows, symbol)
  spec end = filler.next_tick(rows)

  require rows.size > 0, 0 <= start, end <= group.length(), filler.may_fill(group, rows[0], goal)
  require filler.row_before(rows, symbol) == from,
    from.time == group.time(start),
    row.time == group.time(end)
  require filler.is_outer(outer, goal, row), filler.has_tried(group, rows, symbol, row, outer)
  require filler.is_settled(way, from, goal), filler.is_item_for(symbol, item, group, start)

  claim filler.is_settled(filler.after_item(way, item, group, start), row, goal)

  if not from.covers(way) and goal is some(limit) {
    next = reading.of_item(item, start, group.meter.unit, group.timeline(), group.depth)
    reading.starts_lie_within_item(item, start, group.meter.unit, group.timeline(), group.depth)
    timeline.time_goes_on(group.timeline(), start, end)
    timeline.time_goes_on(group.timeline(), end, group.length())
    ceiling.stays_doomed(limit, filler.problem(), from.time, row.time, way, next)
  }
}

proof fn last_row_beats_all(filler: Filler, group: Group, rows: [Row], goal: Ceiling?) {
  spec spacing = filler.limits.shortest

  require rows.size == group.length() / spacing + 1, group.meter.unit >= spacing
  require filler.are_filled(group, rows, goal)

  spec row = rows[rows.size - 1]
  claim filler.is_row_at(row, group.time(group.length()))
    and filler.beats_all(group, rows[0], goal, row)

  rhythm.plain_divides(spacing, group.meter.unit)
  prove (rows.size - 1) * spacing == group.length()
  prove every rival: Rival {
    if filler.is_rival(rival, group, rows[0], group.length()) {
      is_beaten(filler.outcome(rival, group), row, goal)
    }
  } by {
    if not row.covers(filler.outcome(rival, group)) and goal is some(limit) {
      ceiling.doomed_is_ruled_out(limit, filler.problem(), row.time, filler.outcome(rival, group))
    }
  }
}
