// Why every way that ends in a tuplet is beaten, whether the tuplet is filled or passed over.
part of search

spec fn Filler.bracket_cost(self, group: Group, tick: Int, ratio: Ratio) -> Int {
  @place_cost(group, tick)
    + 1000 * (@weights.tuplet.units * ratio.count + @weights.nesting.units * group.depth)
}

// Whether the cells of `inner` before `up_to` have each been offered to `row`, with their bracket.
spec fn has_all_of(inner: Row, bracket: Int, row: Row, up_to: Int) -> Bool {
  every done in inner.first..up_to {
    if inner.known(done) is some(cost) { row.covers(Way { done, cost: cost + bracket }) }
  }
}

spec fn read_inside(tuplet: Tuplet, group: Group, start: Int) -> Reading {
  require start >= 0

  reading.of_items(
    tuplet.items,
    tuplet.unit,
    group.timeline().inside(start, tuplet.ratio),
    group.depth + 1,
  )
}

proof fn after_tuplet(filler: Filler, way: Way, tuplet: Tuplet, group: Group, start: Int) {
  require start >= 0

  spec inside = read_inside(tuplet, group, start)
  claim filler.after_item(way, :tuplet(tuplet), group, start)
    == filler.problem().after(way, inside).plus(filler.bracket_cost(group, start, tuplet.ratio))

  subdivisions = if group.depth > 0 and start % group.meter.unit != 0 { 1 } else { 0 }
  bracket = Reading { tuplets: tuplet.ratio.count, nesting: group.depth, subdivisions }
  relaxed.one_after_another(filler.problem(), way, inside, bracket)
  unfold filler.problem().after(filler.problem().after(way, inside), bracket)
}

// A tuplet that may end at `row`, which follows `rows`, as things stand before its inside is
// filled.
spec data Candidate {
  group: Group,
  rows: List<Row>,
  ratio: Ratio,
  unit: Plain,
  to_beat: Ceiling,
  row: Row,
  outer: Ceiling?,
}

spec fn Candidate.symbol(self) -> Symbol { :tuplet(@ratio, @unit) }

spec fn Filler.bracket_of(self, candidate: Candidate) -> Int {
  @bracket_cost(candidate.group, @start_of(candidate.rows, candidate.symbol()), candidate.ratio)
}

// Whether the tuplet runs from one row to another, and a way that `to_beat` rules out is beaten
// once it has paid for the bracket.
spec fn Filler.is_candidate(self, candidate: Candidate) -> Bool {
  Candidate { group, rows, to_beat, row, outer, .. } = candidate
  @starts_at_a_row(group, rows, candidate.symbol())
    and @is_row_at(row, group.time(@next_tick(rows)))
    and to_beat.is_for(@problem())
    and to_beat.window().time == row.time
    and every way: Way {
      if to_beat.rules_out(way) { is_beaten(way.plus(@bracket_of(candidate)), row, outer) }
    }
}

// A tuplet may be passed over if every way into it is doomed.
proof fn Candidate.cannot_win(self, filler: Filler) {
  spec symbol = @symbol()

  require filler.is_candidate(self)
  require filler.row_before(@rows, symbol) is some(from) and every way: Way {
    if from.covers(way) { @to_beat.dooms(filler.problem(), from.time, way) }
  }

  claim filler.has_tried(@group, @rows, symbol, @row, @outer)

  start = filler.start_of(@rows, symbol)
  timeline.time_goes_on(@group.timeline(), start, filler.next_tick(@rows))
  timeline.tuplet_keeps_time(@group.timeline(), start, @ratio, @unit)
  if filler.row_before(@rows, symbol) is some(from) {
    prove every way: Way, item: Item {
      if from.covers(way) and filler.is_item_for(symbol, item, @group, start) {
        is_beaten(filler.after_item(way, item, @group, start), @row, @outer)
      }
    } by {
      if item is :tuplet(tuplet) {
        inside = read_inside(tuplet, @group, start)
        reading.starts_lie_within(
          tuplet.items,
          @unit,
          @group.timeline().inside(start, @ratio),
          @group.depth + 1,
        )
        ceiling.stays_doomed(@to_beat, filler.problem(), from.time, @row.time, way, inside)

        // The way is still doomed at the tuplet's end, where that means it's too dear.
        ceiling.doomed_is_ruled_out(
          @to_beat,
          filler.problem(),
          @row.time,
          filler.problem().after(way, inside),
        )
        after_tuplet(filler, way, tuplet, @group, start)
      }
    }
  }
}

// `inner` is the last row `inside` the tuplet, and `row` has now been offered all of its ways.
proof fn Candidate.is_tried(self, filler: Filler, inside: Group, inner: Row, row: Row) {
  spec symbol = @symbol()
  spec start = filler.start_of(@rows, symbol)

  require filler.is_candidate(self), is_inside(inside, @group, start, @ratio, @unit)
  require filler.is_row_at(inner, row.time), row.improves(@row)
  require filler.row_before(@rows, symbol) is some(from)
    and filler.beats_all(inside, from, @to_beat, inner)
  require has_all_of(inner, filler.bracket_of(self), row, inner.window().last + 1)

  claim filler.has_tried(@group, @rows, symbol, row, @outer)

  relaxed.windows_move_on(filler.problem(), inner.window(), row.window())
  relaxed.windows_move_on(filler.problem(), row.window(), inner.window())
  all_still_covered(@row, row)
  if filler.row_before(@rows, symbol) is some(from) {
    prove every way: Way, item: Item {
      if from.covers(way) and filler.is_item_for(symbol, item, @group, start) {
        is_beaten(filler.after_item(way, item, @group, start), row, @outer)
      }
    } by {
      if item is :tuplet(tuplet) {
        rival = Rival { way, items: tuplet.items }
        rival_is_beaten(filler, inside, from, @to_beat, inner, rival)
        after_tuplet(filler, way, tuplet, @group, start)
      }
    }
  }
}

proof fn rival_is_beaten(
  filler: Filler,
  group: Group,
  entry: Row,
  goal: Ceiling?,
  row: Row,
  rival: Rival,
) {
  require filler.beats_all(group, entry, goal, row),
    filler.is_rival(rival, group, entry, group.length())
  claim is_beaten(filler.outcome(rival, group), row, goal)
}
