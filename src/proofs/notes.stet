// Why offering a note, and then the skips, covers every way that ends in that note.
part of search

spec fn Filler.place_cost(self, group: Group, tick: Int) -> Int {
  if group.depth > 0 and tick % group.meter.unit != 0 {
    1000 * @weights.subdivision.units
  } else {
    0
  }
}

spec fn Filler.note_cost(self, group: Group, tick: Int, length: Length) -> Int {
  opaque

  dot = if length.is_power_of_two() { 0 } else { 1000 * @weights.dot.units }
  @place_cost(group, tick) + dot + 1000 * @weights.beam.units * reading.beams_on(length)
}

// Whether the cells of `from` before `up_to` have each been offered to `to`, with one more note.
spec fn Filler.offers_reach(self, from: Row, value: Int, to: Row, up_to: Int) -> Bool {
  every done in from.first..up_to {
    if from.known(done) is some(cost) {
      error = @problem().lateness(from.time, done).abs()
      to.covers(Way { done, cost: cost + value + @problem().tie() })
        and (done >= from.window().last
          or to.covers(Way { done: done + 1, cost: cost + value + error }))
    }
  }
}

spec fn Filler.has_offered(self, group: Group, rows: [Row], symbol: Symbol, row: Row) -> Bool {
  :note(length) = symbol else return true
  from = @row_before(rows, symbol) else return false
  @offers_reach(
    from,
    @note_cost(group, @start_of(rows, symbol), length),
    row,
    from.window().last + 1,
  )
}

proof fn value_of_note(filler: Filler, group: Group, tick: Int, length: Length, value: Int) {
  require value == filler.place_cost(group, tick) + filler.weights.of_value(length)
  claim value == filler.note_cost(group, tick, length)
}

proof fn error_is_lateness(filler: Filler, time: Int, note: Int, error: Int) {
  require 0 <= note < filler.times.size
  require error == filler.weights.error.units * (time - filler.times[note]).abs()
  claim error == filler.problem().lateness(time, note).abs()
}

proof fn all_still_covered(before: Row, now: Row) {
  require now.improves(before)
  claim every way: Way {
    if before.covers(way) { now.covers(way) }
  }
}

proof fn tie_is_covered(filler: Filler, from: Row, value: Int, to: Row, way: Way) {
  require filler.is_row_at(from, from.time), filler.is_row_at(to, to.time), from.time <= to.time
  require filler.offers_reach(from, value, to, from.window().last + 1),
    to.has_skips(to.window().last)
  require from.covers(way)
  claim to.covers(way.plus(value + filler.problem().tie()))

  relaxed.windows_move_on(filler.problem(), from.window(), to.window())
  nearest = max(from.first, min(way.done, from.window().last))
  if from.known(nearest) is some(cost) {
    tied = Way { done: nearest, cost: cost + value + filler.problem().tie() }
    if way.done > nearest { row.covers_skips(to, tied, way.done - nearest) }
  }
}

// A note that's out of reach is covered by a tie and a skip.
proof fn onset_is_covered(filler: Filler, from: Row, value: Int, to: Row, way: Way) {
  require filler.is_row_at(from, from.time), filler.is_row_at(to, to.time), from.time <= to.time
  require filler.offers_reach(from, value, to, from.window().last + 1),
    to.has_skips(to.window().last)
  require from.covers(way)

  spec error = filler.problem().move_cost(from.time, way.done)
  claim to.covers(Way { done: way.done + 1, cost: way.cost + value + error })

  if not (from.first <= way.done < from.window().last) {
    tie_is_covered(filler, from, value, to, way)
  }
}

proof fn after_note(filler: Filler, way: Way, note: Note, group: Group, start: Int) {
  require start >= 0

  spec value = filler.note_cost(group, start, note.length)
  spec error = filler.problem().move_cost(group.time(start), way.done)
  claim filler.after_item(way, :note(note), group, start)
    == if note.is_onset {
      Way { done: way.done + 1, cost: way.cost + value + error }
    } else {
      way.plus(value + filler.problem().tie())
    }

  next = reading.of_item(:note(note), start, group.meter.unit, group.timeline(), group.depth)
  unfold filler.problem().after(way, next)
  unfold reading.notation_cost(next, filler.weights)
  unfold filler.note_cost(group, start, note.length)
}

proof fn offered_is_tried(filler: Filler, group: Group, rows: [Row], symbol: Symbol, row: Row) {
  spec end = filler.next_tick(rows)

  require symbol is :note(_), filler.starts_at_a_row(group, rows, symbol)
  require filler.is_row_at(row, group.time(end)), row.has_skips(row.window().last)
  require filler.has_offered(group, rows, symbol, row)

  claim filler.has_tried(group, rows, symbol, row, none)

  start = filler.start_of(rows, symbol)
  timeline.time_goes_on(group.timeline(), start, end)
  if filler.row_before(rows, symbol) is some(from) {
    prove every way: Way, item: Item {
      if from.covers(way) and filler.is_item_for(symbol, item, group, start) {
        row.covers(filler.after_item(way, item, group, start))
      }
    } by {
      if item is :note(note) {
        value = filler.note_cost(group, start, note.length)
        after_note(filler, way, note, group, start)

        // The written note is either a tie,
        tie_is_covered(filler, from, value, row, way)

        // or the next played note.
        onset_is_covered(filler, from, value, row, way)
      }
    }
  }
}

proof fn notes_are_tried(filler: Filler, group: Group, rows: [Row], symbols: [Symbol], row: Row) {
  require filler.is_row_at(row, group.time(filler.next_tick(rows))),
    row.has_skips(row.window().last)
  require every symbol in symbols {
    filler.starts_at_a_row(group, rows, symbol) and filler.has_offered(group, rows, symbol, row)
  }

  claim every symbol in symbols {
    if symbol is :note(_) { filler.has_tried(group, rows, symbol, row, none) }
  } by {
    offered_is_tried(filler, group, rows, symbol, row)
  }
}
