// Why no way of filling a group is cheaper than what a sweep finds.
//
// This is the induction of groups.stet, with no goal. A way into the group, and any allowed items
// after it, lead to a way whose next note has begun in the costs where those items end.
part of search

spec fn Filler.may_sweep(self, group: Group, strip: Strip) -> Bool {
  group.meter.unit >= @limits.shortest
    and strip.problem() == @problem()
    and strip.start <= group.time(0)
    and group.time(group.length()) <= strip.end
}

spec fn is_no_dearer(now: [SmallCost], before: [SmallCost]) -> Bool {
  now.size == before.size and every at, cost in now { cost <= before[at] }
}

spec fn Filler.runs_in_strip(
  self,
  rival: Rival,
  group: Group,
  strip: Strip,
  entry: [SmallSum],
  end: Int,
) -> Bool {
  strip.has_begun(entry, group.time(0), rival.way)
    and @limits.allows(rival.items, group.meter, group.depth)
    and total_length(rival.items) == end
}

// Whether `best` covers every rival that ends at tick `end`, with `brackets` added.
spec fn Filler.sweeps_all(
  self,
  group: Group,
  strip: Strip,
  entry: [SmallSum],
  end: Int,
  brackets: Int,
  best: [SmallCost],
) -> Bool {
  opaque

  every rival: Rival {
    if @runs_in_strip(rival, group, strip, entry, end) {
      strip.covers(best, @outcome(rival, group).plus(brackets))
    }
  }
}

// Whether every rival that ends at tick `end` has begun its next note in `begun`.
spec fn Filler.begins_all(
  self,
  group: Group,
  strip: Strip,
  entry: [SmallSum],
  end: Int,
  begun: [SmallSum],
) -> Bool {
  opaque

  every rival: Rival {
    if @runs_in_strip(rival, group, strip, entry, end) {
      strip.has_begun(begun, group.time(end), @outcome(rival, group))
    }
  }
}

spec fn Filler.have_begun(
  self,
  group: Group,
  strip: Strip,
  entry: [SmallSum],
  begun: [List<SmallSum>],
) -> Bool {
  begun.size > 0 and begun[0] == entry and every index, costs in begun {
    costs.size == strip.size() and @begins_all(group, strip, entry, index * @limits.shortest, costs)
  }
}

// A sweep of a group, at the moment that follows those in `begun`, with `brackets` still to add.
spec data Sweeping { group: Group, strip: Strip, begun: List<List<SmallSum>>, brackets: Int }

// Whether `best` covers every way that ends in this symbol, at that moment.
spec fn Filler.has_swept(self, sweeping: Sweeping, symbol: Symbol, best: [SmallCost]) -> Bool {
  opaque

  Sweeping { group, strip, begun, brackets } = sweeping
  start = @start_of(begun, symbol)
  from = begun.get(start / @limits.shortest) else return false
  start >= 0 and every way: Way, item: Item {
    if strip.has_begun(from, group.time(start), way) and @is_item_for(symbol, item, group, start) {
      strip.covers(best, @after_item(way, item, group, start).plus(brackets))
    }
  }
}

proof fn tick_is_in_strip(filler: Filler, group: Group, strip: Strip, tick: Int) {
  require filler.may_sweep(group, strip), 0 <= tick <= group.length()
  claim strip.start <= group.time(tick) <= strip.end

  timeline.time_goes_on(group.timeline(), 0, tick)
  timeline.time_goes_on(group.timeline(), tick, group.length())
}

proof fn entry_has_begun(filler: Filler, group: Group, strip: Strip, entry: [SmallSum]) {
  claim filler.begins_all(group, strip, entry, 0, entry)
}

proof fn next_has_begun(
  filler: Filler,
  group: Group,
  strip: Strip,
  entry: [SmallSum],
  end: Int,
  costs: [SmallCost],
  next: [SmallSum],
) {
  require filler.sweeps_all(group, strip, entry, end, 0, costs)
  require every way: Way {
    if strip.covers(costs, way) { strip.has_begun(next, group.time(end), way) }
  }

  claim filler.begins_all(group, strip, entry, end, next)
}

proof fn Sweeping.note_is_swept(
  self,
  filler: Filler,
  length: Length,
  shape: Int,
  best: [SmallCost],
) {
  spec start = filler.next_tick(@begun) - length

  require @strip.problem() == filler.problem(), start >= 0, best.size == @strip.size()
  require shape == @brackets + filler.note_cost(@group, start, length)
  require @begun.get(start / filler.limits.shortest) is some(from)
    and from.size == best.size
    and every at, cost in best { cost <= from[at] + shape }

  claim filler.has_swept(self, :note(length), best)

  from = @begun[start / filler.limits.shortest]
  prove every way: Way, item: Item {
    if @strip.has_begun(from, @group.time(start), way)
        and filler.is_item_for(:note(length), item, @group, start) {
      @strip.covers(best, filler.after_item(way, item, @group, start).plus(@brackets))
    }
  } by {
    if item is :note(note) { after_note(filler, way, note, @group, start) }
  }
}

proof fn Sweeping.tuplet_is_swept(
  self,
  filler: Filler,
  ratio: Ratio,
  unit: Plain,
  inside: Group,
  best: [SmallCost],
) {
  spec symbol = Symbol.tuplet(ratio, unit)
  spec start = filler.start_of(@begun, symbol)
  spec paid = @brackets + filler.bracket_cost(@group, start, ratio)

  require is_inside(inside, @group, start, ratio, unit), inside.time(0) == @group.time(start)
  require @begun.get(start / filler.limits.shortest) is some(from)
    and filler.sweeps_all(inside, @strip, from, inside.length(), paid, best)

  claim filler.has_swept(self, symbol, best)

  from = @begun[start / filler.limits.shortest]
  prove every way: Way, item: Item {
    if @strip.has_begun(from, @group.time(start), way)
        and filler.is_item_for(symbol, item, @group, start) {
      @strip.covers(best, filler.after_item(way, item, @group, start).plus(@brackets))
    }
  } by {
    if item is :tuplet(tuplet) {
      rival_is_swept(filler, inside, @strip, from, paid, best, Rival { way, items: tuplet.items })
      after_tuplet(filler, way, tuplet, @group, start)
    }
  }
}

proof fn rival_is_swept(
  filler: Filler,
  group: Group,
  strip: Strip,
  entry: [SmallSum],
  brackets: Int,
  best: [SmallCost],
  rival: Rival,
) {
  require filler.sweeps_all(group, strip, entry, group.length(), brackets, best)
  require filler.runs_in_strip(rival, group, strip, entry, group.length())
  claim strip.covers(best, filler.outcome(rival, group).plus(brackets))
}

proof fn Sweeping.stay_swept(self, filler: Filler, before: [SmallCost], best: [SmallCost]) {
  require is_no_dearer(best, before)
  claim every symbol: Symbol {
    if filler.has_swept(self, symbol, before) { filler.has_swept(self, symbol, best) }
  }
}

proof fn Sweeping.swept_all(self, filler: Filler, symbols: [Symbol], best: [SmallCost]) {
  spec end = filler.next_tick(@begun)

  require @begun.size > 0, filler.have_begun(@group, @strip, @begun[0], @begun)
  require every symbol: Symbol {
    if filler.limits.allows_at(symbol, @group.meter, @group.depth, end) { symbols.has(symbol) }
  }

  require every symbol in symbols { filler.has_swept(self, symbol, best) }

  claim filler.sweeps_all(@group, @strip, @begun[0], end, @brackets, best)

  prove every rival: Rival {
    if filler.runs_in_strip(rival, @group, @strip, @begun[0], end) {
      @strip.covers(best, filler.outcome(rival, @group).plus(@brackets))
    }
  } by {
    item = rival.items[rival.items.size - 1]
    symbol = limits.symbol_of(item)
    earlier = Rival { way: rival.way, items: rival.items[..rival.items.size - 1] }
    start = total_length(earlier.items)
    last_item_apart(filler, @group, end, rival)
    prove filler.limits.allows_at(symbol, @group.meter, @group.depth, end)
      and start == end - limits.room_for(symbol)
    symbol_is_whole(filler.limits, symbol, @group.depth, end)
    from = @begun[start / filler.limits.shortest]
    prove @strip.has_begun(from, @group.time(start), filler.outcome(earlier, @group))
    prove filler.has_swept(self, symbol, best)
  }
}
