// Fills a group whose rows are wide. Among so many cells, almost any tuplet wins in some, so
// ceilings save little. This tries every tuplet instead, in a strip, and keeps no steps. Tracing
// needs those, so it fills the bars of the answer again with `fill`.
part of search

// With fewer notes than this in reach, ceilings save more than a strip does.
const fewest_notes_to_sweep = 8

// A strip has cells for all of its group's notes, so in a very long group it's far wider than a
// row. Its cells are about this many times as cheap.
const widest_strip_in_rows = 16

// Each level of tuplets multiplies a sweep's work. So it takes on one level at most, and only if a
// bracket there costs less than skipping the notes in reach, or else ceilings rule them all out.
fn Filler.is_worth_sweeping(self, group: Group, entry: Row) -> Bool {
  notes = entry.last() - entry.first
  if notes < fewest_notes_to_sweep { return false }

  end = group.grid.time(group.meter.length())
  strip_notes = @times.partition_point(played => played <= end + @reach) - entry.first
  if strip_notes > widest_strip_in_rows * notes { return false }
  if group.depth == @limits.max_depth { return true }

  group.depth + 1 == @limits.max_depth
    and @limits.ratios.any(ratio => @weights.of_bracket(ratio, group.depth) < notes * @skip_cost)
}

// Returns the group's last row, or none if its costs are too high for a strip.
fn Filler.swept_row(self, group: Group, entry: Row) -> Row? {
  proved require @may_fill(group, entry, none)
  claim if result is some(row) {
    @is_row_at(row, group.time(group.length())) and @beats_all(group, entry, none, row)
  }

  var row = @new_row(group.grid.time(group.meter.length()))
  proof timeline.time_goes_on(group.timeline(), 0, group.length())
  strip = try Strip.between(entry, row, @times, @weights, @reach)
  begun = strip.begin_note(strip.costs_of(entry), entry.time)
  var best = strip.unreached_costs()
  @sweep(group, strip, begun, 0, edit best)
  if not strip.offer_to(best, edit row) { return none }

  row
}

// Lowers `best` by every way through the group, with `brackets` added. Whatever fills a group, a
// note begins at its start, and `entry` has the costs once that has.
fn Filler.sweep(
  self,
  group: Group,
  strip: Strip,
  entry: [SmallSum],
  brackets: Cost,
  edit best: List<SmallCost>,
) {
  proved require @may_sweep(group, strip)
    and entry.size == strip.size()
    and best.size == strip.size()
  claim is_no_dearer(best, old best)
  claim @sweeps_all(group, strip, entry, group.length(), brackets, best)

  spacing = @limits.shortest
  proof rhythm.plain_divides(spacing, group.meter.unit)
  prove group.length() / spacing * spacing == group.length()
  var begun: List<List<SmallSum>> = [copy entry]
  proof entry_has_begun(self, group, strip, entry)
  for index in 1..group.meter.length() / spacing {
    invariant begun.size == index and @have_begun(group, strip, entry, begun)

    var costs = strip.unreached_costs()
    @sweep_to_next(group, strip, begun, 0, edit costs)
    proof tick_is_in_strip(self, group, strip, index * spacing)
    next = strip.begin_note(costs, group.grid.time(index * spacing))
    proof next_has_begun(self, group, strip, entry, index * spacing, costs, next)
    begun.push(next)
  }

  @sweep_to_next(group, strip, begun, brackets, edit best)
}

// Lowers `best` by every way to the moment that follows those in `begun`, with `brackets` added.
fn Filler.sweep_to_next(
  self,
  group: Group,
  strip: Strip,
  begun: [List<SmallSum>],
  brackets: Cost,
  edit best: List<SmallCost>,
) {
  proved require begun.size > 0 and @next_tick(begun) <= group.length()
  proved require @may_sweep(group, strip) and @have_begun(group, strip, begun[0], begun)
  proved require best.size == strip.size()
  claim is_no_dearer(best, old best)
  claim @sweeps_all(group, strip, begun[0], @next_tick(begun), brackets, best)

  spec sweeping = Sweeping { group, strip, begun, brackets }
  end = @tick_after(begun)
  symbols = @limits.symbols_ending_at(group.meter, group.depth, end)
  for at, symbol in symbols {
    // `best` covers every way that ends in one of the symbols so far.
    invariant every tried in symbols[..at] { @has_swept(sweeping, tried, best) }

    spec before = best
    proof symbol_is_whole(@limits, symbol, group.depth, end)
    start = end - symbol.length()
    from = begun[start / @limits.shortest]
    paid = brackets + @cost_of_place(group, start)
    match symbol {
      :note(length) => {
        shape = SmallCost(paid + @weights.of_value(length))
        end_note(from, shape, edit best)
        proof sweeping.note_is_swept(self, length, shape, best)
      }
      :tuplet(ratio, unit) => {
        inside = group.inside(start, ratio, unit)
        proof tick_is_in_strip(self, group, strip, start)
        proof tick_is_in_strip(self, group, strip, end)
        @sweep(inside, strip, from, paid + @weights.of_bracket(ratio, group.depth), edit best)
        proof sweeping.tuplet_is_swept(self, ratio, unit, inside, best)
      }
    }

    proof sweeping.stay_swept(self, before, best)
  }

  proof sweeping.swept_all(self, symbols, best)
}
