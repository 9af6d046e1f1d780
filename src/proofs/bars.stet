// Why no allowed rhythm is cheaper than the search's figure.
//
// The row at each bar line covers every rival's bars so far. A rival that ends there costs at least
// what the search pays to end there, and one that goes on past the last line has already lost.
part of search

spec fn Search.problem(self) -> Relaxed { @filler.problem() }

spec fn Search.start(self) -> timeline.Timeline { timeline.of(@piece.timing, @piece.sections) }

spec fn Search.way_through(self, bars: [Bar]) -> Way {
  @problem().after(Way { done: 0, cost: 0 }, reading.of_bars(bars, @start()))
}

spec fn Search.ends_at(self, bars: [Bar], grid: Grid, row: Row) -> Bool {
  grid.timeline() == @start().starting_at(reading.ticks_in(bars)) and row.covers(@way_through(bars))
}

// Whether the row covers every way to write `count` bars.
spec fn Search.covers_bars(self, count: Int, grid: Grid, row: Row) -> Bool {
  opaque

  every bars: List<Bar> {
    if bars.size == count and keeps_limits(bars, @piece, @filler.limits) {
      @ends_at(bars, grid, row)
    }
  }
}

spec fn Search.is_bar_line(self, count: Int, grid: Grid, row: Row) -> Bool {
  @filler.is_row_at(row, grid.timeline().time(0)) and @covers_bars(count, grid, row)
}

spec fn Search.is_best_up_to(self, count: Int, cost: Int, size: Int) -> Bool {
  every rival: List<Bar> {
    if rival.size <= count and is_allowed(rival, @piece, @filler.limits) {
      is_no_better(rival, cost, size, @piece, @filler.weights)
    }
  }
}

proof fn first_bar_line(search: Search, grid: Grid, row: Row) {
  require grid.timeline() == search.start(),
    search.filler.is_row_at(row, grid.timeline().time(0)),
    row.covers(Way { done: 0, cost: 0 })
  claim search.is_bar_line(0, grid, row)
}

proof fn bars_are_covered(search: Search, grid: Grid, row: Row, bars: [Bar]) {
  require search.is_bar_line(bars.size, grid, row),
    keeps_limits(bars, search.piece, search.filler.limits)
  claim search.ends_at(bars, grid, row) and row.time == search.start().time(reading.ticks_in(bars))

  // These bars are among those that the row covers.
  unfold search.covers_bars(bars.size, grid, row)

  // The bar line is tick 0 of its own grid.
  timeline.bar_keeps_time(search.start(), reading.ticks_in(bars), 0)
}

proof fn next_bar_line(
  search: Search,
  count: Int,
  group: Group,
  row: Row,
  next_grid: Grid,
  next: Row,
) {
  require count >= 0, search.is_bar_line(count, group.grid, row)
  require has_meter(search.piece.sections, count, group.meter), group.depth == 0
  require search.filler.is_row_at(next, group.time(group.length())),
    search.filler.beats_all(group, row, none, next)
  require next_grid.timeline() == group.timeline().starting_at(group.length())
  claim search.is_bar_line(count + 1, next_grid, next)

  prove every bars: List<Bar> {
    if bars.size == count + 1 and keeps_limits(bars, search.piece, search.filler.limits) {
      search.ends_at(bars, next_grid, next)
    }
  } by {
    earlier = bars[..count]
    last = bars[count]
    piece.one_meter(search.piece.sections, count, group.meter, last.meter)
    bars_are_covered(search, group.grid, row, earlier)
    rival_is_beaten(search.filler, group, row, none, next, Rival {
      way: search.way_through(earlier),
      items: last.items,
    })

    relaxed.one_after_another(
      search.problem(),
      Way { done: 0, cost: 0 },
      reading.of_bars(earlier, search.start()),
      reading.of_items(last.items, last.meter.unit, group.timeline(), 0),
    )
  }
}

// What a rival really pays

// The cost of moving the first `count` notes to `starts`, with no cap on any.
spec fn paid(problem: Relaxed, starts: [Int], count: Int) -> Int {
  if count <= 0 or count > starts.size { return 0 }
  paid(problem, starts, count - 1) + problem.lateness(starts[count - 1], count - 1).abs()
}

proof fn paid_is_the_error(problem: Relaxed, starts: [Int], count: Int) {
  require 0 <= count <= starts.size, starts.size == problem.times.size
  claim paid(problem, starts, count)
    == problem.weights.error.units
      * range_list(0, count).sum(note => (starts[note] - problem.times[note]).abs())

  if count > 0 { paid_is_the_error(problem, starts, count - 1) }
}

proof fn paid_is_no_less(problem: Relaxed, starts: [Int], count: Int) {
  require 0 <= count <= starts.size, starts.size == problem.times.size
  claim problem.moves(starts[..count], 0) <= paid(problem, starts, count)

  if count > 0 { paid_is_no_less(problem, starts, count - 1) }
}

proof fn each_note_pays(problem: Relaxed, starts: [Int], from: Int, to: Int, least: Int) {
  require 0 <= from <= to <= starts.size
  require every note in from..to { problem.lateness(starts[note], note).abs() >= least }
  decreases to
  claim paid(problem, starts, from) + (to - from) * least <= paid(problem, starts, to)

  if from < to { each_note_pays(problem, starts, from, to - 1, least) }
}

proof fn rival_pays(search: Search, rival: [Bar]) {
  require is_allowed(rival, search.piece, search.filler.limits)

  spec whole = reading.of_bars(rival, search.start())
  claim whole.starts.size == search.piece.times.size
  claim total_cost(rival, search.piece, search.filler.weights)
    == paid(search.problem(), whole.starts, whole.starts.size)
      + reading.notation_cost(whole, search.filler.weights)

  reading.starts_lie_within_bars(rival, search.start())
  paid_is_the_error(search.problem(), whole.starts, whole.starts.size)
}

// Ending at a bar line

spec fn Search.is_ending_cost(self, row: Row, total: Int) -> Bool {
  skipped = @piece.times.size - row.window().last
  beyond =
    -@problem().lateness(row.time, @piece.times.size - 1) - @filler.skip_cost - @problem().tie()
  row.known(row.window().last) is some(cost)
    and total == cost + skipped * @filler.skip_cost + if skipped > 0 { beyond } else { 0 }
}

proof fn ending_is_least(search: Search, count: Int, grid: Grid, row: Row, cost: Int) {
  require search.is_bar_line(count, grid, row), search.is_ending_cost(row, cost)
  claim every rival: List<Bar> {
    if rival.size == count and is_allowed(rival, search.piece, search.filler.limits) {
      cost <= total_cost(rival, search.piece, search.filler.weights)
    }
  } by {
    problem = search.problem()
    whole = reading.of_bars(rival, search.start())
    notes = search.piece.times.size
    rival_pays(search, rival)
    bars_are_covered(search, grid, row, rival)
    unfold problem.after(Way { done: 0, cost: 0 }, whole)
    paid_is_no_less(problem, whole.starts, notes)
    prove whole.starts[..notes] == whole.starts
    if row.window().last < notes {
      reading.starts_lie_within_bars(rival, search.start())
      paid_is_no_less(problem, whole.starts, notes - 1)
      prove problem.lateness(whole.starts[notes - 1], notes - 1)
        <= problem.lateness(row.time, notes - 1)
    }
  }
}

// Going on past the last bar line

// The cost of moving the late notes of the row's window up to the row, from `note` on.
spec fn Search.delays(self, row: Row, note: Int) -> Int {
  decreases row.window().last - note

  if note >= row.window().last { return 0 }
  max(@problem().lateness(row.time, note), 0) + @delays(row, note + 1)
}

spec fn Search.cannot_gain(self, row: Row, best_cost: Int, from: Int) -> Bool {
  every done in from..=row.window().last {
    if row.known(done) is some(cost) { cost + @delays(row, done) >= best_cost }
  }
}

proof fn delay_is_lateness(search: Search, time: Int, note: Int, delay: Int) {
  require 0 <= note < search.piece.times.size, delay == max(time - search.piece.times[note], 0)
  claim search.filler.weights.error.units * delay.abs()
    == max(search.problem().lateness(time, note), 0)
}

proof fn delays_are_paid(search: Search, row: Row, starts: [Int], from: Int) {
  require 0 <= from <= row.window().last <= starts.size
  require every note in from..starts.size { starts[note] >= row.time }
  decreases row.window().last - from
  claim paid(search.problem(), starts, from) + search.delays(row, from)
    <= paid(search.problem(), starts, row.window().last)

  if from < row.window().last { delays_are_paid(search, row, starts, from + 1) }
}

// The notes from `done` on start after the row, so each pays at least its delay.
proof fn rest_pays_its_delay(search: Search, row: Row, starts: [Int], done: Int) {
  spec nearest = max(row.first, min(done, row.window().last))

  require search.filler.is_row_at(row, row.time),
    0 <= done <= starts.size,
    starts.size == search.piece.times.size
  require every note in done..starts.size { starts[note] >= row.time }

  claim paid(search.problem(), starts, starts.size) + (done - nearest) * search.filler.skip_cost
    >= paid(search.problem(), starts, done) + search.delays(row, nearest)

  each_note_pays(search.problem(), starts, max(done, row.window().last), starts.size, 0)
  if done <= nearest {
    each_note_pays(search.problem(), starts, done, nearest, search.filler.skip_cost)
    delays_are_paid(search, row, starts, nearest)
  }
}

proof fn longer_rival_loses(
  search: Search,
  count: Int,
  grid: Grid,
  row: Row,
  cost: Cost,
  rival: [Bar],
) {
  require 0 <= count <= rival.size, is_allowed(rival, search.piece, search.filler.limits)
  require search.is_bar_line(count, grid, row), search.cannot_gain(row, cost, row.first)
  claim cost <= total_cost(rival, search.piece, search.filler.weights)

  early = reading.of_bars(rival[..count], search.start())
  starts = reading.of_bars(rival, search.start()).starts
  rival_pays(search, rival)
  prove keeps_limits(rival[..count], search.piece, search.filler.limits)
  bars_are_covered(search, grid, row, rival[..count])
  unfold search.problem().after(Way { done: 0, cost: 0 }, early)
  reading.later_bars_only_add(rival, count, search.start(), search.filler.weights)
  paid_is_no_less(search.problem(), starts, early.starts.size)
  rest_pays_its_delay(search, row, starts, early.starts.size)
}

proof fn more_bars_gain_nothing(
  search: Search,
  count: Int,
  grid: Grid,
  row: Row,
  cost: Cost,
  size: Int,
) {
  require 0 <= size <= count, search.is_best_up_to(count, cost, size)
  require search.is_bar_line(count, grid, row), search.cannot_gain(row, cost, row.first)
  claim none_beats(cost, size, search.piece, search.filler.limits, search.filler.weights)

  prove every rival: List<Bar> {
    if rival.size > count and is_allowed(rival, search.piece, search.filler.limits) {
      cost <= total_cost(rival, search.piece, search.filler.weights)
    }
  } by {
    longer_rival_loses(search, count, grid, row, cost, rival)
  }
}
