// One try at finding the cheapest rhythm, by dynamic programming from left to right.
//
// The cost of what's still to write depends only on the written moment and on how many notes are
// done, so a Row for each moment is all that has to be kept. Rows pass through bar lines and
// brackets alike, so no note belongs to a bar in advance.
//
// Trying every note at every moment would take quadratic time. So the search solves an easier
// problem, in which a note is either written within some reach of when it was played, or skipped
// for a fixed cost. Any real rhythm is an answer to that problem too, at no greater cost: skip the
// notes that it moves out of reach, and write ties in their places. So if the cheapest answer skips
// nothing, no real rhythm is cheaper. If it does skip, it fails, and quantize.stet tries again.
//
// This file goes from bar line to bar line, and decides where to stop. fill.stet fills the rows of
// each bar and tuplet, or sweep.stet does where they're wide. trace.stet then builds the rhythm.
//
// relaxed.stet defines the easier problem. The proof that no rhythm is cheaper is in proofs/, and
// is best read in this order:
// - groups.stet is about the rows of one bar or tuplet.
// - notes.stet and tuplets.stet have the two ways in which such a row is reached.
// - sweep.stet proves the same of a sweep.
// - bars.stet is about the whole piece.
part fill, sweep, trace, proofs/bars, proofs/groups, proofs/notes, proofs/sweep, proofs/tuplets

import ./allowed {
  allows_every_pulse, is_allowed, is_cheapest, is_no_better, keeps_limits, none_beats,
}
import ./ceiling { Ceiling, is_beaten }
import ./costs { Cost, Weights }
import ./ending { reaches_end }
import ./grid { Grid }
import ./limits { Limits, Symbol }
import ./piece { Piece, has_meter, meter_of }
import ./reach { Attempt }
import ./reading { Reading, total_cost }
import ./relaxed { Relaxed, Way }
import ./rhythm {
  Bar, Item, Length, Meter, Note, Plain, Ratio, Tuplet, length_of, onsets, total_length,
}
import ./row { Row }
import ./strip { SmallCost, SmallSum, Strip, end_note }
import ./timeline
import ./timing { Micros }

// Returns the cheapest rhythm at the attempt's weights, or none if its reach is too short to tell.
pub fn cheapest_in_reach(piece: Piece, limits: Limits, attempt: Attempt) -> List<Bar>? {
  proved require allows_every_pulse(piece, limits)
  claim if result is some(bars) { is_cheapest(bars, piece, limits, attempt.weights) }

  filler = Filler {
    times: piece.times,
    limits,
    weights: attempt.weights,
    reach: attempt.reach,
    skip_cost: attempt.skip_cost,
  }

  search = Search { piece, filler }
  (lines, least_cost) = try search.cheapest_bar_lines()
  bars = try search.trace_bars(lines, least_cost)

  // It's proved that no rhythm beats the figure, but only checked that these bars come to it.
  if attempt.weights.of_rhythm(bars, piece) != least_cost {
    panic("the steps cost what their cells say")
  }

  bars
}

// Goes through a piece from one bar line to the next, and has `filler` fill each bar.
type Search { piece: read Piece, filler: Filler }
  claim @filler.times == @piece.times and allows_every_pulse(@piece, @filler.limits)

// Where a bar starts, and the ways to get there.
type BarLine { grid: Grid, row: Row }

fn Search.bar(self, index: Size, grid: Grid) -> Group {
  claim has_meter(@piece.sections, index, result.meter)
    and result.meter.unit >= @filler.limits.shortest
  claim result.grid == grid and result.depth == 0

  Group { meter: meter_of(@piece.sections, index), grid, depth: 0 }
}

// Returns the start of each bar of the cheapest answer, and its cost, or none if it ends by
// skipping notes that are still out of reach.
fn Search.cheapest_bar_lines(self) -> (List<BarLine>, Cost)? {
  claim if result is some((lines, cost)) {
    none_beats(cost, lines.size, @piece, @filler.limits, @filler.weights)
      and reaches_end(lines.size, @piece)
      and every line in lines { @filler.is_row_at(line.row, line.grid.timeline().time(0)) }
  }

  var grid = Grid.new(@piece.timing, @piece.sections), row = @filler.new_row(grid.time(0))
  row.offer(0, 0, :given)
  row.offer_skips()
  proof first_bar_line(self, grid, row)

  var lines = List<BarLine>(), best_cost = @cost_of_ending(row), best_size = 0
  var notes_in_reach = row.last()

  // No rhythm may stop short of the end, so until then each bar line replaces the best so far.
  fewest_bars = ending.fewest_bars(@piece)
  while lines.size < fewest_bars or @may_gain_after(row, best_cost) {
    // The row covers every way to write the bars so far.
    invariant @is_bar_line(lines.size, grid, row)
    invariant min(fewest_bars, lines.size) <= best_size <= lines.size
    invariant every line in lines { @filler.is_row_at(line.row, line.grid.timeline().time(0)) }

    // No rhythm with this many bars, or fewer, beats the best so far.
    invariant @is_best_up_to(lines.size, best_cost, best_size)

    group = @bar(lines.size, grid)
    next = @filler.last_row(group, row, none)
    next_grid = grid.starting_at(group.meter.length())
    proof next_bar_line(self, lines.size, group, row, next_grid, next)
    lines.push(BarLine { grid, row })
    (grid, row) = (next_grid, next)

    cost = @cost_of_ending(row)
    proof ending_is_least(self, lines.size, grid, row, cost)
    if lines.size <= fewest_bars or cost < best_cost {
      best_cost = cost
      best_size = lines.size
      notes_in_reach = row.last()
    }
  }

  if notes_in_reach < @piece.times.size { return none }

  proof more_bars_gain_nothing(self, lines.size, grid, row, best_cost, best_size)
  lines.truncate(best_size)
  (lines, best_cost)
}

// Whether a rhythm with more bars might cost less than `best_cost`. No cost is negative, and the
// notes that are left can't start before this bar line. If any of them went uncounted, cheap ties
// would keep the search going for the whole reach, which can be days.
fn Search.may_gain_after(self, row: Row, best_cost: Cost) -> Bool {
  claim result or @cannot_gain(row, best_cost, row.first)

  var delays: Cost = 0
  for done in reverse row.first..row.last() + 1 {
    invariant delays == @delays(row, done) and @cannot_gain(row, best_cost, done)

    if done < row.last() {
      delay = max(row.time - @piece.times[done], 0)
      proof delay_is_lateness(self, row.time, done, delay)
      delays += @filler.weights.of_error(delay)
    }

    if row.cost(done) is some(cost) and cost + delays < best_cost { return true }
  }

  false
}

// Ending here skips the notes that are still out of reach. The last of them pays for its whole
// distance, as it would in a real rhythm, or else a skip would be a cheap way past a long silence.
fn Search.cost_of_ending(self, row: Row) -> Cost {
  proved require @filler.is_row_at(row, row.time)
  claim @is_ending_cost(row, result)

  cost = row.cost(row.last()) else panic("ties and skips reach every cell of a bar line")
  [.., final_time] = @piece.times[row.last()..] else return cost
  skipped = @piece.times.size - row.last()
  cost
    + skipped * @filler.skip_cost
    + @filler.weights.of_error(final_time - row.time - @filler.reach)
}
