// When each written tick sounds.
import ./rhythm { Ratio, ticks_per_whole }
import ./timeline { Timeline }

// A time or a timing error, in microseconds. The first bar starts at 0.
pub type Micros = Int

// Quarter notes per minute.
pub type Rate = Decimal(3)
pub type Tempo = Rate where 1 <= it <= 10_000, "has to be from 1 to 10000"

// Evenly spaced ticks. Tick n sounds at (origin + n * step) / divisor, which is kept as an exact
// fraction so that no rounding builds up over a long piece or a deep tuplet.
pub type Grid { origin: i128, step: i128, divisor: i128 }
  claim @origin >= 0 and @step > 0 and @divisor > 0

pub spec fn Grid.timeline(self) -> Timeline {
  Timeline { origin: @origin, step: @step, divisor: @divisor }
}

const micros_per_minute = 60_000_000

pub fn Grid.new(tempo: Tempo) -> Grid {
  claim result.timeline() == timeline.at_tempo(tempo)

  // A tempo's units are thousandths.
  Grid { origin: 0, step: 4 * micros_per_minute * 1000, divisor: tempo.units * ticks_per_whole }
}

// Returns the same grid, counted from `tick`.
pub fn Grid.starting_at(self, tick: Int) -> Grid {
  require tick >= 0
  claim result.timeline() == @timeline().starting_at(tick)

  Grid { ..self, origin: @origin + tick * @step }
}

// Returns the grid inside a tuplet that starts at `tick`.
pub fn Grid.inside(self, tick: Int, ratio: Ratio) -> Grid {
  require tick >= 0
  claim result.timeline() == @timeline().inside(tick, ratio)

  Grid {
    origin: (@origin + tick * @step) * ratio.count,
    step: @step * ratio.in_time_of,
    divisor: @divisor * ratio.count,
  }
}

// Returns when the tick sounds, to the nearest microsecond.
pub fn Grid.time(self, tick: Size) -> Micros {
  claim result == @timeline().time(tick)

  Int((@origin + tick * @step + @divisor / 2) / @divisor)
}

test "a quarter at 120 lasts half a second" { expect Grid.new(120).time(256) == 500_000 }

test "a nested tuplet's ticks are scaled by both ratios" {
  triplet = Grid.new(60).inside(256, Ratio { count: 3, in_time_of: 2 })
  expect triplet.time(128) == 1_333_333 and triplet.time(256) == 1_666_667
  quintuplet = triplet.inside(128, Ratio { count: 5, in_time_of: 4 })
  expect quintuplet.time(64) == 1_466_667 and quintuplet.time(320) == 2_000_000
}

test "rounding doesn't build up from bar to bar" {
  var grid = Grid.new(70)
  for _ in 0..7000 { grid = grid.starting_at(ticks_per_whole) }
  expect grid.time(0) == 24_000_000_000
}
