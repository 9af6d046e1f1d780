// When each written tick sounds.
import ./rhythm { Ratio, ticks_per_whole }
import ./timeline { Timeline }
import ./timing { Micros, Timing }

// Evenly spaced ticks. Tick n sounds (origin + n * step) / divisor after `start`. That is kept as
// an exact fraction so that no rounding builds up over a long piece or a deep tuplet.
pub type Grid { start: Micros, origin: i128, step: i128, divisor: i128 }
  claim @origin >= 0 and @step > 0 and @divisor > 0

pub spec fn Grid.timeline(self) -> Timeline {
  Timeline { start: @start, origin: @origin, step: @step, divisor: @divisor }
}

const micros_per_minute = 60_000_000

pub fn Grid.new(timing: Timing) -> Grid {
  claim result.timeline() == timeline.of(timing)

  // A tempo's units are thousandths.
  Grid {
    start: timing.start,
    origin: 0,
    step: 4 * micros_per_minute * 1000,
    divisor: timing.tempo.units * ticks_per_whole,
  }
}

// Returns the same grid, counted from `tick`.
pub fn Grid.starting_at(self, tick: Int) -> Grid {
  require tick >= 0
  claim result.timeline() == @timeline().starting_at(tick)

  Grid { ..self, origin: @origin + tick * @step }
}

// Returns the grid inside a tuplet that starts at `tick`.
pub fn Grid.inside(self, tick: Int, ratio: Ratio) -> Grid {
  require tick >= 0
  claim result.timeline() == @timeline().inside(tick, ratio)

  Grid {
    ..self,
    origin: (@origin + tick * @step) * ratio.count,
    step: @step * ratio.in_time_of,
    divisor: @divisor * ratio.count,
  }
}

// Returns when the tick sounds, to the nearest microsecond.
pub fn Grid.time(self, tick: Size) -> Micros {
  claim result == @timeline().time(tick)

  @start + Int((@origin + tick * @step + @divisor / 2) / @divisor)
}
