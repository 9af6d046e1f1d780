// The code for when each tick of a bar or a tuplet sounds. Its spec is timeline.stet (see
// timing.stet).
import ./piece { Sections }
import ./rhythm { Ratio }
import ./tempo_map { TempoMap }
import ./timeline { Timeline }
import ./timing { Micros, Timing }

// Evenly spaced ticks. Tick n is (origin + n * step) / divisor ticks into the piece, which is kept
// as an exact fraction so that no rounding builds up over a long piece or a deep tuplet.
pub type Grid { map: Frozen<TempoMap>, origin: i128, step: i128, divisor: i128 }
  claim @origin >= 0 and @step > 0 and @divisor > 0

pub spec fn Grid.timeline(self) -> Timeline {
  Timeline { paces: @map.paces(), origin: @origin, step: @step, divisor: @divisor }
}

pub fn Grid.new(timing: Timing, sections: Sections) -> Grid {
  claim result.timeline() == timeline.of(timing, sections)

  Grid { map: Frozen.of(TempoMap.new(timing, sections)), origin: 0, step: 1, divisor: 1 }
}

// Returns the same grid, counted from `tick`.
pub fn Grid.starting_at(self, tick: Int) -> Grid {
  require tick >= 0
  claim result.timeline() == @timeline().starting_at(tick)

  Grid { ..self, origin: @origin + tick * @step }
}

// Returns the grid inside a tuplet that starts at `tick`.
pub fn Grid.inside(self, tick: Int, ratio: Ratio) -> Grid {
  require tick >= 0
  claim result.timeline() == @timeline().inside(tick, ratio)

  Grid {
    ..self,
    origin: (@origin + tick * @step) * ratio.count,
    step: @step * ratio.in_time_of,
    divisor: @divisor * ratio.count,
  }
}

// Returns when the tick sounds, to the nearest microsecond.
pub fn Grid.time(self, tick: Size) -> Micros {
  claim result == @timeline().time(tick)

  @map.time_at(@origin + tick * @step, @divisor)
}
