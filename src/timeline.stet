// The spec of when each tick of a bar or a tuplet sounds, in numbers of any size. Claims use this,
// and the code uses a Grid (see timing.stet).
import ./pace { Pace, are_joined }
import ./piece { Sections }
import ./rhythm { Plain, Ratio }
import ./timing { Timing }

// Tick n is (origin + n * step) / divisor ticks into the piece, and `paces` says when that sounds.
pub spec data Timeline { paces: List<Pace>, origin: Int, step: Int, divisor: Int }
  where are_joined(paces) and origin >= 0 and step > 0 and divisor > 0

pub spec fn of(timing: Timing, sections: Sections) -> Timeline {
  Timeline { paces: pace.paces_of(timing, sections), origin: 0, step: 1, divisor: 1 }
}

pub spec fn Timeline.starting_at(self, tick: Int) -> Timeline {
  opaque

  require tick >= 0

  Timeline { ..self, origin: @origin + tick * @step }
}

// Inside a tuplet that starts at `tick`, each tick lasts in_time_of / count times as long.
pub spec fn Timeline.inside(self, tick: Int, ratio: Ratio) -> Timeline {
  opaque

  require tick >= 0

  Timeline {
    ..self,
    origin: (@origin + tick * @step) * ratio.count,
    step: @step * ratio.in_time_of,
    divisor: @divisor * ratio.count,
  }
}

pub spec fn Timeline.time(self, tick: Int) -> Int {
  opaque

  pace.time_at(@paces, @origin + tick * @step, @divisor)
}

// The first bar begins at the start that was given, or at the first tap.
pub proof fn starts_as_given(timing: Timing, sections: Sections) {
  claim of(timing, sections).time(0) == timing.start()

  pace.starts_on_time(pace.paces_of(timing, sections), 0)
}

// A later tick never sounds earlier.
pub proof fn time_goes_on(timeline: Timeline, earlier: Int, later: Int) {
  require 0 <= earlier <= later
  claim timeline.time(earlier) <= timeline.time(later)

  pace.never_goes_back(
    timeline.paces,
    timeline.origin + earlier * timeline.step,
    timeline.origin + later * timeline.step,
    timeline.divisor,
  )
}

// Counting from a bar line changes no time.
pub proof fn bar_keeps_time(timeline: Timeline, start: Int, tick: Int) {
  require start >= 0, tick >= 0
  claim timeline.starting_at(start).time(tick) == timeline.time(start + tick)
  claim timeline.starting_at(start).starting_at(tick) == timeline.starting_at(start + tick)
}

// A tuplet starts and ends just when its bracket does.
pub proof fn tuplet_keeps_time(timeline: Timeline, start: Int, ratio: Ratio, unit: Plain) {
  require start >= 0
  claim timeline.inside(start, ratio).time(0) == timeline.time(start)
  claim timeline.inside(start, ratio).time(ratio.count * unit)
    == timeline.time(start + ratio.in_time_of * unit)

  end = start + ratio.in_time_of * unit
  inside = timeline.inside(start, ratio)
  same_time(timeline, start, inside, 0, ratio.count)
  same_time(timeline, end, inside, ratio.count * unit, ratio.count)
}

proof fn same_time(a: Timeline, a_tick: Int, b: Timeline, b_tick: Int, factor: Int) {
  require a_tick >= 0, b_tick >= 0, factor > 0, a.paces == b.paces, b.divisor == a.divisor * factor
  require b.origin + b_tick * b.step == (a.origin + a_tick * a.step) * factor
  claim a.time(a_tick) == b.time(b_tick)

  pace.same_place(a.paces, a.origin + a_tick * a.step, a.divisor, factor)
}
