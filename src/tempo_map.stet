// The code for when each place in the piece sounds. Its spec is pace.stet (see timing.stet).
//
// A place is `top / bottom` ticks after the start of the first bar.
import ./pace { Pace, are_joined }
import ./piece { Sections, ticks_before }
import ./taps
import ./timing { Micros, Passages, Rate, Tapped, Taps, Tempo, Timing, micros_per_tick }

// Time passes evenly in a span. Its place `tick` sounds at `time`, and from there on every `ticks`
// ticks last `micros`. A list of tempos may change far beyond any note, hence the wide numbers.
type Span { tick: i128, time: i128, micros: Int, ticks: Int } where micros > 0 and ticks > 0

spec fn Span.pace(self) -> Pace {
  Pace { tick: @tick, time: @time, micros: @micros, ticks: @ticks }
}

fn Span.time_at(self, top: i128, bottom: i128) -> i128 {
  proved require bottom > 0 and top >= @tick * bottom
  claim result == @pace().time_at(top, bottom)

  divisor = bottom * @ticks
  @time + ((top - @tick * bottom) * @micros + divisor / 2) / divisor
}

// Each span lasts until the next, and the last one goes on.
pub type TempoMap { spans: List<Span> }
  claim are_joined(@paces())

pub spec fn TempoMap.paces(self) -> List<Pace> { @spans.map(span => span.pace()) }

pub fn TempoMap.new(timing: Timing, sections: Sections) -> TempoMap {
  claim result.paces() == pace.paces_of(timing, sections)

  spans = match timing {
    :tempos(start, passages) => of_passages(start, passages, sections)
    :taps(tapped, times) => of_taps(tapped, times, sections)
  }

  TempoMap { spans }
}

fn of_taps(tapped: Tapped, times: Taps, sections: Sections) -> List<Span> {
  claim result.map(span => span.pace()) == pace.of_taps(tapped, times, sections)

  ticks = taps.ticks(sections, tapped, times.size)
  var spans = List<Span>()
  for tap in 0..times.size - 1 {
    spans.push(Span {
      tick: ticks[tap],
      time: times[tap],
      micros: times[tap + 1] - times[tap],
      ticks: ticks[tap + 1] - ticks[tap],
    })
  }

  spans
}

fn at_tempo(tick: i128, time: i128, tempo: Tempo) -> Span {
  Span { tick, time, micros: micros_per_tick, ticks: tempo.units }
}

fn of_passages(start: Micros, passages: Passages, sections: Sections) -> List<Span> {
  claim result.map(span => span.pace()) == pace.of_passages(start, passages, sections)

  var spans: List<Span> = [at_tempo(0, start, passages[0].tempo)], bar: i128 = 0
  for at in 1..passages.size {
    invariant bar == passages[..at - 1].sum(passage => passage.bars)
    invariant spans.map(span => span.pace()) == pace.of_passages(start, passages[..at], sections)

    proof pace.passages_are_joined(start, passages[..at], sections)
    bar += passages[at - 1].bars
    if passages[at].tempo == passages[at - 1].tempo { continue }

    tick = ticks_before(sections, bar)
    spans.push(at_tempo(tick, spans[spans.size - 1].time_at(tick, 1), passages[at].tempo))
  }

  spans
}

fn TempoMap.span_at(self, top: i128, bottom: i128) -> Span {
  proved require top >= 0 and bottom > 0
  claim result.tick * bottom <= top
  claim result.pace().time_at(top, bottom) == pace.time_at(@paces(), top, bottom)

  tick = top / bottom
  at = @spans.partition_point(span => span.tick <= tick) - 1
  proof pace.timed_by(@paces(), at, top, bottom)
  @spans[at]
}

// Returns when the place sounds, to the nearest microsecond.
pub fn TempoMap.time_at(self, top: i128, bottom: i128) -> Micros {
  require top >= 0, bottom > 0
  claim result == pace.time_at(@paces(), top, bottom)

  // The search calls this for every row, so with one tempo it saves the lookup and its division.
  if @spans is [only] { return Int(only.time_at(top, bottom)) }

  Int(@span_at(top, bottom).time_at(top, bottom))
}

// Returns the quarters between two bar lines, divided by the exact minutes between them. A half of
// the last decimal goes up.
pub fn TempoMap.tempo_between(self, from: Int, to: Int) -> Rate {
  require 0 <= from < to

  // The times aren't rounded, so they're fractions over the product of their spans' ticks.
  (first, last) = (@span_at(from, 1), @span_at(to - 1, 1))
  length = last.scaled_time(to) * first.ticks - first.scaled_time(from) * last.ticks
  at_one_unit = i128(to - from) * micros_per_tick * first.ticks * last.ticks
  Rate.units(Int((at_one_unit + length / 2) / length))
}

// Returns when a whole tick sounds, multiplied by `ticks` to keep it exact.
fn Span.scaled_time(self, tick: Int) -> i128 { @time * @ticks + (tick - @tick) * @micros }
