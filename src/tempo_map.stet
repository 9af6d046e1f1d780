// When each place in the piece sounds. A place is `top / bottom` ticks after the start of the first
// bar.
import ./pace { Pace, are_joined }
import ./piece { Sections, ticks_before }
import ./rhythm { ticks_per_whole }
import ./timing { Micros, Passages, Tempo, Timing }

// Time passes evenly in a span. Its place `tick` sounds at `time`, and from there on every `ticks`
// ticks last `micros`. A list of tempos may change far beyond any note, hence the wide numbers.
type Span { tick: i128, time: i128, micros: Int, ticks: Int } where micros > 0 and ticks > 0

spec fn Span.pace(self) -> Pace {
  Pace { tick: @tick, time: @time, micros: @micros, ticks: @ticks }
}

fn Span.time_at(self, top: i128, bottom: i128) -> i128 {
  require bottom > 0
  claim result == @pace().time_at(top, bottom)

  divisor = bottom * @ticks
  @time + ((top - @tick * bottom) * @micros + divisor / 2) / divisor
}

// Each span lasts until the next, and the last one goes on.
pub type TempoMap { spans: List<Span> }
  claim are_joined(@paces())

pub spec fn TempoMap.paces(self) -> List<Pace> { @spans.map(span => span.pace()) }

pub fn TempoMap.new(timing: Timing, sections: Sections) -> TempoMap {
  claim result.paces() == pace.paces_of(timing, sections)

  TempoMap { spans: of_passages(timing.start, timing.passages, sections) }
}

// How long a tick would last at the smallest unit of tempo, a thousandth of a quarter per minute.
const micros_per_tick = 60_000_000 * 1000 / (ticks_per_whole / 4)

fn at_tempo(tick: i128, time: i128, tempo: Tempo) -> Span {
  Span { tick, time, micros: micros_per_tick, ticks: tempo.units }
}

fn of_passages(start: Micros, passages: Passages, sections: Sections) -> List<Span> {
  claim result.map(span => span.pace()) == pace.of_passages(start, passages, sections)

  var spans: List<Span> = [at_tempo(0, start, passages[0].tempo)], bar: i128 = 0
  for at in 1..passages.size {
    bar += passages[at - 1].bars
    if passages[at].tempo == passages[at - 1].tempo { continue }

    tick = ticks_before(sections, bar)
    spans.push(at_tempo(tick, spans[spans.size - 1].time_at(tick, 1), passages[at].tempo))
  }

  spans
}

fn TempoMap.span_at(self, tick: i128) -> Span {
  @spans[@spans.partition_point(span => span.tick <= tick) - 1]
}

// Returns when the place sounds, to the nearest microsecond.
pub fn TempoMap.time_at(self, top: i128, bottom: i128) -> Micros {
  require top >= 0, bottom > 0
  claim result == pace.time_at(@paces(), top, bottom)

  Int(@span_at(top / bottom).time_at(top, bottom))
}
