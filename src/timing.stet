// When the bars and beats fell, as the player gave it. This is the input, and the others in this
// table each work out from it when something that's written sounds:
//
//                          A place in the piece       A tick of a bar or a tuplet
//     The code that runs   TempoMap (tempo_map.stet)  Grid (grid.stet)
//     The spec, in claims  Pace (pace.stet)           Timeline (timeline.stet)
//     The model, in tests  clock.tests
//
// The code is proved to agree with the spec. The model calls neither, so that the tests can catch a
// mistake that's in both. They look alike, but have to stay apart.
import ./rhythm { ticks_per_whole }

// A time on the recording's clock, or a timing error, in microseconds.
pub type Micros = Int

pub const max_tempo = 10_000

// Quarter notes per minute.
pub type Rate = Decimal(3)
pub type Tempo = Rate where 1 <= it <= max_tempo

// How long a tick would last at the smallest unit of a Rate, a thousandth of a quarter per minute.
pub const micros_per_tick = 60_000_000 * 1000 / (ticks_per_whole / 4)

// Whether `ticks` that last `micros` mean a tempo within Tempo's range, with no rounding.
pub fn is_a_tempo(ticks: Int, micros: Micros) -> Bool {
  at_one_a_minute = ticks * micros_per_tick / 1000
  micros <= at_one_a_minute <= max_tempo * micros
}

// Some bars in a row that have the same tempo.
pub data Passage { tempo: Tempo, bars: Int } where bars >= 1

// The last passage's tempo goes on for as long as the piece does.
pub type Passages = List<Passage> where it.size > 0

// Whether the player tapped every beat, or every bar line.
pub type Tapped = beats | downbeats

pub type Taps = List<Micros> where it.size >= 2 and every at in 1..it.size { it[at - 1] < it[at] }

pub type Timing = tempos(start: Micros, passages: Passages) | taps(tapped: Tapped, times: Taps)

// Returns when the first bar begins.
pub fn Timing.start(self) -> Micros {
  match self {
    :tempos(start, _) => start
    :taps(_, times) => times[0]
  }
}
