// When the bars and beats fell, as the player gave it.

// A time on the recording's clock, or a timing error, in microseconds.
pub type Micros = Int

// Quarter notes per minute.
pub type Rate = Decimal(3)
pub type Tempo = Rate where 1 <= it <= 10_000

// Some bars in a row that have the same tempo.
pub data Passage { tempo: Tempo, bars: Int } where bars >= 1

// The last passage's tempo goes on for as long as the piece does.
pub type Passages = List<Passage> where it.size > 0

// The first bar begins at `start`.
pub data Timing { start: Micros, passages: Passages }
