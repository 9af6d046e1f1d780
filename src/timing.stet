// When the bars and beats fell, as the player gave it.

// A time on the recording's clock, or a timing error, in microseconds.
pub type Micros = Int

// Quarter notes per minute.
pub type Rate = Decimal(3)
pub type Tempo = Rate where 1 <= it <= 10_000, "has to be from 1 to 10000"

// The first bar begins at `start`.
pub data Timing { start: Micros, tempo: Tempo }
