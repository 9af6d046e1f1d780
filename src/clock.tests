// A slow, plain model of when a written place sounds, by the rules in NOTES.md. It calls nothing of
// the program's.
import ./piece { Piece }
import ./timing { Tempo }

// Returns the time in microseconds of the place that's `top / bottom` 1024th notes into the piece.
pub fn micros(piece: Piece, top: i128, bottom: i128) -> i128 {
  piece.timing.start + duration(top, bottom, piece.timing.tempo)
}

fn duration(top: i128, bottom: i128, tempo: Tempo) -> i128 {
  seconds_at_one_a_minute = top * 240
  nearest(seconds_at_one_a_minute * 1_000_000_000, bottom * 1024 * tempo.units)
}

fn nearest(top: i128, bottom: i128) -> i128 {
  top.div_round(bottom, :half_up) else panic("it fits")
}
