import ./input

// Returns where the first taps fall, in eighths.
fn eighths(meters: Str, tapped: Tapped, count: Size) -> List<Int> {
  ticks(input.sections(meters, 1), tapped, count).map(tick => tick / 128)
}

test "a beat is the meter's pulse" {
  expect eighths("7/8,2/2,3/8,3/4", :beats, 17)
    == [0, 1, 2, 3, 4, 5, 6, 7, 11, 15, 16, 17, 18, 20, 22, 24, 26]
}

test "in meters of 6, 9, 12 and so on, a beat is three pulses" {
  expect eighths("6/8,9/8,12/8,6/4,15/8", :beats, 14)
    == [0, 3, 6, 9, 12, 15, 18, 21, 24, 27, 33, 39, 42, 45]
}

test "a downbeat is a bar line" {
  expect eighths("7/8x2,6/8,2/2", :downbeats, 6) == [0, 7, 14, 20, 28, 36]
}
