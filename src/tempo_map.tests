import ./input

// Returns when each of these quarters sounds, counting from 0.
fn quarters(timing: Timing, meters: Str, places: [Int]) -> List<Micros> {
  map = TempoMap.new(timing, input.sections(meters, 1))
  places.map(quarter => map.time_at(quarter * 256, 1))
}

fn tempos(list: Str, start: Micros = 0) -> Timing {
  Timing { start, passages: input.passages(list) }
}

test "tempos and meters count their bars separately" {
  expect quarters(tempos("60x2,120x2,30"), "1/4,2/4x2,3/4", [1, 3, 5, 8, 9])
    == [1_000_000, 3_000_000, 4_000_000, 5_500_000, 7_500_000]
}

test "a new tempo counts from its bar line's rounded time" {
  // Two thirds of a second and a sixth would make 833,333 if they were added exactly.
  expect quarters(tempos("90,360"), "1/4", [1, 2]) == [666_667, 833_334]
}

test "equal neighbors are no change of tempo" {
  expect quarters(tempos("90,90.0,90x1,360"), "1/4", [1, 2, 3]) == [666_667, 1_333_333, 2_000_000]
}

test "half a microsecond goes later, even before second 0" {
  // A quarter lasts 117,187.5 microseconds.
  expect quarters(tempos("512", start: -200_000), "4/4", [1, 3]) == [-82_812, 151_563]
}
