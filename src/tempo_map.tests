import ./input
import ./samples { tempos }

// Returns when each of these quarters sounds, counting from 0.
fn quarters(timing: Timing, meters: Str, places: [Int]) -> List<Micros> {
  map = TempoMap.new(timing, input.sections(meters, 1))
  places.map(quarter => map.time_at(quarter * 256, 1))
}

test "tempos and meters count their bars separately" {
  expect quarters(tempos("60x2,120x2,30"), "1/4,2/4x2,3/4", [1, 3, 5, 8, 9])
    == [1_000_000, 3_000_000, 4_000_000, 5_500_000, 7_500_000]
}

test "a new tempo counts from its bar line's rounded time" {
  // Two thirds of a second and a sixth would make 833,333 if they were added exactly.
  expect quarters(tempos("90,360"), "1/4", [1, 2]) == [666_667, 833_334]
}

test "equal neighbors are no change of tempo" {
  expect quarters(tempos("90,90.0,90x1,360"), "1/4", [1, 2, 3]) == [666_667, 1_333_333, 2_000_000]
}

test "half a microsecond goes later, even before second 0" {
  // A quarter lasts 117,187.5 microseconds.
  expect quarters(tempos("512", start: -200_000), "4/4", [1, 3]) == [-82_812, 151_563]
}

test "written time passes evenly between two taps" {
  expect quarters(:taps(:downbeats, [-1000, 2000, 2400]), "3/4,2/2", [0, 1, 3, 4, 7])
    == [-1000, 0, 2000, 2100, 2400]
}

test "after the last tap, a quarter keeps its exact length in any meter" {
  expect quarters(:taps(:downbeats, [0, 5000, 6000]), "3/4x2,1/4x2,6/8", [7, 8, 11, 3006])
    == [6333, 6667, 7667, 1_006_000]
}

fn tempo_of_quarter(timing: Timing, meters: Str, quarter: Int) -> Rate {
  TempoMap.new(timing, input.sections(meters, 1)).tempo_between(quarter * 256, (quarter + 1) * 256)
}

test "a bar's tempo is the one given, however its bar lines are rounded" {
  expect [0, 1, 2].map(bar => tempo_of_quarter(tempos("9999.999x2,1.001"), "1/4", bar))
    == [9999.999, 9999.999, 1.001]
}

test "with taps, a bar's tempo comes from its exact length, and a half goes up" {
  // A quarter lasts 6,333 and a third microseconds, and then 7.68 s, which means 7.8125.
  expect tempo_of_quarter(:taps(:downbeats, [0, 19_000]), "3/4,1/4", each(3..6)) == 9473.684
  expect tempo_of_quarter(:taps(:beats, [0, 7_680_000]), "1/4", 0) == 7.813
}
