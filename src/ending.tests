import ./input
import ./samples { tempos }

fn nearest(timing: Timing, meters: Str, ends: [Micros]) -> List<Int> {
  ends.map(end => Int(nearest_bar_line(timing, input.sections(meters, 1), end)))
}

test "the nearest bar line may be on either side, and of two it's the later" {
  expect nearest(tempos("60"), "2/4", [2_000_000, 2_999_999, 3_000_000, 4_000_000, 4_000_001])
    == [1, 1, 2, 2, 2]
}

test "an end before the middle of the first bar is nearest to its start" {
  expect nearest(tempos("60", start: -5_000_000), "2/4", [-90_000_000, -4_000_001, -4_000_000])
    == [0, 0, 1]
}

test "the bar lines follow changes of meter and of tempo" {
  // They're at 0, 2, 3.5, 6.5 and 8.5 seconds.
  expect nearest(tempos("120x2,60"), "4/4,3/4,6/8,2/4", [
    4_999_999, 5_000_000, 7_499_999, 7_500_000,
  ]) == [2, 3, 3, 4]
}

test "nearness goes by the rounded times" {
  // Lines 2 and 3 are at 1,333,333 and a third, and 2,333,333 and a third microseconds. So this end
  // is nearer to line 2 until they're rounded, and then it's halfway.
  expect nearest(tempos("180"), "2/4x2,3/4", [1_833_332, 1_833_333]) == [2, 3]
}

test "nearness is in time and not in beats, and bar lines go on past the last tap" {
  // The second beat is slow, so the middle of bar 1 falls well inside it.
  timing: Timing = :taps(:beats, [0, 200_000, 2_000_000])
  expect nearest(timing, "2/4", [999_999, 1_000_000, 3_799_999, 3_800_000, 362_000_000])
    == [0, 1, 1, 2, 101]
}
