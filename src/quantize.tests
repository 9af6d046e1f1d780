import random
import ./notation
import ./piece { Section }
import ./rhythm { Meter, Ratio }
import ./samples { default_limits, default_weights, meter, steady }

// Writes down notes that were played at these milliseconds, with a quarter to each second.
fn written(
  times: [Int],
  meters: [Meter],
  limits: Limits = default_limits,
  weights: Weights = default_weights,
  end: Int? = none,
) -> Text {
  sections = meters.map(each_meter => Section { meter: each_meter, bars: 1 })
  bars = quantize(
    Piece {
      times: times.map(ms => ms * 1000),
      timing: steady(60),
      sections,
      end: end.map(ms => ms * 1000),
    },
    limits,
    weights,
  )
  notation.write_bars(bars).lines().map(line => line.cut('|').1 else "").join("").trim()
}

test "uneven playing is written plainly" {
  expect written([20, 1480, 2030, 2490, 2770, 2980], [meter(4, 4)]) == "3/8 1/8 1/8 1/16 1/16 1/4 |"
}

test "a slightly early note moves into the next bar" {
  expect written([0, 1000, 1960], [meter(2, 4)]) == "1/4 1/4 | 1/2 |"
}

test "it stays in its bar if timing costs more" {
  exact = Weights { ..default_weights, error: 10 }
  expect written([0, 1000, 1880], [meter(2, 4)], weights: exact) == "1/4 1/8 ~3/32 1/32 |"
}

test "a note is tied across a change of meter, and starts once" {
  expect written([0, 2000, 4500], [meter(3, 4), meter(5, 8)]) == "1/2 1/4 | ~3/8 1/4 |"
}

test "tuplets nest as deeply as they may" {
  times = [0, 667, 1333, 1556, 1778]
  expect written(times, [meter(2, 4)]) == "3:2[1/4 1/4 3:2[1/8 1/8 1/8]] |"
  expect written(times, [meter(2, 4)], Limits { ..default_limits, max_depth: 1 })
    == "3:2[1/4 1/4 1/16 1/8 1/16] |"
  expect not written(times, [meter(2, 4)], Limits { ..default_limits, max_depth: 0 }).contains("[")
}

test "each beat of triplets gets its own bracket" {
  expect written([0, 333, 667, 1000, 1667], [meter(2, 4)]) == "3:2[1/8 1/8 1/8] 3:2[1/4 1/8] |"
}

test "silence is rests before the first note, and ties after it" {
  expect written([3000, 8000], [meter(2, 4)]) == "r1/2 | r1/4 1/4 | ~1/2 | ~1/2 | 1/2 |"
}

test "notes that crowd together spread into the bars on both sides" {
  quarters = Limits { max_depth: 0, shortest: 256, ratios: [] }
  expect written([4000; 7], [meter(2, 4)], quarters) == "r1/4 1/4 | 1/4 1/4 | 1/4 1/4 | 1/4 1/4 |"
}

test "a bar may be filled to the last note that it has room for" {
  quintuplets = Limits { max_depth: 1, shortest: 128, ratios: [Ratio { count: 5, in_time_of: 4 }] }

  times = List.filled_by(10, note => note * 400)
  expect written(times, [meter(2, 4)], quintuplets, Weights { ..default_weights, error: 10 })
    == "5:4[1/8 1/8 1/8 1/8 1/8] | 5:4[1/8 1/8 1/8 1/8 1/8] |"
}

test "a note from long before the first bar starts it" {
  expect written([-90_000, 1000], [meter(2, 4)]) == "1/4 1/4 |"
}

test "the piece ends with the bar of its last note, even if ties are free" {
  free_ties = Weights { ..default_weights, tie: 0 }
  expect written([0, 1800], [meter(2, 4)], weights: free_ties).count("|") == 1
}

test "the search stops soon after the last note, even if ties are free and the reach is days" {
  lopsided = Weights { ..default_weights, error: 0.001, tie: 0, beam: 1_000_000 }
  expect written([0, 2500], [meter(1, 8), meter(4, 4)], weights: lopsided) == "1/8 | ~1/2 1/2 |"
}

test "a long piece is written promptly when ties are priced out" {
  set_time_limit(60s)
  no_ties = Weights { ..default_weights, tie: 1_000_000 }
  quarters = List.filled_by(2000, beat => beat * 1000)
  expect written(quarters, [meter(2, 4)], weights: no_ties) == " 1/4 1/4 |".repeat(1000).trim()
}

// The time limit is part of this test. A search that's quadratic in the notes takes many minutes.
test "no price for what a long piece doesn't need changes its rhythm, or stalls the search" {
  set_time_limit(60s)
  price: costs.Weight = 1_000_000
  weights = each(
    Weights { ..default_weights, tie: price },
    Weights { ..default_weights, dot: price },
    Weights { ..default_weights, beam: price },
    Weights { ..default_weights, tuplet: price },
    Weights { ..default_weights, nesting: price },
    Weights { ..default_weights, subdivision: price },
  )

  // Halves and quarters, each played up to 10 ms early or late.
  var rng = random.new(1), times = List<Int>(), expected = List<Text>()
  for bar in 0..1000 {
    beats = 1 + rng.below(2)
    for beat in 0..beats { times.push((2 * bar + beat) * 1000 + rng.below(21) - 10) }
    expected.push(if beats == 1 { "1/2 |" } else { "1/4 1/4 |" })
  }

  expect written(times, [meter(2, 4)], weights: weights) == expected.join(" ")
}

test "no notes need no bars" {
  expect written([], [meter(4, 4)]) == ""
  expect written([], [meter(4, 4)], end: 9000) == ""
}

test "the last note is tied to the end, as it would be to a later note" {
  meters = [meter(2, 4), meter(5, 8), meter(3, 4)]
  expect written([0, 1000], meters, end: 7400) + " 3/4 |" == written([0, 1000, 7500], meters)
}

// Staying costs 95 and moving 105, until the added bar charges the one that stays 15 for its tie.
test "an early last note moves into an added bar, where that saves a tie" {
  expect written([0, 1895], [meter(2, 4)]) == "3/8 ~3/32 1/32 |"
  expect written([0, 1895], [meter(2, 4)], end: 4000) == "1/2 | 1/2 |"
}

test "the end is reached even if ties are free, or priced out" {
  expect written(
    [0],
    [meter(2, 4)],
    weights: Weights { ..default_weights, tie: each(0, 1_000_000) },
    end: 6000,
  ) == "1/2 | ~1/2 | ~1/2 |"
}

test "notes that crowd together may go on past the end" {
  quarters = Limits { max_depth: 0, shortest: 256, ratios: [] }
  expect written([0; 5], [meter(2, 4)], quarters, end: 2000) == "1/4 1/4 | 1/4 1/4 | 1/2 |"
}

test "a note that was let go before the first bar is still written in it" {
  expect written([-9000], [meter(2, 4)], end: -8000) == "1/2 |"
}
