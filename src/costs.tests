import ./samples { grid_at, held, meter, onset, tuplet }

const point = 1_000_000

const weights = Weights {
  error: 0.5,
  tie: 10,
  dot: 100,
  beam: 1000,
  tuplet: 2,
  nesting: 7,
  subdivision: 3,
}

test "a rhythm is billed for each of its parts" {
  // At 60, the first note is played 10 ms early, and the third is 20 ms late.
  times = [990_000, 2_500_000, 4_353_333, 4_600_000]
  counts = tally(samples.two_bars(), times, grid_at(60))
  expect counts == Tally {
    error: 30_000,
    ties: 3,
    dots: 2,
    beams: 4,
    tuplets: 8,
    nesting: 1,
    subdivisions: 0,
    onsets: [
      Onset { bar: 0, time: 1_000_000 },
      Onset { bar: 0, time: 2_500_000 },
      Onset { bar: 1, time: 4_333_333 },
      Onset { bar: 1, time: 4_600_000 },
    ],
  }

  expect weights.bill(counts).total() == (15 + 30 + 200 + 4000 + 16 + 7) * point
}

test "only a tuplet's items pay for starting between pulses" {
  triplet = tuplet(3, 2, [onset(3, 16), onset(1, 16), onset(1, 16), held(1, 16)])
  bar = Bar.new(meter(2, 4), [onset(1, 8), onset(1, 8), triplet])
  expect weights.bill(tally([bar], [], grid_at(60))).subdivisions == 2 * 3 * point
}

test "a note costs its dot and its beams" {
  costs = [1024, 384, 256, 192, 128, 96, 32].map(length => weights.of_value(length) / point)
  expect costs == [0, 100, 0, 1100, 1000, 2100, 3000]
}

expect weights.of_error(-4000) == 2 * point and weights.of_error(4000) == 2 * point
expect weights.of_bracket(Ratio { count: 5, in_time_of: 4 }, 2) == (10 + 14) * point

test "weights in lowest terms keep their proportions" {
  (lowest, scale) = weights.in_lowest_terms()
  expect scale == 500 and lowest.error == 0.001 and lowest.beam == 2 and lowest.tuplet == 0.004
  expect Weights { ..weights, dot: 0 }.in_lowest_terms().1 == 500
  expect Weights { ..weights, subdivision: 0.003 }.in_lowest_terms().1 == 1
}
