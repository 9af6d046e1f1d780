import ./samples { default_limits, default_weights }

// The leap after a try at `ms`, for eighths at a tempo of 120.
fn leap_after(
  ms: Int,
  notes: Size = 1000,
  allowed: Limits = default_limits,
  prices: Weights = default_weights,
) -> Int? {
  at_least(ms * 1000, prices).leap(eighths(notes), allowed)
}

fn eighths(count: Size) -> List<Micros> { List.filled_by(count, note => note * 250_000) }

test "the reach grows gently, then quickly, and then takes in the whole piece" {
  expect [200, 300, 450, 3600, 28_800].map(ms => leap_after(ms)) == [none, none, 8, 8, 256]
}

test "a far longer or shorter piece isn't taken in at once" {
  expect leap_after(28_800, notes: each(0, 20, 10_000)) == 8
}

test "it grows gently for as long as the ceilings matter" {
  expect leap_after(28_800, allowed: Limits { ..default_limits, max_depth: 3 }) is none
  expect leap_after(28_800, prices: Weights { ..default_weights, tuplet: 1_000_000 }) is none
  expect leap_after(3600, prices: Weights { ..default_weights, error: 0.01 }) is none
}

// The reach in milliseconds and the price of a tie in points, for the first four tries.
fn first_tries(limits: Limits, full: Weights) -> List<(Int, costs.Points)> {
  var tries: List<Attempt> = [Attempt.first(full)]
  for at in 0..3 { tries.push(tries[at].next(eighths(1000), limits, full)) }
  tries.map(attempt => (attempt.reach / 1000, attempt.weights.tie))
}

test "ordinary ties keep their price in every try" {
  expect first_tries(default_limits, default_weights)
    == [(200, 15), (300, 15), (450, 15), (3600, 15)]
}

test "dear ties are discounted, and by less each time, and the reach is always worth more" {
  dear = Weights { ..default_weights, tie: 1_000_000 }
  expect first_tries(default_limits, dear)
    == [(2278, 2000), (18_225, 16_000), (4_665_600, 1_000_000), (1_194_393_600, 1_000_000)]
  expect first_tries(Limits { ..default_limits, max_depth: 3 }, dear)
    == [(2278, 2000), (7688, 6000), (25_949, 18_000), (58_385, 54_000)]
}
