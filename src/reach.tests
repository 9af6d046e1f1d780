import ./samples { default_limits, default_weights }

// The leap after a try at `ms`, for eighths at a tempo of 120.
fn leap_after(
  ms: Int,
  notes: Size = 1000,
  allowed: Limits = default_limits,
  prices: Weights = default_weights,
) -> Int? {
  times = List.filled_by(notes, note => note * 250_000)
  leap(ms * 1000, prices.of_error(ms * 1000) - prices.of_tie(), times, allowed, prices)
}

test "the reach grows gently, then quickly, and then takes in the whole piece" {
  expect [200, 300, 450, 3600, 28_800].map(ms => leap_after(ms)) == [none, none, 8, 8, 256]
}

test "a far longer or shorter piece isn't taken in at once" {
  expect leap_after(28_800, notes: each(0, 20, 10_000)) == 8
}

test "it grows gently for as long as the ceilings matter" {
  expect leap_after(28_800, allowed: Limits { ..default_limits, max_depth: 3 }) is none
  expect leap_after(28_800, prices: Weights { ..default_weights, tuplet: 1_000_000 }) is none
  expect leap_after(3600, prices: Weights { ..default_weights, error: 0.01 }) is none
}
