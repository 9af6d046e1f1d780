import ./samples { grid_at }

test "a quarter at 120 lasts half a second" { expect grid_at(120).time(256) == 500_000 }

test "a nested tuplet's ticks are scaled by both ratios" {
  triplet = grid_at(60).inside(256, Ratio { count: 3, in_time_of: 2 })
  expect triplet.time(128) == 1_333_333 and triplet.time(256) == 1_666_667
  quintuplet = triplet.inside(128, Ratio { count: 5, in_time_of: 4 })
  expect quintuplet.time(64) == 1_466_667 and quintuplet.time(320) == 2_000_000
}

test "rounding doesn't build up from bar to bar" {
  var grid = grid_at(70)
  for _ in 0..7000 { grid = grid.starting_at(rhythm.ticks_per_whole) }
  expect grid.time(0) == 24_000_000_000
}
