import ./samples { meter }

const sixteenth = 64

test "the limits decide what may end a beat" {
  triplet = Ratio { count: 3, in_time_of: 2 }
  limits = Limits { max_depth: 1, shortest: sixteenth, ratios: [triplet] }
  notes: List<Symbol> = [:note(256), :note(192), :note(128), :note(64)]
  expect limits.symbols_ending_at(meter(4, 4), 1, 256) == notes
  expect limits.symbols_ending_at(meter(4, 4), 0, 256)
    == notes + [:tuplet(triplet, 128), :tuplet(triplet, 64)]
}

test "a bar has the most room in its densest tuplets, or in none if they're all wider" {
  dense = [Ratio { count: 3, in_time_of: 2 }, Ratio { count: 7, in_time_of: 4 }]
  limits = Limits { max_depth: 2, shortest: sixteenth, ratios: dense }
  expect limits.most_notes(meter(4, 4)) == 49
  expect Limits { ..limits, max_depth: 0 }.most_notes(meter(4, 4)) == 16
  expect Limits { ..limits, ratios: [Ratio { count: 2, in_time_of: 3 }] }.most_notes(meter(6, 8))
    == 12
}
