// Runs pieces at the ends of the ranges in NOTES.md, where the arithmetic has to stay exact.
import decimal
import server/scenarios { run_command }
import ./costs { Weight, Weights }
import ./grid { Grid }
import ./input
import ./limits { Limits }
import ./main
import ./piece { Piece }
import ./plain_search
import ./rhythm { Ratio }
import ./samples { grid_at, steady }
import ./timing { Rate, Tempo, Timing }

// What the user types, apart from the costs.
type Case { times: Str, tempo: Tempo, meters: Str, shortest: Str, tuplets: Str, depth: Int }

// Expects the command to print the cost and the number of bars that the plain search finds. Every
// complication costs `weight`.
fn expect_exact(case: Case, error: costs.ErrorWeight, weight: Weight) {
  var options = "-t {case.tempo} -m {case.meters} --shortest {case.shortest}"
  options += " --tuplets {case.tuplets} -d {case.depth} --error-cost {error}"
  for name in ["tie", "dot", "beam", "tuplet", "nesting", "subdivision"] {
    options += " --{name}-cost {weight}"
  }

  shortest = input.shortest(case.shortest)
  piece = Piece {
    times: input.times(case.times),
    timing: steady(case.tempo),
    sections: input.sections(case.meters, shortest),
  }

  limits = Limits { max_depth: case.depth, shortest, ratios: input.ratios(case.tuplets) }
  weights = Weights {
    error,
    tie: weight,
    dot: weight,
    beam: weight,
    tuplet: weight,
    nesting: weight,
    subdivision: weight,
  }

  scenarios.run(main.main, autostart: false, () => {
    result = run_command(options, input: case.times)
    expect result.exit_code == 0
    bar_count = result.stdout.cut_text("\n\n").0.lines().size
    (least, fewest_bars) = plain_search.cheapest(piece, limits, weights, bar_count + 1)
    expect bar_count == fewest_bars
    expect result.stdout.words().last() == decimal.text(least, 6).without_trailing_zeros()
  })
}

test "the earliest and the latest time, in the slowest and longest bars" with scenarios {
  set_time_limit(120s)
  case = Case {
    times: "-1000000 -999999.999999 999999.999999 1000000",
    tempo: 1,
    meters: "999/1",
    shortest: "1/1",
    tuplets: "3:2",
    depth: 1,
  }

  expect_exact(case, each(0.001, 1_000_000), each(0, 1_000_000))
}

test "the most and the shortest pulses, at the slowest and the fastest tempo" with scenarios {
  set_time_limit(120s)
  (tempo, times) = each((Rate(1), "0.1 0.3 234"), (Rate(10_000), "0.00001 0.00003 0.0234"))
  case = Case { times, tempo, meters: "999/1024", shortest: "1/1024", tuplets: "3:2", depth: 1 }
  expect_exact(case, 1_000_000, each(0.001, 1_000_000))
}

test "the largest tuplets, nested as deeply as they may be" with scenarios {
  set_time_limit(120s)
  (tempo, times) = each((Rate(1.001), "0 0.1 0.2"), (Rate(9999.999), "0 0.00001 0.00002"))
  case = Case { times, tempo, meters: "31/1024", shortest: "1/1024", tuplets: "32:31", depth: 8 }
  expect_exact(case, each(0.001, 1_000_000), each(0, 0.001, 1_000_000))
}

// These are the largest numbers that a grid has to hold. The search is slow to get this far,
// so slow/far.sh runs it.
test "a time is exact inside eight of the largest tuplets, at the end of the fastest piece" {
  bars = 41_709
  var grid = grid_at(10_000).starting_at(bars * 999 * 1024)
  for _ in 0..8 { grid = grid.inside(0, Ratio { count: 32, in_time_of: 31 }) }

  // A whole note lasts 24 ms, and 32 of them inside the tuplets last 768 * (31/32)^8 ms.
  expect grid.time(0) == bars * 999 * 24_000
  expect grid.time(32 * 1024) - grid.time(0) == 595_738
}

test "a time is exact inside eight of the largest tuplets, across the whole range of taps" {
  // The gaps are a microsecond from the shortest and the longest that a bar of 999/1 may have.
  (gap, bars) = each((23_976_001, 83_417), (239_759_999_999, 8))
  start = -1_000_000_000_000
  timing: Timing = :taps(:downbeats, [start, start + gap])
  var grid = Grid.new(timing, input.sections("999/1", 1)).starting_at(bars * 999 * 1024)
  for _ in 0..8 { grid = grid.inside(0, Ratio { count: 32, in_time_of: 31 }) }

  expect grid.time(0) == start + bars * gap
  expect grid.time(32 * 1024) - grid.time(0) == if bars == 8 { 5957375076 } else { 595738 }
}

// A command line has no room for a longer list.
test "tempos may change long after the last note, however many bars they're given" with scenarios {
  most = Int.max_value()
  tempos = "1x{most},1.001x{most},".repeat(3000) + "60"
  scenarios.run(main.main, autostart: false, () => {
    listed = run_command("-t {tempos} -m 999/1x{most},999/1 --shortest 1/1 -d 0", input: "0 480")
    expect listed.exit_code == 0
    expect listed == run_command("-t 1 -m 999/1 --shortest 1/1 -d 0", input: "0 480")
  })
}

test "a number that's just past the end of its range is refused" with scenarios {
  (options, times) = each(
    ("-t 60", "1000000.000001"),
    ("-t 60", "-1000000.000001"),
    ("-t 60 --start 1000000.000001", "0"),
    ("-t 60 --start -1000000.000001", "0"),
    ("-t 0.999", "0"),
    ("-t 10000.001", "0"),
    ("-t 60.0001", "0"),
    ("-t 60 --error-cost 1000000.001", "0"),
    ("-t 60 --error-cost 0.0001", "0"),
    ("-t 60 --beam-cost 1000000.001", "0"),
    ("-t 60 -m 1000/4", "0"),
    ("-t 60 --tuplets 33:32", "0"),
    ("-t 60 --tuplets 32:33", "0"),
    ("-t 60 --shortest 1/2048", "0"),
    ("-t 60 -d 9", "0"),
  )

  scenarios.run(main.main, autostart: false, () => {
    result = run_command(options, input: times)
    expect result.exit_code == 2 and result.stdout == ""
  })
}
