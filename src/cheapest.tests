// Compares the search with two models: one that tries every rhythm, on pieces that are small
// enough, and a plain search with no shortcuts, at the limits that people use.
import random
import ./clock
import ./costs { Weights }
import ./limits { Limits }
import ./model
import ./notation
import ./piece { Piece, Section }
import ./plain_search
import ./quantize { quantize }
import ./rhythm { Meter, Ratio }
import ./samples { default_limits, default_weights, meter, steady }
import ./timing { Passage, Rate, Tapped, Timing }

const default_ratios: List<(Int, Int)> =
  default_limits.ratios.map(ratio => (ratio.count, ratio.in_time_of))

type World { meters: List<Meter>, limits: Limits }

fn world(signatures: [(Int, Int)], shortest: Int, max_depth: Int, ratios: [(Int, Int)]) -> World {
  World {
    meters: signatures.map(((count, denominator)) => meter(count, denominator)),
    limits: Limits {
      max_depth,
      shortest: 1024 / shortest,
      ratios: ratios.map(((count, in_time_of)) => Ratio { count, in_time_of }),
    },
  }
}

fn worlds() -> List<World> {
  [
    world([(4, 4), (3, 4), (7, 8), (6, 8), (9, 8)], 8, 0, []),
    world([(2, 4), (3, 8), (5, 16)], 16, 0, [(3, 2)]),
    world([(4, 4), (3, 4), (2, 2), (1, 4)], 4, 1, [(3, 2), (5, 4), (7, 4)]),
    world([(1, 4), (3, 8), (2, 4)], 8, 2, [(3, 2)]),
    world([(1, 4), (3, 8)], 8, 3, [(3, 2)]),
    world([(3, 8), (1, 4)], 8, 2, [(3, 2), (2, 3), (4, 3)]),
    world([(6, 8), (2, 4)], 8, 1, [(2, 3), (5, 3), (6, 4)]),
  ]
}

fn pick(edit rng: random.Rng, choices: [Int]) -> Int { choices[rng.below(choices.size)] }

// Costs range from nothing to more than a bar's worth of timing error.
fn any_weight(edit rng: random.Rng) -> costs.Weight {
  costs.Points.units(pick(edit rng, [0, 500, 5000, 12_000, 12_000, 40_000, 150_000, 3_000_000]))
}

// The gaps give chords, runs, ordinary notes and silences.
fn any_times(edit rng: random.Rng) -> List<Int> {
  var times = List<Int>(), time = rng.below(1_000_000) - 400_000
  longest_gap = pick(edit rng, [100_000, 300_000, 300_000, 700_000])
  for _ in 0..rng.below(10) {
    times.push(time)
    time += rng.below(pick(edit rng, [1, longest_gap, longest_gap, longest_gap, 2 * longest_gap]))
  }

  times
}

fn any_weights(edit rng: random.Rng) -> Weights {
  Weights {
    error: costs.Points.units(pick(edit rng, [100, 1000, 1000, 7000])),
    tie: any_weight(edit rng),
    dot: any_weight(edit rng),
    beam: any_weight(edit rng),
    tuplet: any_weight(edit rng),
    nesting: any_weight(edit rng),
    subdivision: any_weight(edit rng),
  }
}

fn any_steady_piece(edit rng: random.Rng, meters: [Meter]) -> Piece {
  sections = List.filled_by(3, _ => {
    Section { meter: meters[rng.below(meters.size)], bars: 1 + rng.below(2) }
  })

  tempo = Rate.units(pick(edit rng, [60_000, 97_500, 144_000]))
  Piece { times: any_times(edit rng), timing: steady(tempo), sections }
}

// The first bar may begin before the first note, or after several. Taps may run out before the
// notes do, and one gap may be many times as long as the next.
fn any_timing(edit rng: random.Rng) -> Timing {
  start = rng.below(1_500_000) - 1_000_000
  if rng.below(3) > 0 {
    (tapped, usual) = if rng.below(2) == 0 {
      (Tapped.beats, 300_000)
    } else {
      (Tapped.downbeats, 1_000_000)
    }

    var times: List<Int> = [start]
    for tap in 0..1 + rng.below(8) {
      times.push(times[tap] + usual / 3 + rng.below(pick(edit rng, [1, usual, 4 * usual])))
    }

    return :taps(tapped, times)
  }

  passages = List.filled_by(1 + rng.below(4), _ => Passage {
    tempo: Rate.units(pick(edit rng, [40_000, 70_000, 70_000, 97_500, 144_000, 333_333])),
    bars: 1 + rng.below(2),
  })

  :tempos(start, passages)
}

// A steady piece has one tempo. A timed one has a start, tempos or taps, and a held one also has an
// end.
type Playing = steady | timed | held

fn any_piece(edit rng: random.Rng, playing: Playing, meters: [Meter]) -> Piece {
  var piece = any_steady_piece(edit rng, meters)
  if playing is :timed | :held { piece.timing = any_timing(edit rng) }

  // The player lets go at once, soon after the last note, or some bars later.
  if playing is :held {
    held = rng.below(pick(edit rng, [1, 1_000_000, 3_000_000, 6_000_000]))
    piece.end = (piece.times.last() else 0) + held
  }

  piece
}

// Draws `count` pieces, and some weights for each. They're the same on every run.
fn draw(count: Size, playing: Playing, meters: [Meter]) -> List<(Piece, Weights)> {
  List.filled_by(count, seed => {
    var rng = random.new(u64(seed))
    piece = any_piece(edit rng, playing, meters)
    (piece, any_weights(edit rng))
  })
}

// Returns the cost of the rhythm that's found, and how many bars it has.
fn found(piece: Piece, limits: Limits, weights: Weights) -> (costs.Cost, Int) {
  bars = quantize(piece, limits, weights)
  (weights.of_rhythm(bars, piece), bars.size)
}

fn expect_both_models_agree(piece: Piece, limits: Limits, weights: Weights) {
  (cost, bar_count) = found(piece, limits, weights)
  least = i128(model.least_cost(piece, limits, weights, bar_count + 4))
  expect (piece, cost) == (piece, least)

  // The other tests rely on the plain search, so it's checked here too.
  expect (piece, plain_search.cheapest(piece, limits, weights, bar_count + 4))
    == (piece, (least, bar_count))
}

test "no allowed rhythm is cheaper than the one that's found" {
  set_time_limit(120s)
  chosen = worlds()[each(0..7)]
  for (piece, weights) in draw(150, each(Playing.all), chosen.meters) {
    expect_both_models_agree(piece, chosen.limits, weights)
  }
}

// This compares whole rhythms, since several may cost the same.
test "an end changes nothing if the piece gets that far anyway, and otherwise adds bars" {
  set_time_limit(120s)
  chosen = worlds()[each(0..7)]
  var unchanged = 0, lengthened = 0
  for (piece, weights) in draw(200, :held, chosen.meters) {
    held = quantize(piece, chosen.limits, weights)
    plain = quantize(Piece { ..piece, end: none }, chosen.limits, weights)
    if plain.size >= clock.bars_to_end(piece) {
      expect (piece, notation.write_bars(held)) == (piece, notation.write_bars(plain))
      unchanged += 1
    } else {
      expect held.size >= clock.bars_to_end(piece)
      lengthened += 1
    }
  }

  expect unchanged >= 20 and lengthened >= 20
}

// Of the cheapest rhythms, the one that's found also has the fewest bars.
fn expect_cheapest(piece: Piece, limits: Limits, weights: Weights) {
  (cost, bar_count) = found(piece, limits, weights)
  expect (piece, (cost, bar_count))
    == (piece, plain_search.cheapest(piece, limits, weights, bar_count + 2))
}

// Timing is dear enough here that tuplets often win.
const exact_weights = Weights { ..default_weights, error: 5 }

test "none is cheaper at the default limits, or at wider ones" {
  set_time_limit(120s)
  ordinary = world([(4, 4), (3, 4), (6, 8), (7, 8), (2, 2)], 32, 2, default_ratios)
  (count, playing, chosen) = each(
    (12, Playing.steady, world([(4, 4), (3, 4), (6, 8), (7, 8)], 32, 2, default_ratios)),
    (12, Playing.steady, world([(2, 4), (3, 8), (5, 16)], 32, 2, default_ratios)),
    (12, Playing.steady, world([(1, 4), (3, 8)], 32, 3, default_ratios)),
    (12, Playing.steady, world([(1, 4), (6, 16)], 64, 2, [(2, 3), (6, 4), (9, 8), (11, 8)])),
    (24, Playing.timed, ordinary),
    (12, Playing.held, ordinary),
  )

  for (piece, weights) in draw(count, playing, chosen.meters) {
    expect_cheapest(piece, chosen.limits, exact_weights)
    expect_cheapest(piece, chosen.limits, weights)
  }
}

// The search first tries these at a discount, at which a tie is cheaper than moving ten notes.
test "none is cheaper when dear ties are weighed against closing a gap" {
  weights = Weights { ..exact_weights, tie: each(12_000, 45_000, 55_000, 1_000_000) }
  seconds = [0, 1, 3, 4, 5, 6, 7, 8, 9, 10, 11, 12]
  sections: List<Section> = [Section { meter: meter(1, 4), bars: 1 }]
  piece = Piece { times: seconds.map(second => second * 1_000_000), timing: steady(60), sections }
  limits = world([], 8, 1, [(3, 2)]).limits
  expect_cheapest(piece, limits, weights)
}

// Runs of notes with a silence or two between them, and maybe a hole in the taps or a held last
// note.
fn any_long_piece(edit rng: random.Rng, meters: [Meter]) -> Piece {
  var times = List<Int>(), time = 0
  usual_gap = pick(edit rng, [20_000, 100_000, 250_000])
  for _ in 0..20 + rng.below(70) {
    times.push(time)
    time += if rng.below(30) == 0 { rng.below(6_000_000) } else { rng.below(2 * usual_gap) }
  }

  taps = List.filled_by(6, tap => tap * 500_000 + if tap > 2 { 5_000_000 } else { 0 })
  timing: Timing = if rng.below(3) == 0 { :taps(:beats, taps) } else { steady(120) }
  end = if rng.below(3) == 0 { some(time + rng.below(8_000_000)) } else { none }
  Piece { ..any_steady_piece(edit rng, meters), times, timing, end }
}

// Here many notes are within the search's reach at once, and it takes several tries to find a reach
// that's long enough.
test "none is cheaper when many notes have to move a long way" {
  set_time_limit(120s)
  chosen = each(
    world([(4, 4), (3, 4), (6, 8), (7, 8)], 16, 0, []),
    world([(2, 4), (3, 4), (6, 8), (5, 8)], 16, 1, default_ratios),
    world([(2, 4), (3, 8), (5, 8)], 8, 2, default_ratios),
    world([(1, 4), (3, 8)], 8, 3, [(3, 2), (2, 3)]),
  )

  for seed in 0..30 {
    var rng = random.new(u64(seed))
    piece = any_long_piece(edit rng, chosen.meters)
    weights = match seed % 6 {
      0 => exact_weights
      1 => Weights { ..exact_weights, error: 0.01 }
      2 => Weights { ..exact_weights, error: 1_000_000 }
      3 => Weights { ..exact_weights, tie: 1_000_000 }
      4 => Weights { ..exact_weights, beam: 1_000_000 }
      else => any_weights(edit rng)
    }

    expect_cheapest(piece, chosen.limits, weights)
  }
}

// Random playing seldom calls for a nested tuplet, so these pieces are played from one.
test "each default tuplet is found in each other one, down to a pulse of 1/32" {
  set_time_limit(120s)
  (outer, outer_time) = default_ratios[each(0..3)]
  (inner, inner_time) = default_ratios[each(0..3)]
  inner_pulse = each(32, 64)

  // The inner tuplet takes one pulse of the outer one, which fills a bar that lasts four seconds.
  pulse = inner_pulse * inner_time
  place = each(0, outer - 1)
  var times = List<Int>()
  for at in 0..outer {
    for part in 0..if at == place { inner } else { 1 } {
      times.push(4_000_000 * (at * inner + part) / (outer * inner))
    }
  }

  section = Section { meter: Meter { count: outer_time, unit: pulse }, bars: 1 }
  tempo = Rate.units(15_000 * outer_time * pulse / 256)
  piece = Piece { times, timing: steady(tempo), sections: [section] }
  expect_cheapest(piece, default_limits, Weights { ..default_weights, error: 50 })
}

test "short and nested tuplets are used where they're the cheapest" {
  (milliseconds, thousandths) = each(
    ([0, 100, 200, 300, 400, 500, 1000], 220_000),
    ([0, 667, 1333, 1467, 1600, 1733, 1867], 224_325),
  )

  sections: List<Section> = [Section { meter: meter(2, 4), bars: 1 }]
  piece = Piece { times: milliseconds.map(ms => ms * 1000), timing: steady(60), sections }
  expect found(piece, default_limits, exact_weights) == (i128(thousandths) * 1000, 1)
  expect_cheapest(piece, default_limits, exact_weights)
}
