// Compares the search with the model, on pieces that are small enough to try every rhythm.
import random
import ./costs { Weights }
import ./grid { Grid }
import ./limits { Limits }
import ./model
import ./piece { Piece, Section }
import ./rhythm { Meter, Ratio }
import ./samples { meter }
import ./search

type World { meters: List<Meter>, limits: Limits }

fn world(signatures: [(Int, Int)], shortest: Int, max_depth: Int, ratios: [(Int, Int)]) -> World {
  World {
    meters: signatures.map(((count, denominator)) => meter(count, denominator)),
    limits: Limits {
      max_depth,
      shortest: 1024 / shortest,
      ratios: ratios.map(((count, in_time_of)) => Ratio { count, in_time_of }),
    },
  }
}

fn worlds() -> List<World> {
  [
    world([(4, 4), (3, 4), (7, 8), (6, 8), (9, 8)], 8, 0, []),
    world([(2, 4), (3, 8), (5, 16)], 16, 0, [(3, 2)]),
    world([(4, 4), (3, 4), (2, 2), (1, 4)], 4, 1, [(3, 2), (5, 4), (7, 4)]),
    world([(1, 4), (3, 8), (2, 4)], 8, 2, [(3, 2)]),
    world([(1, 4), (3, 8)], 8, 3, [(3, 2)]),
    world([(3, 8), (1, 4)], 8, 2, [(3, 2), (2, 3), (4, 3)]),
    world([(6, 8), (2, 4)], 8, 1, [(2, 3), (5, 3), (6, 4)]),
  ]
}

fn pick(edit rng: random.Rng, choices: [Int]) -> Int { choices[rng.below(choices.size)] }

// Costs range from nothing to more than a bar's worth of timing error.
fn any_weight(edit rng: random.Rng) -> costs.Weight {
  costs.Points.units(pick(edit rng, [0, 500, 5000, 12_000, 12_000, 40_000, 150_000, 3_000_000]))
}

// The gaps give chords, runs, ordinary notes and silences.
fn any_times(edit rng: random.Rng) -> List<Int> {
  var times = List<Int>(), time = rng.below(1_000_000) - 400_000
  longest_gap = pick(edit rng, [100_000, 300_000, 300_000, 700_000])
  for _ in 0..rng.below(10) {
    times.push(time)
    time += rng.below(pick(edit rng, [1, longest_gap, longest_gap, longest_gap, 2 * longest_gap]))
  }

  times
}

test "no allowed rhythm is cheaper than the one that's found" {
  set_time_limit(120s)
  chosen = worlds()[each(0..7)]
  for seed in 0..150 {
    var rng = random.new(u64(seed))
    sections = List.filled_by(3, _ => {
      Section { meter: chosen.meters[rng.below(chosen.meters.size)], bars: 1 + rng.below(2) }
    })

    tempo = grid.Rate.units(pick(edit rng, [60_000, 97_500, 144_000]))
    piece = Piece { times: any_times(edit rng), tempo, sections }
    weights = Weights {
      error: costs.Points.units(pick(edit rng, [100, 1000, 1000, 7000])),
      tie: any_weight(edit rng),
      dot: any_weight(edit rng),
      beam: any_weight(edit rng),
      tuplet: any_weight(edit rng),
      nesting: any_weight(edit rng),
      subdivision: any_weight(edit rng),
    }

    bars = search.quantize(piece, chosen.limits, weights)
    found = weights.bill(costs.tally(bars, piece.times, Grid.new(tempo))).total()
    expect (seed, found)
      == (seed, i128(model.least_cost(piece, chosen.limits, weights, bars.size + 4)))
  }
}
