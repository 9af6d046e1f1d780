// What a rhythm costs, as README.md defines it. Claims use this, and it calls none of the code.
part proofs/reading

import ./costs { Weights }
import ./piece { Piece }
import ./rhythm { Bar, Item, Plain, length_of, onsets, onsets_in, total_length }
import ./timeline { Timeline, bar_keeps_time, time_goes_on, tuplet_keeps_time }

// What a reader finds in a stretch of rhythm: when each played note is written to start, and how
// many there are of each complication.
pub spec data Reading {
  starts: List<Int> = [],
  ties: Int = 0,
  dots: Int = 0,
  beams: Int = 0,
  tuplets: Int = 0,
  nesting: Int = 0,
  subdivisions: Int = 0,
}
  where ties >= 0
    and dots >= 0
    and beams >= 0
    and tuplets >= 0
    and nesting >= 0
    and subdivisions >= 0

pub spec fn Reading.then(self, next: Reading) -> Reading {
  Reading {
    starts: @starts + next.starts,
    ties: @ties + next.ties,
    dots: @dots + next.dots,
    beams: @beams + next.beams,
    tuplets: @tuplets + next.tuplets,
    nesting: @nesting + next.nesting,
    subdivisions: @subdivisions + next.subdivisions,
  }
}

// The total cost of writing a piece as these bars, in millionths of a point.
pub spec fn total_cost(bars: [Bar], piece: Piece, weights: Weights) -> Int {
  reading = of_bars(bars, timeline.of(piece.timing, piece.sections))
  weights.error.units * timing_error(reading.starts, piece.times) + notation_cost(reading, weights)
}

// How far all the notes are moved, in microseconds. They're matched in order.
pub spec fn timing_error(starts: [Int], times: [Int]) -> Int {
  range_list(0, min(starts.size, times.size)).sum(note => (starts[note] - times[note]).abs())
}

pub spec fn notation_cost(reading: Reading, weights: Weights) -> Int {
  opaque

  claim result >= 0

  thousandths = weights.tie.units * reading.ties
    + weights.dot.units * reading.dots
    + weights.beam.units * reading.beams
    + weights.tuplet.units * reading.tuplets
    + weights.nesting.units * reading.nesting
    + weights.subdivision.units * reading.subdivisions
  1000 * thousandths
}

pub spec fn of_bars(bars: [Bar], timeline: Timeline) -> Reading {
  last = bars.last() else return Reading {}
  earlier = bars[..bars.size - 1]
  of_bars(earlier, timeline)
    .then(of_items(last.items, last.meter.unit, timeline.starting_at(ticks_in(earlier)), 0))
}

pub spec fn ticks_in(bars: [Bar]) -> Int {
  claim result >= 0

  bars.sum(bar => bar.meter.count * bar.meter.unit)
}

// Reads the items of a bar or a tuplet whose pulse is `unit`, inside `depth` brackets.
pub spec fn of_items(items: [Item], unit: Plain, timeline: Timeline, depth: Int) -> Reading {
  require depth >= 0

  last = items.last() else return Reading {}
  earlier = items[..items.size - 1]
  of_items(earlier, unit, timeline, depth)
    .then(of_item(last, total_length(earlier), unit, timeline, depth))
}

pub spec fn of_item(item: Item, tick: Int, unit: Plain, timeline: Timeline, depth: Int) -> Reading {
  require tick >= 0, depth >= 0

  subdivisions = if depth > 0 and tick % unit != 0 { 1 } else { 0 }
  match item {
    :note(note) => Reading {
      starts: if note.is_onset { [timeline.time(tick)] } else { [] },
      ties: if note.is_onset { 0 } else { 1 },
      dots: if note.length.is_power_of_two() { 0 } else { 1 },
      beams: beams_on(note.length),
      subdivisions,
    }
    :tuplet(tuplet) => {
      inside = of_items(tuplet.items, tuplet.unit, timeline.inside(tick, tuplet.ratio), depth + 1)
      inside.then(Reading { tuplets: tuplet.ratio.count, nesting: depth, subdivisions })
    }
  }
}

// A note has a beam for being shorter than a quarter, another for being shorter than an eighth, and
// so on.
pub spec fn beams_on(length: Int) -> Int {
  opaque

  claim result >= 0

  [256, 128, 64, 32, 16, 8, 4, 2].count(longer => length < longer)
}
