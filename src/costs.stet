// What timing errors and complications cost, and the bill for a whole rhythm.
import ./grid { Grid }
import ./piece { Piece }
import ./reading { Reading, beams_on }
import ./timeline
import ./rhythm { Bar, Item, Length, Plain, Ratio, ticks_per_whole, total_length }
import ./timing { Micros }

pub type Points = Decimal(3)
pub type Weight = Points where 0 <= it <= 1_000_000, "has to be from 0 to 1000000"

// If timing were free, the rhythm would have nothing to do with the performance.
pub type ErrorWeight = Points where 0 < it <= 1_000_000, "has to be from 0.001 to 1000000"

// Millionths of a point, in which every cost is a whole number.
pub type Cost = i128

pub data Weights {
  error: ErrorWeight,  // for each millisecond
  tie: Weight,         // for each tied note or rest
  dot: Weight,
  beam: Weight,
  tuplet: Weight,       // times the tuplet's first number
  nesting: Weight,      // for each bracket around a tuplet
  subdivision: Weight,  // for each item of a tuplet that starts between its pulses
}

fn price(weight: Points, count: Int) -> Cost { i128(weight.units) * 1000 * count }

pub fn Weights.of_error(self, error: Micros) -> Cost { i128(@error.units) * error.abs() }

pub fn Weights.of_tie(self) -> Cost { price(@tie, 1) }

// Returns the same weights, but with a tie that costs no more than `most`.
pub fn Weights.with_tie_at_most(self, most: Cost) -> Weights {
  require most >= 0
  claim result.is_discount_of(self)

  if @of_tie() <= most { self } else { Weights { ..self, tie: Points.units(Int(most / 1000)) } }
}

// Whether these are the weights `full`, but with a tie that may be cheaper.
pub spec fn Weights.is_discount_of(self, full: Weights) -> Bool {
  self == Weights { ..full, tie: @tie } and @tie <= full.tie
}

// Returns the smallest weights that have the same proportions, and how many times as large these
// are.
pub fn Weights.in_lowest_terms(self) -> (Weights, Int) {
  claim @is_multiple_of(result.0, result.1)

  others = [@tie, @dot, @beam, @tuplet, @nesting, @subdivision]
  var factor = @error.units
  for weight in others { factor = factor.gcd(weight.units) }

  lowest = Weights {
    error: Points.units(@error.units / factor),
    tie: Points.units(@tie.units / factor),
    dot: Points.units(@dot.units / factor),
    beam: Points.units(@beam.units / factor),
    tuplet: Points.units(@tuplet.units / factor),
    nesting: Points.units(@nesting.units / factor),
    subdivision: Points.units(@subdivision.units / factor),
  }

  (lowest, factor)
}

pub spec fn Weights.is_multiple_of(self, other: Weights, factor: Int) -> Bool {
  factor > 0
    and @error.units == factor * other.error.units
    and @tie.units == factor * other.tie.units
    and @dot.units == factor * other.dot.units
    and @beam.units == factor * other.beam.units
    and @tuplet.units == factor * other.tuplet.units
    and @nesting.units == factor * other.nesting.units
    and @subdivision.units == factor * other.subdivision.units
}

// The cost of a note's shape, whether or not it's tied.
pub fn Weights.of_value(self, length: Length) -> Cost {
  price(@dot, dots(length)) + price(@beam, beams(length))
}

// The cost of a bracket that lies inside `depth` others.
pub fn Weights.of_bracket(self, ratio: Ratio, depth: Int) -> Cost {
  price(@tuplet, ratio.count) + price(@nesting, depth)
}

// The cost of starting a note or a bracket at `tick` of a tuplet whose pulse is `unit`. Without it,
// one bracket over a whole bar would always be cheaper than one for each beat.
pub fn Weights.of_place_in_tuplet(self, tick: Int, unit: Plain) -> Cost {
  price(@subdivision, subdivisions(tick, unit))
}

fn subdivisions(tick: Int, unit: Plain) -> Int {
  if tick % unit == 0 { 0 } else { 1 }
}

fn dots(length: Length) -> Int {
  if length.is_power_of_two() { 0 } else { 1 }
}

// An eighth has one beam or flag, dotted or not, a sixteenth has two, and so on.
fn beams(length: Length) -> Int {
  claim result == beams_on(length)

  max((ticks_per_whole / 4).bit_width() - length.bit_width(), 0)
}

// Where a played note is written: its bar, counting from 0, and the time that it gets there.
pub data Onset { bar: Int, time: Micros }

// How much of each thing that has a cost there is in a rhythm.
pub data Tally {
  error: i128 = 0,  // in microseconds
  ties: Int = 0,
  dots: Int = 0,
  beams: Int = 0,
  tuplets: Int = 0,  // the sum of their first numbers
  nesting: Int = 0,
  subdivisions: Int = 0,
  onsets: List<Onset> = [],
}

// Whether this is `before` with all that's in `added`, apart from the timing error.
spec fn Tally.has_added(self, before: Tally, added: Reading) -> Bool {
  @onsets.map(onset => onset.time) == before.onsets.map(onset => onset.time) + added.starts
    and @error == before.error
    and @ties == before.ties + added.ties
    and @dots == before.dots + added.dots
    and @beams == before.beams + added.beams
    and @tuplets == before.tuplets + added.tuplets
    and @nesting == before.nesting + added.nesting
    and @subdivisions == before.subdivisions + added.subdivisions
}

// Reads `bars` as the rhythm of the notes that were played at `times`.
pub fn tally(bars: [Bar], times: [Micros], start: Grid) -> Tally {
  spec whole = reading.of_bars(bars, start.timeline())

  // Each amount, and each note's written time, is the rhythm's own.
  claim Tally { ..result, error: 0 }.has_added(Tally {}, whole)
  claim result.error == reading.timing_error(whole.starts, times)

  var counts = Tally {}, grid = start
  for index, bar in bars {
    invariant counts.has_added(Tally {}, reading.of_bars(bars[..index], start.timeline()))
    invariant grid.timeline() == start.timeline().starting_at(reading.ticks_in(bars[..index]))

    counts.add(bar.items, bar.meter.unit, grid, bar: index, depth: 0)
    grid = grid.starting_at(bar.meter.length())
  }

  for index, played in times {
    invariant index <= whole.starts.size
    invariant counts.error
      == range_list(0, index).sum(note => (whole.starts[note] - times[note]).abs())

    counts.error += (counts.onsets[index].time - played).abs()
  }

  counts
}

fn Tally.add(edit self, items: [Item], unit: Plain, grid: Grid, bar: Int, depth: Size) {
  claim @has_added(old self, reading.of_items(items, unit, grid.timeline(), depth))

  var tick = 0
  for at, item in items {
    invariant tick == total_length(items[..at])
    invariant @has_added(old self, reading.of_items(items[..at], unit, grid.timeline(), depth))

    proof reading.one_more_item(items, at, unit, grid.timeline(), depth)
    if depth > 0 { @subdivisions += subdivisions(tick, unit) }
    match item {
      :note(note) => {
        if note.is_onset { @onsets.push(Onset { bar, time: grid.time(tick) }) } else { @ties += 1 }
        @dots += dots(note.length)
        @beams += beams(note.length)
      }
      :tuplet(tuplet) => {
        @tuplets += tuplet.ratio.count
        @nesting += depth
        @add(tuplet.items, tuplet.unit, grid.inside(tick, tuplet.ratio), bar, depth + 1)
      }
    }

    tick += item.length()
  }
}

pub data Bill {
  error: Cost,
  ties: Cost,
  dots: Cost,
  beams: Cost,
  tuplets: Cost,
  nesting: Cost,
  subdivisions: Cost,
}

pub fn Weights.bill(self, counts: Tally) -> Bill {
  Bill {
    error: counts.error * @error.units,
    ties: price(@tie, counts.ties),
    dots: price(@dot, counts.dots),
    beams: price(@beam, counts.beams),
    tuplets: price(@tuplet, counts.tuplets),
    nesting: price(@nesting, counts.nesting),
    subdivisions: price(@subdivision, counts.subdivisions),
  }
}

pub fn Bill.total(self) -> Cost {
  @error + @ties + @dots + @beams + @tuplets + @nesting + @subdivisions
}

// Returns the total of the bill that's printed for these bars.
pub fn Weights.of_rhythm(self, bars: [Bar], piece: Piece) -> Cost {
  claim result == reading.total_cost(bars, piece, self)

  @bill(tally(bars, piece.times, Grid.new(piece.timing, piece.sections))).total()
}
