// What timing errors and complications cost, and the bill for a whole rhythm.
import ./grid { Grid, Micros }
import ./rhythm { Bar, Item, Length, Plain, Ratio, ticks_per_whole }

pub type Points = Decimal(3)
pub type Weight = Points where 0 <= it <= 1_000_000, "has to be from 0 to 1000000"

// If timing were free, the rhythm would have nothing to do with the performance.
pub type ErrorWeight = Points where 0 < it <= 1_000_000, "has to be from 0.001 to 1000000"

// Millionths of a point, in which every cost is a whole number.
pub type Cost = i128

pub data Weights {
  error: ErrorWeight,  // for each millisecond
  tie: Weight,         // for each tied note or rest
  dot: Weight,
  beam: Weight,
  tuplet: Weight,       // times the tuplet's first number
  nesting: Weight,      // for each bracket around a tuplet
  subdivision: Weight,  // for each item of a tuplet that starts between its pulses
}

fn price(weight: Points, count: Int) -> Cost { i128(weight.units) * 1000 * count }

pub fn Weights.of_error(self, error: Micros) -> Cost { i128(@error.units) * error.abs() }

pub fn Weights.of_tie(self) -> Cost { price(@tie, 1) }

// The cost of a note's shape, whether or not it's tied.
pub fn Weights.of_value(self, length: Length) -> Cost {
  price(@dot, dots(length)) + price(@beam, beams(length))
}

// The cost of a bracket that lies inside `depth` others.
pub fn Weights.of_bracket(self, ratio: Ratio, depth: Int) -> Cost {
  price(@tuplet, ratio.count) + price(@nesting, depth)
}

// The cost of starting a note or a bracket at `tick` of a tuplet whose pulse is `unit`. Without it,
// one bracket over a whole bar would always be cheaper than one for each beat.
pub fn Weights.of_place_in_tuplet(self, tick: Int, unit: Plain) -> Cost {
  price(@subdivision, subdivisions(tick, unit))
}

fn subdivisions(tick: Int, unit: Plain) -> Int {
  if tick % unit == 0 { 0 } else { 1 }
}

fn dots(length: Length) -> Int {
  if length.is_power_of_two() { 0 } else { 1 }
}

// An eighth has one beam or flag, dotted or not, a sixteenth has two, and so on.
fn beams(length: Length) -> Int {
  max((ticks_per_whole / 4).bit_width() - length.bit_width(), 0)
}

// Where a played note is written: its bar, counting from 0, and the time that it gets there.
pub data Onset { bar: Int, time: Micros }

// How much of each thing that has a cost there is in a rhythm.
pub data Tally {
  error: i128 = 0,  // in microseconds
  ties: Int = 0,
  dots: Int = 0,
  beams: Int = 0,
  tuplets: Int = 0,  // the sum of their first numbers
  nesting: Int = 0,
  subdivisions: Int = 0,
  onsets: List<Onset> = [],
}

// Reads `bars` as the rhythm of the notes that were played at `times`.
pub fn tally(bars: [Bar], times: [Micros], start: Grid) -> Tally {
  var counts = Tally {}, grid = start
  for index, bar in bars {
    counts.add(bar.items, bar.meter.unit, grid, bar: index, depth: 0)
    grid = grid.starting_at(bar.meter.length())
  }

  for index, played in times { counts.error += (counts.onsets[index].time - played).abs() }
  counts
}

fn Tally.add(edit self, items: [Item], unit: Plain, grid: Grid, bar: Int, depth: Int) {
  var tick = 0
  for item in items {
    if depth > 0 { @subdivisions += subdivisions(tick, unit) }
    match item {
      :note(note) => {
        if note.is_onset { @onsets.push(Onset { bar, time: grid.time(tick) }) } else { @ties += 1 }
        @dots += dots(note.length)
        @beams += beams(note.length)
      }
      :tuplet(tuplet) => {
        @tuplets += tuplet.ratio.count
        @nesting += depth
        @add(tuplet.items, tuplet.unit, grid.inside(tick, tuplet.ratio), bar, depth + 1)
      }
    }

    tick += item.length()
  }
}

pub data Bill {
  error: Cost,
  ties: Cost,
  dots: Cost,
  beams: Cost,
  tuplets: Cost,
  nesting: Cost,
  subdivisions: Cost,
}

pub fn Weights.bill(self, counts: Tally) -> Bill {
  Bill {
    error: counts.error * @error.units,
    ties: price(@tie, counts.ties),
    dots: price(@dot, counts.dots),
    beams: price(@beam, counts.beams),
    tuplets: price(@tuplet, counts.tuplets),
    nesting: price(@nesting, counts.nesting),
    subdivisions: price(@subdivision, counts.subdivisions),
  }
}

pub fn Bill.total(self) -> Cost {
  @error + @ties + @dots + @beams + @tuplets + @nesting + @subdivisions
}
