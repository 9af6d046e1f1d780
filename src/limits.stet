// Which rhythms are allowed: the user's limits, and where a length may stand in its meter.
import ./rhythm { Item, Length, Meter, Plain, Ratio }

// Exact times have a factor for each level of nesting, and this keeps them within 128 bits.
pub type Depth = Int where 0 <= it <= 8

pub data Limits { max_depth: Depth, shortest: Plain, ratios: List<Ratio> }

// Whether an item that lies inside `depth` brackets keeps the user's limits, all the way down.
pub spec fn Limits.allows(self, item: Item, depth: Int) -> Bool {
  match item {
    :note(note) => note.length >= @shortest
    :tuplet(tuplet) => depth < @max_depth
      and @ratios.has(tuplet.ratio)
      and every inner in tuplet.items { @allows(inner, depth + 1) }
  }
}

// What may be written at some place, before it's known which notes are played in it.
pub type Symbol = note(length: Length) | tuplet(ratio: Ratio, unit: Plain)

pub fn Symbol.length(self) -> Length {
  match self {
    :note(length) => length
    :tuplet(ratio, unit) => ratio.in_time_of * unit
  }
}

pub spec fn Limits.allows_symbol(self, symbol: Symbol, depth: Int) -> Bool {
  match symbol {
    :note(length) => length >= @shortest
    :tuplet(ratio, _) => depth < @max_depth and @ratios.has(ratio)
  }
}

// Lists what may end at tick `end` of a bar or tuplet that lies inside `depth` brackets. The
// simplest come first: notes before tuplets, and long notes before short ones.
pub fn Limits.symbols_ending_at(self, meter: Meter, depth: Int, end: Int) -> List<Symbol> {
  claim every symbol in result { @allows_symbol(symbol, depth) }

  var values = List<Plain>(), value = @shortest
  while value <= end {
    invariant value >= @shortest and every plain in values { plain >= @shortest }

    values.insert(0, value)
    value *= 2
  }

  var symbols = List<Symbol>()
  for plain in values {
    if plain > @shortest { symbols.push(:note(plain + plain / 2)) }
    symbols.push(:note(plain))
  }

  if depth < @max_depth {
    for ratio in @ratios {
      invariant every symbol in symbols { @allows_symbol(symbol, depth) }

      for unit in values { symbols.push(:tuplet(ratio, unit)) }
    }
  }

  symbols.retain(
    symbol => symbol.length() <= end and shows_the_beat(meter, end - symbol.length(), end)
  )
  symbols
}

// Meters such as 6/8 and 12/8 are counted in beats of three pulses.
fn is_compound(meter: Meter) -> Bool { meter.count > 3 and meter.count % 3 == 0 }

// Whether a reader can still see the beat if one note or bracket runs from `start` to `end`.
fn shows_the_beat(meter: Meter, start: Int, end: Int) -> Bool {
  if is_compound(meter) {
    beat = 3 * meter.unit
    offset = start % beat
    if offset == 0 and end % beat == 0 { return true }

    end_in_beat = offset + end - start
    return end_in_beat <= beat
      and shows_the_beat(Meter { count: 3, unit: meter.unit }, offset, end_in_beat)
  }

  // The grain is the longest plain length that both ends are multiples of.
  grain = 1 << (start | end).trailing_zeros()
  if grain >= meter.unit { return true }

  // Anything finer than the pulse has to stay within a block of four grains, as 1/8 1/4 1/8 does.
  // An odd meter has no fixed pairs of pulses, so there a block of two may start on any pulse.
  block = 4 * grain
  alignment = if meter.count % 2 == 1 { min(block, meter.unit) } else { block }
  start % alignment + end - start <= block
}
