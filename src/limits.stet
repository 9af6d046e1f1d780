// Which rhythms the user's limits allow.
import ./beats { shows_the_beat }
import ./rhythm { Item, Length, Meter, Plain, Ratio }

// Exact times have a factor for each level of nesting, and this keeps them within 128 bits.
pub type Depth = Int where 0 <= it <= 8

pub data Limits { max_depth: Depth, shortest: Plain, ratios: List<Ratio> }

// Whether an item that lies inside `depth` brackets keeps the user's limits, all the way down.
pub spec fn Limits.allows(self, item: Item, depth: Int) -> Bool {
  match item {
    :note(note) => note.length >= @shortest
    :tuplet(tuplet) => depth < @max_depth
      and @ratios.has(tuplet.ratio)
      and every inner in tuplet.items { @allows(inner, depth + 1) }
  }
}

// What may be written at some place, before it's known which notes are played in it.
pub type Symbol = note(length: Length) | tuplet(ratio: Ratio, unit: Plain)

pub fn Symbol.length(self) -> Length {
  match self {
    :note(length) => length
    :tuplet(ratio, unit) => ratio.in_time_of * unit
  }
}

pub spec fn Limits.allows_symbol(self, symbol: Symbol, depth: Int) -> Bool {
  match symbol {
    :note(length) => length >= @shortest
    :tuplet(ratio, _) => depth < @max_depth and @ratios.has(ratio)
  }
}

// Lists what may end at tick `end` of a bar or tuplet that lies inside `depth` brackets. The
// simplest come first: notes before tuplets, and long notes before short ones.
pub fn Limits.symbols_ending_at(self, meter: Meter, depth: Int, end: Int) -> List<Symbol> {
  claim every symbol in result { @allows_symbol(symbol, depth) }

  var values = List<Plain>(), value = @shortest
  while value <= end {
    invariant value >= @shortest and every plain in values { plain >= @shortest }

    values.insert(0, value)
    value *= 2
  }

  var symbols = List<Symbol>()
  for plain in values {
    if plain > @shortest { symbols.push(:note(plain + plain / 2)) }
    symbols.push(:note(plain))
  }

  if depth < @max_depth {
    for ratio in @ratios {
      invariant every symbol in symbols { @allows_symbol(symbol, depth) }

      for unit in values { symbols.push(:tuplet(ratio, unit)) }
    }
  }

  symbols.retain(
    symbol => symbol.length() <= end and shows_the_beat(meter, end - symbol.length(), end)
  )
  symbols
}
