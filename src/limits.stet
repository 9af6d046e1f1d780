// Which rhythms the user's limits allow.
import ./placement { leaves_beat_in_view, shows_the_beat }
import ./rhythm { Item, Length, Meter, Plain, Ratio, length_of, total_length }

// Exact times have a factor for each level of nesting, and this keeps them within 128 bits.
pub type Depth = Int where 0 <= it <= 8

pub data Limits { max_depth: Depth, shortest: Plain, ratios: List<Ratio> }

// What may be written at some place, before it's known which notes are played in it.
pub type Symbol = note(length: Length) | tuplet(ratio: Ratio, unit: Plain)

pub fn Symbol.length(self) -> Length {
  claim result == room_for(self)

  match self {
    :note(length) => length
    :tuplet(ratio, unit) => ratio.in_time_of * unit
  }
}

pub spec fn symbol_of(item: Item) -> Symbol {
  match item {
    :note(note) => :note(note.length)
    :tuplet(tuplet) => :tuplet(tuplet.ratio, tuplet.unit)
  }
}

pub spec fn room_for(symbol: Symbol) -> Int {
  match symbol {
    :note(length) => length
    :tuplet(ratio, unit) => ratio.in_time_of * unit
  }
}

// Whether items that fill a bar or a tuplet, or the start of one, keep every limit all the way
// down. They lie inside `depth` brackets.
pub spec fn Limits.allows(self, items: [Item], meter: Meter, depth: Int) -> Bool {
  every at, item in items { @allows_item(item, meter, depth, total_length(items[..at])) }
}

pub spec fn Limits.allows_item(self, item: Item, meter: Meter, depth: Int, start: Int) -> Bool {
  if not @allows_at(symbol_of(item), meter, depth, start + length_of(item)) { return false }
  :tuplet(tuplet) = item else return true
  inside = Meter { count: tuplet.ratio.count, unit: tuplet.unit }
  every at, inner in tuplet.items {
    @allows_item(inner, inside, depth + 1, total_length(tuplet.items[..at]))
  }
}

// Whether a symbol may end at tick `end`.
pub spec fn Limits.allows_at(self, symbol: Symbol, meter: Meter, depth: Int, end: Int) -> Bool {
  start = end - room_for(symbol)
  @allows_symbol(symbol, depth) and start >= 0 and leaves_beat_in_view(meter, start, end)
}

// A note is plain or has one dot, which is a third of it. No plain note, dot or pulse is too short,
// and no tuplet is too deep or unlisted.
pub spec fn Limits.allows_symbol(self, symbol: Symbol, depth: Int) -> Bool {
  match symbol {
    :note(length) => @allows_plain(length) or (length % 3 == 0 and @allows_plain(length / 3))
    :tuplet(ratio, unit) => depth < @max_depth and @ratios.has(ratio) and unit >= @shortest
  }
}

spec fn Limits.allows_plain(self, length: Int) -> Bool {
  length >= @shortest and length.is_power_of_two()
}

// Whether the items keep the limits, if the first of them starts at tick `start`.
pub spec fn Limits.allows_from(self, items: [Item], meter: Meter, depth: Int, start: Int) -> Bool {
  every at, item in items {
    @allows_item(item, meter, depth, start + total_length(items[..at]))
  }
}

pub proof fn one_before(
  limits: Limits,
  item: Item,
  later: [Item],
  meter: Meter,
  depth: Int,
  start: Int,
) {
  require limits.allows_item(item, meter, depth, start)
  require limits.allows_from(later, meter, depth, start + length_of(item))
  claim limits.allows_from([item] + later, meter, depth, start)
}

// No bar of this meter has room for more notes than this.
pub fn Limits.most_notes(self, meter: Meter) -> Int {
  var most = meter.length() / @shortest
  for _ in 0..@max_depth {
    outside = most
    for ratio in @ratios {
      most = max(most, (outside * ratio.count).ceil_div(ratio.in_time_of))
    }
  }

  most
}

// Lists what may end at tick `end` of a bar or tuplet that lies inside `depth` brackets. The
// simplest come first: notes before tuplets, and long notes before short ones.
pub fn Limits.symbols_ending_at(self, meter: Meter, depth: Int, end: Int) -> List<Symbol> {
  claim every symbol in result { @allows_at(symbol, meter, depth, end) }

  // Nothing that's allowed is left out.
  claim every symbol: Symbol {
    if @allows_at(symbol, meter, depth, end) { result.has(symbol) }
  }

  var symbols = @symbols_up_to(depth, end)
  symbols.retain(symbol => may_end_at(symbol, meter, end))
  symbols
}

fn may_end_at(symbol: Symbol, meter: Meter, end: Int) -> Bool {
  claim result
    == (room_for(symbol) <= end and leaves_beat_in_view(meter, end - room_for(symbol), end))

  symbol.length() <= end and shows_the_beat(meter, end - symbol.length(), end)
}

// Lists the allowed symbols that take no more than `room`, and a few longer ones.
fn Limits.symbols_up_to(self, depth: Int, room: Int) -> List<Symbol> {
  claim every symbol in result { @allows_symbol(symbol, depth) }
  claim every symbol: Symbol {
    if @allows_symbol(symbol, depth) and room_for(symbol) <= room { result.has(symbol) }
  }

  values = @plain_lengths_up_to(room)
  var symbols = List<Symbol>()
  symbols.reserve(values.size * (2 + @ratios.size))
  for at, plain in values {
    invariant every symbol in symbols { @allows_symbol(symbol, depth) }
    invariant every value in values[..at] { symbols.has(:note(value)) }
    invariant every length: Length {
      if length % 3 == 0
          and @allows_plain(length / 3)
          and values[..at].any(value => value == length / 3 * 2) {
        symbols.has(:note(length))
      }
    }

    if plain > @shortest { symbols.push(:note(plain + plain / 2)) }
    symbols.push(:note(plain))
  }

  prove every length: Length {
    if @allows_symbol(:note(length), depth) and length <= room { symbols.has(:note(length)) }
  } by {
    if not @allows_plain(length) {
      prove @allows_plain(length / 3 * 2) and values.has(length / 3 * 2)
    }
  }

  if depth >= @max_depth { return symbols }

  spec notes = symbols
  for at, ratio in @ratios {
    invariant every note in notes { symbols.has(note) }
    invariant every listed in @ratios[..at] {
      every unit in values { symbols.has(:tuplet(listed, unit)) }
    }

    for unit in values { symbols.push(:tuplet(ratio, unit)) }
  }

  symbols
}

// The longest comes first.
fn Limits.plain_lengths_up_to(self, room: Int) -> List<Plain> {
  claim every plain in result { plain >= @shortest }
  claim every plain: Plain {
    if @shortest <= plain <= room { result.has(plain) }
  }

  var values = List<Plain>(), value = @shortest
  while value <= room {
    invariant value >= @shortest and value.is_power_of_two()

    values.insert(0, value)
    value *= 2
  }

  values
}
