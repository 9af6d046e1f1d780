// Written rhythm: notes, tuplets and bars.
//
// Lengths are whole numbers of ticks, as they're written. A tuplet changes how long its ticks last
// and not how many there are, so bars add up in integers however deeply their tuplets nest.

pub const ticks_per_whole = 1024

pub type Length = Int where it >= 1

// A length that needs no dot, from a 1024th note to a whole note and beyond.
pub type Plain = Int where it >= 1 and it.is_power_of_two()

// A plain length is a multiple of each shorter one.
pub proof fn plain_divides(shorter: Plain, longer: Plain) {
  require shorter <= longer
  claim longer % shorter == 0
  claim longer == shorter or longer >= 2 * shorter
}

// A run of equal pulses. It measures a bar, and also the inside of a tuplet.
pub data Meter { count: Length, unit: Plain }

pub fn Meter.length(self) -> Length { @count * @unit }

// Meters such as 6/8 and 12/8 are counted in beats of three pulses.
pub fn is_compound(meter: Meter) -> Bool { meter.count > 3 and meter.count % 3 == 0 }

// A tuplet's numbers: `count` notes in the time of `in_time_of`.
pub data Ratio { count: Length, in_time_of: Length }

// A written note. If it doesn't start a played note, it's tied to the sound before it, or it's a
// rest if nothing has sounded yet.
pub data Note { length: Length, is_onset: Bool }

pub type Item = note(Note) | tuplet(Tuplet)

pub type Tuplet {
  pub readonly ratio: Ratio,
  pub readonly unit: Plain,
  pub readonly items: List<Item>,
}
  // Every tuplet is exactly full.
  claim total_length(@items) == @ratio.count * @unit

pub type Bar { pub readonly meter: Meter, pub readonly items: List<Item> }
  // Every bar adds up to its meter.
  claim total_length(@items) == @meter.count * @meter.unit

pub fn Tuplet.new(ratio: Ratio, unit: Plain, take items: List<Item>) -> Tuplet {
  proved require total_length(items) == ratio.count * unit

  Tuplet { ratio, unit, items }
}

pub fn Bar.new(meter: Meter, take items: List<Item>) -> Bar {
  proved require total_length(items) == meter.count * meter.unit

  Bar { meter, items }
}

// Returns the room that the item takes in the bar or tuplet that holds it.
pub fn Item.length(self) -> Length {
  claim result == length_of(self)

  match self {
    :note(note) => note.length
    :tuplet(tuplet) => tuplet.ratio.in_time_of * tuplet.unit
  }
}

pub spec fn length_of(item: Item) -> Int {
  claim result >= 1

  match item {
    :note(note) => note.length
    :tuplet(tuplet) => tuplet.ratio.in_time_of * tuplet.unit
  }
}

pub spec fn total_length(items: [Item]) -> Int {
  claim result >= items.size

  items.sum(item => length_of(item))
}

// Formats a length as an exact fraction of a whole note, in lowest terms.
pub fn fraction(length: Length) -> Text {
  divisor = length.gcd(ticks_per_whole)
  "{length / divisor}/{ticks_per_whole / divisor}"
}

pub fn Meter.signature(self) -> Text { "{@count}/{ticks_per_whole / @unit}" }

// Counts the played notes that start in the items, at any depth.
pub spec fn onsets(items: [Item]) -> Int { items.sum(item => onsets_in(item)) }

pub spec fn onsets_in(item: Item) -> Int {
  match item {
    :note(note) => if note.is_onset { 1 } else { 0 }
    :tuplet(tuplet) => tuplet.items.sum(inner => onsets_in(inner))
  }
}
