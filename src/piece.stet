// What's to be written down: a performance, with its tempo and its meters.
import ./grid { Micros, Tempo }
import ./rhythm { Meter }

// Some bars in a row that have the same meter.
pub data Section { meter: Meter, bars: Int }

// The last section's meter goes on for as long as the piece does.
pub type Sections = List<Section> where it.size > 0

// `times` has the moment when each note began.
pub data Piece { times: List<Micros>, tempo: Tempo, sections: Sections } where times.is_sorted()

// Returns the meter of a bar, counting from 0.
pub fn meter_of(sections: [Section], bar: Int) -> Meter {
  require sections.size > 0

  var left = bar
  for section in sections {
    if left < section.bars { return section.meter }
    left -= section.bars
  }

  sections[sections.size - 1].meter
}

test "the last meter goes on" {
  sections = [(4, 2), (3, 1), (5, 1)].map(((count, bars)) => Section {
    meter: Meter { count, unit: 256 },
    bars,
  })

  expect [0, 1, 2, 3, 4, 99].map(bar => meter_of(sections, bar).count) == [4, 4, 3, 5, 5, 5]
}
