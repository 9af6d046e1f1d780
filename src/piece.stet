// What's to be written down: a performance, with its timing and its meters.
import ./reading { ticks_in }
import ./rhythm { Bar, Meter }
import ./timing { Micros, Timing }

// Some bars in a row that have the same meter.
pub data Section { meter: Meter, bars: Int } where bars >= 1

// The last section's meter goes on for as long as the piece does.
pub type Sections = List<Section> where it.size > 0

// `times` has the moment when each note began, and `end` the moment when the last one was let go.
pub data Piece { times: List<Micros>, timing: Timing, sections: Sections, end: Micros? = none }
  where times.is_sorted()

spec fn bars_in(sections: [Section]) -> Int { sections.sum(section => section.bars) }

// Whether a bar, counting from 0, belongs to the section at `index`.
pub spec fn is_in_section(sections: [Section], bar: Int, index: Int) -> Bool {
  0 <= index < sections.size
    and bars_in(sections[..index]) <= bar
    and (bar < bars_in(sections[..index]) + sections[index].bars or index == sections.size - 1)
}

// Whether `meter` is the one that was given for a bar.
pub spec fn has_meter(sections: [Section], bar: Int, meter: Meter) -> Bool {
  any index, section in sections {
    is_in_section(sections, bar, index) and section.meter == meter
  }
}

// Whether each of a piece's first bars has the meter that was given for it.
pub spec fn have_their_meters(bars: [Bar], sections: Sections) -> Bool {
  every index, bar in bars { has_meter(sections, index, bar.meter) }
}

// A bar is in only one section.
pub proof fn one_meter(sections: [Section], bar: Int, a: Meter, b: Meter) {
  require has_meter(sections, bar, a), has_meter(sections, bar, b)
  claim a == b
}

// Returns the meter of a bar, counting from 0.
pub fn meter_of(sections: [Section], bar: Size) -> Meter {
  require sections.size > 0
  claim has_meter(sections, bar, result)
  claim result == meter_at(sections, bar) by {
    one_meter(sections, bar, result, meter_at(sections, bar))
  }

  var left: Int = bar
  for section in sections {
    if left < section.bars { return section.meter }
    left -= section.bars
  }

  sections[sections.size - 1].meter
}

pub spec fn meter_at(sections: [Section], bar: Int) -> Meter {
  require sections.size > 0
  claim if bar >= 0 { has_meter(sections, bar, result) }

  earlier = sections[..sections.size - 1]
  if earlier.size > 0 and bar < bars_in(earlier) { return meter_at(earlier, bar) }
  sections[sections.size - 1].meter
}

// How many ticks there are before a bar.
pub spec fn bar_line(sections: [Section], bar: Int) -> Int {
  require sections.size > 0
  claim result >= 0

  if bar <= 0 { return 0 }
  meter = meter_at(sections, bar - 1)
  bar_line(sections, bar - 1) + meter.count * meter.unit
}

pub proof fn bar_lines_rise(sections: [Section], earlier: Int, later: Int) {
  require sections.size > 0, 0 <= earlier < later
  decreases later
  claim bar_line(sections, earlier) < bar_line(sections, later)

  if earlier < later - 1 { bar_lines_rise(sections, earlier, later - 1) }
}

pub proof fn bars_end_at_their_line(bars: [Bar], sections: Sections) {
  require have_their_meters(bars, sections)
  claim ticks_in(bars) == bar_line(sections, bars.size)

  if bars.last() is some(last) {
    bars_end_at_their_line(bars[..bars.size - 1], sections)
    one_meter(sections, bars.size - 1, last.meter, meter_at(sections, bars.size - 1))
  }
}

// The first `count` bars of a section are all as long as each other.
proof fn bars_of_section(sections: [Section], index: Int, count: Int) {
  require 0 <= index < sections.size, count >= 0
  require count <= sections[index].bars or index == sections.size - 1
  decreases count

  spec first = bars_in(sections[..index])
  spec meter = sections[index].meter
  claim bar_line(sections, first + count)
    == bar_line(sections, first) + count * (meter.count * meter.unit)

  if count > 0 { bars_of_section(sections, index, count - 1) }
}

// A count of bars may be as large as an Int, so this takes a section at a time.
pub fn ticks_before(sections: [Section], bar: i128) -> i128 {
  require sections.size > 0, bar >= 0
  claim result == bar_line(sections, bar)

  var ticks: i128 = 0, left = bar
  for index, section in sections[..sections.size - 1] {
    invariant left == max(bar - bars_in(sections[..index]), 0)
      and ticks == bar_line(sections, bar - left)

    bars = min(left, section.bars)
    proof bars_of_section(sections, index, bars)
    ticks += bars * section.meter.length()
    left -= bars
  }

  proof bars_of_section(sections, sections.size - 1, left)
  ticks + left * sections[sections.size - 1].meter.length()
}

test "the last meter goes on" {
  sections = [(4, 2), (3, 1), (5, 1)].map(((count, bars)) => Section {
    meter: Meter { count, unit: 256 },
    bars,
  })

  expect [0, 1, 2, 3, 4, 5].map(bar => ticks_before(sections, bar) / 256) == [0, 4, 8, 11, 16, 21]
  expect [0, 1, 2, 3, 4, 99].map(bar => meter_of(sections, bar).count) == [4, 4, 3, 5, 5, 5]
}
