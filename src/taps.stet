// Which beat or bar line each tap marks.
import ./piece { Sections, bar_line, meter_at, meter_of }
import ./rhythm { Length, Meter, is_compound }
import ./timing { Tapped }

// A beat is a pulse, or three of them in meters of 6, 9, 12 and so on.
pub spec fn pulses_per_tap(meter: Meter, tapped: Tapped) -> Int {
  claim result >= 1

  match tapped {
    :beats => if meter.count >= 6 and meter.count % 3 == 0 { 3 } else { 1 }
    :downbeats => meter.count
  }
}

// A bar, and one of its pulses. Both count from 0.
pub spec data Mark { bar: Int, pulse: Int }

// The first tap, which is tap 0, starts the first bar.
pub spec fn mark_of(sections: Sections, tapped: Tapped, tap: Int) -> Mark {
  claim result.bar >= 0 and 0 <= result.pulse < meter_at(sections, result.bar).count

  if tap <= 0 { return Mark { bar: 0, pulse: 0 } }
  before = mark_of(sections, tapped, tap - 1)
  meter = meter_at(sections, before.bar)
  pulse = before.pulse + pulses_per_tap(meter, tapped)
  if pulse < meter.count {
    Mark { bar: before.bar, pulse }
  } else {
    Mark { bar: before.bar + 1, pulse: 0 }
  }
}

// How many ticks there are before a tap.
pub spec fn tick_of(sections: Sections, tapped: Tapped, tap: Int) -> Int {
  mark = mark_of(sections, tapped, tap)
  bar_line(sections, mark.bar) + mark.pulse * meter_at(sections, mark.bar).unit
}

// How many ticks there are from a tap to the next.
pub spec fn gap_after(sections: Sections, tapped: Tapped, tap: Int) -> Int {
  require tap >= 0
  claim result > 0

  tick_of(sections, tapped, tap + 1) - tick_of(sections, tapped, tap)
}

// Returns how many ticks there are before each of the first `count` taps.
pub fn ticks(sections: Sections, tapped: Tapped, count: Size) -> List<Int> {
  claim result.size == count
  claim every tap, tick in result { tick == tick_of(sections, tapped, tap) }

  var found = List<Int>(), bar: Size = 0, meter = meter_of(sections, 0), start = 0, pulse = 0
  for tap in 0..count {
    invariant found.size == tap
    invariant Mark { bar, pulse } == mark_of(sections, tapped, tap)
    invariant meter == meter_at(sections, bar) and start == bar_line(sections, bar)

    found.push(start + pulse * meter.unit)
    pulse += pulses_between(meter, tapped)
    if pulse >= meter.count {
      start += meter.length()
      bar += 1
      meter = meter_of(sections, bar)
      pulse = 0
    }
  }

  found
}

fn pulses_between(meter: Meter, tapped: Tapped) -> Length {
  claim result == pulses_per_tap(meter, tapped)

  match tapped {
    :beats => if is_compound(meter) { 3 } else { 1 }
    :downbeats => meter.count
  }
}
