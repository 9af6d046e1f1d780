// No drift builds up: every beat or bar line that was tapped is written at exactly its tap's time.
//
// The claims count the taps bar by bar, as a player would, and not as taps.stet does. They're about
// the timelines that reading.stet gives a rhythm's bars and tuplets, which the bill is proved to
// use.
import ./pace
import ./piece { Sections, has_meter, have_their_meters, meter_at }
import ./reading { ticks_in }
import ./rhythm { Bar, Meter }
import ./taps { Mark, mark_of, pulses_per_tap }
import ./timeline { Timeline }
import ./timing { Tapped, Taps }

// 7/8 has seven beats, 3/8 has three, and 6/8 has two.
pub spec fn taps_in(meter: Meter, tapped: Tapped) -> Int {
  claim result >= 1

  if tapped is :downbeats { return 1 }
  if meter.count != 3 and meter.count % 3 == 0 { meter.count / 3 } else { meter.count }
}

// A tapped beat of the bar that has `meter` and follows `earlier`. Beat 0 is its bar line.
pub spec data Beat { earlier: List<Bar>, meter: Meter, index: Int }

pub spec fn Beat.tap(self, tapped: Tapped) -> Int {
  @earlier.sum(bar => taps_in(bar.meter, tapped)) + @index
}

pub spec fn Beat.tick_in_bar(self, tapped: Tapped) -> Int {
  @index * (@meter.count / taps_in(@meter, tapped)) * @meter.unit
}

pub spec fn Beat.was_tapped(self, tapped: Tapped, times: Taps, sections: Sections) -> Bool {
  have_their_meters(@earlier, sections)
    and has_meter(sections, @earlier.size, @meter)
    and 0 <= @index < taps_in(@meter, tapped)
    and 0 <= @tap(tapped) < times.size
}

pub proof fn beat_is_at_its_tap(beat: Beat, tapped: Tapped, times: Taps, sections: Sections) {
  require beat.was_tapped(tapped, times, sections)

  spec bar = timeline.of(:taps(tapped, times), sections).starting_at(ticks_in(beat.earlier))
  claim bar.time(beat.tick_in_bar(tapped)) == times[beat.tap(tapped)]

  even_in_a_tuplet(beat, tapped, times, sections, bar, beat.tick_in_bar(tapped))
}

// The same goes for a tick of any tuplet, however deep, whose exact place is the beat's.
pub proof fn even_in_a_tuplet(
  beat: Beat,
  tapped: Tapped,
  times: Taps,
  sections: Sections,
  tuplet: Timeline,
  tick: Int,
) {
  spec place = ticks_in(beat.earlier) + beat.tick_in_bar(tapped)

  require beat.was_tapped(tapped, times, sections)
  require tuplet.paces == timeline.of(:taps(tapped, times), sections).paces
  require tuplet.origin + tick * tuplet.step == place * tuplet.divisor

  claim tuplet.time(tick) == times[beat.tap(tapped)]

  bar_line_is_marked(beat.earlier, tapped, sections)
  piece.bars_end_at_their_line(beat.earlier, sections)
  piece.one_meter(sections, beat.earlier.size, beat.meter, meter_at(sections, beat.earlier.size))
  beats_are_marked(tapped, sections, beat.earlier.size, beat.tap(tapped) - beat.index, beat.index)
  taps_fill_the_bar(beat.meter, tapped)
  prove taps.tick_of(sections, tapped, beat.tap(tapped)) == place
  pace.tap_is_on_time(tapped, times, sections, beat.tap(tapped))
  pace.same_place(tuplet.paces, place, 1, tuplet.divisor)
}

proof fn taps_fill_the_bar(meter: Meter, tapped: Tapped) {
  claim taps_in(meter, tapped) * pulses_per_tap(meter, tapped) == meter.count
  claim meter.count / taps_in(meter, tapped) == pulses_per_tap(meter, tapped)
}

proof fn bar_line_is_marked(bars: [Bar], tapped: Tapped, sections: Sections) {
  require have_their_meters(bars, sections)

  spec tap = bars.sum(bar => taps_in(bar.meter, tapped))
  claim tap >= 0 and mark_of(sections, tapped, tap) == Mark { bar: bars.size, pulse: 0 }

  if bars.last() is some(last) {
    earlier = bars[..bars.size - 1]
    count = taps_in(last.meter, tapped)
    bar_line_is_marked(earlier, tapped, sections)
    piece.one_meter(sections, earlier.size, last.meter, meter_at(sections, earlier.size))
    beats_are_marked(tapped, sections, earlier.size, tap - count, count - 1)
  }
}

// The taps that follow a bar's first one mark its other beats.
proof fn beats_are_marked(tapped: Tapped, sections: Sections, bar: Int, first: Int, index: Int) {
  spec meter = meter_at(sections, bar)

  require first >= 0, mark_of(sections, tapped, first) == Mark { bar, pulse: 0 }
  require 0 <= index < taps_in(meter, tapped)
  decreases index

  claim mark_of(sections, tapped, first + index)
    == Mark { bar, pulse: index * pulses_per_tap(meter, tapped) }

  if index > 0 { beats_are_marked(tapped, sections, bar, first, index - 1) }
}
