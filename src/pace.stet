// The spec of when each place in the piece sounds, as README.md defines it, in numbers of any size.
// Claims use this, and the code uses a TempoMap (see timing.stet).
//
// A place is `top / bottom` ticks after the start of the first bar.
part proofs/pace

import ./piece { Sections, bar_line }
import ./taps
import ./timing { Passage, Tapped, Taps, Tempo, Timing }

// The place `tick` sounds at `time`, and from there on every `ticks` ticks last `micros`.
pub spec data Pace { tick: Int, time: Int, micros: Int, ticks: Int } where micros > 0 and ticks > 0

// It's rounded to the nearest microsecond, and a half goes later.
pub spec fn Pace.time_at(self, top: Int, bottom: Int) -> Int {
  opaque

  require bottom > 0

  @time + (2 * (top - @tick * bottom) * @micros + bottom * @ticks) / (2 * bottom * @ticks)
}

// A place is timed by the last pace that starts at or before it.
pub spec fn time_at(paces: [Pace], top: Int, bottom: Int) -> Int {
  require bottom > 0

  last = paces.last() else return 0
  if last.tick * bottom <= top { return last.time_at(top, bottom) }
  time_at(paces[..paces.size - 1], top, bottom)
}

// Whether the first pace starts the piece, and each other one takes over from the one before it.
pub spec fn are_joined(paces: [Pace]) -> Bool {
  opaque

  paces.size > 0 and paces[0].tick == 0 and every at in 1..paces.size {
    paces[at - 1].tick < paces[at].tick
      and paces[at - 1].time_at(paces[at].tick, 1) == paces[at].time
  }
}

pub spec fn paces_of(timing: Timing, sections: Sections) -> List<Pace> {
  claim are_joined(result) and result[0].time == timing.start() by {
    match timing {
      :tempos(start, passages) => passages_are_joined(start, passages, sections)
      :taps(tapped, times) => taps_are_joined(tapped, times, sections)
    }
  }

  match timing {
    :tempos(start, passages) => of_passages(start, passages, sections)
    :taps(tapped, times) => of_taps(tapped, times, sections)
  }
}

// The last tap starts no pace, so the last gap's goes on.
pub spec fn of_taps(tapped: Tapped, times: Taps, sections: Sections) -> List<Pace> {
  range_list(0, times.size - 1).map(tap => of_gap(tapped, times, sections, tap))
}

// Written time passes evenly from a tap to the next.
pub spec fn of_gap(tapped: Tapped, times: Taps, sections: Sections, tap: Int) -> Pace {
  require 0 <= tap < times.size - 1

  Pace {
    tick: taps.tick_of(sections, tapped, tap),
    time: times[tap],
    micros: times[tap + 1] - times[tap],
    ticks: taps.gap_after(sections, tapped, tap),
  }
}

// A new tempo counts from the rounded time of its bar line. Equal neighbors are no change.
pub spec fn of_passages(start: Int, passages: [Passage], sections: Sections) -> List<Pace> {
  require passages.size > 0
  claim result.size > 0

  earlier = passages[..passages.size - 1]
  tempo = passages[passages.size - 1].tempo
  previous = earlier.last() else return [at_tempo(0, start, tempo)]
  paces = of_passages(start, earlier, sections)
  if tempo == previous.tempo { return paces }

  tick = bar_line(sections, earlier.sum(passage => passage.bars))
  paces + [at_tempo(tick, paces[paces.size - 1].time_at(tick, 1), tempo)]
}

// A quarter has 256 ticks, and lasts a minute divided by the tempo, whose units are thousandths.
spec fn at_tempo(tick: Int, time: Int, tempo: Tempo) -> Pace {
  Pace { tick, time, micros: 60_000_000_000 / 256, ticks: tempo.units }
}
