// Why written time never goes back, and doesn't depend on how a place is written as a fraction.
part of pace

// One pace

proof fn pace_goes_on(pace: Pace, earlier: Int, later: Int, bottom: Int) {
  require bottom > 0, pace.tick * bottom <= earlier <= later
  claim pace.time <= pace.time_at(earlier, bottom) <= pace.time_at(later, bottom)
}

proof fn pace_ends_on_time(pace: Pace) {
  claim pace.time_at(pace.tick + pace.ticks, 1) == pace.time + pace.micros
}

proof fn same_place_in_pace(pace: Pace, top: Int, bottom: Int, factor: Int) {
  require bottom > 0, factor > 0, pace.tick * bottom <= top
  claim pace.time_at(top * factor, bottom * factor) == pace.time_at(top, bottom)

  same_quotient(
    2 * (top - pace.tick * bottom) * pace.micros + bottom * pace.ticks,
    2 * bottom * pace.ticks,
    factor,
  )
}

proof fn same_quotient(top: Int, bottom: Int, factor: Int) {
  require top >= 0, bottom > 0, factor > 0
  claim top * factor / (bottom * factor) == top / bottom
}

// A list of them

pub proof fn same_place(paces: [Pace], top: Int, bottom: Int, factor: Int) {
  require bottom > 0, factor > 0
  claim time_at(paces, top * factor, bottom * factor) == time_at(paces, top, bottom)

  if paces.last() is some(last) {
    if last.tick * bottom <= top {
      same_place_in_pace(last, top, bottom, factor)
    } else {
      same_place(paces[..paces.size - 1], top, bottom, factor)
    }
  }
}

pub proof fn never_goes_back(paces: [Pace], earlier: Int, later: Int, bottom: Int) {
  require are_joined(paces), bottom > 0, 0 <= earlier <= later
  claim time_at(paces, earlier, bottom) <= time_at(paces, later, bottom)

  last = paces[paces.size - 1]
  change = last.tick * bottom
  if change <= earlier { pace_goes_on(last, earlier, later, bottom) }
  if paces.size > 1 {
    before = paces[..paces.size - 1]
    previous = paces[paces.size - 2]
    same_place_in_pace(previous, last.tick, 1, bottom)
    never_goes_back(before, min(earlier, change), min(later, change), bottom)
  }
}

pub proof fn ticks_rise(paces: [Pace], earlier: Int, later: Int) {
  require are_joined(paces), 0 <= earlier <= later < paces.size
  decreases later
  claim paces[earlier].tick <= paces[later].tick

  if earlier < later { ticks_rise(paces, earlier, later - 1) }
}

// A place is timed by the pace that it lies in.
pub proof fn timed_by(paces: [Pace], at: Int, top: Int, bottom: Int) {
  require are_joined(paces), bottom > 0, 0 <= at < paces.size, paces[at].tick * bottom <= top
  require at == paces.size - 1 or top < paces[at + 1].tick * bottom
  claim time_at(paces, top, bottom) == paces[at].time_at(top, bottom)

  if at < paces.size - 1 {
    ticks_rise(paces, at + 1, paces.size - 1)
    timed_by(paces[..paces.size - 1], at, top, bottom)
  }
}

pub proof fn starts_on_time(paces: [Pace], at: Int) {
  require are_joined(paces), 0 <= at < paces.size
  claim time_at(paces, paces[at].tick, 1) == paces[at].time

  timed_by(paces, at, paces[at].tick, 1)
}

// The paces that a timing gives

pub proof fn passages_are_joined(start: Int, passages: [Passage], sections: Sections) {
  require passages.size > 0

  spec paces = of_passages(start, passages, sections)
  claim are_joined(paces) and paces[0].time == start
  claim paces[paces.size - 1].tick < bar_line(sections, passages.sum(passage => passage.bars))

  earlier = passages[..passages.size - 1]
  piece.bar_lines_rise(
    sections,
    earlier.sum(passage => passage.bars),
    passages.sum(passage => passage.bars),
  )
  if earlier.size > 0 { passages_are_joined(start, earlier, sections) }
}

proof fn taps_are_joined(tapped: Tapped, times: Taps, sections: Sections) {
  spec paces = of_taps(tapped, times, sections)
  claim are_joined(paces) and paces[0].time == times[0]

  prove every at in 1..paces.size {
    paces[at - 1].tick < paces[at].tick
      and paces[at - 1].time_at(paces[at].tick, 1) == paces[at].time
  } by {
    pace_ends_on_time(paces[at - 1])
  }
}

pub proof fn tap_is_on_time(tapped: Tapped, times: Taps, sections: Sections, tap: Int) {
  require 0 <= tap < times.size

  spec paces = of_taps(tapped, times, sections)
  claim time_at(paces, taps.tick_of(sections, tapped, tap), 1) == times[tap]

  taps_are_joined(tapped, times, sections)
  if tap < paces.size {
    starts_on_time(paces, tap)
  } else {
    // The last tap starts no pace, and is timed by the gap that it ends.
    timed_by(paces, tap - 1, taps.tick_of(sections, tapped, tap), 1)
    pace_ends_on_time(paces[tap - 1])
  }
}
