// How a reading is built up, and where its notes can start.
part of reading

pub proof fn one_more_bar(bars: [Bar], at: Int, timeline: Timeline) {
  require 0 <= at < bars.size

  spec meter = bars[at].meter
  claim ticks_in(bars[..at + 1]) == ticks_in(bars[..at]) + meter.count * meter.unit
  claim of_bars(bars[..at + 1], timeline) == of_bars(bars[..at], timeline)
    .then(of_items(bars[at].items, meter.unit, timeline.starting_at(ticks_in(bars[..at])), 0))
}

pub proof fn one_more_item(items: [Item], at: Int, unit: Plain, timeline: Timeline, depth: Int) {
  require 0 <= at < items.size, depth >= 0
  claim of_items(items[..at + 1], unit, timeline, depth)
    == of_items(items[..at], unit, timeline, depth)
      .then(of_item(items[at], total_length(items[..at]), unit, timeline, depth))
}

pub proof fn costs_add_up(first: Reading, second: Reading, weights: Weights) {
  claim notation_cost(first.then(second), weights)
    == notation_cost(first, weights) + notation_cost(second, weights)
}

// Each played note starts once, within the items that hold it.
pub proof fn starts_lie_within(items: [Item], unit: Plain, timeline: Timeline, depth: Int) {
  require depth >= 0

  spec starts = of_items(items, unit, timeline, depth).starts
  claim starts.size == onsets(items)
  claim every start in starts {
    timeline.time(0) <= start <= timeline.time(total_length(items))
  }

  if items.last() is some(last) {
    earlier = items[..items.size - 1]
    starts_lie_within(earlier, unit, timeline, depth)
    starts_lie_within_item(last, total_length(earlier), unit, timeline, depth)
    time_goes_on(timeline, 0, total_length(earlier))
    time_goes_on(timeline, total_length(earlier), total_length(items))
  }
}

pub proof fn starts_lie_within_item(
  item: Item,
  tick: Int,
  unit: Plain,
  timeline: Timeline,
  depth: Int,
) {
  require tick >= 0, depth >= 0

  spec starts = of_item(item, tick, unit, timeline, depth).starts
  claim starts.size == onsets_in(item)
  claim every start in starts {
    timeline.time(tick) <= start <= timeline.time(tick + length_of(item))
  }

  time_goes_on(timeline, tick, tick + length_of(item))
  if item is :tuplet(tuplet) {
    starts_lie_within(tuplet.items, tuplet.unit, timeline.inside(tick, tuplet.ratio), depth + 1)
    tuplet_keeps_time(timeline, tick, tuplet.ratio, tuplet.unit)
  }
}

pub proof fn starts_lie_within_bars(bars: [Bar], timeline: Timeline) {
  spec starts = of_bars(bars, timeline).starts
  claim starts.size == bars.sum(bar => onsets(bar.items))
  claim every start in starts { timeline.time(0) <= start <= timeline.time(ticks_in(bars)) }

  if bars.size > 0 {
    starts_lie_within_bars(bars[..bars.size - 1], timeline)
    last_bar_apart(bars, timeline)
    time_goes_on(timeline, 0, ticks_in(bars[..bars.size - 1]))
  }
}

// The bars after the first `count` add no note before their start, and take away no cost.
pub proof fn later_bars_only_add(bars: [Bar], count: Int, timeline: Timeline, weights: Weights) {
  require 0 <= count <= bars.size

  spec early = of_bars(bars[..count], timeline)
  spec whole = of_bars(bars, timeline)
  claim early.starts.is_prefix_of(whole.starts) and ticks_in(bars[..count]) <= ticks_in(bars)
  claim notation_cost(early, weights) <= notation_cost(whole, weights)
  claim every note in early.starts.size..whole.starts.size {
    whole.starts[note] >= timeline.time(ticks_in(bars[..count]))
  }

  if count < bars.size {
    earlier = bars[..bars.size - 1]
    later_bars_only_add(earlier, count, timeline, weights)
    last_bar_apart(bars, timeline)
    costs_add_up(of_bars(earlier, timeline), of_last_bar(bars, timeline), weights)
    time_goes_on(timeline, ticks_in(bars[..count]), ticks_in(earlier))
  }
}

spec fn of_last_bar(bars: [Bar], timeline: Timeline) -> Reading {
  last = bars.last() else return Reading {}
  of_items(last.items, last.meter.unit, timeline.starting_at(ticks_in(bars[..bars.size - 1])), 0)
}

proof fn last_bar_apart(bars: [Bar], timeline: Timeline) {
  require bars.size > 0

  spec earlier = bars[..bars.size - 1]
  spec added = of_last_bar(bars, timeline)
  claim of_bars(bars, timeline) == of_bars(earlier, timeline).then(added)
  claim added.starts.size == onsets(bars[bars.size - 1].items)
    and ticks_in(earlier) <= ticks_in(bars)
  claim timeline.time(ticks_in(earlier)) <= timeline.time(ticks_in(bars))
  claim every start in added.starts {
    timeline.time(ticks_in(earlier)) <= start <= timeline.time(ticks_in(bars))
  }

  last = bars[bars.size - 1]
  one_more_bar(bars, bars.size - 1, timeline)
  starts_lie_within(last.items, last.meter.unit, timeline.starting_at(ticks_in(earlier)), 0)
  time_goes_on(timeline, ticks_in(earlier), ticks_in(bars))
}
