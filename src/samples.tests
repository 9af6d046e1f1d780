// The program's defaults, and short ways to build rhythms and timings in tests.
import ./costs { Weights }
import ./grid { Grid }
import ./input
import ./limits { Limits }
import ./piece { Section }
import ./rhythm { Bar, Item, Meter, Note, Ratio, Tuplet, ticks_per_whole }
import ./timing { Micros, Passage, Tempo, Timing }

// main.tests checks that these two are what the program uses when it's given no options.
pub const default_limits = Limits {
  max_depth: 2,
  shortest: 32,
  ratios: [
    Ratio { count: 3, in_time_of: 2 },
    Ratio { count: 5, in_time_of: 4 },
    Ratio { count: 7, in_time_of: 4 },
  ],
}

pub const default_weights = Weights {
  error: 1,
  tie: 15,
  dot: 5,
  beam: 10,
  tuplet: 12,
  nesting: 20,
  subdivision: 25,
}

pub fn steady(tempo: Tempo) -> Timing { :tempos(0, [Passage { tempo, bars: 1 }]) }

pub fn tempos(list: Str, start: Micros = 0) -> Timing { :tempos(start, input.passages(list)) }

pub fn grid_at(tempo: Tempo) -> Grid {
  Grid.new(steady(tempo), [Section { meter: meter(4, 4), bars: 1 }])
}

pub fn meter(count: Int, denominator: Int) -> Meter {
  Meter { count, unit: ticks_per_whole / denominator }
}

pub fn onset(numerator: Int, denominator: Int) -> Item {
  :note(Note { length: numerator * ticks_per_whole / denominator, is_onset: true })
}

pub fn held(numerator: Int, denominator: Int) -> Item {
  :note(Note { length: numerator * ticks_per_whole / denominator, is_onset: false })
}

pub fn tuplet(count: Int, in_time_of: Int, items: [Item]) -> Item {
  unit = items.sum(item => item.length()) / count
  :tuplet(Tuplet.new(Ratio { count, in_time_of }, unit, items))
}

// Two bars with a rest, a dot, a tie across a change of meter, and a nested tuplet.
pub fn two_bars() -> List<Bar> {
  quintuplet = tuplet(5, 4, [onset(1, 8), onset(3, 16)])
  [
    Bar.new(meter(3, 4), [held(1, 4), onset(3, 8), onset(1, 8)]),
    Bar.new(meter(2, 4), [held(1, 4), tuplet(3, 2, [held(1, 8), quintuplet])]),
  ]
}
