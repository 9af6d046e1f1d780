// A slow, plain model of what README.md allows and what it costs. It lists every way to write each
// bar, and tries every played note on every written one. It calls nothing of the program's.
import ./clock
import ./costs { Weights }
import ./limits { Limits }
import ./piece { Piece }
import ./rhythm { Meter }

// Positions are exact multiples of this part of a 1024th note, for up to three levels of tuplets of
// 2 to 7.
const parts_per_tick = 420 * 420 * 420

// A way to write a stretch of music: where its notes start, and what all its symbols cost.
type Shape { starts: List<Int>, cost: Int }

fn Shape.then(self, next: Shape) -> Shape {
  Shape { starts: @starts + next.starts, cost: @cost + next.cost }
}

// From a 1024th note to the longest plain note that a bar of 999/1 holds.
pub const plain_lengths = List.filled_by(20, power => 1 << power)

// The stretches of a meter that reach tick `from`, as (start, length, parts). A note or a bracket
// has to start and end on the parts of one of them.
fn stretches(meter: Meter, from: Int) -> List<(Int, Int, Int)> {
  var found = List<(Int, Int, Int)>()
  if meter.count > 3 and meter.count % 3 == 0 {
    found.push((0, meter.count * meter.unit, meter.count / 3))
    beat = from - from % (3 * meter.unit)
    for (start, length, parts) in stretches(Meter { count: 3, unit: meter.unit }, from - beat) {
      found.push((beat + start, length, parts))
    }

    return found
  }

  found.push((0, meter.count * meter.unit, meter.count))
  for pulse in max(from / meter.unit - 1, 0)..min(from / meter.unit + 1, meter.count - 1) {
    if meter.count % 2 == 1 or pulse % 2 == 0 {
      found.push((pulse * meter.unit, 2 * meter.unit, 4))
    }
  }

  for length in plain_lengths {
    if length <= meter.unit { found.push((from - from % length, length, 4)) }
  }

  found
}

pub fn may_stand(meter: Meter, from: Int, to: Int) -> Bool {
  to <= meter.count * meter.unit and stretches(meter, from).any(((start, length, parts)) => {
    start <= from
      and to <= start + length
      and (from - start) * parts % length == 0
      and (to - start) * parts % length == 0
  })
}

pub fn beam_count(plain: Int) -> Int {
  [128, 64, 32, 16, 8, 4, 2, 1].count(short => plain <= short)
}

type Model { limits: Limits, weights: Weights }

// Lists every way to fill a meter that starts at `origin`, and whose ticks are `tick` parts long.
fn Model.shapes(self, meter: Meter, origin: Int, tick: Int, depth: Int) -> List<Shape> {
  length = meter.count * meter.unit
  var ending_at = List.filled(length + 1, List<Shape>())
  ending_at[0].push(Shape { starts: [], cost: 0 })
  for from in 0..length by @limits.shortest {
    place = if depth > 0 and from % meter.unit != 0 { @weights.subdivision.units * 1000 } else { 0 }
    for (size, item) in @single_items(meter, from, origin + from * tick, tick, depth) {
      shape = Shape { ..item, cost: item.cost + place }
      ending_at[from + size].append(ending_at[from].map(before => before.then(shape)))
    }
  }

  ending_at[length]
}

// Lists every note and every filled tuplet that may start at tick `from`, with its length.
fn Model.single_items(
  self,
  meter: Meter,
  from: Int,
  at: Int,
  tick: Int,
  depth: Int,
) -> List<(Int, Shape)> {
  var items = List<(Int, Shape)>()
  for plain in plain_lengths.filter(length => length >= @limits.shortest) {
    beams = beam_count(plain) * @weights.beam.units * 1000
    if may_stand(meter, from, from + plain) {
      items.push((plain, Shape { starts: [at], cost: beams }))
    }

    if plain / 2 >= @limits.shortest and may_stand(meter, from, from + plain * 3 / 2) {
      items.push((plain * 3 / 2, Shape { starts: [at], cost: beams + @weights.dot.units * 1000 }))
    }

    for ratio in @limits.ratios {
      size = ratio.in_time_of * plain
      if depth == @limits.max_depth or not may_stand(meter, from, from + size) { continue }

      bracket = (ratio.count * @weights.tuplet.units + depth * @weights.nesting.units) * 1000
      inside = Meter { count: ratio.count, unit: plain }
      for shape in @shapes(inside, at, tick * ratio.in_time_of / ratio.count, depth + 1) {
        items.push((size, Shape { ..shape, cost: shape.cost + bracket }))
      }
    }
  }

  items
}

const unreached = 1 << 60

// Returns the least cost of any allowed rhythm with up to `max_bars` bars.
pub fn least_cost(piece: Piece, limits: Limits, weights: Weights, max_bars: Int) -> Int {
  model = Model { limits, weights }
  meters = piece.sections.flat_map(section => List.filled(section.bars, section.meter))
  count = piece.times.size

  // For each number of notes, the least cost of the bars so far if they start just those notes.
  var costs = List.filled_by(count + 1, done => if done == 0 { 0 } else { unreached })
  fewest_bars = clock.bars_to_end(piece)
  var best = costs[count], origin = 0
  for bar in 0..max_bars {
    meter = meters[min(bar, meters.size - 1)]
    var next = List.filled(count + 1, unreached)
    for shape in model.shapes(meter, origin, parts_per_tick, 0) {
      var after = costs.map(cost => cost + shape.cost)
      for start in shape.starts {
        micros = clock.micros(piece, start, parts_per_tick)
        for done in reverse 0..=count {
          after[done] += weights.tie.units * 1000
          if done > 0 {
            error = (Int(micros) - piece.times[done - 1]).abs()
            after[done] = min(after[done], after[done - 1] + error * weights.error.units)
          }
        }
      }

      for done in 0..=count { next[done] = min(next[done], after[done]) }
    }

    costs = next
    if bar + 1 >= fewest_bars { best = min(best, costs[count]) }
    origin += meter.count * meter.unit * parts_per_tick
  }

  best
}
