// A second model of what README.md allows and what it costs, for limits at which there are too many
// rhythms to list. It tries every played note on every written one, in every tuplet, so it has none
// of the search's shortcuts. It calls nothing of the program's.
import ./clock
import ./costs { Weights }
import ./limits { Limits }
import ./model { beam_count, may_stand, plain_lengths }
import ./piece { Piece }
import ./rhythm { Meter }

// For each number of notes, the least cost of a way that has started just those.
type Costs = List<i128>

const unreached: i128 = 1 << 120

// Tick n of a bar or a tuplet is (start + n * tick) / parts 1024th notes into the piece.
type Place { start: i128, tick: i128, parts: i128, depth: Int }

type PlainSearch { piece: Piece, limits: Limits, weights: Weights }

fn millionths(weight: costs.Points) -> i128 { i128(weight.units) * 1000 }

fn PlainSearch.micros(self, place: Place, tick: Int) -> i128 {
  clock.micros(@piece, place.start + tick * place.tick, place.parts)
}

// Returns the costs after one more note that's written at `time`, as a tie or as a played note.
fn PlainSearch.after_note(self, before: Costs, time: i128) -> Costs {
  List.filled_by(before.size, done => {
    tied = before[done] + millionths(@weights.tie)
    if done == 0 { return tied }
    min(tied, before[done - 1] + (time - @piece.times[done - 1]).abs() * @weights.error.units)
  })
}

fn lower(edit best: Costs, way: Costs, extra: i128) {
  for done, cost in way { best[done] = min(best[done], cost + extra) }
}

// Returns the costs after a whole bar or tuplet.
fn PlainSearch.after_meter(self, before: Costs, meter: Meter, place: Place) -> Costs {
  length = meter.count * meter.unit
  spacing = @limits.shortest
  var at = List.filled(length / spacing + 1, List.filled(before.size, unreached))
  at[0] = before
  for from in 0..length by spacing {
    here = at[from / spacing]
    noted = @after_note(here, @micros(place, from))
    is_subdivision = place.depth > 0 and from % meter.unit != 0
    subdivision = if is_subdivision { millionths(@weights.subdivision) } else { 0 }
    for plain in plain_lengths.filter(size => spacing <= size <= length - from) {
      shape = subdivision + beam_count(plain) * millionths(@weights.beam)
      if may_stand(meter, from, from + plain) {
        lower(edit at[(from + plain) / spacing], noted, shape)
      }

      dotted_end = from + plain * 3 / 2
      if plain / 2 >= spacing and may_stand(meter, from, dotted_end) {
        lower(edit at[dotted_end / spacing], noted, shape + millionths(@weights.dot))
      }

      for ratio in @limits.ratios {
        to = from + ratio.in_time_of * plain
        if place.depth == @limits.max_depth or not may_stand(meter, from, to) { continue }

        inside = Place {
          start: (place.start + from * place.tick) * ratio.count,
          tick: place.tick * ratio.in_time_of,
          parts: place.parts * ratio.count,
          depth: place.depth + 1,
        }

        filled = @after_meter(here, Meter { count: ratio.count, unit: plain }, inside)
        bracket =
          ratio.count * millionths(@weights.tuplet) + place.depth * millionths(@weights.nesting)
        lower(edit at[to / spacing], filled, subdivision + bracket)
      }
    }
  }

  at[length / spacing]
}

// Returns the least cost of any allowed rhythm with up to `max_bars` bars, and the fewest bars that
// a rhythm of that cost has.
pub fn cheapest(piece: Piece, limits: Limits, weights: Weights, max_bars: Int) -> (i128, Int) {
  search = PlainSearch { piece, limits, weights }
  meters =
    piece.sections.flat_map(section => List.filled(min(section.bars, max_bars), section.meter))
  count = piece.times.size
  fewest_bars = clock.bars_to_end(piece)

  var costs: Costs = List.filled_by(count + 1, done => if done == 0 { 0 } else { unreached })
  var best = (costs[count], 0), start: i128 = 0
  for bar in 0..max_bars {
    meter = meters[min(bar, meters.size - 1)]
    costs = search.after_meter(costs, meter, Place { start, tick: 1, parts: 1, depth: 0 })
    if bar + 1 >= fewest_bars and costs[count] < best.0 { best = (costs[count], bar + 1) }
    start += meter.count * meter.unit
  }

  best
}
