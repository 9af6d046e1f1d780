// A slow, plain model of when a written place sounds, by the rules in README.md. It calls nothing
// of the program's (see timing.stet).
import ./piece { Piece }
import ./rhythm { Meter }
import ./timing { Passage, Tapped, Tempo }

// Returns the time in microseconds of the place that's `top / bottom` 1024th notes into the piece.
pub fn micros(piece: Piece, top: i128, bottom: i128) -> i128 {
  match piece.timing {
    :tempos(start, passages) => by_tempos(piece, start, passages, top, bottom)
    :taps(tapped, times) => by_taps(piece, tapped, times, top, bottom)
  }
}

// Returns how many bars the piece needs to reach its end. It lists the bar lines until two are past
// the end, and picks the last of the nearest.
pub fn bars_to_end(piece: Piece) -> Int {
  end = piece.end else return 0
  if piece.times.is_empty() { return 0 }

  var lines = List<i128>(), tick = 0
  while lines.count(time => time > end) < 2 {
    meter = meter_of(piece, lines.size)
    lines.push(micros(piece, tick, 1))
    tick += meter.count * meter.unit
  }

  distances = lines.map(time => (time - end).abs())
  distances.find_last_where(distance => distance == distances.min()) else panic("there are lines")
}

fn by_taps(piece: Piece, tapped: Tapped, times: [Int], top: i128, bottom: i128) -> i128 {
  var tap = 0, tick = 0, bar = 0
  loop {
    meter = meter_of(piece, bar)
    gap = meter.count * meter.unit / taps_in(meter, tapped)
    for _ in 0..taps_in(meter, tapped) {
      if top < (tick + gap) * bottom or tap == times.size - 2 {
        return times[tap]
          + nearest((top - tick * bottom) * (times[tap + 1] - times[tap]), gap * bottom)
      }

      tap += 1
      tick += gap
    }

    bar += 1
  }
}

pub fn taps_in(meter: Meter, tapped: Tapped) -> Int {
  if tapped is :downbeats { return 1 }
  if meter.count != 3 and meter.count % 3 == 0 { meter.count / 3 } else { meter.count }
}

fn by_tempos(piece: Piece, start: Int, passages: [Passage], top: i128, bottom: i128) -> i128 {
  // The latest change of tempo was at `changed_tick`, and at `changed_time`.
  var changed_tick = 0, changed_time = i128(start), end = 0, bar = 0
  loop {
    tempo = tempo_of(passages, bar)
    end += meter_of(piece, bar).count * meter_of(piece, bar).unit
    if top < end * bottom {
      return changed_time + duration(top - changed_tick * bottom, bottom, tempo)
    }

    bar += 1
    if tempo_of(passages, bar) != tempo {
      changed_time += duration(end - changed_tick, 1, tempo)
      changed_tick = end
    }
  }
}

fn meter_of(piece: Piece, bar: Int) -> Meter {
  piece.sections[index_of(piece.sections.map(section => section.bars), bar)].meter
}

fn tempo_of(passages: [Passage], bar: Int) -> Tempo {
  passages[index_of(passages.map(passage => passage.bars), bar)].tempo
}

// Returns which entry of a list applies to a bar, given how many bars each entry is for.
fn index_of(repeats: [Int], bar: Int) -> Int {
  var index = 0, left = bar
  while index < repeats.size - 1 and left >= repeats[index] {
    left -= repeats[index]
    index += 1
  }

  index
}

fn duration(top: i128, bottom: i128, tempo: Tempo) -> i128 {
  seconds_at_one_a_minute = top * 240
  nearest(seconds_at_one_a_minute * 1_000_000_000, bottom * 1024 * tempo.units)
}

fn nearest(top: i128, bottom: i128) -> i128 {
  top.div_round(bottom, :half_up) else panic("it fits")
}
