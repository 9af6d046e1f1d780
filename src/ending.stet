// How far a piece has to go, for its last note to be held until the player let go.
import ./piece { Piece, Sections, bar_line, have_their_meters, meter_of }
import ./reading { ticks_in }
import ./rhythm { Bar }
import ./tempo_map { TempoMap }
import ./timeline
import ./timing { Micros, Timing }

// When a bar line sounds. Line 0 starts the piece, and line n ends its nth bar.
pub spec fn time_of_line(timing: Timing, sections: Sections, line: Int) -> Int {
  timeline.of(timing, sections).time(bar_line(sections, line))
}

// Whether no bar line is nearer to `end` than this one, and no later one is as near.
pub spec fn is_nearest(timing: Timing, sections: Sections, end: Int, line: Int) -> Bool {
  distance = (time_of_line(timing, sections, line) - end).abs()
  line >= 0 and every other: Size {
    other_distance = (time_of_line(timing, sections, other) - end).abs()
    other_distance > distance or (other_distance == distance and other <= line)
  }
}

// Whether `count` bars get as far as the bar line that's nearest to the end. With no end, or no
// note to hold, any number will do.
pub spec fn reaches_end(count: Int, piece: Piece) -> Bool {
  end = piece.end else return true
  piece.times.is_empty()
    or any line in 0..=count { is_nearest(piece.timing, piece.sections, end, line) }
}

// Whether the player was still holding a note halfway through the bar that would follow these.
pub spec fn is_cut_short(bars: [Bar], piece: Piece) -> Bool {
  stop = timeline.of(piece.timing, piece.sections).time(ticks_in(bars))
  next = time_of_line(piece.timing, piece.sections, bars.size + 1)
  not piece.times.is_empty() and piece.end is some(end) and 2 * end >= stop + next
}

// Returns how many bars it takes to reach the end.
pub fn fewest_bars(piece: Piece) -> Size {
  claim every count: Size { reaches_end(count, piece) == (count >= result) }

  end = piece.end else return 0
  if piece.times.is_empty() { 0 } else { nearest_bar_line(piece.timing, piece.sections, end) }
}

fn nearest_bar_line(timing: Timing, sections: Sections, end: Micros) -> Size {
  claim is_nearest(timing, sections, end, result)

  map = TempoMap.new(timing, sections)
  var line: Size = 0, tick = 0, time = map.time_at(0, 1)
  loop {
    invariant tick == bar_line(sections, line) and time == time_of_line(timing, sections, line)
    invariant every earlier in 0..=line {
      (time_of_line(timing, sections, earlier) - end).abs() >= (time - end).abs()
    }

    tick += meter_of(sections, line).length()
    next = map.time_at(tick, 1)
    if (next - end).abs() > (time - end).abs() {
      // The next line is past the end, so those after it are further still.
      proof lines_go_on(timing, sections, line, line + 1)
      prove every later: Size {
        if later > line { time_of_line(timing, sections, later) >= next }
      } by {
        lines_go_on(timing, sections, line + 1, later)
      }

      return line
    }

    line += 1
    time = next
  }
}

proof fn lines_go_on(timing: Timing, sections: Sections, earlier: Int, later: Int) {
  require 0 <= earlier <= later
  claim time_of_line(timing, sections, earlier) <= time_of_line(timing, sections, later)

  // A later line is at a later tick, and a later tick never sounds earlier.
  if earlier < later { piece.bar_lines_rise(sections, earlier, later) }
  timeline.time_goes_on(
    timeline.of(timing, sections),
    bar_line(sections, earlier),
    bar_line(sections, later),
  )
}

pub proof fn reaching_is_enough(bars: [Bar], played: Piece) {
  require reaches_end(bars.size, played)
  require have_their_meters(bars, played.sections)
  claim not is_cut_short(bars, played)

  piece.bars_end_at_their_line(bars, played.sections)
  prove every line in 0..=bars.size {
    time_of_line(played.timing, played.sections, line)
      <= time_of_line(played.timing, played.sections, bars.size)
  } by {
    lines_go_on(played.timing, played.sections, line, bars.size)
  }

  lines_go_on(played.timing, played.sections, bars.size, bars.size + 1)
}
