// Reads the times, taps, tempos, meters, tuplets and note lengths that the user wrote.
//
// The largest numbers are far beyond any music, and keep the exact times of grid.stet in 128 bits.
import decimal
import ./piece { Section, Sections }
import ./rhythm { Meter, Plain, Ratio, ticks_per_whole }
import ./taps
import ./timing { Micros, Passage, Passages, Rate, Tapped, Taps, Tempo, is_a_tempo, max_tempo }

pub type Invalid { pub readonly message: Text }

const max_seconds = 1_000_000
const max_pulses = 999
const max_tuplet_number = 32

type Seconds = Decimal(6)

// Unicode's line breaks, apart from LF. CR LF comes before CR, so that it counts as one.
const other_line_breaks: List<Text> = [
  "\r\n",
  "\r",
  "\u{b}",
  "\u{c}",
  "\u{85}",
  "\u{2028}",
  "\u{2029}",
]

// `Str.lines` only ends a line at LF, so a comment would run past any other break and hide notes.
fn with_line_feeds(text: Str) -> Text {
  var plain: Text = text
  for line_break in other_line_breaks { plain = plain.replace(line_break, "\n") }
  plain
}

// A word of a file of times, with the number of its line.
type Word { text: Str, line: Int }

// Spaces or line feeds stand between the words. A # starts a comment.
fn words(text: Str) -> List<Word> {
  var found = List<Word>()
  for index, line in text.lines() {
    for word in line.cut('#').0.words() { found.push(Word { text: word, line: index + 1 }) }
  }

  found
}

// Reads the times of the notes, in seconds.
pub fn times(text: Str) -> List<Micros> {
  // The notes are in the order that they were played.
  claim if succeeds { result.is_sorted() }

  plain = with_line_feeds(text)
  var found = List<Micros>()
  for word in words(plain) {
    time = micros(word.text)
      else fail Invalid { message: "line {word.line}: {not_a_time(word.text)}" }
    if found.last() is some(previous) and time < previous {
      fail Invalid { message: "line {word.line}: {word.text} is earlier than the note before it" }
    }

    found.push(time)
  }

  found
}

// Reads the times of the taps, which are laid out as those of the notes are.
pub fn tap_times(text: Str, tapped: Tapped, sections: Sections) -> Taps {
  plain = with_line_feeds(text)
  listed = words(plain)
  ticks = taps.ticks(sections, tapped, listed.size)
  var found = List<Micros>()
  for tap, word in listed {
    place = "line {word.line}"
    time = micros(word.text) else fail bad_taps(tapped, "{place}: {not_a_time(word.text)}")
    if found.last() is some(previous) {
      if time <= previous {
        fail bad_taps(tapped, "{place}: {word.text} isn't later than the tap before it")
      }

      if not is_a_tempo(ticks[tap] - ticks[tap - 1], time - previous) {
        fail bad_taps(
          tapped,
          "{place}: the gap before {word.text} means a tempo outside 1 to {max_tempo}",
        )
      }
    }

    found.push(time)
  }

  if found.size < 2 { fail bad_taps(tapped, "there have to be two taps or more") }
  found
}

// Names the option that gave the taps.
pub fn bad_taps(tapped: Tapped, problem: Str) -> Invalid {
  Invalid { message: "--{tapped.name}: {problem}" }
}

// Reads the moment when the first bar begins.
pub fn start(text: Str) -> Micros {
  micros(text) else fail Invalid { message: "--start: {not_a_time(text)}" }
}

// Reads the moment when the last note ended.
pub fn end(text: Str) -> Micros {
  micros(text) else fail Invalid { message: "--end: {not_a_time(text)}" }
}

// Refuses an end that's earlier than the last note.
pub fn check_end(end: Micros, times: [Micros]) {
  claim fails == (times.last() is some(last) and end < last)

  if times.last() is some(last) and end < last {
    fail Invalid {
      message: "--end: {in_seconds(end)} is earlier than the last note, at {in_seconds(last)}",
    }
  }
}

fn in_seconds(time: Micros) -> Text { decimal.text(time, 6).without_trailing_zeros() }

fn not_a_time(word: Str) -> Text {
  "'{word}' isn't a number of seconds from -{max_seconds} to {max_seconds}"
}

// Other programs print times such as 0.30000000000000004, so extra digits are rounded off.
fn micros(word: Str) -> Micros? {
  seconds = try Seconds.from_float(try word.to_float(), :half_up)
  if -max_seconds <= seconds <= max_seconds { seconds.units } else { none }
}

// Reads a list such as "90x16,72", where x16 means sixteen bars.
pub fn passages(text: Str) -> Passages {
  var found = List<Passage>()
  for part in text.split(',') {
    word = part.trim()
    found.push(passage(word) else fail Invalid {
      message: "--tempo: '{word}' isn't a tempo such as 72, or 90x16 for sixteen bars. A tempo is from 1 to {max_tempo}, with at most 3 decimal places",
    })
  }

  found
}

fn passage(word: Str) -> Passage? {
  (rate, repeats) = word.cut('x')
  Passage { tempo: try Tempo.of(try Rate.read(rate)), bars: try bar_count(repeats) }
}

fn bar_count(repeats: Str?) -> Int? { number(repeats else "1", Int.max_value()) }

// Reads a list such as "4/4x8,6/8,3/4", where x8 means eight bars.
pub fn sections(text: Str, shortest: Plain) -> Sections {
  var found = List<Section>()
  for part in text.split(',') {
    word = part.trim()
    next = section(word) else fail Invalid {
      message: "--meters: '{word}' isn't a meter such as 3/4, or 6/8x4 for four bars. The upper number is from 1 to {max_pulses}, and the lower is 1, 2, 4, 8 and so on to {ticks_per_whole}",
    }

    if next.meter.unit < shortest {
      fail Invalid {
        message: "--meters: {word} needs --shortest {rhythm.fraction(next.meter.unit)}",
      }
    }

    found.push(next)
  }

  found
}

fn section(word: Str) -> Section? {
  (signature, repeats) = word.cut('x')
  (upper, some(lower)) = signature.cut('/') else return none
  Section {
    meter: Meter { count: try number(upper, max_pulses), unit: try note_length(lower) },
    bars: try bar_count(repeats),
  }
}

// Reads a list such as "3:2,5:4".
pub fn ratios(text: Str) -> List<Ratio> {
  var found = List<Ratio>()
  for part in text.split(',') {
    word = part.trim()
    found.push_unique(ratio(word) else fail Invalid {
      message: "--tuplets: '{word}' isn't a tuplet such as 3:2. Its numbers differ, go up to {max_tuplet_number}, and each is less than twice the other",
    })
  }

  found
}

// 5:2 is 5:4 written in shorter notes, so every tuplet has a form whose numbers are this close.
fn ratio(word: Str) -> Ratio? {
  (left, some(right)) = word.cut(':') else return none
  count = try number(left, max_tuplet_number)
  in_time_of = try number(right, max_tuplet_number)
  if count == in_time_of or count >= 2 * in_time_of or in_time_of >= 2 * count { return none }

  Ratio { count, in_time_of }
}

// Reads a length such as "1/32".
pub fn shortest(text: Str) -> Plain {
  if text.strip_prefix("1/") is some(lower) and note_length(lower) is some(length) { return length }

  fail Invalid { message: "--shortest has to be 1/1, 1/2, 1/4 and so on to 1/{ticks_per_whole}" }
}

fn note_length(denominator: Str) -> Plain? {
  per_whole = try number(denominator, ticks_per_whole)
  if per_whole.is_power_of_two() { ticks_per_whole / per_whole } else { none }
}

fn number(digits: Str, largest: Int) -> Int? {
  value = try Int.of(try digits.parse_digits(10))
  if 1 <= value <= largest { value } else { none }
}
