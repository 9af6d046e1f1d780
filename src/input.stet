// Reads what the user wrote: the times of the notes and the taps, the start and the end, the lists
// of tempos, meters and tuplets, and the shortest note.
//
// The largest numbers are far beyond any music, and keep the exact times of grid.stet in 128 bits.
import decimal
import ./piece { Section, Sections }
import ./rhythm { Meter, Plain, Ratio, ticks_per_whole }
import ./taps
import ./time_file { TimeFile }
import ./timing { Micros, Passage, Passages, Rate, Tapped, Taps, Tempo, is_a_tempo, max_tempo }

pub type Invalid { pub readonly message: Text }

const max_seconds = 1_000_000
const max_pulses = 999
const max_tuplet_number = 32

type Seconds = Decimal(6)

// Reads the times of the notes, in seconds.
pub fn times(text: Str) -> List<Micros> {
  // The notes are in the order that they were played.
  claim if succeeds { result.is_sorted() }

  file = TimeFile.new(text)
  var found = List<Micros>()
  for word in file.words() {
    time = micros(word.text)
      else fail Invalid { message: "line {word.line}: {not_a_time(word.text)}" }
    if found.last() is some(previous) and time < previous {
      fail Invalid { message: "line {word.line}: {word.text} is earlier than the note before it" }
    }

    found.push(time)
  }

  found
}

// Reads the times of the taps, which are laid out as those of the notes are.
pub fn tap_times(text: Str, tapped: Tapped, sections: Sections) -> Taps {
  file = TimeFile.new(text)
  listed = file.words()
  ticks = taps.ticks(sections, tapped, listed.size)
  var found = List<Micros>()
  for tap, word in listed {
    place = "line {word.line}"
    time = micros(word.text) else fail bad_taps(tapped, "{place}: {not_a_time(word.text)}")
    if found.last() is some(previous) {
      if time <= previous {
        fail bad_taps(tapped, "{place}: {word.text} isn't later than the tap before it")
      }

      if not is_a_tempo(ticks[tap] - ticks[tap - 1], time - previous) {
        fail bad_taps(
          tapped,
          "{place}: the gap before {word.text} means a tempo outside 1 to {max_tempo}",
        )
      }
    }

    found.push(time)
  }

  if found.size < 2 { fail bad_taps(tapped, "there have to be two taps or more") }
  found
}

// Names the option that gave the taps.
pub fn bad_taps(tapped: Tapped, problem: Str) -> Invalid {
  Invalid { message: "--{tapped.name}: {problem}" }
}

// Reads the time that an option such as --start or --end gives.
pub fn moment(option: Str, text: Str) -> Micros {
  micros(text) else fail Invalid { message: "{option}: {not_a_time(text)}" }
}

// Refuses an end that's earlier than the last note.
pub fn check_end(end: Micros, times: [Micros]) {
  claim fails == (times.last() is some(last) and end < last)

  if times.last() is some(last) and end < last {
    fail Invalid {
      message: "--end: {in_seconds(end)} is earlier than the last note, at {in_seconds(last)}",
    }
  }
}

fn in_seconds(time: Micros) -> Text { decimal.text(time, 6).without_trailing_zeros() }

fn not_a_time(word: Str) -> Text {
  "'{word}' isn't a number of seconds from -{max_seconds} to {max_seconds}"
}

// Other programs print times such as 0.30000000000000004, so extra digits are rounded off.
fn micros(word: Str) -> Micros? {
  seconds = try Seconds.from_float(try word.to_float(), :half_up)
  if -max_seconds <= seconds <= max_seconds { seconds.units } else { none }
}

// Reads the entries between the commas of an option's list, and refuses the first for which `parse`
// returns none. `expected` says what it should have been.
fn entries<T>(
  option: Str,
  text: Str,
  expected: Str,
  parse: fn(Str) -> T? fails Invalid,
) -> List<T> {
  var found = List<T>()
  for part in text.split(',') {
    word = part.trim()
    found.push(parse(word) else fail Invalid { message: "{option}: '{word}' isn't {expected}" })
  }

  found
}

// Reads a list such as "90x16,72", where x16 means sixteen bars.
pub fn passages(text: Str) -> Passages {
  expected = "a tempo such as 72, or 90x16 for sixteen bars. A tempo is from 1 to {max_tempo}, with at most 3 decimal places"
  entries("--tempo", text, expected, passage)
}

fn passage(word: Str) -> Passage? {
  (rate, repeats) = word.cut('x')
  Passage { tempo: try Tempo.of(try Rate.read(rate)), bars: try bar_count(repeats) }
}

fn bar_count(repeats: Str?) -> Int? { number(repeats else "1", Int.max_value()) }

// Reads a list such as "4/4x8,6/8,3/4", where x8 means eight bars.
pub fn sections(text: Str, shortest: Plain) -> Sections {
  expected = "a meter such as 3/4, or 6/8x4 for four bars. The upper number is from 1 to {max_pulses}, and the lower is 1, 2, 4, 8 and so on to {ticks_per_whole}"
  entries("--meters", text, expected, word => {
    next = try section(word)
    if next.meter.unit < shortest {
      fail Invalid {
        message: "--meters: {word} needs --shortest {rhythm.fraction(next.meter.unit)}",
      }
    }

    some(next)
  })
}

fn section(word: Str) -> Section? {
  (signature, repeats) = word.cut('x')
  (upper, some(lower)) = signature.cut('/') else return none
  Section {
    meter: Meter { count: try number(upper, max_pulses), unit: try note_length(lower) },
    bars: try bar_count(repeats),
  }
}

// Reads a list such as "3:2,5:4".
pub fn ratios(text: Str) -> List<Ratio> {
  expected = "a tuplet such as 3:2. Its numbers differ, go up to {max_tuplet_number}, and each is less than twice the other"
  var distinct = List<Ratio>()
  for listed in entries("--tuplets", text, expected, ratio) { distinct.push_unique(listed) }
  distinct
}

// 5:2 is 5:4 written in shorter notes, so every tuplet has a form whose numbers are this close.
fn ratio(word: Str) -> Ratio? {
  (left, some(right)) = word.cut(':') else return none
  count = try number(left, max_tuplet_number)
  in_time_of = try number(right, max_tuplet_number)
  if count == in_time_of or count >= 2 * in_time_of or in_time_of >= 2 * count { return none }

  Ratio { count, in_time_of }
}

// Reads a length such as "1/32".
pub fn shortest(text: Str) -> Plain {
  if text.strip_prefix("1/") is some(lower) and note_length(lower) is some(length) { return length }

  fail Invalid { message: "--shortest has to be 1/1, 1/2, 1/4 and so on to 1/{ticks_per_whole}" }
}

fn note_length(denominator: Str) -> Plain? {
  per_whole = try number(denominator, ticks_per_whole)
  if per_whole.is_power_of_two() { ticks_per_whole / per_whole } else { none }
}

fn number(digits: Str, largest: Int) -> Int? {
  value = try Int.of(try digits.parse_digits(10))
  if 1 <= value <= largest { value } else { none }
}
