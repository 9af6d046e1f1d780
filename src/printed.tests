// Reads the command's output back as a musician would, with fractions of its own, and checks the
// rules on what was printed.
import decimal
import random
import server/scenarios { run_command, write_file }
import ./clock
import ./input
import ./main
import ./model
import ./piece { Piece }
import ./rhythm { Meter }
import ./samples { steady }
import ./timing { Tapped, Timing }

data Fraction { top: Int, bottom: Int }

fn fraction(top: Int, bottom: Int) -> Fraction {
  Fraction { top: top / top.gcd(bottom), bottom: bottom / top.gcd(bottom) }
}

fn Fraction.plus(self, other: Fraction) -> Fraction {
  fraction(@top * other.bottom + other.top * @bottom, @bottom * other.bottom)
}

fn Fraction.times(self, top: Int, bottom: Int) -> Fraction {
  fraction(@top * top, @bottom * bottom)
}

fn two_numbers(text: Str, between: Ascii) -> (Int, Int) {
  [left, right] =
    text.split(between).filter_map(part => part.to_int()) else panic("not a pair: {text}")
  (left, right)
}

// A bar or a tuplet that's being read, with where each of its items ends, in written 1024ths.
type Open { count: Int, in_time_of: Int, ends: List<Int> = [] }

fn Open.add(edit self, length: Int) { @ends.push((@ends.last() else 0) + length) }

// The limits are the defaults, apart from the depth.
type Reader {
  max_depth: Int,
  open: List<Open> = [],
  position: Fraction = Fraction { top: 0, bottom: 1 },  // in whole notes, as they sound
  onsets: List<Fraction> = [],
  ties: Int = 0,
  dots: Int = 0,
  beams: Int = 0,
  tuplets: Int = 0,
  nesting: Int = 0,
  subdivisions: Int = 0,
}

fn Reader.read_bar(edit self, signature: Str, words: [Str]) {
  (count, denominator) = two_numbers(signature, '/')
  end = @position.plus(fraction(count, denominator))
  @open = [Open { count: 1, in_time_of: 1 }]
  for word in words {
    parts = word.split('[').list()
    for ratio in parts[..parts.size - 1] { @open_tuplet(ratio) }
    @read_note(parts[parts.size - 1].trim_chars("]"))
    for _ in 0..word.count("]") { @close_tuplet() }
  }

  expect @open.size == 1 and @position == end
  expect_clear_beats(Meter { count, unit: 1024 / denominator }, @open[0].ends)
}

fn Reader.read_note(edit self, word: Str) {
  match word[0] {
    'r' => expect @onsets.is_empty()
    '~' => expect not @onsets.is_empty()
    else => @onsets.push(@position)
  }

  (top, bottom) = two_numbers(word.trim_prefix("r").trim_prefix("~"), '/')
  expect bottom <= 32
  var sounding = fraction(top, bottom)
  for group in @open { sounding = sounding.times(group.in_time_of, group.count) }
  @position = @position.plus(sounding)

  length = 1024 * top / bottom
  plain = if top % 3 == 0 { length * 2 / 3 } else { length }
  expect plain.is_power_of_two()
  @open[@open.size - 1].add(length)
  @beams += model.beam_count(plain)
  if plain != length { @dots += 1 }
  if not word[0].is_digit() { @ties += 1 }
}

fn Reader.open_tuplet(edit self, ratio: Str) {
  expect ratio is "3:2" | "5:4" | "7:4"
  expect @open.size <= @max_depth
  (count, in_time_of) = two_numbers(ratio, ':')
  @tuplets += count
  @nesting += @open.size - 1
  @open.push(Open { count, in_time_of })
}

fn Reader.close_tuplet(edit self) {
  tuplet = @open.pop() else panic("no tuplet is open")
  length = tuplet.ends[tuplet.ends.size - 1]
  unit = length / tuplet.count
  expect unit * tuplet.count == length and unit.is_power_of_two() and unit >= 32
  expect_clear_beats(Meter { count: tuplet.count, unit }, tuplet.ends)
  @subdivisions += tuplet.ends.count(end => end % unit != 0)
  @open[@open.size - 1].add(unit * tuplet.in_time_of)
}

fn expect_clear_beats(meter: Meter, ends: [Int]) {
  for index, end in ends {
    expect model.may_stand(meter, if index == 0 { 0 } else { ends[index - 1] }, end)
  }
}

// Returns the numbers in each line of a table but its heading, in units of that many decimal
// places.
fn numbers(printed: Str, places: Int) -> List<List<Int>> {
  printed.lines()[1..].map(line => line.words().filter_map(word => decimal.read(word, places)))
}

// Expects each line of the bill, at the default costs. `error` is in microseconds.
fn Reader.expect_bill(self, bill: Str, error: Int, error_cost: Int) {
  var lines: List<List<Int>> = [[error, 1000 * error_cost, error * error_cost]]
  for (amount, price) in [
    (@ties, 15),
    (@dots, 5),
    (@beams, 10),
    (@tuplets, 12),
    (@nesting, 20),
    (@subdivisions, 25),
  ] {
    lines.push([1000 * amount, 1000 * price, 1000 * amount * price])
  }

  lines.push([lines.sum(line => line[2])])
  expect numbers(bill, 3) == lines
}

const signatures: List<Text> = ["4/4", "3/4", "2/2", "6/8", "7/8", "5/16", "12/8", "1/4"]

// Returns a kind of timing, and the options that give it. Any taps go in a file.
fn give_timing(kind: Int, edit rng: random.Rng) -> (Timing, Text) {
  if kind == 0 { return (steady(80), "-t 80") }

  start = rng.below(2_000_000) - 1_000_000
  if kind == 1 {
    list = "70x{1 + rng.below(3)},70,{40 + rng.below(100)}.125x2,{40 + rng.below(100)}"
    return (:tempos(start, input.passages(list)), "-t {list} --start {start}e-6")
  }

  (tapped, least_gap) = if kind == 2 {
    (Tapped.beats, 300_000)
  } else {
    (Tapped.downbeats, 900_000)
  }

  var times: List<Int> = [start]
  for tap in 0..1 + rng.below(15) {
    times.push(times[tap] + least_gap + rng.below(2 * least_gap))
  }

  write_file("taps", in_seconds(times))
  (:taps(tapped, times), "--{tapped.name} taps")
}

fn in_seconds(times: [Int]) -> Text { times.map(time => "{time}e-6").join(" ") }

test "what's printed adds up, starts each note once, keeps the limits and has that cost"
    with scenarios {
  set_time_limit(120s)
  (seed, kind) = (each(0..24), each(0..4))
  var rng = random.new(u64(seed)), played = List<Int>(), time = rng.below(3000) - 100
  for _ in 0..1 + rng.below(30) {
    played.push(time)
    time += rng.below(if rng.below(8) == 0 { 5000 } else { 700 })
  }

  // `meters` has a signature for each bar, and `sections` says the same with repeats such as 4/4x3.
  var meters = List<Text>(), sections = List<Text>()
  for _ in 0..6 {
    signature = signatures[rng.below(signatures.size)]
    repeats = max(rng.below(4), 1)
    meters.grow_by(repeats, signature)
    sections.push(if repeats == 1 { signature } else { "{signature}x{repeats}" })
  }

  (max_depth, error_cost) = (seed % 4, 1 + seed % 3 * 10)
  options = "-m {sections.join(",")} -d {max_depth} --error-cost {error_cost} --notes"
  scenarios.run(main.main, autostart: false, () => {
    (timing, given) = give_timing(kind, edit rng)
    piece = Piece { times: [], timing, sections: input.sections(meters.join(","), 1) }
    output = run_command("{given} {options}", input: played.map(ms => "{ms}e-3").join(" ")).stdout
    [bars, notes, bill] = output.split_text("\n\n") else panic("not three tables: {output}")
    var reader = Reader { max_depth }, bar_of_note = List<Int>()
    for index, line in bars.lines() {
      words = line.words().list()
      expect words[..3] == ["{index + 1}", meters[min(index, meters.size - 1)], "|"]
      reader.read_bar(words[1], words[3..words.size - 1])
      bar_of_note.grow_to(reader.onsets.size, index + 1)
    }

    expect reader.onsets.size == played.size
    expect bar_of_note.last() == bars.lines().size  // The last note starts in the last bar.
    var error = 0, listed = List<List<Int>>()
    for index, onset in reader.onsets {
      micros = Int(clock.micros(piece, 1024 * onset.top, onset.bottom))
      moved = micros - played[index] * 1000
      error += moved.abs()
      listed.push([
        (index + 1) * 1_000_000,
        bar_of_note[index] * 1_000_000,
        played[index] * 1000,
        micros,
        moved * 1000,
      ])
    }

    expect numbers(notes, 6) == listed
    reader.expect_bill(bill, error, error_cost)
  })
}

// This doesn't use the clock's model. A note is played on every tap, and each gap is split into up
// to five equal parts, so that most taps have a tuplet beside them.
test "a note that's played on a tap is written at just that time, and so is each bar line"
    with scenarios {
  set_time_limit(120s)
  tapped = each(Tapped.all)
  var rng = random.new(u64(each(0..6))), tap = rng.below(2_000_000) - 1_000_000
  var meters = List<Text>(), taps = List<Int>(), played = List<Int>(), bar_rows = List<List<Int>>()
  for bar in 1..=12 {
    signature = signatures[rng.below(signatures.size)]
    meters.push(signature)
    (count, denominator) = two_numbers(signature, '/')
    start = tap
    for _ in 0..clock.taps_in(Meter { count, unit: 1024 / denominator }, tapped) {
      (gap, parts) =
        (600_000 + rng.below(900_000), 1 + rng.below(if denominator < 16 { 5 } else { 2 }))
      taps.push(tap)
      for part in 0..parts { played.push(tap + gap * part / parts) }
      tap += gap
    }

    thousandths = (4 * count).mul_div(60_000_000_000, denominator * (tap - start), :half_up)
      else panic("it fits")
    bar_rows.push([bar * 1_000_000, start, thousandths * 1000])
  }

  options = "--{tapped.name} taps -m {meters.join(",")} --error-cost 10 --bars --notes"
  scenarios.run(main.main, autostart: false, files: [("taps", in_seconds(taps + [tap]))], () => {
    output = run_command(options, input: in_seconds(played)).stdout
    [_, bars, notes, _] = output.split_text("\n\n") else panic("not four tables: {output}")
    expect numbers(bars, 6) == bar_rows
    expect numbers(notes, 6).filter(row => taps.has(row[2])).map(row => row[3]) == taps
  })
}

// This doesn't use the clock's model either. A later note makes --bars show the bar lines, and the
// end is put on each side of the middle between two of them.
test "the bars reach the nearest of the bar lines that --bars shows, and the added ones are billed"
    with scenarios {
  set_time_limit(120s)
  var rng = random.new(u64(each(0..4)))
  kind = each(0..4)
  meters = List.filled_by(4, _ => signatures[rng.below(signatures.size)]).join(",")
  scenarios.run(main.main, autostart: false, () => {
    (timing, given) = give_timing(kind, edit rng)
    options = "{given} -m {meters} --bars"
    start = timing.start()
    longer = run_command(options, input: in_seconds([start, start + 60_000_000])).stdout
    rows = numbers(longer.split_text("\n\n")[1], 6)

    line = 1 + rng.below(5)
    middle = (rows[line][1] + rows[line + 1][1]).ceil_div(2)
    for (end, count) in [(middle - 1, line), (middle, line + 1)] {
      output = run_command("{options} --notes --end {end}e-6", input: in_seconds([start])).stdout
      [bars, starts, notes, bill] =
        output.split_text("\n\n") else panic("not four tables: {output}")
      var reader = Reader { max_depth: 2 }
      for bar in bars.lines() {
        words = bar.words().list()
        reader.read_bar(words[1], words[3..words.size - 1])
      }

      expect bars.lines().size == count and numbers(starts, 6) == rows[..count]
      expect reader.onsets.size == 1 and numbers(notes, 6).size == 1
      reader.expect_bill(bill, 0, 1)
    }
  })
}
