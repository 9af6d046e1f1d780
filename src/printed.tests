// Reads the command's output back as a musician would, with fractions of its own, and checks the
// rules on what was printed.
import decimal
import random
import server/scenarios { run_command }
import ./main
import ./model
import ./rhythm { Meter }

data Fraction { top: Int, bottom: Int }

fn fraction(top: Int, bottom: Int) -> Fraction {
  Fraction { top: top / top.gcd(bottom), bottom: bottom / top.gcd(bottom) }
}

fn Fraction.plus(self, other: Fraction) -> Fraction {
  fraction(@top * other.bottom + other.top * @bottom, @bottom * other.bottom)
}

fn Fraction.times(self, top: Int, bottom: Int) -> Fraction {
  fraction(@top * top, @bottom * bottom)
}

fn two_numbers(text: Str, between: Ascii) -> (Int, Int) {
  [left, right] =
    text.split(between).filter_map(part => part.to_int()) else panic("not a pair: {text}")
  (left, right)
}

// A bar or a tuplet that's being read, with where each of its items ends, in written 1024ths.
type Open { count: Int, in_time_of: Int, ends: List<Int> = [] }

fn Open.add(edit self, length: Int) { @ends.push((@ends.last() else 0) + length) }

// The limits are the defaults, apart from the depth.
type Reader {
  max_depth: Int,
  open: List<Open> = [],
  position: Fraction = Fraction { top: 0, bottom: 1 },  // in whole notes, as they sound
  onsets: List<Fraction> = [],
  ties: Int = 0,
  dots: Int = 0,
  beams: Int = 0,
  tuplets: Int = 0,
  nesting: Int = 0,
  subdivisions: Int = 0,
}

fn Reader.read_bar(edit self, signature: Str, words: [Str]) {
  (count, denominator) = two_numbers(signature, '/')
  end = @position.plus(fraction(count, denominator))
  @open = [Open { count: 1, in_time_of: 1 }]
  for word in words {
    parts = word.split('[').list()
    for ratio in parts[..parts.size - 1] { @open_tuplet(ratio) }
    @read_note(parts[parts.size - 1].trim_chars("]"))
    for _ in 0..word.count("]") { @close_tuplet() }
  }

  expect @open.size == 1 and @position == end
  expect_clear_beats(Meter { count, unit: 1024 / denominator }, @open[0].ends)
}

fn Reader.read_note(edit self, word: Str) {
  match word[0] {
    'r' => expect @onsets.is_empty()
    '~' => expect not @onsets.is_empty()
    else => @onsets.push(@position)
  }

  (top, bottom) = two_numbers(word.trim_prefix("r").trim_prefix("~"), '/')
  expect bottom <= 32
  var sounding = fraction(top, bottom)
  for group in @open { sounding = sounding.times(group.in_time_of, group.count) }
  @position = @position.plus(sounding)

  length = 1024 * top / bottom
  plain = if top % 3 == 0 { length * 2 / 3 } else { length }
  expect plain.is_power_of_two()
  @open[@open.size - 1].add(length)
  @beams += model.beam_count(plain)
  if plain != length { @dots += 1 }
  if not word[0].is_digit() { @ties += 1 }
}

fn Reader.open_tuplet(edit self, ratio: Str) {
  expect ratio is "3:2" | "5:4" | "7:4"
  expect @open.size <= @max_depth
  (count, in_time_of) = two_numbers(ratio, ':')
  @tuplets += count
  @nesting += @open.size - 1
  @open.push(Open { count, in_time_of })
}

fn Reader.close_tuplet(edit self) {
  tuplet = @open.pop() else panic("no tuplet is open")
  length = tuplet.ends[tuplet.ends.size - 1]
  unit = length / tuplet.count
  expect unit * tuplet.count == length and unit.is_power_of_two() and unit >= 32
  expect_clear_beats(Meter { count: tuplet.count, unit }, tuplet.ends)
  @subdivisions += tuplet.ends.count(end => end % unit != 0)
  @open[@open.size - 1].add(unit * tuplet.in_time_of)
}

fn expect_clear_beats(meter: Meter, ends: [Int]) {
  for index, end in ends {
    expect model.may_stand(meter, if index == 0 { 0 } else { ends[index - 1] }, end)
  }
}

// Returns the numbers in each line of a table but its heading, in units of that many decimal
// places.
fn numbers(printed: Str, places: Int) -> List<List<Int>> {
  printed.lines()[1..].map(line => line.words().filter_map(word => decimal.read(word, places)))
}

// Expects each line of the bill, at the default costs. `error` is in microseconds.
fn Reader.expect_bill(self, bill: Str, error: Int, error_cost: Int) {
  var lines: List<List<Int>> = [[error, 1000 * error_cost, error * error_cost]]
  for (amount, price) in [
    (@ties, 15),
    (@dots, 5),
    (@beams, 10),
    (@tuplets, 12),
    (@nesting, 20),
    (@subdivisions, 25),
  ] {
    lines.push([1000 * amount, 1000 * price, 1000 * amount * price])
  }

  lines.push([lines.sum(line => line[2])])
  expect numbers(bill, 3) == lines
}

const signatures: List<Text> = ["4/4", "3/4", "2/2", "6/8", "7/8", "5/16", "12/8", "1/4"]

test "what's printed adds up, starts each note once, keeps the limits and has that cost"
    with scenarios {
  set_time_limit(120s)
  seed = each(0..24)
  var rng = random.new(u64(seed)), played = List<Int>(), time = rng.below(3000) - 100
  for _ in 0..1 + rng.below(30) {
    played.push(time)
    time += rng.below(if rng.below(8) == 0 { 5000 } else { 700 })
  }

  // `meters` has a signature for each bar, and `sections` says the same with repeats such as 4/4x3.
  var meters = List<Text>(), sections = List<Text>()
  for _ in 0..6 {
    signature = signatures[rng.below(signatures.size)]
    repeats = max(rng.below(4), 1)
    meters.grow_by(repeats, signature)
    sections.push(if repeats == 1 { signature } else { "{signature}x{repeats}" })
  }

  (max_depth, error_cost) = (seed % 4, 1 + seed % 3 * 10)
  options = "-t 80 -m {sections.join(",")} -d {max_depth} --error-cost {error_cost} --notes"
  scenarios.run(main.main, autostart: false, () => {
    output = run_command(options, input: played.map(ms => "{ms}e-3").join(" ")).stdout
    [bars, notes, bill] = output.split_text("\n\n") else panic("not three tables: {output}")
    var reader = Reader { max_depth }, bar_of_note = List<Int>()
    for index, line in bars.lines() {
      words = line.words().list()
      expect words[..3] == ["{index + 1}", meters[min(index, meters.size - 1)], "|"]
      reader.read_bar(words[1], words[3..words.size - 1])
      bar_of_note.grow_to(reader.onsets.size, index + 1)
    }

    expect reader.onsets.size == played.size
    expect bar_of_note.last() == bars.lines().size  // The last note starts in the last bar.
    var error = 0, listed = List<List<Int>>()
    for index, onset in reader.onsets {
      micros = onset.top.mul_div(3_000_000, onset.bottom, :half_up) else panic("it fits")
      moved = micros - played[index] * 1000
      error += moved.abs()
      listed.push([
        (index + 1) * 1_000_000,
        bar_of_note[index] * 1_000_000,
        played[index] * 1000,
        micros,
        moved * 1000,
      ])
    }

    expect numbers(notes, 6) == listed
    reader.expect_bill(bill, error, error_cost)
  })
}
