// Reads the command's output back as a musician would, with fractions of its own, and checks the
// rules on what was printed.
import decimal
import random
import server/scenarios { run_command }
import ./main
import ./model
import ./rhythm { Meter }

data Fraction { top: Int, bottom: Int }

fn fraction(top: Int, bottom: Int) -> Fraction {
  Fraction { top: top / top.gcd(bottom), bottom: bottom / top.gcd(bottom) }
}

fn Fraction.plus(self, other: Fraction) -> Fraction {
  fraction(@top * other.bottom + other.top * @bottom, @bottom * other.bottom)
}

fn Fraction.times(self, top: Int, bottom: Int) -> Fraction {
  fraction(@top * top, @bottom * bottom)
}

fn two_numbers(text: Str, between: Ascii) -> (Int, Int) {
  [left, right] =
    text.split(between).filter_map(part => part.to_int()) else panic("not a pair: {text}")
  (left, right)
}

// A bar or a tuplet that's being read, with where each of its items ends, in written 1024ths.
type Open { count: Int, in_time_of: Int, ends: List<Int> = [] }

fn Open.add(edit self, length: Int) { @ends.push((@ends.last() else 0) + length) }

// The limits and costs are the defaults, apart from the depth.
type Reader {
  max_depth: Int,
  open: List<Open> = [],
  position: Fraction = Fraction { top: 0, bottom: 1 },  // in whole notes, as they sound
  onsets: List<Fraction> = [],
  points: Int = 0,
}

fn Reader.read_bar(edit self, signature: Str, words: [Str]) {
  (count, denominator) = two_numbers(signature, '/')
  end = @position.plus(fraction(count, denominator))
  @open = [Open { count: 1, in_time_of: 1 }]
  for word in words {
    parts = word.split('[').list()
    for ratio in parts[..parts.size - 1] { @open_tuplet(ratio) }
    @read_note(parts[parts.size - 1].trim_chars("]"))
    for _ in 0..word.count("]") { @close_tuplet() }
  }

  expect @open.size == 1 and @position == end
  expect_clear_beats(Meter { count, unit: 1024 / denominator }, @open[0].ends)
}

fn Reader.read_note(edit self, word: Str) {
  match word[0] {
    'r' => expect @onsets.is_empty()
    '~' => expect not @onsets.is_empty()
    else => @onsets.push(@position)
  }

  (top, bottom) = two_numbers(word.trim_prefix("r").trim_prefix("~"), '/')
  expect bottom <= 32
  var sounding = fraction(top, bottom)
  for group in @open { sounding = sounding.times(group.in_time_of, group.count) }
  @position = @position.plus(sounding)

  length = 1024 * top / bottom
  plain = if top % 3 == 0 { length * 2 / 3 } else { length }
  expect plain.is_power_of_two()
  @open[@open.size - 1].add(length)
  @points += 10 * model.beam_count(plain)
  if plain != length { @points += 5 }
  if not word[0].is_digit() { @points += 15 }
}

fn Reader.open_tuplet(edit self, ratio: Str) {
  expect ratio is "3:2" | "5:4" | "7:4"
  expect @open.size <= @max_depth
  (count, in_time_of) = two_numbers(ratio, ':')
  @points += 12 * count + 20 * (@open.size - 1)
  @open.push(Open { count, in_time_of })
}

fn Reader.close_tuplet(edit self) {
  tuplet = @open.pop() else panic("no tuplet is open")
  length = tuplet.ends[tuplet.ends.size - 1]
  unit = length / tuplet.count
  expect unit * tuplet.count == length and unit.is_power_of_two() and unit >= 32
  expect_clear_beats(Meter { count: tuplet.count, unit }, tuplet.ends)
  @points += 25 * tuplet.ends.count(end => end % unit != 0)
  @open[@open.size - 1].add(unit * tuplet.in_time_of)
}

fn expect_clear_beats(meter: Meter, ends: [Int]) {
  for index, end in ends {
    expect model.may_stand(meter, if index == 0 { 0 } else { ends[index - 1] }, end)
  }
}

const signatures: List<Text> = ["4/4", "3/4", "2/2", "6/8", "7/8", "5/16", "12/8", "1/4"]

test "what's printed adds up, starts each note once, keeps the limits and has that cost"
    with scenarios {
  set_time_limit(120s)
  seed = each(0..24)
  var rng = random.new(u64(seed)), played = List<Int>(), time = rng.below(3000) - 100
  for _ in 0..1 + rng.below(30) {
    played.push(time)
    time += rng.below(if rng.below(8) == 0 { 5000 } else { 700 })
  }

  // `meters` has a signature for each bar, and `sections` says the same with repeats such as 4/4x3.
  var meters = List<Text>(), sections = List<Text>()
  for _ in 0..6 {
    signature = signatures[rng.below(signatures.size)]
    repeats = max(rng.below(4), 1)
    meters.grow_by(repeats, signature)
    sections.push(if repeats == 1 { signature } else { "{signature}x{repeats}" })
  }

  (max_depth, error_cost) = (seed % 4, 1 + seed % 3 * 10)
  options = "-t 80 -m {sections.join(",")} -d {max_depth} --error-cost {error_cost}"
  scenarios.run(main.main, autostart: false, () => {
    output = run_command(options, input: played.map(ms => "{ms}e-3").join(" ")).stdout
    var reader = Reader { max_depth }, onsets_before_bar = 0
    for index, line in output.cut_text("\n\n").0.lines() {
      words = line.words().list()
      expect words[..3] == ["{index + 1}", meters[min(index, meters.size - 1)], "|"]
      onsets_before_bar = reader.onsets.size
      reader.read_bar(words[1], words[3..words.size - 1])
    }

    expect reader.onsets.size == played.size
    expect onsets_before_bar < played.size  // The last note starts in the last bar.
    var thousandths = reader.points * 1000
    for index, onset in reader.onsets {
      micros = onset.top.mul_div(3_000_000, onset.bottom, :half_up) else panic("it fits")
      thousandths += (micros - played[index] * 1000).abs() * error_cost
    }

    expect decimal.read(output.words().last() else "", 3) == thousandths
  })
}
