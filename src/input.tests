import decimal
import ./samples { meter }

test "times may share a line, repeat, come before the first bar and have comments" {
  expect times("\u{feff}# take 2\r\n-0.02\t0.30000000000000004 # late\n\n1 1 1.5e1")
    == [-20_000, 300_000, 1_000_000, 1_000_000, 15_000_000]
}

test "a comment ends at a carriage return" {
  expect times("0\r0.5 # late\r1\r1.5\r") == [0, 500_000, 1_000_000, 1_500_000]
}

// Every way that Unicode has to end a line.
table Ending          | characters: Str {
  line_feed           | "\n"
  carriage_return     | "\r"
  both                | "\r\n"
  vertical_tab        | "\u{b}"
  form_feed           | "\u{c}"
  next_line           | "\u{85}"
  line_separator      | "\u{2028}"
  paragraph_separator | "\u{2029}"
}

table Comment | characters: Str {
  absent      | ""
  empty       | "#"
  words       | " # très vite…"
  numbers     | "# 1 2.5 #3"
}

// `gaps` has the microseconds from each note's predecessor to it.
type Line { gaps: List<u16>, comment: Comment, ending: Ending }

test "every time is read and every line is counted, however a file is laid out" (
  lines: List<Line>,
) {
  var text = "", written = List<Int>(), time = -50_000
  for line in lines {
    text.add(" ")  // This keeps one line's CR apart from the next one's LF.
    for gap in line.gaps {
      time += Int(gap)
      written.push(time)
      text.add("\t{decimal.text(time, 6)}")
    }

    text.add("{line.comment.characters}{line.ending.characters}")
  }

  expect times(text) == written
  expect times("{text}soon") fails Invalid {
    message: "line {lines.size + 1}: 'soon' isn't a number of seconds from -1000000 to 1000000",
  }
}

test "a time has to be a number in range" {
  word = each("soon", "nan", "inf", "1,5", "1000000.1", "-1e7", "1e300")
  expect times("\n{word}") fails Invalid {
    message: "line 2: '{word}' isn't a number of seconds from -1000000 to 1000000",
  }
}

expect times("1\n0.5") fails Invalid { message: "line 2: 0.5 is earlier than the note before it" }

fn beats(text: Str, meters: Str = "4/4") -> Taps { tap_times(text, :beats, sections(meters, 1)) }

expect beats("\u{feff}-1 # one\r-0.5000004\t2e-1\n") == [-1_000_000, -500_000, 200_000]

test "a faulty tap is refused with its line" {
  (text, problem) = each(
    ("0\n\nsoon", "line 3: 'soon' isn't a number of seconds from -1000000 to 1000000"),
    ("0 1\r1.0000001", "line 2: 1.0000001 isn't later than the tap before it"),
    ("0 1\r\n0.5 2\nsoon", "line 2: 0.5 isn't later than the tap before it"),
    ("0\n1\n1.005999", "line 3: the gap before 1.005999 means a tempo outside 1 to 10000"),
    ("0\n60.000001", "line 2: the gap before 60.000001 means a tempo outside 1 to 10000"),
    ("", "there have to be two taps or more"),
    ("1 # 2", "there have to be two taps or more"),
  )

  expect beats(text) fails Invalid { message: "--beats: {problem}" }
}

test "a gap's tempo is judged by the meter of the bar that it's in" {
  // A quarter, two halves and two dotted quarters, at the slowest and the fastest tempo.
  meters = "1/4,2/2,6/8"
  expect beats("0 60 180 300 390 480", meters).size == 6
  expect beats("0 0.006 0.018 0.030 0.039 0.048", meters).size == 6
  expect beats(
    each("0 61", "0 60 180 300 391", "0 0.006 0.017", "0 0.006 0.018 0.030 0.038"),
    meters,
  ) fails Invalid { .. }
}

expect passages("90x16, 72.5")
  == [Passage { tempo: 90, bars: 16 }, Passage { tempo: 72.5, bars: 1 }]

test "a tempo may be written as any decimal number" {
  expect passages(each("120", "+120", "120.", "120.0000", "1.2e2", "0120"))
    == [Passage { tempo: 120, bars: 1 }]
}

test "each tempo of a list is in range, and lasts a bar or more" {
  text = each(
    "",
    "fast",
    "90,",
    ",90",
    "90x",
    "x4",
    "90x0",
    "90x-1",
    "90x1.5",
    "90x2x2",
    "90,0.999",
    "90,10000.001",
    "90,60.0001",
  )
  expect passages(text) fails Invalid { .. }
}

expect sections("4/4x8, 7/16", 32)
  == [Section { meter: meter(4, 4), bars: 8 }, Section { meter: meter(7, 16), bars: 1 }]

test "a meter needs two numbers, and a note for its pulse" {
  text = each("", "4", "4/4,", "0/4", "4/0", "4/3", "-3/4", "1000/4", "4/2048", "4/4x0", "4/4x")
  expect sections(text, 1) fails Invalid { .. }
}

expect sections("3/64", 32) fails Invalid { message: "--meters: 3/64 needs --shortest 1/64" }

test "a list is refused for its first fault, whichever kind that is" {
  expect sections("3/64, 4/3", 32) fails Invalid { message: "--meters: 3/64 needs --shortest 1/64" }
  expect sections("4/4, 4/3 ,3/64", 32) fails Invalid {
    message: "--meters: '4/3' isn't a meter such as 3/4, or 6/8x4 for four bars. The upper number is from 1 to 999, and the lower is 1, 2, 4, 8 and so on to 1024",
  }

  expect ratios("3:2,5:2,x") fails Invalid {
    message: "--tuplets: '5:2' isn't a tuplet such as 3:2. Its numbers differ, go up to 32, and each is less than twice the other",
  }
}

expect ratios("3:2, 2:3,3:2")
  == [Ratio { count: 3, in_time_of: 2 }, Ratio { count: 2, in_time_of: 3 }]

test "a tuplet's numbers are different and close" {
  expect ratios(each("", "3", "3:3", "4:2", "2:4", "0:1", "33:32")) fails Invalid { .. }
}

expect shortest("1/1") == 1024 and shortest("1/1024") == 1

test "the shortest note is a plain one" {
  expect shortest(each("32", "1/12", "3/16", "1/0")) fails Invalid { .. }
}

test "no text makes a reader panic" (text: Text) {
  _ = times(text) catch _ {}
  _ = beats(text) catch _ {}
  _ = moment("--start", text) catch _ {}
  _ = passages(text) catch _ {}
  _ = sections(text, 32) catch _ {}
  _ = ratios(text) catch _ {}
  _ = shortest(text) catch _ {}
}
