// These tests run the real main on a simulated machine.
import server/scenarios { CommandResult, run_command, start_command, write_file }
import ./samples { default_limits, default_weights }

const melody = "0.01 0.51 0.66 0.84 1.0 1.73 2.97\n"

fn with_tool(scene: fn()) {
  scenarios.run(main, autostart: false, files: [("melody", melody)], scene)
}

// Returns the bars that a run prints, without its tables.
fn bars(arguments: Str, times: Str) -> Text {
  result = run_command(arguments, input: times)
  expect result.exit_code == 0
  result.stdout.cut_text("\n\n").0
}

fn refusal(message: Str) -> CommandResult {
  CommandResult { exit_code: 2, stderr: "quantize: {message}\n" }
}

test "a melody is printed with its costs, from a file or from standard input" with scenarios {
  expected = CommandResult {
    stdout: """
      1  4/4  | 1/4 3:2[1/8 1/8 1/8] 3/8 1/8 |
      2  2/4  | ~1/2 |
      3  3/8  | 3/8 |

                         amount  each     cost
      timing error (ms)  83.334     1   83.334
      ties and rests          1    15       15
      dots                    2     5       10
      beams                   4    10       40
      tuplet numbers          3    12       36
      nesting                 0    20        0
      subdivisions            0    25        0
      total                            184.334

      """,
  }

  with_tool(() => {
    expect run_command("--tempo 120 --meters 4/4,2/4,3/8 melody") == expected
    expect run_command("-t 120 -m 4/4,2/4,3/8", input: melody) == expected
  })
}

test "--notes shows an early note moving into the next bar" with scenarios {
  with_tool(() => {
    expect run_command("-t 120 -m 2/4 --notes", input: "0.01 0.97").stdout.contains("""
      note  bar  played (s)  written (s)  moved (ms)
         1    1    0.010000     0.000000     -10.000
         2    2    0.970000     1.000000      30.000
      """)
  })
}

test "--start says when the first bar begins, and earlier notes are written in it" with scenarios {
  with_tool(() => {
    expect bars("-t 120 --start 12.4 -m 3/4", "12.37 12.9 13.15 13.41 13.88")
      == "1  3/4  | 1/4 1/8 1/8 1/4 |\n2  3/4  | 3/4 |"
    expect run_command("-t 120 --start -2.0000004 --notes", input: "-900 -1.51").stdout.contains("""
      note  bar   played (s)  written (s)  moved (ms)
         1    1  -900.000000    -2.000000  898000.000
         2    1    -1.510000    -1.500000      10.000
      """)
    expect run_command("-t 120 --start soon melody")
      == refusal("--start: 'soon' isn't a number of seconds from -1000000 to 1000000")
  })
}

test "--tempo takes a list" with scenarios {
  with_tool(() => {
    expect bars("-t 120x2,60 -m 2/4", "0 0.5 1 1.5 2 3 4")
      == "1  2/4  | 1/4 1/4 |\n2  2/4  | 1/4 1/4 |\n3  2/4  | 1/4 1/4 |\n4  2/4  | 1/2 |"
    expect run_command("-t 90x16,0 melody") == refusal(
      "--tempo: '0' isn't a tempo such as 72, or 90x16 for sixteen bars. A tempo is from 1 to 10000, with at most 3 decimal places"
    )
  })
}

test "a note moves across a tap, and a tuplet spans one" with scenarios {
  with_tool(() => {
    write_file("taps", "2 2.5 3 3.6 4.4")
    expect bars("--beats taps", "2 2.47 3.03 3.4 3.87") == "1  4/4  | 1/4 1/4 3:2[1/4 1/4 1/4] |"
  })
}

test "with no notes, --bars has only its heading" with scenarios {
  with_tool(() => { expect bars("-t 60 --bars", "") == "bar  starts (s)  tempo" })
}

test "spare taps add no bars" with scenarios {
  with_tool(() => {
    write_file("taps", "1 3 6 7 8")
    expect bars("--downbeats taps", "1 2 3") == "1  4/4  | 1/2 1/2 |\n2  4/4  | 1/1 |"
  })
}

test "--end is read as a note's time is, and may be the very moment of the last note"
    with scenarios {
  with_tool(() => {
    expect bars("-t 120 --end 2", "0 1 2") == "1  4/4  | 1/2 1/2 |\n2  4/4  | 1/1 |"
    expect bars("-t 120 --end 1.9999996", "0 1 2.0000004") == bars("-t 120", "0 1 2")
    expect bars("-t 120 --start -9 --end -6e0", "-9") == "1  4/4  | 1/1 |\n2  4/4  | ~1/1 |"
  })
}

test "--end goes by when the last note was played, and not where it's written" with scenarios {
  with_tool(() => {
    expect bars("-t 120 --end 1.98", "0 1.97") == "1  4/4  | 1/1 |\n2  4/4  | 1/1 |"
    expect bars("-t 120 --start 5 --end 2", "1") == "1  4/4  | 1/1 |"
    expect run_command("-t 120 --end 2.01", input: "0 2.02")
      == refusal("--end: 2.01 is earlier than the last note, at 2.02")
  })
}

test "an end that's too early or isn't a time is refused" with scenarios {
  with_tool(() => {
    for end in ["1.9", "1.999999", "-10", "0"] {
      expect run_command("--tempo 120 --end {end}", input: "0 1 2\n")
        == refusal("--end: {end} is earlier than the last note, at 2")
    }

    times = each("0 1 2\n", "")
    for end in ["soon", "nan", "inf", "1000000.000001", "-1000000.000001"] {
      expect run_command("--tempo 120 --end {end}", input: times)
        == refusal("--end: '{end}' isn't a number of seconds from -1000000 to 1000000")
    }
  })
}

test "with no notes, an end changes nothing" with scenarios {
  with_tool(() => {
    expect run_command("-t 10000 --bars --end {each(-1_000_000, 1_000_000)}", input: "")
      == run_command("-t 10000 --bars", input: "")
  })
}

test "the timing has to come from just one option" with scenarios {
  with_tool(() => {
    write_file("taps", "0 0.5 1")
    for options in [
      "",
      "--start 1",
      "-t 60 --beats taps",
      "-t 60 --downbeats taps",
      "--beats taps --downbeats taps",
      "-t 60 --beats taps --downbeats taps",
    ] {
      expect run_command("melody {options}")
        == refusal("exactly one of --tempo, --beats and --downbeats is needed (see --help)")
    }

    for option in ["--beats", "--downbeats"] {
      expect run_command("{option} taps --start 0", input: "0 1") == refusal(
        "--start can't be given with --beats or --downbeats, since the first tap starts the first bar (see --help)"
      )
    }
  })
}

test "bad taps are refused with their option, even spare ones" with scenarios {
  with_tool(() => {
    write_file("bounced", "0\n0.5\n0.504 # the key bounced\n1\n")
    write_file("single", "# only one\n0.25\n")
    write_file("spare", "0 2 4 6 8\n249")
    expect run_command("--beats bounced", input: "0 1\n")
      == refusal("--beats: line 3: the gap before 0.504 means a tempo outside 1 to 10000")
    expect run_command("--downbeats single", input: "0 1\n")
      == refusal("--downbeats: there have to be two taps or more")
    expect run_command("--downbeats spare", input: "0 1\n")
      == refusal("--downbeats: line 2: the gap before 249 means a tempo outside 1 to 10000")
    expect run_command("--beats missing melody")
      == refusal("--beats: \"missing\": no such file or folder")
  })
}

test "each limit changes what may be written" with scenarios {
  nested = "0 0.667 1.333 1.556 1.778"
  with_tool(() => {
    expect bars("-t 60 -m 2/4", nested) == "1  2/4  | 3:2[1/4 1/4 3:2[1/8 1/8 1/8]] |"
    expect bars("-t 60 -m 2/4 --max-depth 1 --tuplets 3:2", nested).count("[") == 1
    expect not bars("-t 60 -m 2/4 --tuplets 5:4", nested).contains("3:2")
    expect bars("-t 60 -m 2/4 -d 0 --shortest 1/4", "0 0.7") == "1  2/4  | 1/4 1/4 |"
  })
}

test "the default meter and limits are those in README.md" with scenarios {
  // Timing is so dear that this piece comes out differently if any of them changes.
  (exact, times) = ("-t 60 --error-cost 1000", "0 0.143 0.6 1.13 1.77 2.31 2.9 3.41")
  with_tool(() => {
    expect bars(exact, times)
      == bars("{exact} -m 4/4 -d 2 --tuplets 3:2,5:4,7:4 --shortest 1/32", times)
    for changed in [
      "-m 3/4",
      "-d 1",
      "-d 3",
      "--tuplets 3:2,5:4",
      "--tuplets 3:2,7:4",
      "--tuplets 5:4,7:4",
      "--shortest 1/16",
      "--shortest 1/64",
    ] {
      expect (changed, bars(exact, times)) != (changed, bars("{exact} {changed}", times))
    }
  })
}

test "the defaults that the other tests use are the program's" {
  options = Options {
    file: none,
    tempo: "60",
    start: none,
    beats: none,
    downbeats: none,
    end: none,
    bars: false,
    notes: false,
  }

  expect options.limits() == default_limits and options.weights() == default_weights
}

test "a repeated meter lasts for that many bars, and the last one goes on" with scenarios {
  with_tool(() => {
    expect bars("-t 60 -m 1/4x2,2/4x3,3/4x2,1/2x2", "0 18")
        .lines()
        .map(line => line.words().get(1) else "")
      == ["1/4", "1/4", "2/4", "2/4", "2/4", "3/4", "3/4", "1/2", "1/2", "1/2"]
  })
}

test "each cost reaches its own line of the bill" with scenarios {
  costs =
    "--error-cost 0.5 --tie-cost 2 --dot-cost 3 --beam-cost 4 --tuplet-cost 5 --nesting-cost 6"
  with_tool(() => {
    lines = run_command("-t 120 {costs} --subdivision-cost 7", input: "").stdout.lines()
    expect lines[1..8].map(line => line[17..].words().get(1) else "")
      == ["0.5", "2", "3", "4", "5", "6", "7"]
  })
}

test "bad input and options are refused, and nothing is printed" with scenarios {
  with_tool(() => {
    expect run_command("-t 120 missing") == refusal("\"missing\": no such file or folder")
    expect run_command("-t 120", input: "1\n0")
      == refusal("line 2: 0 is earlier than the note before it")
    expect run_command("-t 120 -m 3/64 melody") == refusal("--meters: 3/64 needs --shortest 1/64")
    for options in ["", "-t 0", "-t 60 -d 9", "-t 60 --error-cost 0", "-t 60 --tie-cost -1"] {
      result = run_command("melody {options}")
      expect result.exit_code == 2 and result.stdout == ""
    }
  })
}

test "a reader that goes away ends the tool with 141" with scenarios {
  with_tool(() => {
    process = start_command("-t 120 melody")
    process.close_output()
    expect process.wait_for_exit(1m) == 141
  })
}
