// Whole runs, as the owner worked them out.
import server/scenarios { CommandResult, run_command }
import ./main

fn expect_run(options: Str, input: Str, printed: Str, files: [(Str, [u8])] = []) {
  scenarios.run(main.main, autostart: false, files: files, () => {
    expect run_command(options, input: input) == CommandResult { stdout: printed }
  })
}

fn expect_refusal(options: Str, input: Str, mentioning: Str) {
  scenarios.run(main.main, autostart: false, () => {
    result = run_command(options, input: input)
    expect result.exit_code == 2 and result.stdout == "" and result.stderr.contains(mentioning)
  })
}

test "a late start, with one tempo" with scenarios {
  printed = """
    1  3/4  | 1/4 1/8 1/8 1/4 |
    2  3/4  | 3/4 |

    bar  starts (s)    tempo
      1   12.400000  120.000
      2   13.900000  120.000

    note  bar  played (s)  written (s)  moved (ms)
       1    1   12.370000    12.400000      30.000
       2    1   12.900000    12.900000       0.000
       3    1   13.150000    13.150000       0.000
       4    1   13.410000    13.400000     -10.000
       5    2   13.880000    13.900000      20.000

                       amount  each  cost
    timing error (ms)      60     1    60
    ties and rests          0    15     0
    dots                    1     5     5
    beams                   2    10    20
    tuplet numbers          0    12     0
    nesting                 0    20     0
    subdivisions            0    25     0
    total                              85

    """

  expect_run(
    "--tempo 120 --start 12.4 --meters 3/4 --bars --notes",
    "12.37 12.9 13.15 13.41 13.88\n",
    printed,
  )
}

test "changes of tempo that don't line up with those of meter" with scenarios {
  printed = """
    1  2/4  | 1/4 1/4 |
    2  2/4  | 1/4 1/4 |
    3  2/4  | 1/4 1/4 |
    4  3/8  | ~1/8 1/8 1/8 |
    5  2/4  | 1/4 1/4 |

    bar  starts (s)   tempo
      1    0.000000  70.000
      2    1.714286  70.000
      3    3.428571  90.000
      4    4.761904  90.000
      5    5.761904  52.500

    note  bar  played (s)  written (s)  moved (ms)
       1    1    0.000000     0.000000       0.000
       2    1    0.860000     0.857143      -2.857
       3    2    1.710000     1.714286       4.286
       4    2    2.580000     2.571429      -8.571
       5    3    3.430000     3.428571      -1.429
       6    3    4.100000     4.095238      -4.762
       7    4    5.095000     5.095238       0.238
       8    4    5.430000     5.428571      -1.429
       9    5    5.760000     5.761904       1.904
      10    5    6.900000     6.904761       4.761

                       amount  each    cost
    timing error (ms)  30.237     1  30.237
    ties and rests          1    15      15
    dots                    0     5       0
    beams                   3    10      30
    tuplet numbers          0    12       0
    nesting                 0    20       0
    subdivisions            0    25       0
    total                            75.237

    """

  expect_run(
    "--tempo 70,70,90x2,52.5 --meters 2/4x3,3/8,2/4 --bars --notes",
    "0 0.86 1.71 2.58 3.43 4.1 5.095 5.43 5.76 6.9\n",
    printed,
  )
}

test "beats that slow down, with a triplet across a tap" with scenarios {
  printed = """
    1  4/4  | 1/4 1/8 1/8 3:2[1/4 1/4 1/4] |
    2  4/4  | 1/4 3/4 |

    bar  starts (s)    tempo
      1    2.000000  100.000
      2    4.400000   48.000

    note  bar  played (s)  written (s)  moved (ms)
       1    1    2.000000     2.000000       0.000
       2    1    2.500000     2.500000       0.000
       3    1    2.750000     2.750000       0.000
       4    1    3.000000     3.000000       0.000
       5    1    3.400000     3.400000       0.000
       6    1    3.870000     3.866667      -3.333
       7    2    4.410000     4.400000     -10.000
       8    2    5.400000     5.400000       0.000

                       amount  each    cost
    timing error (ms)  13.333     1  13.333
    ties and rests          0    15       0
    dots                    1     5       5
    beams                   2    10      20
    tuplet numbers          3    12      36
    nesting                 0    20       0
    subdivisions            0    25       0
    total                            74.333

    """

  expect_run(
    "--beats taps.txt --bars --notes",
    "2 2.5 2.75 3 3.4 3.87 4.41 5.4\n",
    printed,
    files: [("taps.txt", "2 2.5 3 3.6 # slowing down\n4.4 5.4 6.6 8\n")],
  )
}

test "beats that run out before a change of meter" with scenarios {
  printed = """
    1  6/8  | 1/8 1/8 1/8 3/8 |
    2  6/8  | 1/8 1/4 3/8 |
    3  2/4  | ~1/8 1/8 1/4 |
    4  2/4  | 1/2 |

    bar  starts (s)    tempo
      1   -1.000000  100.000
      2    0.800000   75.000
      3    3.200000   75.000
      4    4.800000   75.000

    note  bar  played (s)  written (s)  moved (ms)
       1    1   -1.000000    -1.000000       0.000
       2    1   -0.700000    -0.700000       0.000
       3    1   -0.400000    -0.400000       0.000
       4    1   -0.100000    -0.100000       0.000
       5    2    0.800000     0.800000       0.000
       6    2    1.200000     1.200000       0.000
       7    2    2.000000     2.000000       0.000
       8    3    3.600000     3.600000       0.000
       9    3    4.010000     4.000000     -10.000
      10    4    4.800000     4.800000       0.000

                       amount  each  cost
    timing error (ms)      10     1    10
    ties and rests          1    15    15
    dots                    2     5    10
    beams                   6    10    60
    tuplet numbers          0    12     0
    nesting                 0    20     0
    subdivisions            0    25     0
    total                              95

    """

  expect_run(
    "--beats taps.txt --meters 6/8x2,2/4 --bars --notes",
    "-1 -0.7 -0.4 -0.1 0.8 1.2 2 3.6 4.01 4.8\n",
    printed,
    files: [("taps.txt", "-1\n-0.1\n0.8\n2\n")],
  )
}

test "downbeats, with a nested tuplet" with scenarios {
  printed = """
    1  7/8  | 1/4 1/4 3/8 |
    2  3/4  | 1/4 3:2[1/8 1/8 3:2[1/16 1/16 1/16]] 1/4 |
    3  3/4  | 1/4 1/2 |

    bar  starts (s)    tempo
      1    1.000000  100.000
      2    3.100000   60.000
      3    6.100000   54.545

                       amount  each     cost
    timing error (ms)  49.999     1   49.999
    ties and rests          0    15        0
    dots                    1     5        5
    beams                   8    10       80
    tuplet numbers          6    12       72
    nesting                 1    20       20
    subdivisions            0    25        0
    total                            226.999

    """

  expect_run(
    "--downbeats taps.txt --meters 7/8,3/4 --bars",
    "1 1.6 2.2 3.1 4.1 4.43 4.77 4.88 4.99 5.1 6.06 7.2\n",
    printed,
    files: [("taps.txt", "1 3.1 6.1 9.4\n")],
  )
}

test "a last note that's held for three bars" with scenarios {
  printed = """
    1  4/4  | 1/4 1/4 1/4 1/4 |
    2  4/4  | 1/1 |
    3  4/4  | ~1/1 |
    4  4/4  | ~1/1 |

                       amount  each  cost
    timing error (ms)      10     1    10
    ties and rests          2    15    30
    dots                    0     5     0
    beams                   0    10     0
    tuplet numbers          0    12     0
    nesting                 0    20     0
    subdivisions            0    25     0
    total                              40

    """

  expect_run("--tempo 120 --end 7.9", "0 0.5 1.01 1.5 2\n", printed)
}

test "a held note across changes of tempo and meter" with scenarios {
  printed = """
    1  4/4  | 1/2 1/4 1/4 |
    2  3/4  | ~3/4 |
    3  6/8  | ~3/4 |
    4  2/4  | ~1/2 |

    bar  starts (s)    tempo
      1    1.000000  120.000
      2    3.000000  120.000
      3    4.500000   60.000
      4    7.500000   60.000

    note  bar  played (s)  written (s)  moved (ms)
       1    1    1.000000     1.000000       0.000
       2    1    2.000000     2.000000       0.000
       3    1    2.510000     2.500000     -10.000

                       amount  each  cost
    timing error (ms)      10     1    10
    ties and rests          3    15    45
    dots                    2     5    10
    beams                   0    10     0
    tuplet numbers          0    12     0
    nesting                 0    20     0
    subdivisions            0    25     0
    total                              65

    """

  expect_run(
    "--tempo 120x2,60 --meters 4/4,3/4,6/8,2/4 --start 1 --end 9.7 --bars --notes",
    "1 2 2.51\n",
    printed,
  )
}

test "an end that's halfway between two bar lines" with scenarios {
  printed = """
    1  2/4  | 1/4 1/4 |
    2  2/4  | ~1/2 |

                       amount  each  cost
    timing error (ms)       0     1     0
    ties and rests          1    15    15
    dots                    0     5     0
    beams                   0    10     0
    tuplet numbers          0    12     0
    nesting                 0    20     0
    subdivisions            0    25     0
    total                              15

    """

  expect_run("--tempo 60 --meters 2/4 --end 3", "0 1\n", printed)
}

test "an end that's just before halfway" with scenarios {
  printed = """
    1  2/4  | 1/4 1/4 |

                       amount  each  cost
    timing error (ms)       0     1     0
    ties and rests          0    15     0
    dots                    0     5     0
    beams                   0    10     0
    tuplet numbers          0    12     0
    nesting                 0    20     0
    subdivisions            0    25     0
    total                               0

    """

  expect_run("--tempo 60 --meters 2/4 --end 2.999999", "0 1\n", printed)
}

test "a note that's held past the last tap" with scenarios {
  printed = """
    1  3/4  | 1/4 1/4 1/4 |
    2  3/4  | 3/4 |
    3  3/4  | ~3/4 |
    4  3/4  | ~3/4 |

    bar  starts (s)    tempo
      1    1.000000  120.000
      2    2.500000   75.000
      3    4.900000   75.000
      4    7.300000   75.000

                       amount  each  cost
    timing error (ms)       0     1     0
    ties and rests          2    15    30
    dots                    3     5    15
    beams                   0    10     0
    tuplet numbers          0    12     0
    nesting                 0    20     0
    subdivisions            0    25     0
    total                              45

    """

  expect_run("--downbeats taps.txt --meters 3/4 --end 10 --bars", "1 1.5 2 2.5\n", printed, files: [
    ("taps.txt", "1 2.5 4.9\n"),
  ])
}

test "an end that the piece reaches anyway" with scenarios {
  printed = """
    1  4/4  | 1/2 1/2 |
    2  4/4  | 1/1 |

                       amount  each  cost
    timing error (ms)       0     1     0
    ties and rests          0    15     0
    dots                    0     5     0
    beams                   0    10     0
    tuplet numbers          0    12     0
    nesting                 0    20     0
    subdivisions            0    25     0
    total                               0

    """

  expect_run("--tempo 120 --end 2.2", "0 1 2\n", printed)
}

// Returns the times of `count` eighths at a tempo of 120, with the first at `second`.
fn eighths(second: Int, count: Size) -> Text {
  List.filled_by(count, note => "{second + note / 4}.{note % 4 * 25} ").join("")
}

test "a hole in the taps, which crowds the notes around it" with scenarios {
  printed = """
    1  4/4  | 1/8 1/8 1/8 1/8 1/8 1/8 1/8 1/8 |
    2  4/4  | 1/8 1/8 1/8 1/8 1/8 1/8 1/8 7:4[1/16 1/32 7:4[1/32 1/32 1/32 1/32 1/32 1/32 1/32]] |
    3  4/4  | 7:4[7:4[1/32 1/32 1/32 1/32 1/32 1/32 1/32] 7:4[1/32 1/32 1/32 1/32 1/32 1/32 1/32] 7:4[1/32 1/32 1/32 1/32 1/32 1/32 1/32] 7:4[1/32 1/32 1/32 1/32 1/32 1/32 1/32] 7:4[1/32 1/32 1/32 1/32 3/32] 1/4] 1/8 1/8 1/8 1/8 |
    4  4/4  | 1/8 1/8 1/8 1/8 1/8 1/8 1/8 1/8 |
    5  4/4  | 1/8 3/8 ~1/2 |

    bar  starts (s)    tempo
      1    0.000000  120.000
      2    2.000000  120.000
      3    4.000000   20.870
      4   15.500000  120.000
      5   17.500000  120.000

                          amount  each       cost
    timing error (ms)  40214.284     1  40214.284
    ties and rests             1    15         15
    dots                       2     5         10
    beams                    152    10       1520
    tuplet numbers            56    12        672
    nesting                    6    20        120
    subdivisions               0    25          0
    total                               42551.284

    """

  expect_run("--beats taps.txt --bars", eighths(0, 72), printed, files: [
    ("taps.txt", "0 0.5 1 1.5 2 2.5 3 3.5 4\n14 14.5 15 15.5 16 16.5 17 17.5 18\n"),
  ])
}

test "a stray last note, when timing costs little" with scenarios {
  printed = """
    1  2/4  | 1/8 1/8 1/8 1/8 |
    2  2/4  | 1/8 1/8 1/8 1/8 |
    3  2/4  | 1/8 1/8 1/4 |
    4  2/4  | 1/4 1/4 |
    5  2/4  | 1/4 1/4 |
    6  2/4  | 1/2 |
    7  2/4  | 1/2 |

                       amount  each   cost
    timing error (ms)   17750  0.01  177.5
    ties and rests          0    15      0
    dots                    0     5      0
    beams                  10    10    100
    tuplet numbers          0    12      0
    nesting                 0    20      0
    subdivisions            0    25      0
    total                            277.5

    """

  expect_run("--tempo 120 --meters 2/4 --error-cost 0.01", eighths(0, 16) + "20", printed)
}

test "a pause that's closed up, when ties are priced out" with scenarios {
  printed = """
    1  4/4  | 1/8 1/8 1/8 1/8 1/8 1/8 1/8 1/8 |
    2  4/4  | 1/8 1/8 1/8 1/8 1/8 3/8 |
    3  4/4  | 1/1 |
    4  4/4  | 1/1 |
    5  4/4  | 1/1 |
    6  4/4  | 1/4 1/8 1/8 1/8 1/8 1/8 1/8 |
    7  4/4  | 1/8 1/8 1/8 1/8 1/8 1/8 1/8 1/8 |

                       amount     each  cost
    timing error (ms)    5000        1  5000
    ties and rests          0  1000000     0
    dots                    1        5     5
    beams                  27       10   270
    tuplet numbers          0       12     0
    nesting                 0       20     0
    subdivisions            0       25     0
    total                               5275

    """

  expect_run("--tempo 120 --tie-cost 1000000", eighths(0, 16) + eighths(10, 16), printed)
}

test "eighths in 6/8, when beams are priced out" with scenarios {
  printed = """
     1  6/8  | 3/8 3/8 |
     2  6/8  | 3/8 3/8 |
     3  6/8  | 3/8 3/8 |
     4  6/8  | 3/8 3/8 |
     5  6/8  | 3/8 3/8 |
     6  6/8  | 3/8 3/8 |
     7  6/8  | 3/8 3/8 |
     8  6/8  | 3/8 3/8 |
     9  6/8  | 3/8 3/8 |
    10  6/8  | 3/8 3/8 |
    11  6/8  | 3/8 3/8 |
    12  6/8  | 3/8 3/8 |
    13  6/8  | 3/8 3/8 |
    14  6/8  | 3/8 3/8 |
    15  6/8  | 3/8 3/8 |
    16  6/8  | 3/8 3/8 |
    17  6/8  | 3/8 3/8 |
    18  6/8  | 3/8 3/8 |
    19  6/8  | 3/8 3/8 |
    20  6/8  | 3/8 3/8 |
    21  6/8  | 3/8 3/8 |
    22  6/8  | 3/8 3/8 |
    23  6/8  | 3/8 3/8 |
    24  6/8  | 3/8 3/8 |

                       amount     each    cost
    timing error (ms)  564000        1  564000
    ties and rests          0       15       0
    dots                   48        5     240
    beams                   0  1000000       0
    tuplet numbers          0       12       0
    nesting                 0       20       0
    subdivisions            0       25       0
    total                               564240

    """

  expect_run("--tempo 120 --meters 6/8 --beam-cost 1000000", eighths(0, 48), printed)
}

test "one long bar" with scenarios {
  printed = """
    1  16/4  | 1/4 1/4 3:2[1/4 1/4 1/4] 1/1 1/1 1/1 |

                       amount  each    cost
    timing error (ms)  13.334     1  13.334
    ties and rests          0    15       0
    dots                    0     5       0
    beams                   0    10       0
    tuplet numbers          3    12      36
    nesting                 0    20       0
    subdivisions            0    25       0
    total                            49.334

    """

  expect_run("--tempo 120 --meters 16/4", "0 0.5 1 1.34 1.66 2 4 6\n", printed)
}

test "dear ties that move exact notes, to reach the end" with scenarios {
  printed = """
    1  4/4  | 1/4 3/4 |
    2  4/4  | 1/1 |
    3  4/4  | 1/1 |
    4  4/4  | ~1/1 |

    note  bar  played (s)  written (s)  moved (ms)
       1    1    0.000000     0.000000       0.000
       2    1    0.500000     0.500000       0.000
       3    2    1.000000     2.000000    1000.000
       4    3    1.500000     4.000000    2500.000

                       amount  each  cost
    timing error (ms)    3500     1  3500
    ties and rests          1  5000  5000
    dots                    1     5     5
    beams                   0    10     0
    tuplet numbers          0    12     0
    nesting                 0    20     0
    subdivisions            0    25     0
    total                            8505

    """

  expect_run("--tempo 120 --tie-cost 5000 --end 8 --notes", "0 0.5 1 1.5\n", printed)
}

test "an early last note, with no end" with scenarios {
  printed = """
    1  4/4  | 1/4 1/4 1/4 3/16 1/16 |

                       amount  each  cost
    timing error (ms)      40     1    40
    ties and rests          0    15     0
    dots                    1     5     5
    beams                   3    10    30
    tuplet numbers          0    12     0
    nesting                 0    20     0
    subdivisions            0    25     0
    total                              75

    """

  expect_run("--tempo 120", "0 0.5 1 1.5 1.915\n", printed)
}

test "the same note, when an end adds a bar" with scenarios {
  printed = """
    1  4/4  | 1/4 1/4 1/4 1/4 |
    2  4/4  | 1/1 |

                       amount  each  cost
    timing error (ms)      85     1    85
    ties and rests          0    15     0
    dots                    0     5     0
    beams                   0    10     0
    tuplet numbers          0    12     0
    nesting                 0    20     0
    subdivisions            0    25     0
    total                              85

    """

  expect_run("--tempo 120 --end 4", "0 0.5 1 1.5 1.915\n", printed)
}

test "a file with comments, and tuplets of one's own in 6/8" with scenarios {
  printed = """
    1  6/8  | r3/4 |
    2  6/8  | r3/8 4:3[1/8 1/8 1/8 1/8] |
    3  6/8  | 3/8 3/8 |

                       amount  each  cost
    timing error (ms)      20     1    20
    ties and rests          2    15    30
    dots                    4     5    20
    beams                   4    10    40
    tuplet numbers          4    12    48
    nesting                 0    20     0
    subdivisions            0    25     0
    total                             158

    """

  expect_run(
    "--tempo 90 --meters 6/8 --tuplets 4:3,3:4 --shortest 1/16 melody.txt",
    input: "",
    printed: printed,
    files: [("melody.txt", "# take 2\n3.01 3.25 3.49 3.75 # four in a beat\n4 5\n")],
  )
}

test "costs with decimals, and subdivisions in a tuplet" with scenarios {
  printed = """
    1  2/4  | 3:2[1/4 1/8 1/8 1/16 3/16] |

                       amount   each    cost
    timing error (ms)   0.666    2.5   1.665
    ties and rests          0     15       0
    dots                    1      0       0
    beams                   5     10      50
    tuplet numbers          3  7.125  21.375
    nesting                 0     20       0
    subdivisions            2   0.75     1.5
    total                              74.54

    """

  expect_run(
    "--tempo 60 --meters 2/4 --max-depth 1 --tuplets 3:2 --error-cost 2.5 --dot-cost 0 --tuplet-cost 7.125 --subdivision-cost 0.75",
    "0 0.667 1 1.333 1.5\n",
    printed,
  )
}

test "limits that are too tight, which stretch the piece" with scenarios {
  printed = """
    1  4/4  | 1/4 1/4 1/4 1/4 |
    2  4/4  | 1/4 3/4 |

    note  bar  played (s)  written (s)  moved (ms)
       1    1    0.000000     0.000000       0.000
       2    1    0.250000     0.500000     250.000
       3    1    0.500000     1.000000     500.000
       4    1    0.750000     1.500000     750.000
       5    2    1.000000     2.000000    1000.000
       6    2    1.250000     2.500000    1250.000

                       amount  each  cost
    timing error (ms)    3750     1  3750
    ties and rests          0    15     0
    dots                    1     5     5
    beams                   0    10     0
    tuplet numbers          0    12     0
    nesting                 0    20     0
    subdivisions            0    25     0
    total                            3755

    """

  expect_run(
    "--tempo 120 --max-depth 0 --shortest 1/4 --notes",
    "0 0.25 0.5 0.75 1 1.25\n",
    printed,
  )
}

test "a note from before the first bar, and two at one moment" with scenarios {
  printed = """
    1  2/4  | 1/4 1/32 3/32 ~1/8 |
    2  2/4  | 1/2 |

    note  bar  played (s)  written (s)  moved (ms)
       1    1   -3.000000     0.000000    3000.000
       2    1    0.510000     0.500000     -10.000
       3    1    0.510000     0.562500      52.500
       4    2    1.000000     1.000000       0.000

                       amount  each    cost
    timing error (ms)  3062.5     1  3062.5
    ties and rests          1    15      15
    dots                    1     5       5
    beams                   6    10      60
    tuplet numbers          0    12       0
    nesting                 0    20       0
    subdivisions            0    25       0
    total                            3142.5

    """

  expect_run("--tempo 120 --meters 2/4 --max-depth 0 --notes", "-3 0.51 0.51 1\n", printed)
}

test "a decimal comma in the tempo, which makes it a list" with scenarios {
  printed = """
    1  1/4  | 1/4 |
    2  1/4  | 1/8 1/8 |

    bar  starts (s)   tempo
      1    0.000000  92.000
      2    0.652174   5.000

                       amount  each    cost
    timing error (ms)   4.348     1   4.348
    ties and rests          0    15       0
    dots                    0     5       0
    beams                   2    10      20
    tuplet numbers          0    12       0
    nesting                 0    20       0
    subdivisions            0    25       0
    total                            24.348

    """

  expect_run("--tempo 92,5 --meters 1/4 --bars", "0 0.65 6.65\n", printed)
}

test "no notes, with an end and every table" with scenarios {
  printed = """
    bar  starts (s)  tempo

    note  bar  played (s)  written (s)  moved (ms)

                       amount  each  cost
    timing error (ms)       0     1     0
    ties and rests          0    15     0
    dots                    0     5     0
    beams                   0    10     0
    tuplet numbers          0    12     0
    nesting                 0    20     0
    subdivisions            0    25     0
    total                               0

    """

  expect_run("--tempo 120 --end 8 --bars --notes", "# nothing was played\n", printed)
}

test "a note that's out of order, after a comment" with scenarios {
  expect_refusal("--tempo 120", "0 0.5\n# second phrase\n1.5 1.25\n", mentioning: "line 3")
}

test "a later meter that needs shorter notes" with scenarios {
  expect_refusal("--tempo 120 --meters 4/4x2,3/64", "0 0.5\n", mentioning: "--shortest 1/64")
}
