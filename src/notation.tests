import ./samples { meter, onset }

test "rests, dots, ties and nested tuplets" {
  expect write_bars(samples.two_bars()) == """
    1  3/4  | r1/4 3/8 1/8 |
    2  2/4  | ~1/4 3:2[~1/8 5:4[1/8 3/16]] |

    """
}

test "a meter isn't reduced, but a length is" {
  expect write_bars([Bar.new(meter(4, 2), [onset(4, 2)])]) == "1  4/2  | 2/1 |\n"
}

expect write_bars([]) == ""
