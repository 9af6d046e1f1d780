import ./model
import ./samples { meter }

const sixteenth = 64

// Whether a run of sixteenths may be one note or bracket.
fn may_span(signature: Meter, start: Int, end: Int) -> Bool {
  shows_the_beat(signature, start * sixteenth, end * sixteenth)
}

test "4/4 allows the usual syncopations" {
  expect may_span(meter(4, 4), 4, 12)  // 1/4 1/2 1/4
  expect may_span(meter(4, 4), 2, 6)   // 1/8 1/4 1/8
  expect may_span(meter(4, 4), 8, 14)  // 3/8 1/8
  expect may_span(meter(4, 4), 1, 4)   // 1/16 3/16
}

test "4/4 shows its middle, and sixteenths show every beat" {
  expect not may_span(meter(4, 4), 6, 10)
  expect not may_span(meter(4, 4), 4, 10)
  expect not may_span(meter(4, 4), 3, 5)
}

test "3/4 pairs its beats either way" {
  expect may_span(meter(3, 4), 0, 6) and may_span(meter(3, 4), 4, 10)
  expect not may_span(meter(3, 4), 2, 10)
}

test "6/8 is two beats of three, and not three of two" {
  expect may_span(meter(6, 8), 0, 12) and may_span(meter(6, 8), 6, 10)
  expect may_span(meter(6, 8), 0, 3) and may_span(meter(6, 8), 3, 6)
  expect not may_span(meter(6, 8), 4, 8)
  expect not may_span(meter(6, 8), 0, 8)
}

// The search counts on this to reach the end of every bar and tuplet.
test "the shortest note may stand anywhere" {
  signature = meter(each(1..=13), each(2, 8, 16))
  for start in 0..signature.length() / sixteenth { expect may_span(signature, start, start + 1) }
}

test "a note may stand just where README.md says" {
  signature = meter(each(1..=13), each(4, 64, 1024))
  spacing = max(signature.unit / 8, 1)
  for end in spacing..=signature.length() by spacing {
    for start in 0..end by spacing {
      expect (start, end, shows_the_beat(signature, start, end))
        == (start, end, model.may_stand(signature, start, end))
    }
  }
}
