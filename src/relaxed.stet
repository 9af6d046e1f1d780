// The easier problem that the search solves, in the terms that its proofs use. No note costs more
// there than a skip and a tie, however far it's moved.
import ./costs { Weights }
import ./reading { Reading, notation_cost }

pub spec data Relaxed { times: List<Int>, weights: Weights, skip: Int } where skip > 0

// How a rhythm stands at some written moment: how many notes it has started, and its cost so far.
pub spec data Way { done: Int, cost: Int }

pub spec fn Way.plus(self, cost: Int) -> Way { Way { done: @done, cost: @cost + cost } }

// The notes from `first` up to `last` are within reach of `time`.
pub spec data Window { time: Int, first: Int, last: Int }

pub spec fn Relaxed.tie(self) -> Int { 1000 * @weights.tie.units }

// The cost of moving a note to `time`, which is negative if that's earlier than it was played.
pub spec fn Relaxed.lateness(self, time: Int, note: Int) -> Int {
  opaque

  @weights.error.units * (time - (@times.get(note) else 0))
}

pub spec fn Relaxed.is_window(self, window: Window) -> Bool {
  0 <= window.first <= window.last <= @times.size and every note in 0..@times.size {
    (note < window.first) == (@lateness(window.time, note) > @skip + @tie())
      and (note < window.last) == (@lateness(window.time, note) >= -@skip - @tie())
  }
}

// A note that was never played counts as out of reach, so a rhythm may start any number.
pub spec fn Relaxed.move_cost(self, time: Int, note: Int) -> Int {
  if not (0 <= note < @times.size) { return @skip + @tie() }
  min(@lateness(time, note).abs(), @skip + @tie())
}

// The cost of writing the next notes at `starts`, when `done` notes have been written.
pub spec fn Relaxed.moves(self, starts: [Int], done: Int) -> Int {
  claim result >= 0

  last = starts.last() else return 0
  @moves(starts[..starts.size - 1], done) + @move_cost(last, done + starts.size - 1)
}

pub spec fn Relaxed.after(self, way: Way, next: Reading) -> Way {
  opaque

  Way {
    done: way.done + next.starts.size,
    cost: way.cost + notation_cost(next, @weights) + @moves(next.starts, way.done),
  }
}

pub proof fn windows_move_on(problem: Relaxed, earlier: Window, later: Window) {
  require problem.is_window(earlier), problem.is_window(later), earlier.time <= later.time
  claim earlier.first <= later.first and earlier.last <= later.last
}

pub proof fn moves_add_up(problem: Relaxed, first: [Int], second: [Int], done: Int) {
  claim problem.moves(first + second, done)
    == problem.moves(first, done) + problem.moves(second, done + first.size)

  if second.size > 0 {
    moves_add_up(problem, first, second[..second.size - 1], done)
  }
}

pub proof fn one_after_another(problem: Relaxed, way: Way, first: Reading, second: Reading) {
  claim problem.after(way, first.then(second)) == problem.after(problem.after(way, first), second)
}
