// Why a way that's over an earlier ceiling can't end under a later one.
part of ceiling

// The least that a note can cost, if it's skipped or written between two moments.
spec fn least_move(problem: Relaxed, from: Int, to: Int, note: Int) -> Int {
  claim 0 <= result <= problem.skip

  if not (0 <= note < problem.times.size) { return problem.skip }
  min(max(max(problem.lateness(from, note), -problem.lateness(to, note)), 0), problem.skip)
}

// The cost at which a way that has got to `time` can no longer end under this ceiling.
spec fn Ceiling.limit_from(self, problem: Relaxed, time: Int, done: Int) -> Int {
  decreases @window().last - done
  claim result >= @at(done)

  if done >= @window().last { return @at(done) }
  max(@at(done), @limit_from(problem, time, done + 1) - least_move(problem, time, @time, done))
}

pub spec fn Ceiling.is_for(self, problem: Relaxed) -> Bool {
  @skip_cost == problem.skip and problem.is_window(@window())
}

proof fn error_to_get_between(problem: Relaxed, from: Int, to: Int, note: Int) {
  require from <= to, 0 <= note < problem.times.size

  spec played = problem.times[note]
  claim least_move(problem, from, to, note)
    == min(problem.weights.error.units * (played - max(from, min(played, to))).abs(), problem.skip)
}

// The limits in an earlier row's window settle those outside it.
proof fn window_is_enough(goal: Ceiling, problem: Relaxed, earlier: Ceiling) {
  require goal.is_for(problem), earlier.is_for(problem), earlier.time <= goal.time
  require every index, cost in earlier.costs {
    cost == goal.limit_from(problem, earlier.time, earlier.first + index)
  }

  claim every way: Way {
    if earlier.rules_out(way) { goal.dooms(problem, earlier.time, way) }
  }

  prove every way: Way {
    goal.limit_from(problem, earlier.time, way.done) <= earlier.at(way.done)
  } by {
    last = earlier.window().last
    if way.done < earlier.first {
      behind_the_window(goal, problem, earlier.window(), earlier.first - way.done)
    } else {
      nearest = min(way.done, last)
      ahead_by_skips(goal, problem, earlier.time, nearest, way.done - nearest)
    }
  }
}

proof fn behind_the_window(goal: Ceiling, problem: Relaxed, window: Window, count: Int) {
  require goal.is_for(problem), problem.is_window(window), window.first <= goal.first, count >= 0
  decreases count
  claim goal.limit_from(problem, window.time, window.first - count)
    <= goal.limit_from(problem, window.time, window.first) - count * problem.skip

  if count > 0 { behind_the_window(goal, problem, window, count - 1) }
}

proof fn ahead_by_skips(goal: Ceiling, problem: Relaxed, time: Int, done: Int, count: Int) {
  require goal.is_for(problem), count >= 0
  decreases count
  claim goal.limit_from(problem, time, done + count)
    <= goal.limit_from(problem, time, done) + count * problem.skip

  if count > 0 { ahead_by_skips(goal, problem, time, done, count - 1) }
}

// A way that's doomed stays so, whatever is written from `from` to `to`.
pub proof fn stays_doomed(
  goal: Ceiling,
  problem: Relaxed,
  from: Int,
  to: Int,
  way: Way,
  next: Reading,
) {
  require goal.is_for(problem), from <= to <= goal.window().time, goal.dooms(problem, from, way)
  require every start in next.starts { from <= start <= to }
  claim goal.dooms(problem, to, problem.after(way, next))

  notes_cost_their_least(goal, problem, from, way.done, next.starts)
  limit_falls_with_time(goal, problem, from, to, way.done + next.starts.size)
}

pub proof fn doomed_is_ruled_out(goal: Ceiling, problem: Relaxed, time: Int, way: Way) {
  require goal.dooms(problem, time, way)
  claim goal.rules_out(way)
}

proof fn notes_cost_their_least(
  goal: Ceiling,
  problem: Relaxed,
  time: Int,
  done: Int,
  starts: [Int],
) {
  require goal.is_for(problem), every start in starts { time <= start <= goal.time }
  claim goal.limit_from(problem, time, done + starts.size)
    <= goal.limit_from(problem, time, done) + problem.moves(starts, done)

  if starts.last() is some(last) {
    notes_cost_their_least(goal, problem, time, done, starts[..starts.size - 1])
  }
}

proof fn limit_falls_with_time(goal: Ceiling, problem: Relaxed, from: Int, to: Int, done: Int) {
  require from <= to
  decreases goal.window().last - done
  claim goal.limit_from(problem, to, done) <= goal.limit_from(problem, from, done)

  if done < goal.window().last { limit_falls_with_time(goal, problem, from, to, done + 1) }
}
