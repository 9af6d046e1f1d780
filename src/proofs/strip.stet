// What a strip's costs say about a way, and why beginning a note keeps that true.
part of strip

spec fn Strip.last(self) -> Int { @first + @moves.size }

// Whether `moves` is right, and every other note is out of reach from the start to the end.
spec fn Strip.has_its_notes(self) -> Bool {
  problem = @problem()
  most = problem.skip + problem.tie()
  0 <= @first and @last() <= @times.size and every note in 0..@times.size {
    if note < @first {
      problem.lateness(@start, note) > most
    } else if note < @last() {
      @moves[note - @first] == -problem.lateness(@origin, note)
    } else {
      problem.lateness(@end, note) < -most
    }
  }
}

pub spec fn Strip.runs_from(self, row: Row) -> Bool {
  row.time == @start
    and row.skip_cost == @skip_cost
    and row.first == @first
    and row.window().last <= @last()
}

pub spec fn Strip.runs_to(self, row: Row) -> Bool {
  row.time == @end
    and row.skip_cost == @skip_cost
    and row.first >= @first
    and row.window().last == @last()
}

// The cell that stands for `done` notes, and what the skips from there to `done` come to.
spec fn Strip.nearest(self, done: Int) -> Int { max(0, min(done - @first, @moves.size)) }

spec fn Strip.skips(self, done: Int) -> Int { (done - @first - @nearest(done)) * @skip_cost }

// This means the same as `Row.covers`.
pub spec fn Strip.covers(self, costs: [SmallCost], way: Way) -> Bool {
  costs.size == @size() and costs[@nearest(way.done)] + @skips(way.done) <= way.cost
}

// Whether the costs cover the way with one more note at `time`, be it a tie or a played note.
pub spec fn Strip.has_begun(self, begun: [SmallSum], time: Int, way: Way) -> Bool {
  (done, next) = (way.done, way.done + 1)
  begun.size == @size()
    and begun[@nearest(done)] + @skips(done) <= way.cost + @problem().tie()
    and begun[@nearest(next)] + @skips(next) <= way.cost + @problem().move_cost(time, done)
}

proof fn note_has_begun(strip: Strip, before: [SmallCost], time: Int, after: [SmallSum]) {
  spec problem = strip.problem()
  spec to_origin = strip.weights.error.units * (time - strip.origin)

  require before.size == strip.size(), after.size == strip.size(), strip.start <= time <= strip.end
  require every at, cost in before { after[at] <= cost + problem.tie() }
  require every at, move in strip.moves {
    after[at + 1] <= before[at] + min((to_origin - move).abs(), problem.skip + problem.tie())
  }

  claim every way: Way {
    if strip.covers(before, way) { strip.has_begun(after, time, way) }
  }
}
