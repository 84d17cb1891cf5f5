// What's true of a line of sleepers. It's all for proofs, and none of it is built.

part of sleepers

internal spec fn Sleeper.wants(self, row: [Cell]) -> Bool {
  @state is :waiting(pattern) and pattern.accepts(row)
}

internal spec fn Sleeper.holds(self, row: [Cell]) -> Bool {
  @state is :served(served) and served.cells() == row
}

internal spec fn Sleeper.is_for(self, shape: Shape) -> Bool {
  match @state {
    :waiting(pattern) => pattern.shape == shape
    :served(row) => row.has_shape(shape)
    :gone => true
  }
}

// Everyone in the line, from its front, with the gaps that some have left.
internal spec fn Sleepers.all(self) -> [Sleeper] { @queue.items() }

internal spec fn Sleepers.start(self) -> Int { @front }

internal spec fn Sleepers.has_position(self, position: Int) -> Bool {
  @front <= position < @front + @queue.size
}

internal spec fn Sleepers.sleeper(self, position: Int) -> Sleeper {
  require @has_position(position)

  @all()[position - @front]
}

internal spec fn Sleepers.is_for(self, shape: Shape) -> Bool {
  every sleeper in @all() { sleeper.is_for(shape) }
}

internal spec fn Sleepers.wants(self, row: [Cell]) -> Bool {
  any sleeper in @all() { sleeper.wants(row) }
}

// How many have been served with this row, and have yet to leave.
internal spec fn Sleepers.copies(self, row: [Cell]) -> Int {
  @all().count(sleeper => sleeper.holds(row))
}

// Whether this is the longest-waiting sleeper who wants the row, or none if nobody does.
internal spec fn Sleepers.is_first_for(self, row: [Cell], found: Size?) -> Bool {
  position = found else return not @wants(row)
  @has_position(position)
    and @sleeper(position).wants(row)
    and every at in 0..position - @front { not @all()[at].wants(row) }
}

internal spec fn Sleepers.has_same_sleepers(self, other: Sleepers) -> Bool {
  @front == other.front and identical(@all(), other.all())
}

internal spec fn without_gaps(line: [Sleeper]) -> [Sleeper] {
  line.filter(sleeper => sleeper.state is not :gone)
}

spec fn are_in_turn(line: [Sleeper]) -> Bool {
  every later in 0..line.size {
    every earlier in 0..later { line[earlier].turn < line[later].turn }
  }
}

// Whether the index has each waiting sleeper before `covered`, and no later position.
spec fn PatternIndex.covers(self, line: [Sleeper], front: Int, covered: Int) -> Bool {
  (every position: Size {
    if @index.was_given(position) { position < covered }
  })
    and every at in 0..line.size {
      if front + at < covered and line[at].state is :waiting(pattern) {
        @index.has(pattern.key_value(), front + at) and @masks.has(pattern.mask)
      }
    }
}

// Whether an index has lost none of those who are waiting, and has gained nothing.
spec fn keeps_the_waiting(before: Index, after: Index, line: [Sleeper], front: Int) -> Bool {
  (every position: Size { after.was_given(position) == before.was_given(position) })
    and every at, sleeper in line {
      if sleeper.state is :waiting(pattern) and before.has(pattern.key_value(), front + at) {
        after.has(pattern.key_value(), front + at)
      }
    }
}
