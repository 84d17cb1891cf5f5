// What's true of a line of sleepers. It's all for proofs, and none of it is built.

part of sleepers

internal spec fn Sleeper.wants(self, row: [Cell]) -> Bool {
  @state is :waiting(pattern) and pattern.accepts(row)
}

internal spec fn Sleeper.holds(self, row: [Cell]) -> Bool {
  @state is :served(served) and served.cells() == row
}

internal spec fn Sleeper.is_for(self, shape: Shape) -> Bool {
  match @state {
    :waiting(pattern) => pattern.shape == shape
    :served(row) => row.has_shape(shape)
    :gone => true
  }
}

// Everyone in the line, from its front, with the gaps that some have left.
internal spec fn Sleepers.all(self) -> [Sleeper] { @queue.items() }

internal spec fn Sleepers.start(self) -> Int { @front }

internal spec fn Sleepers.has_position(self, position: Int) -> Bool {
  @front <= position < @front + @queue.size
}

internal spec fn Sleepers.sleeper(self, position: Int) -> Sleeper {
  require @has_position(position)

  @all()[position - @front]
}

internal spec fn Sleepers.is_for(self, shape: Shape) -> Bool {
  every sleeper in @all() { sleeper.is_for(shape) }
}

// Whether this is the longest-waiting sleeper who wants the row, or none if nobody does.
internal spec fn Sleepers.is_first_for(self, row: [Cell], found: Size?) -> Bool {
  position = found else return every sleeper in @all() { not sleeper.wants(row) }
  @has_position(position)
    and @sleeper(position).wants(row)
    and every at in 0..position - @front { not @all()[at].wants(row) }
}

spec fn all_want(line: [Sleeper], front: Int, row: [Cell], positions: [Size]) -> Bool {
  every position in positions {
    0 <= position - front < line.size and line[position - front].wants(row)
  }
}

// Whether each that has been found wants the row.
spec fn Matches.are_right(self, line: [Sleeper], front: Int, row: [Cell]) -> Bool {
  all_want(line, front, row, @all)
    and if @first is some(position) {
      0 <= position - front < line.size and line[position - front].wants(row)
    }
}

// Whether a match at this position has been kept, or isn't needed since an earlier one has.
spec fn Matches.accounts_for(self, position: Int) -> Bool {
  if @wants_all {
    any kept in @all { kept == position }
  } else {
    @first is some(first) and first <= position
  }
}

spec fn Matches.has_those_before(
  self,
  end: Int,
  line: [Sleeper],
  front: Size,
  row: [Cell],
) -> Bool {
  every at, sleeper in line {
    if front + at < end and sleeper.wants(row) { @accounts_for(front + at) }
  }
}

spec fn Matches.extends(self, before: Matches) -> Bool {
  @wants_all == before.wants_all and every position: Size {
    if before.accounts_for(position) { @accounts_for(position) }
  }
}

// Whether these are just the sleepers who want the row.
internal spec fn Sleepers.are_all_for(self, row: [Cell], found: [Size]) -> Bool {
  all_want(@all(), @front, row, found) and every at, sleeper in @all() {
    if sleeper.wants(row) { found.has(@front + at) }
  }
}

internal spec fn Sleepers.has_same_sleepers(self, other: Sleepers) -> Bool {
  @front == other.front and identical(@all(), other.all())
}

internal spec fn without_gaps(line: [Sleeper]) -> [Sleeper] {
  line.filter(sleeper => sleeper.state is not :gone)
}

internal spec fn are_in_turn(line: [Sleeper]) -> Bool {
  every later in 0..line.size {
    every earlier in 0..later { line[earlier].turn < line[later].turn }
  }
}

// Whether the index has each waiting sleeper before `covered`, and no later position.
spec fn PatternIndex.covers(self, line: [Sleeper], front: Int, covered: Int) -> Bool {
  (every position: Size {
    if @index.was_given(position) { position < covered }
  })
    and every at in 0..line.size {
      if front + at < covered and line[at].state is :waiting(pattern) {
        @index.has(pattern.key_value(), front + at) and @masks.has(front + at, pattern)
      }
    }
}

// Whether an index has lost none of those who are waiting, and has gained nothing.
spec fn keeps_the_waiting(before: Index, after: Index, line: [Sleeper], front: Int) -> Bool {
  (every position: Size { after.was_given(position) == before.was_given(position) })
    and every at, sleeper in line {
      if sleeper.state is :waiting(pattern) and before.has(pattern.key_value(), front + at) {
        after.has(pattern.key_value(), front + at)
      }
    }
}

// The sleepers who haven't left, longest-waiting first.
internal spec fn Sleepers.line(self) -> [Sleeper] { without_gaps(@all()) }

// Where in `line` the sleeper at a position is.
internal spec fn Sleepers.rank(self, position: Int) -> Int {
  opaque

  without_gaps(@all()[..(position - @front).clamp(0, @all().size)]).size
}

internal spec fn Sleepers.has_sleeper_at(self, position: Int) -> Bool {
  @has_position(position) and @sleeper(position).state is not :gone
}

// Whether nobody has a later turn than this one, even among the gaps.
internal spec fn Sleepers.is_up_to(self, turn: Int) -> Bool {
  every sleeper in @all() { sleeper.turn <= turn }
}

proof fn split_line(all: [Sleeper], at: Int, sleeper: Sleeper) {
  require 0 <= at < all.size
  claim identical(
    without_gaps(all.with_item_at(at, sleeper)),
    without_gaps(all[..at]) + without_gaps([sleeper]) + without_gaps(all[at + 1..]),
  )
}

// A change at a position is the same change at its rank.
internal proof fn rank_is_in_line(sleepers: Sleepers, position: Int, changed: Sleeper) {
  spec rank = sleepers.rank(position)
  spec line = sleepers.line()

  require sleepers.has_sleeper_at(position)

  claim 0 <= rank < line.size and identical(line[rank], sleepers.sleeper(position))
  claim identical(
    without_gaps(sleepers.all().with_item_at(position - sleepers.start(), changed)),
    if changed.state is :gone { line.without(rank) } else { line.with_item_at(rank, changed) },
  )

  at = position - sleepers.front
  split_line(sleepers.all(), at, sleepers.all()[at])
}

// What a lookup finds is what a search of the plain line would.
internal proof fn lookup_is_plain(sleepers: Sleepers, row: [Cell], found: Size?) {
  spec first = sleepers.line().find_where(sleeper => sleeper.wants(row))

  require sleepers.is_first_for(row, found)

  claim if found is some(position) {
    sleepers.has_sleeper_at(position)
      and first == sleepers.rank(position)
      and identical(sleepers.line()[sleepers.rank(position)], sleepers.sleeper(position))
  } else {
    first is none
  }

  if found is some(position) {
    at = position - sleepers.front
    split_line(sleepers.all(), at, sleepers.all()[at])
  }
}

internal spec fn Sleeper.is_known_by(self, place: Place, key: tasks.Notify) -> Bool {
  @key == key and @turn == place.turn
}

internal spec fn rank_of(line: [Sleeper], place: Place, key: tasks.Notify) -> Int? {
  line.find_where(sleeper => sleeper.is_known_by(place, key))
}

internal proof fn only_one_is_known_by(
  sleepers: Sleepers,
  position: Int,
  place: Place,
  key: tasks.Notify,
) {
  require sleepers.has_sleeper_at(position) and sleepers.sleeper(position).is_known_by(place, key)
  claim rank_of(sleepers.line(), place, key) == sleepers.rank(position)
  claim identical(sleepers.line().get(sleepers.rank(position)), some(sleepers.sleeper(position)))

  rank_is_in_line(sleepers, position, sleepers.sleeper(position))
}
