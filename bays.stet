// All that a stripe has of one shape: its rows, and those who are asleep waiting for one.
//
// A `bound` is only for proofs. It's the stripe's last turn.

part of tuplespace

import ./alarms { Alarms }
import ./pacing { Pacer }
import ./shelves { Shelf }
import ./sleepers { Sleepers }

type Bay {
  shelf: Shelf = Shelf.new(),
  pacer: Pacer = Pacer.new(),
  takers: Sleepers = Sleepers.new(),
  readers: Sleepers = Sleepers.new(),
  alarms: Alarms = Alarms.new(),
}

fn Bay.is_empty(self) -> Bool {
  @shelf.is_empty() and @takers.is_empty() and @readers.is_empty()
}

fn Bay.line(self, mode: Mode) -> edit Sleepers {
  if mode is :read { @readers } else { @takers }
}

// Returns the oldest row that matches, and removes it unless it's only being read.
inline fn Bay.get(edit self, pattern: Pattern, mode: Mode, bound: ProofOnly<Int>) -> Row? {
  proved require @is_sound(pattern.shape, bound)
  claim @is_sound(pattern.shape, bound)
    and is_fair_get((old self).contents(), @contents(), pattern, mode, result)
  claim if (old self).is_settled() { @is_settled() }
  claim never panics

  if mode is not :read {
    row = @shelf.remove(pattern)

    // This lemma states what a take means for its callers, so it stays though nothing needs it.
    proof get_keeps_rules((old self).contents(), @contents(), pattern, mode, row)
    return row
  }

  found = @shelf.find(pattern)
  proof shelves.lookup_is_plain(@shelf, pattern, found)
  @shelf.row_at(try found)
}

inline fn Bay.enlist(
  edit self,
  pattern: Pattern,
  mode: Mode,
  key: tasks.Notify,
  turn: Int,
  era: Int,
) -> Place {
  spec before = (old self).contents()
  proved require turn > Int.min_value() and @is_sound(pattern.shape, turn - 1)
  claim @is_sound(pattern.shape, turn)
    and is_lying_down(before, @contents(), pattern, mode, result, key)
  claim every sought: Sought {
    @contents().seekers(sought)
      == before.seekers(sought) + Int(sought == watchers.sought_by(pattern))
  }

  claim if (old self).is_settled() and before.oldest_match(pattern) is none { @is_settled() }
  claim never panics

  lease = if mode is :lease(length) { some(length) } else { none }
  place = @line(mode).add(Sleeper { key, turn, era, state: :waiting(pattern), lease })
  place
}

inline fn Bay.first_taker(edit self, shape: Shape, row: Row, bound: ProofOnly<Int>) -> Size? {
  proved require @is_sound(shape, bound) and row.has_shape(shape)
  claim @is_sound(shape, bound) and identical(@contents(), (old self).contents())
  claim @is_first_taker(row, result)
  claim if (old self).is_settled() { @is_settled() }
  claim never panics

  taker = @takers.first_for(shape, row.packed())
  proof sleepers.lookup_is_plain(@takers, row.cells(), taker)
  taker
}

// Shows a row to the readers, and gives it to the taker, or shelves it if there's none. Returns the
// key that wakes the taker.
inline fn Bay.hand_over(
  edit self,
  shape: Shape,
  take row: Row,
  taker: Size?,
  edit watching: Wide?,
  bound: ProofOnly<Int>,
) -> tasks.Notify? {
  spec before = (old self).contents()
  proved require @is_sound(shape, bound) and are_in_step(watching, shape, @contents())
  proved require row.has_shape(shape) and @is_first_taker(row, taker)
  claim identical(@contents(), before.after_post(row))
  claim if taker is some(position) { @takers.has_position(position) }
  claim if before.first_taker(row) is some(at) {
    result == before.takers[at].key
  } else {
    result is none
  }

  claim @is_sound(shape, bound)
    and are_in_step(watching, shape, @contents())
    and differ_only_in(old watching, watching, shape)
  claim if (old self).is_settled() { @is_settled() }
  claim never panics except [count_one]

  proof post_keeps_rules(before, row)
  @pacer.count_post()
  @show_readers(shape, row, Int.max_value(), edit watching, bound)
  if taker is some(position) { return serve(edit @takers, position, row, edit watching) }
  @shelf.add(row.packed(), row.tries)
  none
}

// Returns the lease of a taker who has just been served, if it asked for one.
inline fn Bay.lease_of(edit self, shape: ProofOnly<Shape>, taker: Size?) -> Term? {
  proved require @takers.is_for(shape)
  proved require if taker is some(position) { @takers.has_position(position) }
  claim identical(self, Bay { ..old self, alarms: @alarms })
  claim if (old self).is_settled() { @is_settled() }
  claim never panics

  sleeper = @takers.at(try taker)
  length = try sleeper.lease
  :served(row) = sleeper.state else return none
  @alarms.forget(sleeper.turn)
  Term(Frozen.of(row), times.end_of(length, Clock.monotonic()))
}

inline fn Bay.show_readers(
  edit self,
  shape: Shape,
  row: Row,
  last_turn: Int,
  edit watching: Wide?,
  bound: ProofOnly<Int>,
) {
  spec before = (old self).contents()
  proved require @is_sound(shape, bound) and are_in_step(watching, shape, @contents())
  proved require row.has_shape(shape)
  claim identical(@contents(), before.after_showing(row, last_turn))
    and identical(@takers, old @takers)
  claim @is_sound(shape, bound)
    and are_in_step(watching, shape, @contents())
    and differ_only_in(old watching, watching, shape)
  claim if (old self).is_settled() { @is_settled() }
  claim never panics except [count_one]

  // This lemma says why no reader is left asleep beside its row, though the prover can do without.
  proof showing_keeps_rules(before, row, last_turn)
  found = @readers.all_for(shape, row.packed())
  for done, position in found {
    invariant @is_sound(shape, bound)
      and are_in_step(watching, shape, @contents())
      and differ_only_in(old watching, watching, shape)
    invariant identical(
      @contents().after_showing(row, last_turn),
      before.after_showing(row, last_turn),
    )

    invariant every later in found {
      @readers.has_position(later)
        and (@readers.sleeper(later).state is not :waiting(_)
          or @readers.sleeper(later).wants(row.cells()))
    }

    invariant every at, reader in @readers.all() {
      if reader.wants(row.cells()) and reader.turn <= last_turn {
        found[done..].has(@readers.start() + at)
      }
    }

    if @readers.at(position).state is not :waiting(_) or @readers.at(position).turn > last_turn {
      continue
    }

    proof sleepers.rank_is_in_line(@readers, position, @readers.sleeper(position))
    serve(edit @readers, position, row, edit watching).wake_all()
  }

  prove identical(@contents().after_showing(row, last_turn), @contents())
}

// Gives a row to a waiting sleeper, and returns the key that wakes it.
inline fn serve(
  edit line: Sleepers,
  position: Size,
  take row: Row,
  edit watching: Wide?,
) -> tasks.Notify {
  spec sleeper = (old line).sleeper(position)
  proved require line.has_sleeper_at(position) and line.sleeper(position).wants(row.cells())
  proved require row.is_valid() and is_watched(watching, line.sleeper(position))
  claim identical(
    line.line(),
    (old line).line().with_item_at((old line).rank(position), served(sleeper, row)),
  )
  claim identical(
    line.all(),
    (old line).all().with_item_at(position - line.start(), served(sleeper, row)),
  ) and line.start() == (old line).start()
  claim result == sleeper.key and has_stopped_watching(old watching, watching, sleeper)
  claim never panics except [count_one]

  proof sleepers.rank_is_in_line(line, position, served(sleeper, row))
  stop_watching(edit watching, line.at(position))
  line.serve(position, row)
}

// Takes a sleeper out of its line, and returns its row if it has been served.
inline fn Bay.evict(
  edit self,
  bed: Bed,
  position: Size,
  edit watching: Wide?,
  bound: ProofOnly<Int>,
) -> Row? {
  spec before = (old self).contents()
  spec line = if bed.mode is :read { old @readers } else { old @takers }
  spec rank = line.rank(position)
  proved require @is_sound(bed.shape, bound) and are_in_step(watching, bed.shape, @contents())
  proved require line.has_sleeper_at(position)
  claim 0 <= rank < line.line().size and identical(line.line()[rank], line.sleeper(position))
  claim identical(@contents(), before.with_line(bed.mode, before.line(bed.mode).without(rank)))
  claim identical(result, row_of(line.sleeper(position)))
  claim if (old self).is_settled() { @is_settled() }
  claim every cells: List<Cell> {
    @contents().copies(cells)
      == before.copies(cells) - Int(bed.mode is not :read and line.sleeper(position).holds(cells))
  }

  claim @is_sound(bed.shape, bound)
    and are_in_step(watching, bed.shape, @contents())
    and differ_only_in(old watching, watching, bed.shape)
  claim never panics except [count_one]

  proof sleepers.rank_is_in_line(line, position, Sleeper { ..line.sleeper(position), state: :gone })
  proof leaving_keeps_rules(before, bed.mode, rank)
  stop_watching(edit watching, @line(bed.mode).at(position))
  @alarms.forget(bed.place.turn)
  @line(bed.mode).remove(position)
}

inline fn stop_watching(edit watching: Wide?, sleeper: Sleeper) {
  proved require is_watched(watching, sleeper)
  claim has_stopped_watching(old watching, watching, sleeper)
  claim never panics except [count_one]

  if edit watching is some(wide) and sleeper.state is :waiting(pattern) {
    wide.watchers.remove(pattern)
  }
}
