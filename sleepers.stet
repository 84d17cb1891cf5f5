// The readers or the takers who are asleep on one shape, in the order that they came.
//
// A row is first compared with the few who have waited longest, which is all that a queue needs. If
// that doesn't settle it, the index is brought up to date. There, sleepers that have the same
// pattern stand in one line. So a row is looked up once for each mask that may match it, and is
// compared only with the front of each line that it finds, however many are asleep.

part lines

import tasks
import ./index { Index, is_rising, position_limit }
import ./masks { Masks }
import ./packed { Cell, Packed, Shape }
import ./rows { Pattern, Row }

// A row passes over this many sleepers before it turns to the index.
const max_passed = 8

// This many places may be wasted on top of those in use, so that a short line is seldom tidied.
const grace = 32

// Positions start again from 0 once this many have left, since an index has only 48 bits for them.
const max_front = 1 << 40

// A sleeper keeps its place until it has woken and left, so its row waits there for it.
internal type State = waiting(Pattern) | served(Row) | gone

// It sleeps on the key, which no other has. A lower `turn` has waited longer. The `era` is kept for
// the stripe, and so is the `lease` that it asked for.
internal data Sleeper {
  key: tasks.Notify,
  turn: Int,
  era: Int,
  state: State,
  lease: Duration? = none,
}

// Finds a sleeper again. The position is where it was put, and the turn finds it if it has moved.
internal data Place { position: Size, turn: Int }

// Positions count from `front`, which is that of the first in the queue. Nobody before
// `first_waiting` is waiting.
internal type Sleepers {
  waiting_count: Size = 0,
  first_waiting: Size = 0,
  front: Size = 0,
  gone_count: Size = 0,
  queue: Deque<Sleeper> = Deque(),
  covered: Size = 0,
  patterns: Box<PatternIndex>? = none,
}
  claim are_in_turn(@all())
  claim @waiting_count == @all().count(sleeper => sleeper.state is :waiting(_))
  claim @gone_count == @all().count(sleeper => sleeper.state is :gone)
  claim @front <= @first_waiting <= @front + @queue.size and @covered <= @front + @queue.size
  claim every at in 0..@first_waiting - @front { @all()[at].state is not :waiting(_) }
  claim @front + @queue.size <= position_limit
  claim if @patterns is some(patterns) {
    patterns.covers(@all(), @front, @covered) and patterns.added <= @covered
  } else {
    @covered <= @front
  }

// It has the waiting sleepers before `covered`, by their patterns' keys.
type PatternIndex { index: Index, masks: Masks = Masks.new(), added: Size = 0 }

internal fn Sleepers.new() -> Sleepers {
  claim result.all().size == 0

  Sleepers {}
}

internal fn Sleepers.is_empty(self) -> Bool {
  claim result == (@all().size == 0)

  @queue.is_empty()
}

internal fn Sleepers.at(self, position: Size) -> read Sleeper {
  proved require @has_position(position)

  @queue[position - @front]
}

internal fn Sleepers.first_position(self) -> Size { @front }

internal fn Sleepers.end(self) -> Size { @front + @queue.size }

// Puts a sleeper at the back.
internal fn Sleepers.add(edit self, take sleeper: Sleeper) -> Place {
  proved require sleeper.state is :waiting(_) and @is_up_to(sleeper.turn - 1)
  claim identical(@all(), (old self).all() + [sleeper]) and result.turn == sleeper.turn
  claim identical(@line(), (old self).line() + [sleeper])
  claim never panics

  place = Place { position: @end(), turn: sleeper.turn }
  if place.position == position_limit { out_of_memory() }
  if @waiting_count == 0 { @first_waiting = place.position }
  @waiting_count += 1
  @queue.push_back(sleeper)
  place
}

// Returns the position of the sleeper who has this key, unless it has left.
internal fn Sleepers.locate(self, place: Place, key: tasks.Notify) -> Size? {
  claim if result is some(position) {
    @has_sleeper_at(position) and @sleeper(position).is_known_by(place, key)
  } else {
    every sleeper in @line() { not sleeper.is_known_by(place, key) }
  }

  claim never panics

  var at = place.position - @front
  if @queue.get(at)?.turn != place.turn { at = @count_before(place.turn) }
  sleeper = try @queue.get(at)
  if sleeper.turn != place.turn or sleeper.key != key or sleeper.state is :gone { return none }
  @front + at
}

fn Sleepers.count_before(self, turn: Int) -> Size {
  claim result <= @queue.size
    and every at, sleeper in @all() { (sleeper.turn < turn) == (at < result) }
  claim never panics

  var low = 0, high = @queue.size
  while low < high {
    invariant every at in 0..low { @all()[at].turn < turn }
    invariant every at in high..@queue.size { @all()[at].turn >= turn }

    middle = low + (high - low) / 2
    if @queue[middle].turn < turn { low = middle + 1 } else { high = middle }
  }

  low
}

// Gives a row to a waiting sleeper, and returns the key that wakes it.
internal fn Sleepers.serve(edit self, position: Size, take row: Row) -> tasks.Notify {
  spec was = (old self).sleeper(position)
  proved require @has_position(position) and @sleeper(position).state is :waiting(_)
  claim identical(
    @all(),
    (old self).all().with_item_at(position - @front, Sleeper { ..was, state: :served(row) }),
  )
  claim @front == old @front and result == was.key
  claim never panics

  @waiting_count -= 1
  if position == @first_waiting { @first_waiting += 1 }
  if edit @patterns is some(patterns) { patterns.masks.remove(position) }
  edit sleeper = @queue[position - @front]
  sleeper.state = :served(row)
  sleeper.key
}

// Removes a sleeper, and returns its row if it has been served. The others' positions may change.
internal fn Sleepers.remove(edit self, position: Size) -> Row? {
  spec was = (old self).sleeper(position)
  spec marked =
    (old self).all().with_item_at(position - old @front, Sleeper { ..was, state: :gone })
  proved require @has_position(position) and @sleeper(position).state is not :gone
  claim identical(@line(), without_gaps(marked))
  claim every sleeper in @all() {
    any other in marked { identical(other, sleeper) }
  }

  claim if was.state is :served(row) { identical(result, some(row)) } else { result is none }
  claim never panics

  state = replace(edit @queue[position - @front].state, :gone)
  if state is :waiting(_) { @waiting_count -= 1 }
  if edit @patterns is some(patterns) { patterns.masks.remove(position) }
  @gone_count += 1
  spec start = @front
  prove identical(@all(), marked)
  while @gone_count > 0 and @queue[0].state is :gone {
    invariant start <= @front <= start + marked.size and identical(@all(), marked[@front - start..])
    invariant every at in 0..@front - start { marked[at].state is :gone }
    invariant @waiting_count == @all().count(sleeper => sleeper.state is :waiting(_))
    invariant identical(without_gaps(@all()), without_gaps(marked))

    @queue.pop_front()
    @front += 1
    @gone_count -= 1
  }

  @first_waiting = max(@first_waiting, @front)
  if 2 * @gone_count > @queue.size + grace or @front > max_front { @compact() }
  if take state is :served(row) { row } else { none }
}

// Closes the gaps behind a sleeper who has stayed for long.
fn Sleepers.compact(edit self) {
  claim identical(@all(), (old self).line()) and identical(@line(), (old self).line())
  claim never panics

  @queue.retain(sleeper => sleeper.state is not :gone)
  @gone_count = 0
  @front = 0
  @first_waiting = 0
  @covered = 0
  @patterns = none
}

// Returns the position of the longest-waiting sleeper whose pattern matches a row of their shape.
internal inline fn Sleepers.first_for(edit self, shape: Shape, row: Packed) -> Size? {
  proved require @is_for(shape) and row.has_shape(shape)
  claim @has_same_sleepers(old self) and @is_first_for(row.cells(), result)
  claim never panics

  if @waiting_count == 0 { return none }
  @search(shape, row, wants_all: false, () => {}).first
}

// Returns the positions of all whose patterns match a row of their shape, longest-waiting first.
internal inline fn Sleepers.all_for(edit self, shape: Shape, row: Packed) -> List<Size> {
  proved require @is_for(shape) and row.has_shape(shape)
  claim @has_same_sleepers(old self) and @are_all_for(row.cells(), result)
  claim never panics

  if @waiting_count == 0 { return [] }
  @search(shape, row, wants_all: true, () => {}).all
}

// The positions that a search has found. It keeps either all of them, or just the first in line.
type Matches { wants_all: Bool, first: Size? = none, all: List<Size> = [] }

inline fn Matches.add(edit self, position: Size) {
  if @wants_all { @all.push(position) } else { @first = min(@first else position, position) }
}

// Whether there's no need to look behind the sleepers who have been looked at.
inline fn Matches.is_enough(self) -> Bool { not @wants_all and @first is not none }

// It calls `examines` for each mask that it looks up and each pattern that it tries, so that the
// package's tests can count them.
inline fn Sleepers.search(
  edit self,
  shape: Shape,
  row: Packed,
  wants_all: Bool,
  examines: fn(),
) -> Matches {
  proved require @is_for(shape) and row.has_shape(shape) and @waiting_count > 0
  claim @has_same_sleepers(old self)
  claim if wants_all {
    @are_all_for(row.cells(), result.all)
  } else {
    @is_first_for(row.cells(), result.first)
  }

  claim never panics

  var found = Matches { wants_all }
  @skip_to_waiting()

  // A search for all can't stop among the first few, so it doesn't try them if there are more.
  if wants_all and @end() - max(@covered, @first_waiting) > max_passed { @update_index() }
  if @covered > @first_waiting { @search_index(shape, row, edit found, examines) }
  if found.is_enough() { return found }

  start = max(@covered, @first_waiting)
  for position in start..min(start + max_passed, @end()) {
    invariant found.wants_all == wants_all and not found.is_enough()
    invariant found.are_right(@all(), @front, row.cells())
    invariant found.has_those_before(position, @all(), @front, row.cells())

    if not @at(position).is_match(row, examines) { continue }
    found.add(position)
    if found.is_enough() { return found }
  }

  if wants_all {
    found.all.sort()
  } else if start + max_passed <= @end() {
    @update_index()
    @search_index(shape, row, edit found, examines)
  }

  found
}

inline fn Sleepers.skip_to_waiting(edit self) {
  proved require @waiting_count > 0
  claim identical(self, Sleepers { ..old self, first_waiting: @first_waiting })
  claim never panics

  while @at(@first_waiting).state is not :waiting(_) { @first_waiting += 1 }
}

inline fn Sleeper.is_match(self, row: Packed, examines: fn()) -> Bool {
  :waiting(pattern) = @state else return false
  examines()
  pattern.matches(row)
}

// Looks only among those who are `covered`.
inline fn Sleepers.search_index(
  edit self,
  shape: Shape,
  row: Packed,
  edit found: Matches,
  examines: fn(),
) {
  proved require @is_for(shape) and row.has_shape(shape)
  proved require found.are_right(@all(), @front, row.cells())
  claim @has_same_sleepers(old self)
    and @covered == old @covered
    and @first_waiting == old @first_waiting
  claim found.wants_all == old found.wants_all and found.are_right(@all(), @front, row.cells())
  claim found.has_those_before(@covered, @all(), @front, row.cells())
  claim found.first == old found.first or (found.first is some(position) and position < @covered)
  claim never panics

  edit patterns = @patterns else return
  spec masks = patterns.masks
  tried = patterns.masks.for_row(shape, row)
  for done, mask in tried {
    invariant identical(patterns.masks, masks) and patterns.covers(@queue.items(), @front, @covered)
    invariant every at, sleeper in @queue.items() {
      if @front + at < @covered
          and sleeper.state is :waiting(pattern)
          and pattern.accepts(row.cells())
          and tried[..done].has(pattern.mask) {
        found.accounts_for(@front + at)
      }
    }

    prove every sleeper in @queue.items() {
      if sleeper.state is :waiting(pattern)
          and pattern.accepts(row.cells())
          and pattern.mask == mask {
        pattern.key_value() == packed.key_for(row.cells(), shape, mask)
      }
    } by {
      if sleeper.state is :waiting(pattern) { rows.match_has_key(pattern, row.cells()) }
    }

    examines()
    key = row.key(shape, mask)
    search_line(edit patterns.index, @queue, @front, key, row, edit found, examines)
  }
}

// Drops those who have stopped waiting from the front of a key's line, and returns its slot.
inline fn trim_line(edit index: Index, queue: Deque<Sleeper>, front: Size, key: u64) -> Size {
  spec line = queue.items()
  claim result < index.slot_count() and keeps_the_waiting(old index, index, line, front)
  claim every at, sleeper in line {
    if sleeper.state is :waiting(_) and (old index).has(key, front + at) {
      any member in index.line(result) { member == front + at }
    }
  }

  claim never panics

  slot = index.slot_for(key)
  while index.first(slot) is some(position)
      and queue.get(position - front)?.state is not some(:waiting(_)) {
    invariant slot < index.slot_count() and keeps_the_waiting(old index, index, line, front)
    invariant every at, sleeper in line {
      if sleeper.state is :waiting(_) and (old index).has(key, front + at) {
        any member in index.line(slot) { member == front + at }
      }
    }

    index.drop_first(slot)
  }

  slot
}

// Looks among those who stand in a key's line.
inline fn search_line(
  edit index: Index,
  queue: Deque<Sleeper>,
  front: Size,
  key: u64,
  row: Packed,
  edit found: Matches,
  examines: fn(),
) {
  spec line = queue.items()
  proved require packed.is_row(row.bytes)
    and every sleeper in line { sleeper.is_for(row.shape_value()) }
  proved require found.are_right(line, front, row.cells())
  claim keeps_the_waiting(old index, index, line, front)
  claim found.extends(old found) and found.are_right(line, front, row.cells())
  claim found.first == old found.first
    or (found.first is some(position) and index.was_given(position))
  claim every at, sleeper in line {
    if sleeper.wants(row.cells()) and (old index).has(key, front + at) {
      found.accounts_for(front + at)
    }
  }

  claim never panics

  slot = trim_line(edit index, queue, front, key)
  for position in index.walk(slot) {
    invariant is_rising(_rest.remaining())
      and every member in _rest.remaining() { index.was_given(member) }
    invariant every at, sleeper in line {
      if sleeper.wants(row.cells()) and (old index).has(key, front + at) {
        found.accounts_for(front + at) or any member in _rest.remaining() { member == front + at }
      }
    }

    if queue.get(position - front) is some(sleeper) and sleeper.is_match(row, examines) {
      found.add(position)
      if found.is_enough() { return }
    }
  }
}

// An index is built again once most of what it has been given has left, which also drops the masks
// that nobody uses any longer.
fn Sleepers.update_index(edit self) {
  claim @has_same_sleepers(old self) and @covered == @front + @queue.size
  claim never panics

  span = @end() - @first_waiting
  var start = max(@covered, @first_waiting)
  is_reusable = @patterns is some(existing)
    and existing.index.has_room_for(@end() - start)
    and existing.added <= 2 * span + grace

  if not is_reusable {
    @patterns = Box.of(PatternIndex { index: Index(span) })
    start = @first_waiting
  }

  end = @front + @queue.size
  edit patterns = @patterns else panic("an index was just made")
  for position in start..end {
    invariant patterns.covers(@queue.items(), @front, position) and patterns.added <= position
    invariant patterns.index.room() >= end - position

    :waiting(pattern) = @queue[position - @front].state else continue
    patterns.index.add(pattern.key(), position)
    patterns.masks.add(position, pattern)
    patterns.added += 1
  }

  @covered = end
}
