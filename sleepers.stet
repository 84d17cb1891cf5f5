// The readers or the takers who are asleep on one shape, in the order that they came.
//
// A row is first compared with the few who have waited longest, which is all that a queue needs. If
// that doesn't settle it, the index is brought up to date. There, sleepers that have the same
// pattern stand in one line. So a row is looked up once for each mask that they use, and is
// compared only with the front of each line that it finds, however many are asleep.

import tasks
import ./index { Index }
import ./packed { Mask, Packed, Shape }
import ./rows { Pattern, Row }

// A row passes over this many sleepers before it turns to the index.
const max_passed = 8

// This many places may be wasted on top of those in use, so that a short line is seldom tidied.
const grace = 32

// Positions start again from 0 once this many have left, since an index has only 48 bits for them.
const max_front = 1 << 40

// A sleeper keeps its place until it has woken and left, so its row waits there for it.
internal type State = waiting(Pattern) | served(Row) | gone

// It sleeps on the key, which no other has. A lower `turn` has waited longer. The `era` is kept for
// the stripe.
internal data Sleeper { key: tasks.Notify, turn: Int, era: Int, state: State }

// Finds a sleeper again. The position is where it was put, and the turn finds it if it has moved.
internal data Place { position: Size, turn: Int }

// Positions count from `front`, which is that of the first in the queue. Nobody before
// `first_waiting` is waiting.
internal type Sleepers {
  waiting_count: Size = 0,
  first_waiting: Size = 0,
  front: Size = 0,
  gone_count: Size = 0,
  queue: Deque<Sleeper> = Deque(),
  covered: Size = 0,
  patterns: Box<PatternIndex>? = none,
}

// It has the waiting sleepers before `covered`, by their patterns' keys.
type PatternIndex { index: Index, masks: Set<Mask> = Set(), added: Size = 0 }

internal fn Sleepers.new() -> Sleepers { Sleepers {} }

internal fn Sleepers.is_empty(self) -> Bool { @queue.is_empty() }

internal fn Sleepers.at(self, position: Size) -> read Sleeper { @queue[position - @front] }

fn Sleepers.end(self) -> Size { @front + @queue.size }

// Adds a waiting sleeper, whose turn has to be later than all the others'.
internal fn Sleepers.add(edit self, take sleeper: Sleeper) -> Place {
  place = Place { position: @end(), turn: sleeper.turn }
  if @waiting_count == 0 { @first_waiting = place.position }
  @waiting_count += 1
  @queue.push_back(sleeper)
  place
}

// Returns the position of the sleeper who has this key, unless it has left.
internal fn Sleepers.locate(self, place: Place, key: tasks.Notify) -> Size? {
  var at = place.position - @front
  if @queue.get(at)?.key != key { at = @count_before(place.turn) }
  sleeper = try @queue.get(at)
  if sleeper.key == key and sleeper.state is not :gone { @front + at } else { none }
}

fn Sleepers.count_before(self, turn: Int) -> Size {
  var low = 0, high = @queue.size
  while low < high {
    middle = low + (high - low) / 2
    if @queue[middle].turn < turn { low = middle + 1 } else { high = middle }
  }

  low
}

// Gives a row to a waiting sleeper, and returns the key that wakes it.
internal fn Sleepers.serve(edit self, position: Size, take row: Row) -> tasks.Notify {
  @waiting_count -= 1
  if position == @first_waiting { @first_waiting += 1 }
  edit sleeper = @queue[position - @front]
  sleeper.state = :served(row)
  sleeper.key
}

// Removes a sleeper, and returns its row if it has been served. The others' positions may change.
internal fn Sleepers.remove(edit self, position: Size) -> Row? {
  state = replace(edit @queue[position - @front].state, :gone)
  if state is :waiting(_) { @waiting_count -= 1 }
  @gone_count += 1
  while @gone_count > 0 and @queue[0].state is :gone {
    @queue.pop_front()
    @front += 1
    @gone_count -= 1
  }

  @first_waiting = max(@first_waiting, @front)
  if 2 * @gone_count > @queue.size + grace or @front > max_front { @compact() }
  if take state is :served(row) { row } else { none }
}

// Closes the gaps behind a sleeper who has stayed for long.
fn Sleepers.compact(edit self) {
  @queue.retain(sleeper => sleeper.state is not :gone)
  @gone_count = 0
  @front = 0
  @first_waiting = 0
  @covered = 0
  @patterns = none
}

// Returns the position of the longest-waiting sleeper whose pattern matches a row of their shape.
internal inline fn Sleepers.first_for(edit self, shape: Shape, row: Packed) -> Size? {
  if @waiting_count == 0 { return none }
  @first_where(shape, row, pattern => pattern.matches(row))
}

// The test is a parameter so that the package's tests can count the sleepers that are examined.
fn Sleepers.first_where(
  edit self,
  shape: Shape,
  row: Packed,
  matches: fn(Pattern) -> Bool,
) -> Size? {
  while @at(@first_waiting).state is not :waiting(_) { @first_waiting += 1 }
  if @covered > @first_waiting and @first_indexed(shape, row, matches) is some(found) {
    return found
  }

  start = max(@covered, @first_waiting)
  for position in start..start + max_passed {
    if position == @end() { return none }
    if @at(position).state is :waiting(pattern) and matches(pattern) { return position }
  }

  @update_index()
  @first_indexed(shape, row, matches)
}

fn Sleepers.first_indexed(
  edit self,
  shape: Shape,
  row: Packed,
  matches: fn(Pattern) -> Bool,
) -> Size? {
  edit patterns = try @patterns
  var best: Size? = none
  for mask in patterns.masks {
    slot = patterns.index.slot_for(row.key(shape, mask))
    while patterns.index.first(slot) is some(at)
        and @queue.get(at - @front)?.state is not some(:waiting(_)) {
      patterns.index.drop_first(slot)
    }

    found = patterns.index.walk(slot).first_where(at => {
      @queue.get(at - @front)?.state is some(:waiting(pattern)) and matches(pattern)
    }) else continue

    best = min(best else found, found)
  }

  best
}

// An index is built again once most of what it has been given has left, which also drops the masks
// that nobody uses any longer.
fn Sleepers.update_index(edit self) {
  span = @end() - @first_waiting
  var start = max(@covered, @first_waiting)
  is_reusable = @patterns is some(existing)
    and existing.index.has_room_for(@end() - start)
    and existing.added <= 2 * span + grace

  if not is_reusable {
    @patterns = Box.of(PatternIndex { index: Index(span) })
    start = @first_waiting
  }

  edit patterns = @patterns else panic("an index was just made")
  for position in start..@front + @queue.size {
    :waiting(pattern) = @queue[position - @front].state else continue
    patterns.index.add(pattern.key(), position)
    patterns.masks.add(pattern.mask)
    patterns.added += 1
  }

  @covered = @end()
}
