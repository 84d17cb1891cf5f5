// When the sleepers of one shape have to wake, in case a lease has run out.
//
// Any one sleeper's thread may be busy, so each wakes by itself for the leases on rows that it
// wants. An alarm stays set when its lease is confirmed or renewed, and just rings for nothing. So
// while jobs come and go, a sleeper is woken about once or twice in each length of a lease.

import sorted { SortedMap }
import tasks
import ./masks { Masks }
import ./packed { Packed, Shape }
import ./rows { Pattern }
import ./sleepers { Sleeper, Sleepers }
import ./times { Time, end_of_time }

// The key is that of the sleeper's pattern.
data Alarm { key: u64, time: Time }

// Sleepers are known by their turns. One who isn't here has no alarm. But all who are waiting, up
// to the `covered` turn, are here even so, so that a new lease can find them.
internal type Alarms {
  covered: Int = 0,
  by_turn: Map<Int, Alarm> = Map(),
  by_key: SortedMap<(u64, Time, Int), tasks.Notify> = SortedMap.new(),
  masks: Masks = Masks.new(),
}
  claim @by_key.is_valid()

internal fn Alarms.new() -> Alarms { Alarms {} }

internal inline fn Alarms.time(self, turn: Int) -> Time {
  @by_turn.get(turn)?.time else end_of_time
}

// It does nothing for a sleeper who has been served.
internal fn Alarms.set(edit self, sleeper: Sleeper, time: Time) {
  claim never panics except [sorted.SortedMap.count_one_more]

  :waiting(pattern) = sleeper.state else return
  if not @by_turn.has(sleeper.turn) { @masks.add(sleeper.turn, pattern) }
  @put(sleeper.turn, sleeper.key, Alarm { key: pattern.key(), time })
}

fn Alarms.put(edit self, turn: Int, wake: tasks.Notify, alarm: Alarm) {
  claim never panics except [sorted.SortedMap.count_one_more]

  if @by_turn.put(turn, alarm) is some(was) { _ = @by_key.remove((was.key, was.time, turn)) }
  _ = @by_key.put((alarm.key, alarm.time, turn), wake)
}

internal inline fn Alarms.forget(edit self, turn: Int) {
  claim never panics

  if @by_turn.is_empty() { return }
  alarm = @by_turn.swap_remove(turn) else return
  _ = @by_key.remove((alarm.key, alarm.time, turn))
  if @by_turn.is_empty() { @masks = Masks.new() } else { @masks.remove(turn) }
}

// Adds those who have come since the last lease. So a program with no leases adds nobody.
internal fn Alarms.cover(edit self, takers: Sleepers, readers: Sleepers, last_turn: Int) {
  claim never panics except [sorted.SortedMap.count_one_more]

  if @covered == last_turn { return }
  @cover_line(takers)
  @cover_line(readers)
  @covered = last_turn
}

fn Alarms.cover_line(edit self, line: Sleepers) {
  claim never panics except [sorted.SortedMap.count_one_more]

  for position in reverse line.first_position()..line.end() {
    sleeper = line.at(position)
    if sleeper.turn <= @covered { return }
    if not @by_turn.has(sleeper.turn) { @set(sleeper, end_of_time) }
  }
}

// Sets the alarm of each sleeper who wants a row to when its lease is due, unless it's no later
// already. Those are woken, to sleep again for less.
internal fn Alarms.bring_forward(edit self, shape: Shape, row: Packed, due: Time) {
  proved require packed.is_row(row.bytes)
  claim never panics except [sorted.SortedMap.count_one_more]

  for mask in @masks.for_row(shape, row) {
    key = row.key(shape, mask)
    while @first_later(key, due) is some((turn, wake)) {
      @put(turn, wake, Alarm { key, time: due })
      wake.wake_all()
    }
  }
}

// Has the alarm of everyone in a line ring now.
internal fn Alarms.ring(edit self, line: Sleepers, now: Time) {
  claim never panics except [sorted.SortedMap.count_one_more]

  for position in line.first_position()..line.end() {
    sleeper = line.at(position)
    @set(sleeper, min(@time(sleeper.turn), now))
    sleeper.key.wake_all()
  }
}

// Returns the earliest alarm among the sleepers who want a row.
internal fn Alarms.first_for(self, shape: Shape, row: Packed) -> Time {
  proved require packed.is_row(row.bytes)
  claim never panics

  var first = end_of_time
  for mask in @masks.for_row(shape, row) {
    (turn, _) = @first_later(row.key(shape, mask), Time.distant_past()) else continue
    first = min(first, @time(turn))
  }

  first
}

fn Alarms.first_later(self, key: u64, due: Time) -> (Int, tasks.Notify)? {
  claim never panics

  entry = try @by_key.iter().greater_than((key, due, Int.max_value())).first()
  if entry.key.0 == key { (entry.key.2, entry.value) } else { none }
}
