// What the wide sleepers are waiting for, so that a home can tell that a row is of no use to them
// without asking.

import splitmix
import ./packed { Mask, Packed, Shape }
import ./rows { Pattern }

// A list names this many patterns. If there are more, it goes by their classes of shapes alone.
const max_listed = 8

type Watch { mask: Mask = 0, key: u64 = 0 }

// The patterns that are waiting now.
internal type Watchers {
  changes: Int = 0,
  count_by_watch: Map<Watch, Int> = Map(),
  count_by_class: Map<u64, Int> = Map(),
}

// A summary of the Watchers, as they were after some number of changes.
internal type Watchlist {
  classes: u64 = 0,
  changes: Int = 0,
  watch_count: Size = 0,
  watches: [Watch; max_listed] = [Watch {}; max_listed],
}

// Sorts the shapes into 64 classes, so that one word can stand for a set of them.
fn class_bit(shape: Shape) -> u64 { u64(1) << ((shape *% splitmix.increment) >> 58) }

fn watch_for(pattern: Pattern) -> Watch { Watch { mask: pattern.mask, key: pattern.key() } }

internal fn Watchers.new() -> Watchers { Watchers {} }

internal fn Watchers.add(edit self, pattern: Pattern) {
  @changes += 1
  @count_by_watch.increment(watch_for(pattern))
  @count_by_class.increment(class_bit(pattern.shape))
}

internal fn Watchers.remove(edit self, pattern: Pattern) {
  @changes += 1
  decrement(edit @count_by_watch, watch_for(pattern))
  decrement(edit @count_by_class, class_bit(pattern.shape))
}

fn decrement<K: Key + Copy + Owned>(edit counts: Map<K, Int>, key: K) {
  edit count = counts[key]
  count -= 1
  if count == 0 { counts.swap_remove(key) }
}

internal fn Watchers.list(self) -> Watchlist {
  var list = Watchlist { changes: @changes, watch_count: @count_by_watch.size }
  for bit, _ in @count_by_class { list.classes |= bit }
  if list.watch_count <= max_listed {
    for at in 0..list.watch_count { list.watches[at] = @count_by_watch.key_at(at) }
  }

  list
}

internal fn Watchlist.new() -> Watchlist { Watchlist {} }

// Keeps the later of two lists, which has everyone on the earlier one who is still waiting.
internal fn Watchlist.update(edit self, other: Watchlist) {
  if other.changes > @changes { self = other }
}

// It's true if any of the patterns matches the row, and seldom otherwise.
internal inline fn Watchlist.may_want(self, shape: Shape, row: Packed) -> Bool {
  if (@classes & class_bit(shape)) == 0 { return false }
  @watch_count > max_listed
    or @watches[..@watch_count].any(watch => row.key(shape, watch.mask) == watch.key)
}
