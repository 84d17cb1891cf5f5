// What the wide sleepers are waiting for, so that a home can tell that a row is of no use to them
// without asking.

import splitmix
import ./counts { count_one }
import ./packed { Mask, Packed, Shape }
import ./rows { Pattern }

// A list names this many patterns. If there are more, it goes by their classes of shapes alone.
const max_listed = 8

type Watch { mask: Mask = 0, key: u64 = 0 }

// All that a list knows of a pattern.
internal spec data Sought { shape: Shape, mask: Mask, key: u64 }

internal spec fn sought_by(pattern: Pattern) -> Sought {
  Sought { shape: pattern.shape, mask: pattern.mask, key: pattern.key_value() }
}

spec fn Sought.watch(self) -> Watch { Watch { mask: @mask, key: @key } }

// The patterns that are waiting now.
internal type Watchers {
  changes: Int = 0,
  count_by_watch: Map<Watch, Int> = Map(),
  count_by_class: Map<u64, Int> = Map(),
  waiting: ProofOnly<List<Sought>> = proof_only([]),
}
  claim every watch: Watch {
    (@count_by_watch.get(watch) else 0) == @waiting.count(sought => sought.watch() == watch)
  }
  claim every bit: u64 {
    (@count_by_class.get(bit) else 0) == @waiting.count(sought => class_bit(sought.shape) == bit)
  }

internal spec fn Watchers.count(self, sought: Sought) -> Int {
  @waiting.count(other => other == sought)
}

// A summary of the Watchers, as they were after some number of changes.
internal type Watchlist {
  classes: u64 = 0,
  changes: Int = 0,
  watch_count: Size = 0,
  watches: [Watch; max_listed] = [Watch {}; max_listed],
}

internal spec fn Watchlist.has(self, sought: Sought) -> Bool {
  (@classes & class_bit(sought.shape)) != 0
    and (@watch_count > max_listed or any at in 0..@watch_count { @watches[at] == sought.watch() })
}

// Sorts the shapes into 64 classes, so that one word can stand for a set of them.
fn class_bit(shape: Shape) -> u64 { u64(1) << ((shape *% splitmix.increment) >> 58) }

fn watch_for(pattern: Pattern) -> Watch { Watch { mask: pattern.mask, key: pattern.key() } }

internal fn Watchers.new() -> Watchers {
  claim every sought: Sought { result.count(sought) == 0 }

  Watchers {}
}

internal fn Watchers.add(edit self, pattern: Pattern) {
  claim every sought: Sought {
    @count(sought) == (old self).count(sought) + Int(sought == sought_by(pattern))
  }

  claim never panics except [count_one]

  count_one(edit @changes)
  count_one(edit @count_by_watch.get_or_insert(watch_for(pattern), 0))
  count_one(edit @count_by_class.get_or_insert(class_bit(pattern.shape), 0))
  @waiting = proof_only(@waiting + [sought_by(pattern)])
}

internal fn Watchers.remove(edit self, pattern: Pattern) {
  proved require @count(sought_by(pattern)) > 0
  claim every sought: Sought {
    @count(sought) == (old self).count(sought) - Int(sought == sought_by(pattern))
  }

  claim never panics except [count_one]

  spec at = @waiting.find(sought_by(pattern)) else 0
  prove @waiting[at] == sought_by(pattern)
  count_one(edit @changes)
  decrement(edit @count_by_watch, watch_for(pattern))
  decrement(edit @count_by_class, class_bit(pattern.shape))
  @waiting = proof_only(@waiting.without(at))
}

fn decrement<K: Key + Copy + Owned>(edit counts: Map<K, Int>, key: K) {
  edit count = counts[key]
  count -= 1
  if count == 0 { counts.swap_remove(key) }
}

internal fn Watchers.list(self) -> Watchlist {
  claim every sought: Sought { @count(sought) == 0 or result.has(sought) }
  claim never panics

  var classes: u64 = 0
  for bit, _ in @count_by_class {
    invariant every done, _ in @count_by_class { _rest.has(done) or (classes & done) == done }

    classes |= bit
  }

  var list = Watchlist { classes, changes: @changes, watch_count: @count_by_watch.size }
  if list.watch_count <= max_listed {
    for at in 0..list.watch_count { list.watches[at] = @count_by_watch.key_at(at) }
  }

  prove every sought in @waiting {
    @count_by_watch.has(sought.watch()) and @count_by_class.has(class_bit(sought.shape))
  }

  prove every sought in @waiting { list.has(sought) }

  list
}

internal fn Watchlist.new() -> Watchlist { Watchlist {} }

// Keeps the later of two lists, which has everyone on the earlier one who is still waiting.
internal fn Watchlist.update(edit self, other: Watchlist) {
  if other.changes > @changes { self = other }
}

// It's true if any of the patterns matches the row, and seldom otherwise.
internal inline fn Watchlist.may_want(self, shape: Shape, row: Packed) -> Bool {
  proved require row.has_shape(shape)
  claim every pattern: Pattern {
    if @has(sought_by(pattern)) and pattern.accepts(row.cells()) { result }
  }

  claim never panics

  prove every pattern: Pattern {
    if pattern.accepts(row.cells()) {
      pattern.shape == shape
        and pattern.key_value() == packed.key_for(row.cells(), shape, pattern.mask)
    }
  } by {
    rows.match_has_key(pattern, row.cells())
  }

  if (@classes & class_bit(shape)) == 0 { return false }
  @watch_count > max_listed
    or @watches[..@watch_count].any(watch => row.key(shape, watch.mask) == watch.key)
}
