// The leases that one home has out on rows of one shape.
//
// They're kept in the order that they end. A sleeper has to know when the first one that it wants
// will end. In a queue, that's the first of them all. Otherwise they're indexed by its mask too.

import sorted { SortedMap }
import tasks
import ./counts { count_one }
import ./packed { Mask, Shape }
import ./rows { Pattern, Row }
import ./times { Time, end_of_time }

// A table may have room for this many more leases than it needs, so that a small one is kept.
const grace = 64

// The number tells apart those that are due together, in the order that they were given.
internal type Term { internal readonly row: Frozen<Row>, internal readonly due: Time, number: Int }
  claim @row.is_valid()

internal type Leases {
  internal readonly shape: Shape,
  terms: Map<tasks.Notify, Term> = Map(),
  last_number: Int = 0,
  most_terms: Size = 0,
  by_due: SortedMap<(Time, Int), tasks.Notify> = SortedMap.new(),

  // It has each lease once for each of the masks, by its row's key under that. A new lease is
  // only added once a sleeper asks, since most end before then.
  masks: List<Mask> = [],
  by_key: SortedMap<(u64, Time, Int), ()> = SortedMap.new(),
  unindexed: Set<tasks.Notify> = Set(),
}
  claim @by_due.is_valid() and @by_key.is_valid()

internal fn Leases.new(shape: Shape) -> Leases { Leases { shape } }

internal fn Leases.is_empty(self) -> Bool { @terms.is_empty() }

internal fn Leases.get(self, key: tasks.Notify) -> read Term? { @terms.get(key) }

// Starts a lease, in place of any that has the same key.
internal fn Leases.start(edit self, key: tasks.Notify, take row: Frozen<Row>, due: Time) {
  proved require row.is_valid()
  claim never panics except [count_one]

  _ = @remove(key)
  count_one(edit @last_number)
  term = Term { row, due, number: @last_number }
  if not @masks.is_empty() { @unindexed.add(key) }
  put(edit @by_due, (due, term.number), key)
  @terms[key] = term
  @most_terms = max(@most_terms, @terms.size)
}

// Ends a lease and returns it, unless it has run out or has ended already.
internal fn Leases.end_in_time(edit self, key: tasks.Notify, now: Time) -> Term? {
  claim never panics

  if (try @terms.get(key)).due <= now { return none }
  @remove(key)
}

// Ends the lease that ran out first, and returns it. It's none if none has run out.
internal fn Leases.end_overdue(edit self, now: Time) -> Term? {
  claim never panics

  first = try @by_due.first()
  if first.key.0 > now { return none }
  @remove(first.value)
}

internal fn Leases.first_due(self) -> Time {
  claim never panics

  if @by_due.first() is some(first) { first.key.0 } else { end_of_time }
}

// No lease on a row that matches is due before this. It goes by keys, so it's seldom too early.
internal fn Leases.first_due_for(edit self, pattern: Pattern) -> Time {
  claim never panics

  key = pattern.key()
  first = @by_due.first() else return end_of_time
  if @terms.get(first.value) is some(term) and term.entry(@shape, pattern.mask).0 == key {
    return term.due
  }

  @update_index(pattern.mask)
  found = @by_key.iter().at_least((key, Time.distant_past(), Int.min_value())).first()
  if found is some(entry) and entry.key.0 == key { entry.key.1 } else { end_of_time }
}

fn Leases.update_index(edit self, wanted: Mask) {
  claim never panics

  for key in @unindexed {
    term = @terms.get(key) else continue
    for mask in @masks { put(edit @by_key, term.entry(@shape, mask), ()) }
  }

  @unindexed = Set()
  if @masks.has(wanted) { return }
  for _, term in @terms { put(edit @by_key, term.entry(@shape, wanted), ()) }
  @masks.push(wanted)
}

fn Leases.remove(edit self, key: tasks.Notify) -> Term? {
  claim never panics

  term = try @terms.swap_remove(key)
  if not @unindexed.swap_remove(key) {
    for mask in @masks { _ = @by_key.remove(term.entry(@shape, mask)) }
  }

  _ = @by_due.remove((term.due, term.number))
  if @most_terms > 4 * @terms.size + grace {
    @terms.shrink_to_fit()
    @unindexed.shrink_to_fit()
    @most_terms = @terms.size
  }

  term
}

fn Term.entry(self, shape: Shape, mask: Mask) -> (u64, Time, Int) {
  (@row.packed().key(shape, mask), @due, @number)
}

// A map panics if it would have more entries than any memory could hold.
internal inline fn put<K: Key + Ordered, V>(edit map: SortedMap<K, V>, take key: K, take value: V) {
  if map.size >= Size.max_items() { out_of_memory() }
  _ = map.put(key, value)
}
