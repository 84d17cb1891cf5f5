// The leases that one home has out on rows of one shape.
//
// They're kept in the order that they end. A sleeper has to know when the first one that it wants
// will end. In a queue, that's the first of them all. Otherwise they're indexed by its mask too.
//
// There may be millions, so each call indexes only a batch. Until the index is whole, a sleeper is
// told when the first of them all ends, and then asks again.

import sorted { SortedMap }
import tasks
import ./counts { count_one }
import ./packed { Mask, Shape }
import ./rows { Pattern, Row }
import ./times { Time, end_of_time }

// A table may have room for this many more leases than it needs, so that a small one is kept.
const grace = 64

// A batch takes about a tenth of a millisecond.
const usual_batch_size = 256

// A lease, as it's given and as it's kept. A stranded row's doesn't count as a try. `Leases.start`
// sets the number, which tells apart those that are due together, in the order that they started.
internal type Term {
  internal readonly row: Frozen<Row>,
  internal readonly due: Time,
  internal readonly is_try: Bool,
  number: Int = 0,
}
  claim @row.is_valid()

internal inline fn Term.new(take row: Frozen<Row>, due: Time, is_try: Bool = true) -> Term {
  proved require row.is_valid()

  Term { row, due, is_try }
}

// Whether two are the same, apart from their numbers.
internal spec fn Term.is_like(self, other: Term) -> Bool {
  identical(@row, other.row) and @due == other.due and @is_try == other.is_try
}

// Returns the row as it goes back once the lease has run out.
internal inline fn Term.into_row(take self) -> Row {
  Term { row, is_try, .. } = take self
  if is_try { row.into_owned().after_try() } else { row.into_owned() }
}

internal type Leases {
  internal readonly shape: Shape,
  terms: Map<tasks.Notify, Term> = Map(),
  last_number: Int = 0,
  most_terms: Size = 0,
  by_due: SortedMap<(Time, Int), tasks.Notify> = SortedMap.new(),

  // It has each lease once for each of the masks, by its row's key under that. A new lease is
  // only added once a sleeper asks, since most end before then.
  masks: List<Mask> = [],
  by_key: SortedMap<(u64, Time, Int), ()> = SortedMap.new(),
  unindexed: Set<tasks.Notify> = Set(),
  batch_size: Size = usual_batch_size,

  // Leases are added under a new mask in the order that they end. This is where that carries on.
  unfinished: Map<Mask, (Time, Int)> = Map(),
}
  claim @by_due.is_valid() and @by_key.is_valid()
  claim every key, term in @terms {
    term.number <= @last_number and @by_due.get((term.due, term.number)) == key
  }
  claim every entry in @by_due.entries() {
    @terms.get(entry.value) is some(term) and entry.key == (term.due, term.number)
  }
  claim every key, term in @terms {
    @unindexed.has(key) or every mask in @masks {
      (@unfinished.get(mask) is some(next) and next <= (term.due, term.number))
        or @by_key.has(term.entry_for(@shape, mask))
    }
  }

spec fn Term.entry_for(self, shape: Shape, mask: Mask) -> (u64, Time, Int) {
  (packed.key_for(@row.cells(), shape, mask), @due, @number)
}

internal spec fn Leases.term(self, key: tasks.Notify) -> Term? { @terms.get(key) }

internal spec fn Leases.first_term(self) -> Term? { @term((try @by_due.first()).value) }

// Whether every other lease is as it was.
internal spec fn Leases.differs_only_in(self, before: Leases, key: tasks.Notify) -> Bool {
  @shape == before.shape
    and every other: tasks.Notify { other == key or identical(@term(other), before.term(other)) }
}

internal spec fn Leases.has_same_terms(self, before: Leases) -> Bool {
  @shape == before.shape and every key: tasks.Notify { identical(@term(key), before.term(key)) }
}

internal spec fn Leases.has_none_before(self, time: Time) -> Bool {
  every _, term in @terms { term.due >= time }
}

internal fn Leases.new(shape: Shape) -> Leases { Leases { shape } }

internal fn Leases.is_empty(self) -> Bool { @terms.is_empty() }

internal fn Leases.get(self, key: tasks.Notify) -> read Term? { @terms.get(key) }

// Starts a lease, in place of any that has the same key.
internal fn Leases.start(edit self, key: tasks.Notify, take term: Term) {
  claim @term(key) is some(started) and started.is_like(old term)
  claim @differs_only_in(old self, key)
  claim never panics except [count_one, sorted.SortedMap.count_one_more]

  _ = @remove(key)
  count_one(edit @last_number)
  term.number = @last_number
  if not @masks.is_empty() { @unindexed.add(key) }
  _ = @by_due.put((term.due, term.number), key)
  @terms[key] = term
  @most_terms = max(@most_terms, @terms.size)
}

// Ends a lease and returns it, unless it has run out or has ended already.
internal fn Leases.end_in_time(edit self, key: tasks.Notify, now: Time) -> Term? {
  claim if (old self).term(key) is some(term) and now < term.due {
    identical(result, some(term)) and @term(key) is none and @differs_only_in(old self, key)
  } else {
    result is none and identical(self, old self)
  }

  claim never panics

  if (try @terms.get(key)).due <= now { return none }
  @remove(key)
}

// Ends the lease that ran out first, and returns it. It's none if none has run out.
internal fn Leases.end_overdue(edit self, now: Time) -> Term? {
  claim if result is some(term) {
    term.due <= now
      and (old self).has_none_before(term.due)
      and (old @by_due).first() is some(first)
      and identical((old self).term(first.value), result)
      and @term(first.value) is none
      and @differs_only_in(old self, first.value)
  } else {
    identical(self, old self) and every _, term in @terms { now < term.due }
  }

  claim never panics

  first = try @by_due.first()
  if first.key.0 > now { return none }
  @remove(first.value)
}

internal fn Leases.first_due(self) -> Time {
  claim @has_none_before(result)
  claim never panics

  if @by_due.first() is some(first) { first.key.0 } else { end_of_time }
}

// No lease on a row that matches is due before this. It's seldom too early, once the index is
// whole.
internal fn Leases.first_due_for(edit self, pattern: Pattern) -> Time {
  claim pattern.shape != @shape or every _, term in @terms {
    if pattern.accepts(term.row.cells()) { result <= term.due }
  }

  claim @has_same_terms(old self)
  claim never panics except [sorted.SortedMap.count_one_more]

  prove every _, term in @terms {
    if pattern.accepts(term.row.cells()) {
      pattern.key_value() == packed.key_for(term.row.cells(), pattern.shape, pattern.mask)
    }
  } by {
    rows.match_has_key(pattern, term.row.cells())
  }

  key = pattern.key()
  first = @by_due.first() else return end_of_time
  if @terms.get(first.value) is some(term) and term.entry(@shape, pattern.mask).0 == key {
    return term.due
  }

  if not (@index_new_leases() and @index_by(pattern.mask)) { return @first_due() }
  found = @by_key.iter().at_least((key, Time.distant_past(), Int.min_value())).first()
  if found is some(entry) and entry.key.0 == key { entry.key.1 } else { end_of_time }
}

// Indexes a batch of the leases that are new, and returns whether that was all of them.
fn Leases.index_new_leases(edit self) -> Bool {
  claim identical(@terms, old @terms) and @shape == old @shape
  claim result == @unindexed.is_empty()
  claim never panics except [sorted.SortedMap.count_one_more]

  for _ in 0..@batch_size {
    if @unindexed.is_empty() { break }
    key = copy @unindexed.key_at(@unindexed.size - 1)
    if @terms.get(key) is some(term) { index(edit @by_key, term, @shape, @masks) }
    @unindexed.swap_remove(key)
  }

  @unindexed.is_empty()
}

// Adds a batch of leases under a mask, and returns whether it now has them all.
fn Leases.index_by(edit self, mask: Mask) -> Bool {
  claim identical(@terms, old @terms) and @shape == old @shape
  claim identical(@unindexed, old @unindexed)
  claim @masks.has(mask) and result == not @unfinished.has(mask)
  claim never panics except [sorted.SortedMap.count_one_more]

  if not @masks.has(mask) {
    @unfinished[mask] = (Time.distant_past(), Int.min_value())
    @masks.push(mask)
  }

  for _ in 0..@batch_size {
    start = copy (@unfinished.get(mask) else break)
    if @by_due.get(start) is some(key) { index(edit @by_key, @terms[key], @shape, [mask]) }
    if @by_due.iter().greater_than(start).first() is some(next) {
      @unfinished[mask] = next.key
    } else {
      @unfinished.swap_remove(mask)
    }
  }

  not @unfinished.has(mask)
}

fn index(edit by_key: SortedMap<(u64, Time, Int), ()>, term: Term, shape: Shape, masks: [Mask]) {
  proved require by_key.is_valid()
  claim by_key.is_valid() and every mask in masks { by_key.has(term.entry_for(shape, mask)) }
  claim every entry: (u64, Time, Int) { by_key.has(entry) or not (old by_key).has(entry) }
  claim never panics except [sorted.SortedMap.count_one_more]

  for mask in masks { _ = by_key.put(term.entry(shape, mask), ()) }
}

fn Leases.remove(edit self, key: tasks.Notify) -> Term? {
  claim identical(result, (old self).term(key)) and @term(key) is none
  claim @differs_only_in(old self, key)
  claim never panics

  term = try @terms.swap_remove(key)
  if not @unindexed.swap_remove(key) {
    for mask in @masks { _ = @by_key.remove(term.entry(@shape, mask)) }
  }

  _ = @by_due.remove((term.due, term.number))
  if @most_terms > 4 * @terms.size + grace {
    @terms.shrink_to_fit()
    @unindexed.shrink_to_fit()
    @most_terms = @terms.size
  }

  term
}

fn Term.entry(self, shape: Shape, mask: Mask) -> (u64, Time, Int) {
  claim result == @entry_for(shape, mask)
  claim never panics

  (@row.packed().key(shape, mask), @due, @number)
}
