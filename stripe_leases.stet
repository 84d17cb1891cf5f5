// The steps' helpers for leases, alarms and recoveries. All of this runs under a stripe's lock.
//
// A home has a table of leases for each shape (leases.stet). What callers do about them between
// steps is in leasing.stet and recoveries.stet.

part of tuplespace

fn Stripe.take_on_lease(
  edit self,
  home: Int,
  shape: Shape,
  take row: Row,
  length: Duration,
) -> Found {
  proved require row.is_valid()
  claim identical(result.row, row) and @has_same_contents(old self)
  claim never panics except [count_one, sorted.SortedMap.count_one_more]

  lease = Lease { origin: @origin(home), home, shape, key: tasks.Notify.new() }
  due = times.end_of(length, Clock.monotonic())
  @start_lease(shape, lease.key, Term(Frozen.of(row), due))
  Found { row, custody: :leased(lease) }
}

fn Stripe.start_lease(edit self, shape: Shape, key: tasks.Notify, take term: Term) {
  claim @has_same_contents(old self) and @differs_only_in_leases(Stripe { ..old self, bays: @bays })
  claim @term(shape, key) is some(started) and started.is_like(old term)
  claim never panics except [count_one, sorted.SortedMap.count_one_more]

  @bring_alarms_forward(shape, term.row, term.due)
  edit leases = @as_home.leases.get_or_insert_by(shape, () => Leases(shape))
  leases.start(key, term)
}

// Starts a lease that nobody holds, or keeps it for its home if this is the wide stripe.
inline fn Stripe.give_lease(edit self, lease: Lease, take term: Term) {
  if edit @as_wide is some(wide) {
    wide.keep_grant(lease.home, lease.key, term)
  } else {
    @start_lease(lease.shape, lease.key, term)
  }
}

// Keeps a lease that the wide stripe has given, until its home has it.
fn Wide.keep_grant(edit self, home: Int, key: tasks.Notify, take term: Term) {
  count_one(edit @last_grant)
  @grants.get_or_insert(home, []).push(Grant { number: @last_grant, key, term })
}

// Returns the lease of a sleeper who was served here and has just left.
fn Stripe.lease_for(edit self, ticket: Ticket, shape: Shape) -> Lease {
  claim identical(self, Stripe { ..old self, id: @id, as_wide: @as_wide })
    and if old @as_wide is some(was) {
      @as_wide is some(now) and identical(now, Wide { ..was, lease_homes: now.lease_homes })
    } else {
      @as_wide is none
    }

  claim never panics

  home = if edit @as_wide is some(wide) { wide.lease_homes.swap_remove(ticket.key) } else { none }
  Lease { origin: @origin(ticket.stripe), home: home else ticket.stripe, shape, key: ticket.key }
}

// Ends a lease and returns its row, unless it has run out or has ended already.
fn Stripe.end_lease(edit self, lease: Lease) -> Frozen<Row>? {
  claim @differs_only_in_leases(old self)
  claim if (old self).term_of(lease) is some(term) {
    last Clock.monotonic returned now and (result is not none) == (now < term.due)
  }

  claim if result is some(row) {
    identical((old self).term_of(lease)?.row, some(row)) and @term_of(lease) is none
  } else {
    identical(@term_of(lease), (old self).term_of(lease))
  }

  claim if result is some(row) { row.is_valid() }
  claim never panics

  edit leases = try @as_home.leases.get(lease.shape)
  term = try leases.end_in_time(lease.key, Clock.monotonic())
  if leases.is_empty() { @as_home.leases.swap_remove(lease.shape) }
  term.row
}

// Ends the lease that ran out first, and returns it.
fn Stripe.end_overdue(edit self, shape: Shape) -> Term? {
  claim @differs_only_in_leases(old self)
  claim if result is some(term) { last Clock.monotonic returned now and term.due <= now }
  claim result is none or identical(result, (old self).first_term(shape))
  claim never panics

  edit leases = try @as_home.leases.get(shape)
  term = try leases.end_overdue(Clock.monotonic())
  if leases.is_empty() { @as_home.leases.swap_remove(shape) }
  term
}

inline fn Stripe.first_due_for(edit self, pattern: Pattern) -> Time {
  claim @differs_only_in_leases(old self)
  claim never panics except [sorted.SortedMap.count_one_more]

  if not @as_home.leases.is_empty() and edit @as_home.leases.get(pattern.shape) is some(leases) {
    leases.first_due_for(pattern)
  } else {
    end_of_time
  }
}

// Sets a waiting sleeper's alarm.
fn Stripe.put_alarm(edit self, ticket: Ticket, time: Time) {
  claim @has_same_contents(old self)
  claim never panics except [sorted.SortedMap.count_one_more]

  bed = ticket.bed else return
  edit bay = @bays.get(bed.shape) else return
  position = bay.line(bed.mode).locate(bed.place, ticket.key) else return
  bay.alarms.set(
    if bed.mode is :read { bay.readers.at(position) } else { bay.takers.at(position) },
    time,
  )
}

fn Stripe.bring_alarms_forward(edit self, shape: Shape, row: Row, due: Time) {
  proved require row.is_valid()
  claim @has_same_contents(old self) and identical(self, Stripe { ..old self, bays: @bays })
  claim never panics except [sorted.SortedMap.count_one_more]

  edit bay = @bays.get(shape) else return
  bay.alarms.cover(bay.takers, bay.readers, @last_turn)
  bay.alarms.bring_forward(shape, row.packed(), due)
}

// It reads the clock only if there are leases out on this shape.
inline fn Stripe.is_behind(self, shape: Shape) -> Bool {
  claim not result or @may_be_behind(shape)
  claim result or @as_home.recovery is none
  claim if not result and @as_home.leases.get(shape) is some(leases) {
    last Clock.monotonic returned now and leases.first_due() > now
  }

  claim never panics

  if @as_home.recovery is not none or not @as_home.orphans.is_empty() { return true }
  if @as_home.leases.is_empty() { return false }
  @as_home.leases.get(shape) is some(leases) and leases.first_due() <= Clock.monotonic()
}

// Posts a row that has nobody to relay it. If a wide pattern may want it, this begins its recovery.
inline fn Stripe.post_or_recover(edit self, take row: Row, cause: Cause) -> Recovery? {
  proved require row.is_valid() and @as_home.recovery is none
  claim if result is some(recovery) {
    @has_same_contents(old self)
      and identical(recovery.row.value, old row)
      and identical(@as_home.recovery, result)
  } else {
    @has_posted(old self, old row)
  }

  claim identical(@as_home.staged, old @as_home.staged)
  claim never panics except [count_one, sorted.SortedMap.count_one_more]

  if not @as_home.watchlist.may_want(row.shape(), row.packed()) {
    if @post_here(row.shape(), row) is some(key) { key.wake_all() }
    return none
  }

  count_one(edit @as_home.recovery_count)
  @as_home.recovery = Recovery { number: @as_home.recovery_count, row: Frozen.of(row), cause }
  @as_home.recovery
}
