// How sleepers learn of leases, and how a lease reaches its home.
//
// A lease is kept in its row's home, and the row goes back when a caller finds that it has run out
// (recoveries.stet). A sleeper makes no steps, so it has an *alarm*, for the first lease on a row
// that it wants.
//
// A postponed row is under a lease that nobody holds, and that runs out when the delay is over.

part of tuplespace

// Stands for a lease. Its origin is where its holder was given the row.
internal data Lease { origin: Origin, home: Int, shape: Shape, key: tasks.Notify }

// A lease on its way from the wide stripe to its row's home. Grants are numbered from 1.
internal data Grant { number: Int, key: tasks.Notify, term: Term }

// Returns a sleeper's alarm, which it has set for this time unless that's later. If it has rung,
// the homes catch up, which may serve the sleeper, and it's set again for the next lease.
fn check_alarm(ticket: Ticket, parts: [Part], time: Time) -> Time {
  alarm = Space.set_alarm(ticket.stripe, ticket, time)
  if alarm == end_of_time or Clock.monotonic() < alarm { return alarm }

  pattern = Pattern(parts)
  if ticket.stripe == wide_stripe { catch_up_everywhere(pattern.shape, Clock.monotonic()) }

  // It's cleared first, so that a lease which starts behind this search still brings it forward.
  Space.clear_alarm(ticket.stripe, ticket)
  (first, end) = if ticket.stripe == wide_stripe {
    (0, stripe_count)
  } else {
    (ticket.stripe, ticket.stripe + 1)
  }

  var due = end_of_time
  for home in first..end {
    due = min(due, when_caught_up(home, pattern.shape, () => Space.first_due(home, pattern)))
  }

  Space.set_alarm(ticket.stripe, ticket, due)
}

// Tells the wide sleepers who want a lease's row when it's due. Those at home have been
// told, and any who come later will find it on their visits.
fn warn_wide(lease: Lease) {
  (row, due) = Space.watched_row(lease.home, lease) else return
  Space.warn(wide_stripe, row, due)
}

// Moves the leases that wide sleepers were given to their rows' home. Both the poster and the
// sleeper do this, since neither can wait for the other. Grants are numbered, so each starts only
// once.
fn send_grants(home: Int) {
  grants = Space.grants(wide_stripe, home)
  last = (grants.last() else return).number
  Space.adopt(home, grants)
  discharge(MustSettleGrants { home, last })
}

// Sees that a new lease is in its home, and that the wide sleepers who want its row know of it.
fn publish(lease: Lease) {
  if lease.origin.stripe == wide_stripe { send_grants(lease.home) } else { warn_wide(lease) }
}

fn Stripe.start_lease(edit self, shape: Shape, key: tasks.Notify, take term: Term) {
  claim @has_same_contents(old self) and @differs_only_in_leases(Stripe { ..old self, bays: @bays })
  claim @term(shape, key) is some(started) and started.is_like(old term)
  claim never panics except [count_one, sorted.SortedMap.count_one_more]

  @bring_alarms_forward(shape, term.row, term.due)
  edit leases = @as_home.leases.get_or_insert_by(shape, () => Leases(shape))
  leases.start(key, term)
}

// Starts a lease that nobody holds, or keeps it for its home if this is the wide stripe.
inline fn Stripe.give_lease(edit self, lease: Lease, take term: Term) {
  if edit @as_wide is some(wide) {
    wide.keep_grant(lease.home, lease.key, term)
  } else {
    @start_lease(lease.shape, lease.key, term)
  }
}

// Keeps a lease that the wide stripe has given, until its home has it.
fn Wide.keep_grant(edit self, home: Int, key: tasks.Notify, take term: Term) {
  count_one(edit @last_grant)
  @grants.get_or_insert(home, []).push(Grant { number: @last_grant, key, term })
}

fn Stripe.bring_alarms_forward(edit self, shape: Shape, row: Row, due: Time) {
  proved require row.is_valid()
  claim @has_same_contents(old self) and identical(self, Stripe { ..old self, bays: @bays })
  claim never panics except [sorted.SortedMap.count_one_more]

  edit bay = @bays.get(shape) else return
  bay.alarms.cover(bay.takers, bay.readers, @last_turn)
  bay.alarms.bring_forward(shape, row.packed(), due)
}

inline fn Stripe.first_due_for(edit self, pattern: Pattern) -> Time {
  claim @differs_only_in_leases(old self)
  claim never panics except [sorted.SortedMap.count_one_more]

  if not @as_home.leases.is_empty() and edit @as_home.leases.get(pattern.shape) is some(leases) {
    leases.first_due_for(pattern)
  } else {
    end_of_time
  }
}

// Returns the lease of a sleeper who was served here and has just left.
fn Stripe.lease_for(edit self, ticket: Ticket, shape: Shape) -> Lease {
  claim identical(self, Stripe { ..old self, id: @id, as_wide: @as_wide })
    and if old @as_wide is some(was) {
      @as_wide is some(now) and identical(now, Wide { ..was, lease_homes: now.lease_homes })
    } else {
      @as_wide is none
    }

  claim never panics

  home = if edit @as_wide is some(wide) { wide.lease_homes.swap_remove(ticket.key) } else { none }
  Lease { origin: @origin(ticket.stripe), home: home else ticket.stripe, shape, key: ticket.key }
}

// Sets a waiting sleeper's alarm.
fn Stripe.put_alarm(edit self, ticket: Ticket, time: Time) {
  claim @has_same_contents(old self)
  claim never panics except [sorted.SortedMap.count_one_more]

  bed = ticket.bed else return
  edit bay = @bays.get(bed.shape) else return
  position = bay.line(bed.mode).locate(bed.place, ticket.key) else return
  bay.alarms.set(
    if bed.mode is :read { bay.readers.at(position) } else { bay.takers.at(position) },
    time,
  )
}

// Ends a lease and returns its row, unless it has run out or has ended already.
fn Stripe.end_lease(edit self, lease: Lease) -> Frozen<Row>? {
  claim @differs_only_in_leases(old self)
  claim if (old self).term_of(lease) is some(term) {
    last Clock.monotonic returned now and (result is not none) == (now < term.due)
  }

  claim if result is some(row) {
    identical((old self).term_of(lease)?.row, some(row)) and @term_of(lease) is none
  } else {
    identical(@term_of(lease), (old self).term_of(lease))
  }

  claim if result is some(row) { row.is_valid() }
  claim never panics

  edit leases = try @as_home.leases.get(lease.shape)
  term = try leases.end_in_time(lease.key, Clock.monotonic())
  if leases.is_empty() { @as_home.leases.swap_remove(lease.shape) }
  term.row
}

// Ends the lease that ran out first, and returns it.
fn Stripe.end_overdue(edit self, shape: Shape) -> Term? {
  claim @differs_only_in_leases(old self)
  claim if result is some(term) { last Clock.monotonic returned now and term.due <= now }
  claim result is none or identical(result, (old self).first_term(shape))
  claim never panics

  edit leases = try @as_home.leases.get(shape)
  term = try leases.end_overdue(Clock.monotonic())
  if leases.is_empty() { @as_home.leases.swap_remove(shape) }
  term
}
