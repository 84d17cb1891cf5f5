// How a lease's row goes back.
//
// A lease is kept in its row's home. No thread watches the clock for it. Instead, a home
// is *behind* from the moment that a lease runs out, and refuses each step that would look at or
// add to the rows of that shape. Whoever is refused has the home catch up, and tries again. So the
// row is back before anyone could tell that it wasn't.
//
// A sleeper makes no steps, so it has an *alarm*, for the first lease on a row that it wants.
//
// A postponed row is under a lease that nobody holds, and that runs out when the delay is over.
//
// A row that a wide pattern may want has to be relayed, as a post's is. But this relay, a *lapse*,
// has no owner. It stays in the home, which is behind until it's over, and all who come by make its
// steps. So each step may be repeated, even long afterward, and a caller may be stopped at any.

part of tuplespace

// Stands for a lease. Its origin is where its holder was given the row.
internal data Lease { origin: Origin, home: Int, shape: Shape, key: tasks.Notify }

// A lease that has just been given. A stranded row's doesn't count as a try.
internal type Grant { key: tasks.Notify, row: Frozen<Row>, due: Time, is_try: Bool = true }
  claim @row.is_valid()

// A home has one lapse at a time, and numbers them from 1. The audience is set once it's placed.
internal type Lapse { number: Int, row: Frozen<Row>, due: Time, audience: Audience? = none }
  claim @row.is_valid()

internal data Behind {}

// Makes a step in a home once that has caught up.
inline fn when_caught_up<T: Owned>(home: Int, shape: Shape, step: fn() -> T fails Behind) -> T {
  loop {
    return step() catch Behind {} {
      catch_up(home, shape)
      continue
    }
  }
}

fn catch_up(home: Int, shape: Shape) {
  loop {
    match take Space.lapse(home, shape) {
      :caught_up => return
      :put_back => {}
      :under_way(lapse) => help_with(home, lapse)
      :orphans(batch) => post_owed(batch)
    }
  }
}

fn help_with(home: Int, lapse: Lapse) {
  let_earlier_rows_go_first(lapse.row, lapse.due - 1us)
  relay_lapse(home, lapse)
}

// A wide sleeper who wants this row may be owed another, whose lease ran out by some time in a home
// that nobody has been to since. Its alarm has then rung.
fn let_earlier_rows_go_first(row: Row, time: Time) {
  proved require row.is_valid()

  up_to = Space.rung_by(wide_stripe, row, time) else return
  catch_up_everywhere(row.shape(), up_to)
}

// Whether `let_earlier_rows_go_first` would now have anything to do.
fn has_earlier_rows(row: Row) -> Bool {
  proved require row.is_valid()

  Space.rung_by(wide_stripe, row, end_of_time) is some(now) and first_lapse(row.shape()).0 <= now
}

// Returns when the next of all the leases on a shape is due, and its home.
fn first_lapse(shape: Shape) -> (Time, Int) {
  var first = (end_of_time, 0)
  for home in 0..stripe_count { first = min(first, (Space.next_lapse(home, shape), home)) }
  first
}

// Has all the homes catch up to some time, in the order that their leases ran out.
fn catch_up_everywhere(shape: Shape, up_to: Time) {
  loop {
    (due, home) = first_lapse(shape)
    if due > up_to { return }
    if take Space.lapse(home, shape) is :under_way(lapse) { relay_lapse(home, lapse) }
  }
}

// Returns a sleeper's alarm, which it has set for this time unless that's later. If it has rung,
// the homes catch up, which may serve the sleeper, and it's set again for the next lease.
fn check_alarm(ticket: Ticket, parts: [Part], time: Time) -> Time {
  alarm = Space.set_alarm(ticket.stripe, ticket, time)
  if alarm == end_of_time or Clock.monotonic() < alarm { return alarm }

  pattern = Pattern(parts)
  if ticket.stripe == wide_stripe { catch_up_everywhere(pattern.shape, Clock.monotonic()) }

  // It's cleared first, so that a lease which starts behind this search still brings it forward.
  Space.clear_alarm(ticket.stripe, ticket)
  (first, end) = if ticket.stripe == wide_stripe {
    (0, stripe_count)
  } else {
    (ticket.stripe, ticket.stripe + 1)
  }

  var due = end_of_time
  for home in first..end {
    due = min(due, when_caught_up(home, pattern.shape, () => Space.first_due(home, pattern)))
  }

  Space.set_alarm(ticket.stripe, ticket, due)
}

// Tells the wide sleepers who want a lease's row when it's due. Those at home have been
// told, and any who come later will find it on their visits.
fn warn_wide(lease: Lease) {
  term = Space.watched_term(lease.home, lease) else return
  Space.warn(wide_stripe, term.row, term.due)
}

// Moves the leases that wide sleepers were given to their rows' home. Both the poster and the
// sleeper do this, since neither can wait for the other. Grants are numbered, so each starts only
// once.
fn send_grants(home: Int) {
  grants = Space.grants(wide_stripe, home)
  (last, _) = grants.last() else return
  Space.adopt(home, grants)
  discharge(MustSettleGrants { home, last })
}

// Sees that a new lease is in its home, and that the wide sleepers who want its row know of it.
fn publish(lease: Lease) {
  if lease.origin.stripe == wide_stripe { send_grants(lease.home) } else { warn_wide(lease) }
}

// It reads the clock only if there are leases out on this shape.
inline fn Stripe.is_behind(self, shape: Shape) -> Bool {
  claim not result or @may_be_behind(shape)
  claim result or @lapse is none
  claim if not result and @leases.get(shape) is some(leases) {
    last Clock.monotonic returned now and leases.first_due() > now
  }

  claim never panics

  if @lapse is not none or not @orphans.is_empty() { return true }
  if @leases.is_empty() { return false }
  @leases.get(shape) is some(leases) and leases.first_due() <= Clock.monotonic()
}

fn Stripe.start_lease(edit self, shape: Shape, take grant: Grant) {
  claim @has_same_contents(old self)
    and identical(self, Stripe { ..old self, bays: @bays, leases: @leases })
  claim @term(shape, old grant.key) is some(term)
    and identical(term.row, old grant.row)
    and term.due == old grant.due
    and term.is_try == old grant.is_try
  claim never panics except [count_one, sorted.SortedMap.count_one_more]

  @bring_alarms_forward(shape, grant.row, grant.due)
  edit leases = @leases.get_or_insert_by(shape, () => Leases(shape))
  leases.start(grant.key, grant.row, grant.due, grant.is_try)
}

// Starts a lease that nobody holds, or keeps it for its home if this is the wide stripe.
inline fn Stripe.give_lease(edit self, stripe: Int, lease: Lease, take grant: Grant) {
  if stripe == wide_stripe {
    @keep_grant(lease.home, grant)
  } else {
    @start_lease(lease.shape, grant)
  }
}

// Posts a row that has nobody to relay it. If a wide pattern may want it, this begins its lapse.
inline fn Stripe.post_or_lapse(edit self, take row: Row, due: Time) -> Lapse? {
  proved require row.is_valid() and @lapse is none
  claim if result is some(lapse) {
    @has_same_contents(old self)
      and identical(lapse.row.value, old row)
      and identical(@lapse, result)
  } else {
    @has_posted(old self, old row)
  }

  claim identical(@staged, old @staged)
  claim never panics except [count_one, sorted.SortedMap.count_one_more]

  if not @watchlist.may_want(row.shape(), row.packed()) {
    if @post_here(row.shape(), row) is some(key) { key.wake_all() }
    return none
  }

  count_one(edit @lapse_count)
  @lapse = Lapse { number: @lapse_count, row: Frozen.of(row), due }
  @lapse
}

// Keeps a lease that the wide stripe has given, until its home has it.
fn Stripe.keep_grant(edit self, home: Int, take grant: Grant) {
  count_one(edit @last_grant)
  @grants.get_or_insert(home, []).push((@last_grant, grant))
}

fn Stripe.bring_alarms_forward(edit self, shape: Shape, row: Row, due: Time) {
  proved require row.is_valid()
  claim @has_same_contents(old self) and identical(self, Stripe { ..old self, bays: @bays })
  claim never panics except [sorted.SortedMap.count_one_more]

  edit bay = @bays.get(shape) else return
  bay.alarms.cover(bay.takers, bay.readers, @last_turn)
  bay.alarms.bring_forward(shape, row.packed(), due)
}

inline fn Stripe.first_due_for(edit self, pattern: Pattern) -> Time {
  claim identical(self, Stripe { ..old self, leases: @leases })
  claim never panics except [sorted.SortedMap.count_one_more]

  if not @leases.is_empty() and edit @leases.get(pattern.shape) is some(leases) {
    leases.first_due_for(pattern)
  } else {
    end_of_time
  }
}

// Returns the lease of a sleeper who was served here and has just left.
fn Stripe.lease_for(edit self, ticket: Ticket, shape: Shape) -> Lease {
  claim identical(self, Stripe { ..old self, id: @id, lease_homes: @lease_homes })
  claim never panics

  home = @lease_homes.swap_remove(ticket.key) else ticket.stripe
  Lease { origin: @origin(ticket.stripe), home, shape, key: ticket.key }
}

// Sets a waiting sleeper's alarm.
fn Stripe.put_alarm(edit self, ticket: Ticket, time: Time) {
  claim @has_same_contents(old self)
  claim never panics except [sorted.SortedMap.count_one_more]

  bed = ticket.bed else return
  edit bay = @bays.get(bed.shape) else return
  position = bay.line(bed.mode).locate(bed.place, ticket.key) else return
  bay.alarms.set(
    if bed.mode is :read { bay.readers.at(position) } else { bay.takers.at(position) },
    time,
  )
}

// Ends a lease and returns its row, unless it has run out or has ended already.
fn Stripe.end_lease(edit self, lease: Lease) -> Frozen<Row>? {
  claim identical(self, Stripe { ..old self, leases: @leases })
  claim if (old self).term_of(lease) is some(term) {
    last Clock.monotonic returned now and (result is not none) == (now < term.due)
  }

  claim if result is some(row) {
    identical((old self).term_of(lease)?.row, some(row)) and @term_of(lease) is none
  } else {
    identical(@term_of(lease), (old self).term_of(lease))
  }

  claim if result is some(row) { row.is_valid() }
  claim never panics

  edit leases = try @leases.get(lease.shape)
  term = try leases.end_in_time(lease.key, Clock.monotonic())
  if leases.is_empty() { @leases.swap_remove(lease.shape) }
  term.row
}

// Ends the lease that ran out first, and returns it.
fn Stripe.end_overdue(edit self, shape: Shape) -> Term? {
  claim identical(self, Stripe { ..old self, leases: @leases })
  claim if result is some(term) { last Clock.monotonic returned now and term.due <= now }
  claim result is none or identical(result, (old self).first_term(shape))
  claim never panics

  edit leases = try @leases.get(shape)
  term = try leases.end_overdue(Clock.monotonic())
  if leases.is_empty() { @leases.swap_remove(shape) }
  term
}
