// How sleepers learn of leases, and how a lease reaches its home.
//
// A lease is kept in its row's home, and the row goes back when a caller finds that it has run out
// (recoveries.stet). A sleeper makes no steps, so it has an *alarm*, for the first lease on a row
// that it wants.
//
// A postponed row is under a lease that nobody holds, and that runs out when the delay is over.

part of tuplespace

// Stands for a lease. Its origin is where its holder was given the row.
internal data Lease { origin: Origin, home: Int, shape: Shape, key: tasks.Notify }

// A lease on its way from the wide stripe to its row's home. Grants are numbered from 1.
internal data Grant { number: Int, key: tasks.Notify, term: Term }

// Returns a sleeper's alarm, which it has set for this time unless that's later. If it has rung,
// the homes catch up, which may serve the sleeper, and it's set again for the next lease.
fn check_alarm(ticket: Ticket, parts: [Part], time: Time) -> Time {
  alarm = Space.set_alarm(ticket.stripe, ticket, time)
  if alarm == end_of_time or Clock.monotonic() < alarm { return alarm }

  pattern = Pattern(parts)
  if ticket.stripe == wide_stripe { catch_up_everywhere(pattern.shape, Clock.monotonic()) }

  // It's cleared first, so that a lease which starts behind this search still brings it forward.
  Space.clear_alarm(ticket.stripe, ticket)
  (first, end) = if ticket.stripe == wide_stripe {
    (0, stripe_count)
  } else {
    (ticket.stripe, ticket.stripe + 1)
  }

  var due = end_of_time
  for home in first..end {
    due = min(due, when_caught_up(home, pattern.shape, () => Space.first_due(home, pattern)))
  }

  Space.set_alarm(ticket.stripe, ticket, due)
}

// Tells the wide sleepers who want a lease's row when it's due. Those at home have been
// told, and any who come later will find it on their visits.
fn warn_wide(lease: Lease) {
  (row, due) = Space.watched_row(lease.home, lease) else return
  Space.warn(wide_stripe, row, due)
}

// Moves the leases that wide sleepers were given to their rows' home. Both the poster and the
// sleeper do this, since neither can wait for the other. Grants are numbered, so each starts only
// once.
fn send_grants(home: Int) {
  grants = Space.grants(wide_stripe, home)
  last = (grants.last() else return).number
  Space.adopt(home, grants)
  discharge(MustSettleGrants { home, last })
}

// Sees that a new lease is in its home, and that the wide sleepers who want its row know of it.
fn publish(lease: Lease) {
  if lease.origin.stripe == wide_stripe { send_grants(lease.home) } else { warn_wide(lease) }
}
