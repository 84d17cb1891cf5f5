// The values whose cleanups finish a caller's work, if a panic or a limit stops it.
//
// A limit can stop a task before any step of the space, but not just after one. So a guard is built
// or canceled right after the step that calls for that, with no other step between.
//
// After a stop, a cleanup has a limit of its own on CPU time, and doesn't start again if it passes
// that. Any one step may, and all of a worker's cleanups share another limit. So each cleanup keeps
// to two rules:
// - Only its first step is sure to be made. It has a guard for each later one that matters.
// - Its work doesn't grow with the rows in the space. So it never has a home catch up. The one
//   exception is that of `OwedAnswers`, which leaves to others what it has no time for.

part of tuplespace

// Runs a guard's cleanup now. A plain call would be lost if the caller were stopped before or
// during it, but a cleanup is then run again. A list's guards go in order, each as its own cleanup.
inline fn discharge<Guard>(take guard: Guard) { _ = take guard }

// OWNERS. Each is named for rows that nobody else would see to. It's canceled once they're in other
// hands, and otherwise its cleanup disposes of them. The owners of holds are in holds.stet.

// A sleeper's place in its line, and any row that it has been served.
unique type OpenWait { ticket: Ticket } cleanup give_up(ticket)

// A row that has been posted or put back, but not yet delivered.
unique type ParkedRow { ticket: Ticket } cleanup strand(ticket)

// Answers whose take isn't permanent yet.
unique type DraftAnswers { batch: tasks.Notify, fronts: Fronts } cleanup discard(batch)

// Answers whose take is permanent, while their worker posts them.
unique type OwedAnswers { batch: tasks.Notify } cleanup post_rest(batch)

// Those that a stopped worker hadn't posted, while its cleanup posts them.
unique type LeftoverAnswers { batch: tasks.Notify } cleanup orphan(batch)

// DUTIES. Each is named `Must…`, and only sees that something is done, which is safe to repeat.

// A wake can take a system call, so it's made outside the lock.
unique type MustWake { key: tasks.Notify } cleanup wake(key)

// These three follow the delivery of a parked row.
unique type MustAnnounce { ticket: Ticket, audience: Audience }
  cleanup announce_after_stop(ticket, audience)

unique type MustWarnOfLease { ticket: Ticket, audience: Audience }
  cleanup warn_after_stop(ticket, audience)

unique type MustUnpark { ticket: Ticket } cleanup Space.unpark(ticket.stripe, ticket)

// A lease may be renewed from an `isolated` call that's stopped while the hold goes on.
unique type MustWarnWide { lease: Lease } cleanup warn_wide(lease)

// A postponed or stranded row has no holder to do this.
unique type MustPublish { lease: Lease } cleanup publish(lease)

unique type MustSettleGrants { home: Int, last: Int }
  cleanup Space.settle_grants(wide_stripe, home, last)

// A wide sleeper's lease can be given up only once it has been sent home.
unique type MustSurrender { lease: Lease, is_try: Bool } cleanup surrender_at_home(lease, is_try)

unique type MustDiscard { home: Int, batch: tasks.Notify } cleanup Space.discard(home, batch)

unique type MustOrphan { stripe: Int, batch: tasks.Notify } cleanup Space.orphan(stripe, batch)
