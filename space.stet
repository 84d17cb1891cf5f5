// The port that the public calls are made of, and what its steps are given and return.
//
// A *step* is one operation, which holds one stripe's lock from start to finish. Its first argument
// picks that stripe, and is named `home` if it's always a home. The steps are grouped by the file
// that makes most use of them, and steps.stet has their code in the same order.

part of tuplespace

// The space that this package's functions work on. Provide it with `new()`.
pub port Space {
  // POSTING AND RELAYING (relays.stet)

  // Places a row, or parks it if a wide pattern may be waiting for it or the home is behind.
  internal post(stripe: Int, shape: Shape, take row: Row) -> Posted
    proved require row.has_shape(shape)

  // Places a copy of a parked row in its home. But if wide sleepers that haven't declined it yet
  // would come first, it says what the wide stripe has to be offered.
  internal place(home: Int, row: Row, declined: Offer) -> Placement fails Behind
    proved require row.is_valid()

  // Places a copy of a parked row in the wide stripe, if a taker that the offer covers wants it.
  internal offer_wide(stripe: Int, home: Int, row: Row, offer: Offer) -> Bool
    proved require row.is_valid()

  // Shows a row to readers, and returns what the wide sleepers here are still waiting for.
  internal announce(stripe: Int, row: Row, last_turn: Int) -> Watchlist
    proved require row.is_valid()

  internal parked_row(stripe: Int, ticket: Ticket) -> Frozen<Row>?
    claim if result is some(row) { row.is_valid() }

  // Forgets a parked row, once it has been delivered and announced.
  internal unpark(stripe: Int, ticket: Ticket)

  // Gives a parked row a lease that has just run out, unless the row has gone.
  internal strand(stripe: Int, ticket: Ticket) -> Lease?

  // LOOKING AND WAITING (routing.stet)

  // Reads a row without keeping other readers out. If it's unsure, `get` has to be called.
  internal peek(stripe: Int, pattern: Pattern) -> row(Row) | nowhere | unsure

  internal get(stripe: Int, pattern: Pattern, mode: Mode) -> Found? fails Behind

  // Looking for a row and lying down are one step, so that no post can come between them. A
  // caller that's told to pause has done neither.
  internal get_or_enlist(home: Int, pattern: Pattern, mode: Mode, pace: Pace) -> Admission
    fails Behind
    claim if succeeds { result is not :pause(_) or pace is :arriving }

  // Ends a wait only if its row has come.
  internal collect_if_served(stripe: Int, ticket: Ticket) -> Found?

  // Ends a wait, and returns its row if one has come. A hold's row then stays held.
  internal collect(stripe: Int, ticket: Ticket) -> Found?

  // Ends a request, other than a wait for a lease, and posts its row again if it has taken one.
  internal cancel(stripe: Int, ticket: Ticket) -> Posted

  // A WIDE SLEEPER'S VISITS (routing.stet)

  internal enlist_wide(stripe: Int, pattern: Pattern, mode: Mode) -> (Ticket, Visit)

  // A wide sleeper's visit.
  internal watch(home: Int, pattern: Pattern, visit: Visit) -> VisitReport fails Behind

  // Notes that a wide sleeper has visited every home. It's false if that has to start again.
  internal end_visits(stripe: Int, ticket: Ticket) -> Bool

  internal update_watchlist(home: Int, watchlist: Watchlist)

  // ENDING AND RENEWING HOLDS (holds.stet)

  // Forgets a held row.
  internal close(stripe: Int, ticket: Ticket)

  // Posts a lent row again. If that parks it, the loan is remembered until `forget`, so that the
  // row isn't posted twice by a cleanup that's stopped and starts again.
  internal put_back(home: Int, loan: Loan, row: Row) -> done | parked(Parked) | repeated
    proved require row.is_valid()

  internal forget(home: Int, loan: Loan)

  // Ends a hold that has no lease, and gives its row one that runs out after a delay.
  internal postpone(stripe: Int, lease: Lease, take row: Row, delay: Duration)
    proved require row.is_valid()

  // Ends a lease for good. This and `renew` return false if it's too late.
  internal confirm(home: Int, lease: Lease) -> Bool

  internal renew(home: Int, lease: Lease, length: Duration) -> Bool

  // Ends a lease and posts its row again, unless it's too late.
  internal surrender(home: Int, lease: Lease, is_try: Bool) -> Posted

  // Ends a wait for a lease, and returns the lease if it has been given.
  internal withdraw(stripe: Int, ticket: Ticket) -> Lease?

  // Whether this stripe is the origin, or has learned that it's one of this space's.
  internal knows(stripe: Int, origin: Origin) -> Bool

  internal learn(stripe: Int, origin: Origin)

  // GRANTS AND ALARMS (leasing.stet)

  // The leases that the wide stripe has given on a home's rows and not yet settled, by number.
  internal grants(stripe: Int, home: Int) -> List<Grant>

  // Starts those of the leases that this home hasn't had before.
  internal adopt(home: Int, grants: [Grant])

  // Forgets the grants that a home has adopted, and warns the sleepers here of them.
  internal settle_grants(stripe: Int, home: Int, last: Int)

  // Returns a lease's row and when it's due, if a wide pattern may be waiting for that. If the
  // lease has gone, its row may be the recovery that's under way, so that's returned instead.
  internal watched_row(home: Int, lease: Lease) -> (Frozen<Row>, Time)?
    claim if result is some((row, _)) { row.is_valid() }

  // Has the sleepers here who want a row wake by the time that its lease is due.
  internal warn(stripe: Int, row: Row, due: Time)
    proved require row.is_valid()

  // When the first lease on a row that matches is due.
  internal first_due(home: Int, pattern: Pattern) -> Time fails Behind

  // Sets a sleeper's alarm, unless it's set for earlier, and returns what it's set for.
  internal set_alarm(stripe: Int, ticket: Ticket, time: Time) -> Time

  internal clear_alarm(stripe: Int, ticket: Ticket)

  // CATCHING UP (recoveries.stet)

  // Sees to the first reason that a home is behind. That's a recovery that's under way, then the
  // lease that ran out first, and then a batch of orphans. The caller has to finish what it names.
  internal recover_next(
    home: Int,
    shape: Shape,
  ) -> caught_up | put_back | under_way(Recovery) | orphans(tasks.Notify)

  // It's `place` for a recovery, which is placed only once. It returns none if the recovery is
  // over.
  internal place_recovery(home: Int, number: Int, declined: Offer) -> Placement?

  // It's `offer_wide` for a recovery. Once that has been taken, this is true and does nothing.
  internal offer_recovery(stripe: Int, home: Int, recovery: Recovery, offer: Offer) -> Bool

  internal end_recovery(home: Int, number: Int)

  // The time of the recovery that's under way, or else of the first lease to end.
  internal next_due(home: Int, shape: Shape) -> Time

  // Returns a time, or the present if that's earlier. But it's none unless the alarm of a sleeper
  // here who wants the row had rung by then.
  internal rung_by(stripe: Int, row: Row, time: Time) -> Time?
    proved require row.is_valid()

  // ANSWERS (answers.stet)

  // Keeps an answer out of sight, behind the others of its batch.
  internal stage(home: Int, batch: tasks.Notify, take answer: Answer)

  // Posts a batch's first answer here, and also returns the number of the next.
  internal post_staged(home: Int, batch: tasks.Notify) -> (Posted, Size?)

  // It's `post_staged` for any caller. It posts the answer only if it has this number, and no row
  // has to go back before it. It returns any recovery that has to be finished before the next.
  internal post_owed(home: Int, batch: tasks.Notify, number: Size?) -> (Recovery?, Size?)

  // Leaves a batch's answers here to other callers, and wakes all who might be owed one.
  internal orphan(stripe: Int, batch: tasks.Notify)

  internal discard(home: Int, batch: tasks.Notify)
}

// What a caller wants done with the row that it finds.
internal type Mode = read | remove | hold | lease(Duration)

// Whether a caller may be told to pause, or has just paused.
internal type Pace = unpaced | arriving | after(Pause)

internal type Admission = found(Found) | asleep(Ticket, alarm: Time) | pause(Pause)
internal type Placement = placed(Audience) | ask_wide(offer: Offer, last_turn: Int)

// What a home tells a wide sleeper who visits it.
internal type VisitReport = has_match | no_match(first_due: Time)

internal data Found { row: Row, custody: Custody = :free }

// How a row that's taken provisionally can be put back. A short one is *lent*: the space keeps
// nothing, so confirming needs no step. A long one is held in its stripe, since copying it for a
// cleanup could itself exceed a limit on memory.
internal type Custody = free | lent(Origin, Loan) | held(Origin, Ticket) | leased(Lease)

internal data Loan { key: tasks.Notify }

// The stripe that a Hold came from. No stripe of any other space has the same id.
internal data Origin { stripe: Int, id: tasks.Notify }

// Stands for a request, which is a call that isn't finished: a sleeper, or a held or parked row.
// No two have the same key, so an old ticket can't reach a later request.
internal data Ticket { stripe: Int, key: tasks.Notify, bed: Bed? = none }

// Where a sleeper lay down.
internal data Bed { shape: Shape, mode: Mode, place: Place }

// A row that's on its way, and the request that keeps it meanwhile. The row is shared with the
// stripe and not copied, since a cleanup has its owner's limit on memory, which the row may exceed.
internal type Parked { row: Frozen<Row>, ticket: Ticket }
  claim @row.is_valid()

// The wide takers with turns `up_to` this one come first for a row. If older rows are on its shelf,
// `shelf_era` is its home's era, and otherwise it's 0.
internal data Offer { up_to: Int = 0, shelf_era: Int = 0 }

// What a wide sleeper tells each home.
internal data Visit { turn: Int, watchlist: Watchlist }

// What a post leaves for its caller to do, once the lock is free.
internal type Posted = done | wake(tasks.Notify) | parked(Parked)
