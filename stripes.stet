// One stripe of the space: the state behind one lock, and the steps that are made under it.

part of tuplespace

import sorted
import ./counts { count_one }
import ./leases { Leases, Term }
import ./pacing { Pause }
import ./sleepers { Place, Sleeper }
import ./watchers { Sought, Watchers, Watchlist }

// An empty bay is kept for the next row only while a stripe's bays are this few.
const max_idle_bays = 64

// A step that only reads can be stopped, so a cleanup's doesn't hash a longer row than this.
const max_sifted_length = 64 << 10

// The space that this package's functions work on. Provide it with `new()`.
pub port Space {
  // Places a row, or parks it if a wide pattern may be waiting for it or the home is behind.
  internal post(stripe: Int, shape: Shape, take row: Row) -> Posted
    proved require row.has_shape(shape)

  // Places a copy of a parked row in its home. But if wide sleepers that haven't declined it yet
  // would come first, it says what the wide stripe has to be offered.
  internal place(home: Int, row: Row, declined: Offer) -> Placement fails Behind
    proved require row.is_valid()

  // Places a copy of a parked row in the wide stripe, if a taker that the offer covers wants it.
  internal offer_wide(stripe: Int, home: Int, row: Row, offer: Offer) -> Bool
    proved require row.is_valid()

  // Shows a row to readers, and returns what the wide sleepers here are still waiting for.
  internal announce(stripe: Int, row: Row, last_turn: Int) -> Watchlist
    proved require row.is_valid()

  // Reads a row without keeping other readers out. If it's unsure, `get` has to be called.
  internal peek(stripe: Int, pattern: Pattern) -> row(Row) | nowhere | unsure

  internal get(stripe: Int, pattern: Pattern, mode: Mode) -> Found? fails Behind

  // Looking for a row and lying down are one step, so that no post can come between them. A
  // caller that's told to pause has done neither.
  internal get_or_enlist(home: Int, pattern: Pattern, mode: Mode, pace: Pace) -> Admission
    fails Behind
    claim if succeeds { result is not :pause(_) or pace is :arriving }

  internal enlist_wide(stripe: Int, pattern: Pattern, mode: Mode) -> (Ticket, Visit)

  // Notes that a wide sleeper has visited every home. It's false if that has to start again.
  internal end_visits(stripe: Int, ticket: Ticket) -> Bool

  // Ends a wait only if its row has come.
  internal collect_if_served(stripe: Int, ticket: Ticket) -> Found?

  // Ends a wait, and returns its row if one has come. A hold's row then stays held.
  internal collect(stripe: Int, ticket: Ticket) -> Found?

  // Forgets a held row.
  internal close(stripe: Int, ticket: Ticket)

  // Forgets a parked row, once it has been delivered and announced.
  internal unpark(stripe: Int, ticket: Ticket)

  internal parked_row(stripe: Int, ticket: Ticket) -> Frozen<Row>?
    claim if result is some(row) { row.is_valid() }

  // Ends a request, other than a wait for a lease, and posts its row again if it has taken one.
  internal cancel(stripe: Int, ticket: Ticket) -> Posted

  // Posts a lent row again. If that parks it, the loan is remembered until `forget`, so that the
  // row isn't posted twice by a cleanup that's stopped and starts again.
  internal put_back(home: Int, loan: Loan, row: Row) -> done | parked(Parked) | repeated
    proved require row.is_valid()

  internal forget(home: Int, loan: Loan)

  // Ends a hold that has no lease, and gives its row one that runs out after a delay.
  internal postpone(stripe: Int, lease: Lease, take row: Row, delay: Duration)
    proved require row.is_valid()

  // Gives a parked row a lease that has just run out, unless the row has gone.
  internal strand(stripe: Int, ticket: Ticket) -> Lease?

  // Ends a lease for good. This and `renew` return false if it's too late.
  internal confirm(home: Int, lease: Lease) -> Bool

  internal renew(home: Int, lease: Lease, length: Duration) -> Bool

  // Ends a lease and posts its row again, unless it's too late.
  internal surrender(home: Int, lease: Lease, is_try: Bool) -> Posted

  // Ends a wait for a lease, and returns the lease if it has been given.
  internal withdraw(stripe: Int, ticket: Ticket) -> Lease?

  // The leases that the wide stripe has given on a home's rows and not yet settled, by number.
  internal grants(stripe: Int, home: Int) -> List<Grant>

  // Starts those of the leases that this home hasn't had before.
  internal adopt(home: Int, grants: [Grant])

  // Forgets the grants that a home has adopted, and warns the sleepers here of them.
  internal settle_grants(stripe: Int, home: Int, last: Int)

  // Sees to the first reason that a home is behind. That's a recovery that's under way, then the
  // lease that ran out first, and then a batch of orphans. The caller has to finish what it names.
  internal recover_next(
    home: Int,
    shape: Shape,
  ) -> caught_up | put_back | under_way(Recovery) | orphans(tasks.Notify)

  // It's `place` for a recovery, which is placed only once. It returns none if the recovery is
  // over.
  internal place_recovery(home: Int, number: Int, declined: Offer) -> Placement?

  // It's `offer_wide` for a recovery. Once that has been taken, this is true and does nothing.
  internal offer_recovery(stripe: Int, home: Int, recovery: Recovery, offer: Offer) -> Bool

  internal end_recovery(home: Int, number: Int)

  // When the first lease on a row that matches is due.
  internal first_due(home: Int, pattern: Pattern) -> Time fails Behind

  // The time of the recovery that's under way, or else of the first lease to end.
  internal next_due(home: Int, shape: Shape) -> Time

  // Returns a time, or the present if that's earlier. But it's none unless the alarm of a sleeper
  // here who wants the row had rung by then.
  internal rung_by(stripe: Int, row: Row, time: Time) -> Time?
    proved require row.is_valid()

  // Sets a sleeper's alarm, unless it's set for earlier, and returns what it's set for.
  internal set_alarm(stripe: Int, ticket: Ticket, time: Time) -> Time

  internal clear_alarm(stripe: Int, ticket: Ticket)

  // Returns a lease's row and when it's due, if a wide pattern may be waiting for that. If the
  // lease has gone, its row may be the recovery that's under way, so that's returned instead.
  internal watched_row(home: Int, lease: Lease) -> (Frozen<Row>, Time)?
    claim if result is some((row, _)) { row.is_valid() }

  // Has the sleepers here who want a row wake by the time that its lease is due.
  internal warn(stripe: Int, row: Row, due: Time)
    proved require row.is_valid()

  // Keeps an answer out of sight, behind the others of its batch.
  internal stage(home: Int, batch: tasks.Notify, take answer: Answer)

  // Posts a batch's first answer here, and also returns the number of the next.
  internal post_staged(home: Int, batch: tasks.Notify) -> (Posted, Size?)

  // It's `post_staged` for any caller. It posts the answer only if it has this number, and no row
  // has to go back before it. It returns any recovery that has to be finished before the next.
  internal post_owed(home: Int, batch: tasks.Notify, number: Size?) -> (Recovery?, Size?)

  // Leaves a batch's answers here to other callers, and wakes all who might be owed one.
  internal orphan(stripe: Int, batch: tasks.Notify)

  internal discard(home: Int, batch: tasks.Notify)

  // Whether this stripe is the origin, or has learned that it's one of this space's.
  internal knows(stripe: Int, origin: Origin) -> Bool

  internal learn(stripe: Int, origin: Origin)

  // A wide sleeper's visit.
  internal watch(home: Int, pattern: Pattern, visit: Visit) -> Sighting fails Behind

  internal update_watchlist(home: Int, watchlist: Watchlist)
}

// What a caller wants done with the row that it finds.
internal type Mode = read | remove | hold | lease(Duration)

// Whether a caller may be told to pause, or has just paused.
internal type Pace = unpaced | arriving | after(Pause)

internal type Admission = found(Found) | asleep(Ticket, alarm: Time) | pause(Pause)
internal type Placement = placed(Audience) | ask_wide(offer: Offer, last_turn: Int)
internal type Sighting = has_match | no_match(first_due: Time)

internal data Found { row: Row, custody: Custody = :free }

// How a row that's taken provisionally can be put back. A short one is *lent*: the space keeps
// nothing, so confirming needs no step. A long one is held in its stripe, since copying it for a
// cleanup could itself exceed a limit on memory.
internal type Custody = free | lent(Origin, Loan) | held(Origin, Ticket) | leased(Lease)

internal data Loan { key: tasks.Notify }

// The stripe that a Hold came from. No stripe of any other space has the same id.
internal data Origin { stripe: Int, id: tasks.Notify }

// Stands for a request, which is a call that isn't finished: a sleeper, or a held or parked row.
// No two have the same key, so an old ticket can't reach a later request.
internal data Ticket { stripe: Int, key: tasks.Notify, bed: Bed? = none }

// Where a sleeper lay down.
internal data Bed { shape: Shape, mode: Mode, place: Place }

// A row that's on its way, and the request that keeps it meanwhile. The row is shared with the
// stripe and not copied, since a cleanup has its owner's limit on memory, which the row may exceed.
internal type Parked { row: Frozen<Row>, ticket: Ticket }
  claim @row.is_valid()

// The wide takers with turns `up_to` this one come first for a row. If older rows are on its shelf,
// `shelf_era` is its home's era, and otherwise it's 0.
internal data Offer { up_to: Int = 0, shelf_era: Int = 0 }

// What a wide sleeper tells each home.
internal data Visit { turn: Int, watchlist: Watchlist }

// What a post leaves for its caller to do, once the lock is free.
internal type Posted = done | wake(tasks.Notify) | parked(Parked)

// A stripe is a home, the wide stripe or the quiet one (routing.stet). The providers of a port have
// to be of one type, so the other two have a home's fields too, and leave them empty.
locked type Stripe {
  // A home and the wide stripe both have sleepers, whose turns count from 1.
  bays: Map<Shape, Bay> = Map(),
  last_turn: Int = 0,

  // Rows that are out of sight, by their tickets' keys. Those that are held are long.
  held: Map<tasks.Notify, Frozen<Row>> = Map(),
  parked: Map<tasks.Notify, Frozen<Row>> = Map(),

  // A stripe makes its id when it first needs one. A `with` can't, and one from `new` wouldn't do,
  // since that value may be given to several.
  id: tasks.Notify? = none,

  as_home: Home = Home {},
  as_wide: Wide? = none,
  as_quiet: Quiet = Quiet {},

  // Stripes lie side by side, and two that shared a cache line would slow each other's cores.
  padding: [u8; 128] = [0; 128],
}
  // In a home, nobody is asleep while a row that they want is on the shelf.
  claim @as_wide is not none or every _, bay in @bays { bay.is_settled() }
  // In the wide stripe, the watchers know of just the sleepers who are waiting.
  claim if @as_wide is some(wide) {
    every sought: Sought {
      wide.watchers.count(sought) == (@bays.get(sought.shape)?.seekers(sought) else 0)
    }
  }
  claim every shape, bay in @bays { bay.is_sound(shape, @last_turn) }
  claim every _, row in @held { row.is_valid() }
  claim every _, row in @parked { row.is_valid() }

type Home {
  // The latest wide turn that has visited, and what the wide sleepers were waiting for. The list
  // may outlast their waits, until the next post that one of them would have wanted finds that out.
  era: Int = 0,
  watchlist: Watchlist = Watchlist.new(),

  // The loans whose rows have been put back and parked, until their cleanups have finished.
  returned_loans: Set<tasks.Notify> = Set(),

  // A shape is here only while it has leases out.
  leases: Map<Shape, Leases> = Map(),

  // The number of the latest grant that has come from the wide stripe.
  last_adopted: Int = 0,

  // Answers that can't be seen yet, by their batches.
  staged: Map<tasks.Notify, Deque<Answer>> = Map(),

  // The staged batches that stopped workers have left for other callers to post, oldest first.
  orphans: List<tasks.Notify> = [],

  recovery: Recovery? = none,
  recovery_count: Int = 0,
}

type Wide {
  // What the sleepers here are waiting for.
  watchers: Watchers,

  // The sleepers that are still visiting the homes. A thread has one at most.
  visitors: List<Ticket> = [],

  // For each home, the latest recovery whose row was taken here.
  taken_recoveries: Map<Int, Int> = Map(),

  // For each home, the leases that were given here and that it may not have yet.
  grants: Map<Int, List<Grant>> = Map(),
  last_grant: Int = 0,

  // The home of each lease whose sleeper hasn't left yet.
  lease_homes: Map<tasks.Notify, Int> = Map(),
}

// The ids of the stripes that are known to be this space's.
type Quiet { known_ids: Set<tasks.Notify> = Set() }

Stripe is Space {
  fn post(edit self, stripe: Int, shape: Shape, take row: Row) -> Posted {
    claim @has_posted_or_parked(old self, row, result)
      and (result is :parked(_) or identical(@parked, old @parked))
      and identical(@held, old @held)
    claim every cells: List<Cell> {
      @copies(cells)
        == (old self).copies(cells) + Int(result is not :parked(_) and cells == row.cells())
    }

    claim every pattern: Pattern {
      if @as_home.watchlist.has(watchers.sought_by(pattern)) and pattern.accepts(row.cells()) {
        result is :parked(_)
      }
    }

    claim never panics except [count_one, sorted.SortedMap.count_one_more]

    if stripe == wide_stripe
        or @as_home.watchlist.may_want(shape, row.packed())
        or @is_behind(shape) {
      return :parked(@park(stripe, row))
    }

    proof post_keeps_rules(@contents(shape), row)
    if @post_here(shape, row) is some(key) { :wake(key) } else { :done }
  }

  fn place(edit self, _home: Int, row: Row, declined: Offer) -> Placement fails Behind {
    claim if succeeds and result is :placed(_) {
      @has_posted(old self, row)
    } else {
      @has_same_contents(old self)
    }

    claim never panics except [count_one, sorted.SortedMap.count_one_more]

    if @is_behind(row.shape()) { fail Behind {} }
    @place_or_ask(row, declined)
  }

  fn offer_wide(edit self, _stripe: Int, home: Int, row: Row, offer: Offer) -> Bool {
    spec shape = row.packed().shape_value()
    claim @differs_only_in(old self, shape)
    claim every cells: List<Cell> {
      @contents(shape).copies(cells)
        == (old self).contents(shape).copies(cells) + Int(result and cells == row.cells())
    }

    claim (@as_wide is none) == (old @as_wide is none)
    claim never panics except [count_one]

    if offer.shelf_era > 0 { @dismiss_visitors(row.shape(), row) }
    proof post_keeps_rules(@contents(shape), row)
    @offer(home, row.shape(), row, offer.up_to)
  }

  fn announce(edit self, _stripe: Int, row: Row, last_turn: Int) -> Watchlist {
    claim @has_shown(old self, row, last_turn) and @is_listed_in(result)
    claim never panics except [count_one]

    shape = row.shape()
    if edit @bays.get(shape) is some(bay) {
      bay.show_readers(shape, row, last_turn, edit @as_wide, proof_only(@last_turn))
    }

    @list_watchers()
  }

  fn peek(self, _stripe: Int, pattern: Pattern) -> Space.peek {
    spec contents = @contents(pattern.shape)
    claim if result is :row(row) { is_fair_get(contents, contents, pattern, :read, row) }
    claim if result is :nowhere { contents.oldest_match(pattern) is none }
    claim never panics

    if @is_behind(pattern.shape) { return :unsure }
    bay = @bays.get(pattern.shape) else return :nowhere
    match bay.shelf.look(pattern) {
      :at(position) => {
        proof shelves.lookup_is_plain(bay.shelf, pattern, position)
        :row(bay.shelf.row_at(position))
      }
      :nowhere => {
        proof shelves.lookup_is_plain(bay.shelf, pattern, none)
        :nowhere
      }
      :unsure => :unsure
    }
  }

  fn get(edit self, stripe: Int, pattern: Pattern, mode: Mode) -> Found? fails Behind {
    claim if succeeds {
      @has_given(old self, pattern, mode, result)
    } else {
      identical(self, old self) and @may_be_behind(pattern.shape)
    }

    claim (@as_wide is none) == (old @as_wide is none)
    claim never panics except [count_one, sorted.SortedMap.count_one_more]

    if @is_behind(pattern.shape) { fail Behind {} }
    edit bay = try @bays.get(pattern.shape)
    row = try bay.get(pattern, mode, proof_only(@last_turn))
    prove @differs_only_in(old self, pattern.shape)
    if mode is :read { return Found { row } }
    @drop_if_idle(pattern.shape)
    match mode {
      :read | :remove => Found { row }
      :hold => @take_provisionally(Ticket { stripe, key: tasks.Notify.new() }, row)
      :lease(length) => @take_on_lease(stripe, pattern.shape, row, length)
    }
  }

  fn get_or_enlist(edit self, home: Int, pattern: Pattern, mode: Mode, pace: Pace) -> Admission
      fails Behind {
    claim if succeeds {
      match result {
        :found(found) => @has_given(old self, pattern, mode, found)
        :asleep(ticket, _) => @has_enlisted(old self, pattern, mode, ticket)
          and (old self).contents(pattern.shape).oldest_match(pattern) is none
        :pause(_) => @has_same_contents(old self)
      }
    } else {
      @has_same_contents(old self) and @may_be_behind(pattern.shape)
    }

    claim never panics except [count_one, sorted.SortedMap.count_one_more]

    if @admit(pattern.shape, pace) is some(pause) { return :pause(pause) }
    if take @get(home, pattern, mode) is some(found) { return :found(found) }
    ticket = @enlist(home, pattern, mode)
    alarm = @first_due_for(pattern)
    if alarm < end_of_time { @put_alarm(ticket, alarm) }
    :asleep(ticket, alarm)
  }

  fn enlist_wide(edit self, stripe: Int, pattern: Pattern, mode: Mode) -> (Ticket, Visit) {
    claim @has_enlisted(old self, pattern, mode, result.0) and @is_listed_in(result.1.watchlist)
    claim never panics except [count_one, not_wide]

    if @as_wide is none { not_wide() }
    ticket = @enlist(stripe, pattern, mode)
    if edit @as_wide is some(wide) { wide.visitors.push(ticket) }
    (ticket, Visit { turn: @last_turn, watchlist: @list_watchers() })
  }

  fn end_visits(edit self, _stripe: Int, ticket: Ticket) -> Bool {
    claim @has_same_contents(old self)
    claim never panics

    @forget_visitor(ticket)
  }

  fn collect_if_served(edit self, _stripe: Int, ticket: Ticket) -> Found? {
    claim @has_let_up(old self, ticket, only_if_served: true, got: result?.row)
    claim never panics except [count_one]

    @found(ticket, try @get_up(ticket, only_if_served: true))
  }

  fn collect(edit self, _stripe: Int, ticket: Ticket) -> Found? {
    claim @has_let_up(old self, ticket, only_if_served: false, got: result?.row)
    claim never panics except [count_one]

    @found(ticket, try @get_up(ticket, only_if_served: false))
  }

  fn close(edit self, _stripe: Int, ticket: Ticket) {
    claim @has_same_contents(old self) and not @held.has(ticket.key)
    claim never panics

    @held.swap_remove(ticket.key)
  }

  fn unpark(edit self, _stripe: Int, ticket: Ticket) {
    claim @has_same_contents(old self) and not @parked.has(ticket.key)
    claim never panics

    @parked.swap_remove(ticket.key)
  }

  fn parked_row(self, _stripe: Int, ticket: Ticket) -> Frozen<Row>? {
    claim never panics

    @parked.get(ticket.key)
  }

  fn cancel(edit self, stripe: Int, ticket: Ticket) -> Posted {
    // A held row is put back, and is then no longer held under this ticket.
    claim if ticket.bed is none and (old @held).get(ticket.key) is some(row) {
      @has_posted_or_parked(old self, row, result) and not @held.has(ticket.key)
    }

    // Otherwise no row is lost or doubled, even one that a sleeper had been served.
    claim if not (old @held).has(ticket.key) {
      every cells: List<Cell> {
        @copies(cells) + Int(result is :parked(parked) and parked.row.cells() == cells)
          == (old self).copies(cells)
      }
    }

    claim if result is :parked(parked) { @is_parking(parked) }
    claim never panics except [count_one, sorted.SortedMap.count_one_more]

    served = @get_up(ticket, only_if_served: false)
    if ticket.bed?.mode is some(:read) { return :done }
    row = served else (@held.swap_remove(ticket.key) else return :done).into_owned()
    @post(stripe, row.shape(), row)
  }

  fn put_back(edit self, home: Int, loan: Loan, row: Row) -> Space.put_back {
    claim match result {
      :done => @has_posted(old self, row)
      :parked(parked) =>
        @has_parked(old self, row, parked) and @as_home.returned_loans.has(loan.key)
      :repeated => @has_same_contents(old self)
    }

    claim (result is :repeated) == (old @as_home.returned_loans).has(loan.key)
    claim never panics except [count_one, sorted.SortedMap.count_one_more]

    if @as_home.returned_loans.has(loan.key) { return :repeated }
    match take @post(home, row.shape(), row) {
      :done => {}
      // The step has to be the cleanup's last act, so this wake is made under the lock.
      :wake(key) => key.wake_all()
      :parked(parked) => {
        @as_home.returned_loans.add(loan.key)
        return :parked(parked)
      }
    }

    :done
  }

  fn forget(edit self, _home: Int, loan: Loan) {
    claim @has_same_contents(old self)
    claim never panics

    @as_home.returned_loans.swap_remove(loan.key)
  }

  fn postpone(edit self, _stripe: Int, lease: Lease, take row: Row, delay: Duration) {
    // Nobody is given the row or can find it, and the hold has nothing left to put back.
    claim @has_same_contents(old self) and not @held.has(lease.key)
    claim last Clock.monotonic returned now
      and @has_given_lease(lease, old row, times.end_of(delay, now))
    claim never panics except [count_one, sorted.SortedMap.count_one_more]

    @held.swap_remove(lease.key)
    due = times.end_of(delay, Clock.monotonic())
    @give_lease(lease, Term(Frozen.of(row), due))
  }

  fn strand(edit self, stripe: Int, ticket: Ticket) -> Lease? {
    // The row is no longer parked, and is under one lease instead.
    claim @has_same_contents(old self) and not @parked.has(ticket.key)
    claim if (old @parked).get(ticket.key) is some(row) {
      result is some(lease)
        and last Clock.monotonic returned now
        and @has_given_lease(lease, row, now)
    } else {
      result is none
    }

    claim never panics except [count_one, sorted.SortedMap.count_one_more]

    row = try @parked.swap_remove(ticket.key)
    home = if stripe == wide_stripe { home_of(row) } else { stripe }
    lease = Lease { origin: @origin(stripe), home, shape: row.shape(), key: ticket.key }
    @give_lease(lease, Term(row, Clock.monotonic(), is_try: false))
    lease
  }

  fn confirm(edit self, _home: Int, lease: Lease) -> Bool {
    claim if (old self).term_of(lease) is some(term) {
      last Clock.monotonic returned now and result == (now < term.due)
    } else {
      not result
    }

    claim identical(@term_of(lease), if result { none } else { (old self).term_of(lease) })
    claim @has_same_contents(old self)
    claim never panics

    @end_lease(lease) is not none
  }

  fn renew(edit self, _home: Int, lease: Lease, length: Duration) -> Bool {
    claim if (old self).term_of(lease) is some(was) {
      last Clock.monotonic returned now
        and result == (now < was.due)
        and @term_of(lease) is some(term)
        and identical(term.row, was.row)
        and term.due == if result { times.end_of(length, now) } else { was.due }
    } else {
      not result and @term_of(lease) is none
    }

    claim @has_same_contents(old self)
    claim never panics except [count_one, sorted.SortedMap.count_one_more]

    edit leases = @as_home.leases.get(lease.shape) else return false
    now = Clock.monotonic()
    term = leases.end_in_time(lease.key, now) else return false
    @start_lease(lease.shape, lease.key, Term(term.row, times.end_of(length, now)))
    true
  }

  fn surrender(edit self, home: Int, lease: Lease, is_try: Bool) -> Posted {
    claim if (old self).term_of(lease) is none { result is :done and @has_same_contents(old self) }
    claim never panics except [count_one, sorted.SortedMap.count_one_more]

    row = (@end_lease(lease) else return :done).into_owned()
    @post(home, row.shape(), if is_try { row.after_try() } else { row })
  }

  fn withdraw(edit self, _stripe: Int, ticket: Ticket) -> Lease? {
    claim never panics except [count_one]

    _ = try @get_up(ticket, only_if_served: false)
    @lease_for(ticket, (try ticket.bed).shape)
  }

  fn grants(self, _stripe: Int, home: Int) -> List<Grant> {
    claim never panics

    @as_wide?.grants.get(home) else []
  }

  fn adopt(edit self, _home: Int, grants: [Grant]) {
    claim @has_same_contents(old self)
    claim never panics except [count_one, sorted.SortedMap.count_one_more]

    for grant in grants {
      if grant.number <= @as_home.last_adopted { continue }
      @as_home.last_adopted = grant.number
      @start_lease(grant.term.row.shape(), grant.key, grant.term)
    }
  }

  fn settle_grants(edit self, _stripe: Int, home: Int, last: Int) {
    claim @has_same_contents(old self)
    claim never panics except [sorted.SortedMap.count_one_more]

    edit wide = @as_wide else return
    grants = wide.grants.swap_remove(home) else return
    for grant in grants {
      if grant.number > last { wide.grants.get_or_insert(home, []).push(grant) }
    }

    for grant in grants {
      term = grant.term
      if grant.number <= last { @bring_alarms_forward(term.row.shape(), term.row, term.due) }
    }
  }

  fn recover_next(edit self, _home: Int, shape: Shape) -> Space.recover_next {
    spec first = (old self).first_term(shape)
    spec is_idle = old @as_home.recovery is not none or result is :caught_up | :orphans(_)

    // The only row that this can bring back is one whose time has come.
    claim is_idle or first is some(term) and any Clock.monotonic() returned now { term.due <= now }
    claim if result is :put_back {
      first is some(term)
        and @has_posted(
          old self,
          if term.is_try { term.row.value.after_try() } else { term.row.value },
        )
    } else {
      @has_same_contents(old self)
    }

    claim if not is_idle and result is :under_way(recovery) {
      first is some(term) and recovery.row.cells() == term.row.cells()
    }

    claim if is_idle { identical(@as_home.recovery, old @as_home.recovery) }
    claim never panics except [count_one, sorted.SortedMap.count_one_more]

    if @as_home.recovery is some(recovery) { return :under_way(recovery) }
    term = @end_overdue(shape) else {
      return if @as_home.orphans.first() is some(batch) { :orphans(batch) } else { :caught_up }
    }

    (due, row) = (term.due, term.into_row())
    prove @has_same_contents(old self)
    if take @post_or_recover(row, :lease(due)) is some(recovery) {
      :under_way(recovery)
    } else {
      :put_back
    }
  }

  fn place_recovery(edit self, _home: Int, number: Int, declined: Offer) -> Placement? {
    claim if old @as_home.recovery is some(recovery)
        and recovery.audience is none
        and result is some(:placed(_)) {
      @has_posted(old self, recovery.row) and @as_home.recovery?.audience is not none
    } else {
      @has_same_contents(old self)
    }

    claim never panics except [count_one, sorted.SortedMap.count_one_more]

    var recovery = try @as_home.recovery
    if recovery.number != number { return none }
    if recovery.audience is some(audience) { return :placed(audience) }
    placement = @place_or_ask(recovery.row, declined)
    if placement is :placed(audience) { recovery.audience = audience }
    @as_home.recovery = recovery
    placement
  }

  fn offer_recovery(edit self, stripe: Int, home: Int, recovery: Recovery, offer: Offer) -> Bool {
    claim if (old self).has_taken(home, recovery.number) { result and identical(self, old self) }
    claim if result { @has_taken(home, recovery.number) }
    claim never panics except [count_one]

    wide = @as_wide else return false
    if wide.taken_recoveries.get(home) is some(taken) and recovery.number <= taken { return true }
    if not @offer_wide(stripe, home, recovery.row, offer) { return false }
    if edit @as_wide is some(taker) { taker.taken_recoveries[home] = recovery.number }
    true
  }

  fn end_recovery(edit self, _home: Int, number: Int) {
    claim @has_same_contents(old self)
    claim never panics

    if @as_home.recovery?.number == number { @as_home.recovery = none }
  }

  fn first_due(edit self, _home: Int, pattern: Pattern) -> Time fails Behind {
    claim @has_same_contents(old self)
    claim never panics except [sorted.SortedMap.count_one_more]

    if @is_behind(pattern.shape) { fail Behind {} }
    @first_due_for(pattern)
  }

  fn next_due(self, _home: Int, shape: Shape) -> Time {
    claim never panics

    @as_home.recovery?.time() else @as_home.leases.get(shape)?.first_due() else end_of_time
  }

  fn rung_by(self, _stripe: Int, row: Row, time: Time) -> Time? {
    claim never panics

    shape = row.shape()
    alarm = (try @bays.get(shape)).alarms.first_for(shape, row.packed())
    if alarm == end_of_time { return none }
    up_to = min(time, Clock.monotonic())
    if alarm <= up_to { up_to } else { none }
  }

  fn set_alarm(edit self, _stripe: Int, ticket: Ticket, time: Time) -> Time {
    claim @has_same_contents(old self) and result <= time
    claim never panics except [sorted.SortedMap.count_one_more]

    bed = ticket.bed else return time
    alarm = (@bays.get(bed.shape) else return time).alarms.time(bed.place.turn)
    if time < alarm { @put_alarm(ticket, time) }
    min(time, alarm)
  }

  fn clear_alarm(edit self, _stripe: Int, ticket: Ticket) {
    claim @has_same_contents(old self)
    claim never panics except [sorted.SortedMap.count_one_more]

    @put_alarm(ticket, end_of_time)
  }

  fn watched_row(self, _home: Int, lease: Lease) -> (Frozen<Row>, Time)? {
    claim never panics

    term = @as_home.leases.get(lease.shape)?.get(lease.key) else {
      recovery = try @as_home.recovery
      return (recovery.row, recovery.time())
    }

    row = term.row.packed()
    if row.length() <= max_sifted_length
        and not @as_home.watchlist.may_want(term.row.shape(), row) {
      return none
    }

    (term.row, term.due)
  }

  fn warn(edit self, _stripe: Int, row: Row, due: Time) {
    claim @has_same_contents(old self)
    claim never panics except [sorted.SortedMap.count_one_more]

    @bring_alarms_forward(row.shape(), row, due)
  }

  fn stage(edit self, _home: Int, batch: tasks.Notify, take answer: Answer) {
    claim @has_same_contents(old self) and @stages_only(old self, batch)
    claim identical(@answers(batch), (old self).answers(batch) + [old answer])
    claim never panics

    @as_home.staged.get_or_insert_by(batch, () => Deque()).push_back(answer)
  }

  fn post_staged(edit self, home: Int, batch: tasks.Notify) -> (Posted, Size?) {
    spec answers = (old self).answers(batch)
    claim if answers.first() is some(first) {
      @has_posted_or_parked(old self, first.row, result.0)
        and identical(@answers(batch), answers[1..])
    } else {
      @has_same_contents(old self)
    }

    claim @stages_only(old self, batch) and result.1 == @answers(batch).first()?.number
    claim never panics except [count_one, sorted.SortedMap.count_one_more]

    (row, next) = @unstage(batch) else return (:done, none)
    (@post(home, row.shape(), row), next)
  }

  fn post_owed(edit self, _home: Int, batch: tasks.Notify, number: Size?) -> (Recovery?, Size?) {
    spec answers = (old self).answers(batch)

    // Only the answer that was named can leave its batch, and it's then posted or is the recovery.
    claim identical(@answers(batch), answers)
      or (answers.first() is some(first)
        and first.number == number
        and identical(@answers(batch), answers[1..])
        and if result.0 is some(recovery) {
          @has_same_contents(old self) and identical(recovery.row.value, first.row)
        } else {
          @has_posted(old self, first.row)
        })

    claim @stages_only(old self, batch) and result.1 == @answers(batch).first()?.number
    claim never panics except [count_one, sorted.SortedMap.count_one_more]

    first = (@as_home.staged.get(batch) else return (@as_home.recovery, none)).first()
      else return (@as_home.recovery, none)
    (front, shape) = (first.number, first.row.shape())
    if front != number or @as_home.recovery is not none { return (@as_home.recovery, front) }
    if take @end_overdue(shape) is some(term) {
      due = term.due
      return (@post_or_recover(term.into_row(), :lease(due)), front)
    }

    now = Clock.monotonic()
    (row, next) = @unstage(batch) else return (none, none)
    (@post_or_recover(row, :orphan(now)), next)
  }

  fn orphan(edit self, stripe: Int, batch: tasks.Notify) {
    claim @has_same_contents(old self) and identical(@as_home.staged, old @as_home.staged)
    claim not @as_home.staged.has(batch) or @as_home.orphans.has(batch)
    claim never panics except [sorted.SortedMap.count_one_more]

    if @as_home.staged.has(batch) { @as_home.orphans.push_unique(batch) }
    if not (@as_home.staged.has(batch) or @as_home.recovery is not none or stripe == wide_stripe) {
      return
    }

    now = Clock.monotonic()
    for _, edit bay in @bays {
      bay.alarms.ring(bay.takers, now)
      bay.alarms.ring(bay.readers, now)
    }
  }

  fn discard(edit self, _home: Int, batch: tasks.Notify) {
    claim @has_same_contents(old self) and @stages_only(old self, batch)
    claim not @as_home.staged.has(batch)
    claim never panics

    @as_home.staged.swap_remove(batch)
  }

  fn knows(self, _stripe: Int, origin: Origin) -> Bool {
    claim never panics

    @id == origin.id or @as_quiet.known_ids.has(origin.id)
  }

  fn learn(edit self, _stripe: Int, origin: Origin) {
    claim @has_same_contents(old self)
    claim never panics

    @as_quiet.known_ids.add(origin.id)
  }

  fn watch(edit self, _home: Int, pattern: Pattern, visit: Visit) -> Sighting fails Behind {
    claim @has_same_contents(old self)
    claim if succeeds {
      (result is :no_match(_)) == (@contents(pattern.shape).oldest_match(pattern) is none)
    } else {
      @may_be_behind(pattern.shape)
    }

    claim never panics except [sorted.SortedMap.count_one_more]

    if @is_behind(pattern.shape) { fail Behind {} }
    @as_home.watchlist.update(visit.watchlist)
    @as_home.era = max(@as_home.era, visit.turn)
    if edit @bays.get(pattern.shape) is some(bay) {
      found = bay.shelf.find(pattern)
      proof shelves.lookup_is_plain(bay.shelf, pattern, found)
      if found is not none { return :has_match }
    }

    :no_match(@first_due_for(pattern))
  }

  fn update_watchlist(edit self, _home: Int, watchlist: Watchlist) {
    claim @has_same_contents(old self)
    claim never panics

    @as_home.watchlist.update(watchlist)
  }
}

fn not_wide() -> never { panic("a wide pattern sleeps only in the wide stripe") }

fn Stripe.list_watchers(self) -> Watchlist {
  claim @is_listed_in(result)
  claim never panics

  @as_wide?.watchers.list() else Watchlist.new()
}

fn Stripe.park(edit self, stripe: Int, take row: Row) -> Parked {
  proved require row.is_valid()

  (key, shared_row) = (tasks.Notify.new(), Frozen.of(row))
  @parked[key] = shared_row
  Parked { row: shared_row, ticket: Ticket { stripe, key } }
}

// Gives a row to the first taker here who wants it, and returns the key that wakes that one.
// Otherwise it shelves the row.
inline fn Stripe.post_here(edit self, shape: Shape, take row: Row) -> tasks.Notify? {
  spec before = (old self).contents(shape)
  proved require row.has_shape(shape)
  claim @has_posted(old self, old row)
    and @differs_only_in_leases(Stripe { ..old self, bays: @bays, as_wide: @as_wide })
    and differ_only_in(old @as_wide, @as_wide, shape)
  claim if before.first_taker(old row) is some(at) {
    result == before.takers[at].key
  } else {
    result is none
  }

  claim never panics except [count_one, sorted.SortedMap.count_one_more]

  edit bay = @bays.get_or_insert_by(shape, () => Bay {})
  taker = bay.first_taker(shape, row, proof_only(@last_turn))
  key = try bay.hand_over(shape, row, taker, edit @as_wide, proof_only(@last_turn))
  if take bay.lease_of(proof_only(shape), taker) is some(term) { @start_lease(shape, key, term) }
  key
}

fn Stripe.place_or_ask(edit self, row: Row, declined: Offer) -> Placement {
  proved require row.is_valid()
  claim if result is :placed(_) { @has_posted(old self, row) } else { @has_same_contents(old self) }
  claim never panics except [count_one, sorted.SortedMap.count_one_more]

  shape = row.shape()
  edit bay = @bays.get_or_insert_by(shape, () => Bay {})
  taker = bay.first_taker(shape, row, proof_only(@last_turn))
  offer = Offer {
    up_to: if taker is some(position) { bay.takers.at(position).era } else { @as_home.era },
    shelf_era: if bay.shelf.is_empty() { 0 } else { @as_home.era },
  }

  if offer.up_to > declined.up_to or offer.shelf_era > declined.shelf_era {
    @drop_if_idle(shape)
    return :ask_wide(offer, @last_turn)
  }

  var due = end_of_time
  if bay.hand_over(shape, row, taker, edit @as_wide, proof_only(@last_turn)) is some(key) {
    key.wake_all()
    if take bay.lease_of(proof_only(shape), taker) is some(term) {
      due = term.due
      @start_lease(shape, key, term)
    }
  }

  :placed(Audience { stripe: wide_stripe, last_turn: @as_home.era, due })
}

// Gives a row to the first taker who wants it, if that one's turn is no later than this.
fn Stripe.offer(edit self, home: Int, shape: Shape, row: Row, up_to: Int) -> Bool {
  spec before = (old self).contents(shape)
  proved require row.has_shape(shape)
  claim result == (before.first_taker(row) is some(at) and before.takers[at].turn <= up_to)
  claim if result { @has_posted(old self, row) } else { @has_same_contents(old self) }
  claim (@as_wide is none) == (old @as_wide is none)
  claim never panics except [count_one]

  edit bay = @bays.get(shape) else return false
  taker = bay.first_taker(shape, row, proof_only(@last_turn)) else return false
  if bay.takers.at(taker).turn > up_to { return false }
  if bay.hand_over(shape, row, taker, edit @as_wide, proof_only(@last_turn)) is some(key) {
    key.wake_all()
    if edit @as_wide is some(wide) and take bay.lease_of(proof_only(shape), taker) is some(term) {
      wide.lease_homes[key] = home
      wide.keep_grant(home, key, term)
    }
  }

  true
}

inline fn Stripe.admit(edit self, shape: Shape, pace: Pace) -> Pause? {
  claim @has_same_contents(old self) and (result is none or pace is :arriving)
  claim never panics

  edit bay = try @bays.get(shape)
  match pace {
    :unpaced => {}
    :arriving => return bay.pacer.admit(tasks.current_unit(), backlog: bay.shelf.count)
    :after(pause) => bay.pacer.resume(tasks.current_unit(), pause)
  }

  none
}

fn Stripe.enlist(edit self, stripe: Int, pattern: Pattern, mode: Mode) -> Ticket {
  proved require @as_wide is not none or @contents(pattern.shape).oldest_match(pattern) is none
  claim @has_enlisted(old self, pattern, mode, result)
  claim never panics except [count_one]

  if edit @as_wide is some(wide) { wide.watchers.add(pattern) }
  count_one(edit @last_turn)
  key = tasks.Notify.new()
  edit bay = @bays.get_or_insert_by(pattern.shape, () => Bay {})
  place = bay.enlist(pattern, mode, key, @last_turn, @as_home.era)
  Ticket { stripe, key, bed: Bed { shape: pattern.shape, mode, place } }
}

// Takes a sleeper out of its line, and returns its row if it has been served.
fn Stripe.get_up(edit self, ticket: Ticket, only_if_served: Bool) -> Row? {
  claim @has_let_up(old self, ticket, only_if_served, result)
    and identical(@held, old @held)
    and identical(@parked, old @parked)
  claim if result is some(row) { row.is_valid() }
  claim every cells: List<Cell> {
    @copies(cells)
      == (old self).copies(cells)
        - Int(ticket.bed?.mode is not some(:read) and result is some(row) and row.cells() == cells)
  }

  claim never panics except [count_one]

  bed = try ticket.bed
  _ = @forget_visitor(ticket)
  edit bay = try @bays.get(bed.shape)
  position = try bay.line(bed.mode).locate(bed.place, ticket.key)
  proof sleepers.only_one_is_known_by(bay.line(bed.mode), position, bed.place, ticket.key)
  if only_if_served and bay.line(bed.mode).at(position).state is :waiting(_) { return none }
  row = bay.evict(bed, position, edit @as_wide, proof_only(@last_turn))
  prove @has_let_up(old self, ticket, only_if_served, row)
  prove if row is some(served) { served.has_shape(bed.shape) }
  @drop_if_idle(bed.shape)
  row
}

// Returns whether the sleeper was a visitor.
inline fn Stripe.forget_visitor(edit self, ticket: Ticket) -> Bool {
  edit wide = @as_wide else return false
  at = wide.visitors.find_where(visitor => visitor.key == ticket.key) else return false
  _ = wide.visitors.swap_remove(at)
  true
}

// Has the visitors that match a row start again, since an older match may be on its shelf.
fn Stripe.dismiss_visitors(edit self, shape: Shape, row: Row) {
  proved require row.has_shape(shape)
  claim @has_same_rows(old self, shape) and (@as_wide is none) == (old @as_wide is none)
  claim never panics except [count_one]

  for visitor in copy (@as_wide else return).visitors { @dismiss_if_match(visitor, shape, row) }
}

fn Stripe.dismiss_if_match(edit self, visitor: Ticket, shape: Shape, row: Row) {
  proved require row.has_shape(shape)
  claim @has_same_rows(old self, shape) and (@as_wide is none) == (old @as_wide is none)
  claim never panics except [count_one]

  bed = visitor.bed else return
  if bed.shape != shape { return }
  edit bay = @bays.get(shape) else return
  position = bay.line(bed.mode).locate(bed.place, visitor.key) else return
  :waiting(pattern) = bay.line(bed.mode).at(position).state else return
  if not pattern.matches(row.packed()) { return }
  _ = bay.evict(bed, position, edit @as_wide, proof_only(@last_turn))
  prove @has_same_rows(old self, shape)
  _ = @forget_visitor(visitor)
  @drop_if_idle(shape)
}

// A hold keeps its sleeper's key, so that the same ticket puts the row back.
fn Stripe.found(edit self, ticket: Ticket, take row: Row) -> Found {
  proved require row.is_valid()

  bed = ticket.bed else return Found { row }
  match bed.mode {
    :read | :remove => Found { row }
    :hold => @take_provisionally(ticket, row)
    :lease(_) => Found { row, custody: :leased(@lease_for(ticket, bed.shape)) }
  }
}

inline fn Stripe.take_provisionally(edit self, ticket: Ticket, take row: Row) -> Found {
  proved require row.is_valid()
  claim identical(result.row, row) and identical(self, Stripe { ..old self, held: @held, id: @id })
  claim match result.custody {
    :free | :leased(_) => false
    :lent(_, _) => identical(@held, old @held)
    :held(_, kept) => identical(@held.get(kept.key)?.value, some(row.after_try()))
  }

  claim never panics except [count_one]

  origin = @origin(ticket.stripe)
  if not row.packed().is_long() {
    return Found { row, custody: :lent(origin, Loan { key: ticket.key }) }
  }

  @held[ticket.key] = Frozen.of(row.after_try())
  Found { row, custody: :held(origin, ticket) }
}

fn Stripe.take_on_lease(
  edit self,
  home: Int,
  shape: Shape,
  take row: Row,
  length: Duration,
) -> Found {
  proved require row.is_valid()
  claim identical(result.row, row) and @has_same_contents(old self)
  claim never panics except [count_one, sorted.SortedMap.count_one_more]

  lease = Lease { origin: @origin(home), home, shape, key: tasks.Notify.new() }
  due = times.end_of(length, Clock.monotonic())
  @start_lease(shape, lease.key, Term(Frozen.of(row), due))
  Found { row, custody: :leased(lease) }
}

inline fn Stripe.origin(edit self, stripe: Int) -> Origin {
  id = @id else tasks.Notify.new()
  @id = id
  Origin { stripe, id }
}

// Dropping a bay loses no row and no sleeper.
inline fn Stripe.drop_if_idle(edit self, shape: Shape) {
  proved require @bays.has(shape)
  claim @has_same_contents(old self) and identical(self, Stripe { ..old self, bays: @bays })
  claim never panics

  if @bays.size > max_idle_bays and @bays[shape].is_empty() { @bays.swap_remove(shape) }
}
