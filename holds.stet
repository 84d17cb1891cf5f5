// Provisional takes, and each way that one can end.
//
// A hold has an owner (guards.stet), which puts its row back unless it's confirmed or postponed.
// That's a `HeldRow` if it has no lease, and otherwise a `LeasedRow`.

part of tuplespace

// A provisional take. Nobody else can read or take the row while this exists. Unless it's
// confirmed, the row is put back when this is dropped, or when a panic or a limit stops its owner.
// End it under the `with` that it came from: under another space's, that panics.
//
// The `try_number` is 1 for a posted row's first hold, and one more each time it has gone back.
pub type Hold { pub readonly row: Row, pub readonly try_number: Int, owner: HeldRow }

unique type HeldRow { origin: Origin, spare: Spare } cleanup put_back(origin, spare)

// The copy of a Hold's row that would go back. `Custody` says why it's kept in two ways.
type Spare = lent(Loan, Row) | in_stripe(Ticket)

fn Hold.of(take found: Found) -> Hold {
  owner = match found.custody {
    :lent(origin, loan) => HeldRow { origin, spare: :lent(loan, found.row.after_try()) }
    :held(origin, ticket) => HeldRow { origin, spare: :in_stripe(ticket) }
    :free | :leased(_) => panic("the row was taken provisionally, with no lease")
  }

  Hold { owner, try_number: found.row.tries + 1, row: found.row.without_tries() }
}

// Makes the take permanent.
pub fn Hold.confirm(take self) uses Space {
  Hold { owner, .. } = take self
  owner.confirm()
}

// Makes the take permanent, and then posts each answer in order. If a panic or a limit stops the
// caller, either all of that happens, or no answer is posted and the row goes back.
pub fn Hold.confirm_with(take self, answers: [List<Field>]) uses Space, tasks {
  Hold { owner, .. } = take self
  draft = DraftAnswers.of(answers)
  owner.confirm()
  draft.post()
}

fn HeldRow.confirm(take self) {
  check_space(@origin)
  if @spare is :in_stripe(ticket) { Space.close(ticket.stripe, ticket) }
  @cancel_cleanup()
}

// Ends the hold without waiting, and has the row go back after a delay, as if it were abandoned
// then. Nobody can see it meanwhile. A delay of zero or less abandons it now, and one of `forever`
// is never over.
pub fn Hold.postpone(take self, delay: Duration) uses Space, tasks {
  if delay <= 0s { return @abandon() }
  Hold { row, try_number, owner } = take self

  // This try is counted when the row goes back, as a lease's is.
  owner.postpone(row.with_tries(try_number - 1), delay)
}

// The stripe that gave the hold gives a lease in its place.
// allow(slow-guard): finding the row's shape goes through its fields anyway
fn HeldRow.postpone(take self, take row: Row, delay: Duration) {
  require row.is_intact()

  key = match @spare {
    :lent(loan, _) => loan.key
    :in_stripe(ticket) => ticket.key
  }

  check_space(@origin)
  lease = Lease { origin: @origin, home: home_of(row), shape: row.shape(), key }
  Space.postpone(@origin.stripe, lease, row, delay)
  @cancel_cleanup()
  discharge(MustPublish { lease })
}

// Puts the row back, as if it had just been posted. Dropping the Hold does the same.
pub fn Hold.abandon(take self) uses Space, tasks { _ = take self }

fn put_back(origin: Origin, spare: Spare) {
  claim Space.recover_next never called and Space.post_owed never called

  check_space(origin)
  match spare {
    :lent(loan, row) => return_loan(loan, row)
    :in_stripe(ticket) => give_up(ticket)
  }
}

// Each way through this ends with a step, so a limit can't stop it once it has finished its job.
fn return_loan(loan: Loan, row: Row) {
  require row.is_intact()  // A proof knows nothing of what a cleanup is given.

  home = home_of(row)
  match take Space.put_back(home, loan, row) {
    :done => return
    :parked(parked) => relay_from_cleanup(parked)
    :repeated => {}
  }

  Space.forget(home, loan)
}

// A Hold whose row also goes back when its lease runs out. From then on it's too late, and ending
// or renewing it changes nothing. It's a type of its own so that a caller has to look at that.
pub type LeasedHold { pub readonly row: Row, pub readonly try_number: Int, owner: LeasedRow }

// The lease doesn't count as a try if its sleeper was stopped before it woke.
unique type LeasedRow { lease: Lease, is_try: Bool } cleanup surrender(lease, is_try)

fn LeasedHold.of(take found: Found) -> LeasedHold {
  :leased(lease) = found.custody else panic("the row was taken under a lease")
  owner = LeasedRow { lease, is_try: true }

  // A poster who handed the row over does this too, but may be held up for longer than the lease.
  publish(lease)
  LeasedHold { owner, try_number: found.row.tries + 1, row: found.row.without_tries() }
}

// Makes the take permanent, or returns false if it's too late.
pub fn LeasedHold.confirm(take self) -> Bool uses Space {
  LeasedHold { owner, .. } = take self
  owner.confirm()
}

// Confirms with answers as a Hold does, or returns false and posts none if it's too late.
pub fn LeasedHold.confirm_with(take self, answers: [List<Field>]) -> Bool uses Space, tasks {
  LeasedHold { owner, .. } = take self
  draft = DraftAnswers.of(answers)
  if not owner.confirm() { return false }
  draft.post()
  true
}

fn LeasedRow.confirm(take self) -> Bool {
  check_space(@lease.origin)
  is_in_time = Space.confirm(@lease.home, @lease)
  @cancel_cleanup()
  is_in_time
}

// Has the lease end this long from now, or returns false if it's too late.
pub fn LeasedHold.renew(self, lease: Duration) -> Bool uses Space, tasks {
  check_space(@owner.lease.origin)
  if not Space.renew(@owner.lease.home, @owner.lease, lease) { return false }
  discharge(MustWarnWide { lease: @owner.lease })
  true
}

// Postpones the row as a Hold does, however much of the lease is left, or returns false if it's too
// late.
pub fn LeasedHold.postpone(take self, delay: Duration) -> Bool uses Space, tasks {
  // The row is abandoned as the hold is dropped, and the lease mustn't run out before then.
  if delay <= 0s { return @renew(forever) }

  // The lease is renewed for the delay, and is then let go, so that nobody can end it early.
  LeasedHold { owner, .. } = take self
  lease = owner.lease
  check_space(lease.origin)
  is_in_time = Space.renew(lease.home, lease, delay)
  owner.cancel_cleanup()
  if is_in_time { discharge(MustWarnWide { lease }) }
  is_in_time
}

// Puts the row back, unless it's too late. Dropping the LeasedHold does the same.
pub fn LeasedHold.abandon(take self) uses Space, tasks { _ = take self }

fn surrender(lease: Lease, is_try: Bool) {
  claim Space.recover_next never called and Space.post_owed never called

  check_space(lease.origin)
  if lease.origin.stripe != wide_stripe { return surrender_at_home(lease, is_try) }
  surrendering = MustSurrender { lease, is_try }
  send_grants(lease.home)
  discharge(surrendering)
}

fn surrender_at_home(lease: Lease, is_try: Bool) {
  finish_by(Space.surrender(lease.home, lease, is_try), relay_from_cleanup)
}

// Ends a wait for a lease, and puts back the row if one has come.
fn withdraw(ticket: Ticket) {
  lease = Space.withdraw(ticket.stripe, ticket) else return
  discharge(LeasedRow { lease, is_try: false })
}

// Panics unless a Hold came from one of this space's stripes. Its own stripe may be busy, so that's
// asked only the first time.
fn check_space(origin: Origin) {
  if Space.knows(quiet_stripe, origin) { return }
  if not Space.knows(origin.stripe, origin) {
    panic("a Hold was ended under a space that it didn't come from")
  }

  Space.learn(quiet_stripe, origin)
}
