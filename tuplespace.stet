// A tuple space that the threads and tasks of one process share. One posts a short row of numbers
// and text, and others read or remove the rows that match a pattern.
//
//     with tuplespace.Space = tuplespace.new() {
//       tuplespace.post([:text("job"), :int(7)])
//       job = tuplespace.remove([:text("job"), :any_int], 5s)
//     }

pub module

part stripes, bays, routing, guards, answers, lapses, contents

import tasks
import ./packed { Cell, Shape }
import ./rows { Pattern }
import ./times { Time, end_of_time }

pub type Field = rows.Field
pub type Part = rows.Part
pub type Row = rows.Row

pub type EmptySpace {}

pub EmptySpace is Space { with Space = new_stripes() }

// Returns an empty space. Provide it as `Space`, around the call that starts the threads.
pub fn new() -> EmptySpace uses nothing { EmptySpace {} }

// Adds a row, and never waits. Each sleeping reader whose pattern matches gets a copy, and the row
// goes straight to the longest-waiting taker whose pattern matches, if there is one.
pub fn post(fields: [Field]) uses Space, tasks {
  (shape, lead) = rows.shape_and_lead(fields)
  finish(Space.post(stripe_of(lead), shape, Row(fields)))
}

// Why a wait ended without a row. It has then taken nothing.
// - `timed_out`: its own timeout ran out.
// - `canceled`: the task was canceled, or passed a deadline that was set around the call.
pub type NoRow = timed_out | canceled

// Waits for a row that matches, and returns a copy of it. The timeout may be `forever`.
pub fn read(pattern: [Part], timeout: Duration) -> Row fails NoRow
    uses Space, Clock.monotonic, Random.below, tasks {
  wait_for(pattern, :read, timeout).row.without_tries()
}

// Waits for a row that matches, and takes it for good.
pub fn remove(pattern: [Part], timeout: Duration) -> Row fails NoRow
    uses Space, Clock.monotonic, Random.below, tasks {
  wait_for(pattern, :remove, timeout).row.without_tries()
}

// Waits for a row that matches, and takes it provisionally.
pub fn hold(pattern: [Part], timeout: Duration) -> Hold fails NoRow
    uses Space, Clock.monotonic, Random.below, tasks {
  Hold.of(wait_for(pattern, :hold, timeout))
}

// Waits for a row that matches, and takes it under a lease. That counts from when the row is given
// to this caller. A lease of zero or less runs out at once, and one of `forever` never does.
pub fn hold_leased(pattern: [Part], timeout: Duration, lease: Duration) -> LeasedHold fails NoRow
    uses Space, Clock.monotonic, Random.below, tasks {
  LeasedHold.of(wait_for(pattern, :lease(lease), timeout))
}

// Returns a copy of a row that matches, or none if no such row is available.
pub fn try_read(pattern: [Part]) -> Row? uses Space, Clock.monotonic, Random.below, tasks {
  (try get(pattern, :read)).row.without_tries()
}

// Takes a row that matches for good, or returns none if no such row is available.
pub fn try_remove(pattern: [Part]) -> Row? uses Space, Clock.monotonic, Random.below, tasks {
  (try get(pattern, :remove)).row.without_tries()
}

// Takes a row that matches provisionally, or returns none if no such row is available.
pub fn try_hold(pattern: [Part]) -> Hold? uses Space, Clock.monotonic, Random.below, tasks {
  Hold.of(try get(pattern, :hold))
}

// Takes a row that matches under a lease, or returns none if no such row is available.
pub fn try_hold_leased(pattern: [Part], lease: Duration) -> LeasedHold?
    uses Space, Clock.monotonic, Random.below, tasks {
  LeasedHold.of(try get(pattern, :lease(lease)))
}

// A provisional take. Nobody else can read or take the row while this exists. Unless it's
// confirmed, the row is put back when this is dropped, or when a panic or a limit stops its owner.
// End it under the `with` that it came from: under another space's, that panics.
//
// The `try_number` is 1 for a posted row's first hold, and one more each time it has gone back.
pub type Hold { pub readonly row: Row, pub readonly try_number: Int, keeper: Keeper }

type Keeper = lent(Borrower) | held(Claimant)

// Makes the take permanent.
pub fn Hold.confirm(take self) uses Space {
  Hold { keeper, .. } = take self
  keeper.confirm()
}

// Makes the take permanent, and then posts each answer in order. If a panic or a limit stops the
// caller, either all of that happens, or no answer is posted and the row goes back.
pub fn Hold.confirm_with(take self, answers: [List<Field>]) uses Space, tasks {
  Hold { keeper, .. } = take self
  draft = DraftAnswers.of(answers)
  keeper.confirm()
  draft.post()
}

fn Keeper.confirm(take self) {
  match take self {
    :lent(borrower) => {
      check_space(borrower.origin)
      borrower.cancel_cleanup()
    }
    :held(claimant) => {
      check_space(claimant.origin)
      Space.close(claimant.ticket.stripe, claimant.ticket)
      claimant.cancel_cleanup()
    }
  }
}

// Ends the hold without waiting, and has the row go back after a delay, as if it were abandoned
// then. Nobody can see it meanwhile. A delay of zero or less abandons it now, and one of `forever`
// is never over.
pub fn Hold.postpone(take self, delay: Duration) uses Space, tasks {
  if delay <= 0s { return @abandon() }
  Hold { row, try_number, keeper } = take self

  // This try is counted when the row goes back, as a lease's is.
  keeper.postpone(row.with_tries(try_number - 1), delay)
}

// The stripe that gave the hold gives a lease in its place.
// allow(slow-guard): finding the row's shape goes through its fields anyway
fn Keeper.postpone(take self, take row: Row, delay: Duration) {
  require row.is_intact()

  (origin, key) = match self {
    :lent(borrower) => (borrower.origin, borrower.loan.key)
    :held(claimant) => (claimant.origin, claimant.ticket.key)
  }

  check_space(origin)
  lease = Lease { origin, home: home_of(row), shape: row.shape(), key }
  Space.postpone(origin.stripe, lease, row, delay)
  match take self {
    :lent(borrower) => borrower.cancel_cleanup()
    :held(claimant) => claimant.cancel_cleanup()
  }

  discharge(MustPublish { lease })
}

// Puts the row back, as if it had just been posted. Dropping the Hold does the same.
pub fn Hold.abandon(take self) uses Space, tasks { _ = take self }

fn Hold.of(take found: Found) -> Hold {
  keeper: Keeper = match found.custody {
    :lent(origin, loan) => :lent(Borrower { origin, loan, row: found.row.after_try() })
    :held(origin, ticket) => :held(Claimant { origin, ticket })
    :free | :leased(_) => panic("the row was taken provisionally, with no lease")
  }

  Hold { keeper, try_number: found.row.tries + 1, row: found.row.without_tries() }
}

// A Hold whose row also goes back when its lease runs out. From then on it's too late, and ending
// or renewing it changes nothing. It's a type of its own so that a caller has to look at that.
pub type LeasedHold { pub readonly row: Row, pub readonly try_number: Int, lessee: Lessee }

// Makes the take permanent, or returns false if it's too late.
pub fn LeasedHold.confirm(take self) -> Bool uses Space {
  LeasedHold { lessee, .. } = take self
  lessee.confirm()
}

// Confirms with answers as a Hold does, or returns false and posts none if it's too late.
pub fn LeasedHold.confirm_with(take self, answers: [List<Field>]) -> Bool uses Space, tasks {
  LeasedHold { lessee, .. } = take self
  draft = DraftAnswers.of(answers)
  if not lessee.confirm() { return false }
  draft.post()
  true
}

// Has the lease end this long from now, or returns false if it's too late.
pub fn LeasedHold.renew(self, lease: Duration) -> Bool uses Space, tasks {
  check_space(@lessee.lease.origin)
  if not Space.renew(@lessee.lease.home, @lessee.lease, lease) { return false }
  discharge(MustWarnWide { lease: @lessee.lease })
  true
}

// Postpones the row as a Hold does, however much of the lease is left, or returns false if it's too
// late.
pub fn LeasedHold.postpone(take self, delay: Duration) -> Bool uses Space, tasks {
  // The row is abandoned as the hold is dropped, and the lease mustn't run out before then.
  if delay <= 0s { return @renew(forever) }
  LeasedHold { lessee, .. } = take self
  lessee.postpone(delay)
}

// Puts the row back, unless it's too late. Dropping the LeasedHold does the same.
pub fn LeasedHold.abandon(take self) uses Space, tasks { _ = take self }

fn LeasedHold.of(take found: Found) -> LeasedHold {
  :leased(lease) = found.custody else panic("the row was taken under a lease")
  lessee = Lessee { lease, is_try: true }

  // A poster who handed the row over does this too, but may be held up for longer than the lease.
  publish(lease)
  LeasedHold { lessee, try_number: found.row.tries + 1, row: found.row.without_tries() }
}

// A pause doesn't count toward the timeout, so a wait that's shorter than this makes none.
const min_paced_timeout = 1ms

fn wait_for(pattern: [Part], mode: Mode, timeout: Duration) -> Found {
  claim if timeout < 1ms { Pause.make never called }

  if not tasks.may_wait() { fail NoRow.canceled }
  (wait, alarm) = match take get_or_enlist(pattern, mode, may_pause: timeout >= min_paced_timeout) {
    :found(found) => return found
    :asleep(wait, alarm) => (wait, alarm)
  }

  if take sleep(wait.ticket, pattern, timeout, alarm) is some(served) {
    wait.cancel_cleanup()
    return served
  }

  // A row can still arrive before `collect` locks the stripe. That step alone decides, so a row is
  // never delivered to a call that then fails.
  collect(wait) else fail if tasks.is_canceled() { NoRow.canceled } else { NoRow.timed_out }
}

// Sleeps until a row comes, and then ends the wait. Returns none after a timeout or a cancel.
fn sleep(ticket: Ticket, pattern: [Part], timeout: Duration, first_alarm: Time) -> Found? {
  deadline = if timeout >= forever { end_of_time } else { times.end_of(timeout, Clock.monotonic()) }
  var alarm = first_alarm, end = tasks.WaitEnd.woke

  // No wake from another task can be missed between a step and a wait. But one who has a home catch
  // up may wake itself, which is missed. A wide sleeper may have done so on its visits.
  if ticket.stripe != wide_stripe {
    end = ticket.key.wait(times.left_until(min(alarm, deadline)))
  }

  loop {
    if take Space.collect_if_served(ticket.stripe, ticket) is some(found) { return found }
    if end is :canceled | :malformed or tasks.is_canceled() { return none }
    is_over = end is :timed_out and deadline <= alarm
    alarm = check_alarm(ticket, pattern, alarm)
    if is_over { return none }
    if take Space.collect_if_served(ticket.stripe, ticket) is some(found) { return found }
    end = ticket.key.wait(times.left_until(min(alarm, deadline)))
  }
}
