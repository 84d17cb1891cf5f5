// A tuple space that the threads and tasks of one process share. One posts a short row of numbers
// and text, and others read or remove the rows that match a pattern.
//
//     with tuplespace.Space = tuplespace.new() {
//       tuplespace.post([:text("job"), :int(7)])
//       job = tuplespace.remove([:text("job"), :any_int], 5s)
//     }

pub module

// What callers do between steps, with no lock held.
part holds, guards, routing, relays, recoveries, leasing, answers

// The steps, and what's done under a lock.
part space, steps, stripes, stripe_leases, bays, contents

import tasks
import ./packed { Cell, Shape }
import ./rows { Pattern }
import ./times { Time, end_of_time }

pub type Field = rows.Field
pub type Part = rows.Part
pub type Row = rows.Row

pub type EmptySpace {}

pub EmptySpace is Space { with Space = new_stripes() }

// Returns an empty space. Provide it as `Space`, around the call that starts the threads.
pub fn new() -> EmptySpace uses nothing { EmptySpace {} }

// Adds a row, and never waits. Each sleeping reader whose pattern matches gets a copy, and the row
// goes straight to the longest-waiting taker whose pattern matches, if there is one.
pub fn post(fields: [Field]) uses Space, tasks {
  (shape, lead) = rows.shape_and_lead(fields)
  finish(Space.post(stripe_of(lead), shape, Row(fields)))
}

// Why a wait ended without a row. It has then taken nothing.
// - `timed_out`: its own timeout ran out.
// - `canceled`: the task was canceled, or passed a deadline that was set around the call.
pub type NoRow = timed_out | canceled

// Waits for a row that matches, and returns a copy of it. The timeout may be `forever`.
pub fn read(pattern: [Part], timeout: Duration) -> Row fails NoRow
    uses Space, Clock.monotonic, Random.below, tasks {
  wait_for(pattern, :read, timeout).row.without_tries()
}

// Waits for a row that matches, and takes it for good.
pub fn remove(pattern: [Part], timeout: Duration) -> Row fails NoRow
    uses Space, Clock.monotonic, Random.below, tasks {
  wait_for(pattern, :remove, timeout).row.without_tries()
}

// Waits for a row that matches, and takes it provisionally.
pub fn hold(pattern: [Part], timeout: Duration) -> Hold fails NoRow
    uses Space, Clock.monotonic, Random.below, tasks {
  Hold.of(wait_for(pattern, :hold, timeout))
}

// Waits for a row that matches, and takes it under a lease. That counts from when the row is given
// to this caller. A lease of zero or less runs out at once, and one of `forever` never does.
pub fn hold_leased(pattern: [Part], timeout: Duration, lease: Duration) -> LeasedHold fails NoRow
    uses Space, Clock.monotonic, Random.below, tasks {
  LeasedHold.of(wait_for(pattern, :lease(lease), timeout))
}

// Returns a copy of a row that matches, or none if no such row is available.
pub fn try_read(pattern: [Part]) -> Row? uses Space, Clock.monotonic, Random.below, tasks {
  (try get(pattern, :read)).row.without_tries()
}

// Takes a row that matches for good, or returns none if no such row is available.
pub fn try_remove(pattern: [Part]) -> Row? uses Space, Clock.monotonic, Random.below, tasks {
  (try get(pattern, :remove)).row.without_tries()
}

// Takes a row that matches provisionally, or returns none if no such row is available.
pub fn try_hold(pattern: [Part]) -> Hold? uses Space, Clock.monotonic, Random.below, tasks {
  Hold.of(try get(pattern, :hold))
}

// Takes a row that matches under a lease, or returns none if no such row is available.
pub fn try_hold_leased(pattern: [Part], lease: Duration) -> LeasedHold?
    uses Space, Clock.monotonic, Random.below, tasks {
  LeasedHold.of(try get(pattern, :lease(lease)))
}

// A pause doesn't count toward the timeout, so a wait that's shorter than this makes none.
const min_paced_timeout = 1ms

fn wait_for(pattern: [Part], mode: Mode, timeout: Duration) -> Found {
  claim if timeout < 1ms { Pause.make never called }

  if not tasks.may_wait() { fail NoRow.canceled }
  (wait, alarm) = match take get_or_enlist(pattern, mode, may_pause: timeout >= min_paced_timeout) {
    :found(found) => return found
    :asleep(wait, alarm) => (wait, alarm)
  }

  if take sleep(wait.ticket, pattern, timeout, alarm) is some(served) {
    wait.cancel_cleanup()
    return served
  }

  // A row can still arrive before `collect` locks the stripe. That step alone decides, so a row is
  // never delivered to a call that then fails.
  collect(wait) else fail if tasks.is_canceled() { NoRow.canceled } else { NoRow.timed_out }
}

// Sleeps until a row comes, and then ends the wait. Returns none after a timeout or a cancel.
fn sleep(ticket: Ticket, pattern: [Part], timeout: Duration, first_alarm: Time) -> Found? {
  deadline = if timeout >= forever { end_of_time } else { times.end_of(timeout, Clock.monotonic()) }
  var alarm = first_alarm, end = tasks.WaitEnd.woke

  // No wake from another task can be missed between a step and a wait. But one who has a home catch
  // up may wake itself, which is missed. A wide sleeper may have done so on its visits.
  if ticket.stripe != wide_stripe {
    end = ticket.key.wait(times.left_until(min(alarm, deadline)))
  }

  loop {
    if take Space.collect_if_served(ticket.stripe, ticket) is some(found) { return found }
    if end is :canceled | :malformed or tasks.is_canceled() { return none }
    is_over = end is :timed_out and deadline <= alarm
    alarm = check_alarm(ticket, pattern, alarm)
    if is_over { return none }
    if take Space.collect_if_served(ticket.stripe, ticket) is some(found) { return found }
    end = ticket.key.wait(times.left_until(min(alarm, deadline)))
  }
}
