// How a home catches up with the rows that no caller is delivering.
//
// No thread watches the clock or tidies up after a stop. Instead, a home is *behind* while:
// - a lease has run out, which may be a postponed or a stranded row's;
// - it has *orphans*, which are answers that a stopped worker had no time to post; or
// - a row from one of those is still being relayed.
// It then refuses each step that would look at or add to its rows, though for a lease, only those
// of that shape. Whoever is refused has the home catch up, and tries again. So each row is there
// before anyone could tell that it wasn't.
//
// Such a row has to be relayed if a wide pattern may want it, as a post's is. But this relay, a
// *recovery*, has no owner. It stays in the home, and all who come by make its steps. So each step
// may be repeated, even long afterward, and a caller may be stopped at any.

part of tuplespace

// A home has one recovery at a time, and numbers them from 1. The audience is set once it's placed.
internal type Recovery { number: Int, row: Frozen<Row>, cause: Cause, audience: Audience? = none }
  claim @row.is_valid()

internal type Cause = lease(due: Time) | orphan(unstaged: Time)

// The recoveries of different homes are ordered by this. An orphan comes after every lease that had
// run out when it was unstaged.
fn Recovery.time(self) -> Time {
  match @cause {
    :lease(due) => due
    :orphan(unstaged) => unstaged + 1us
  }
}

internal data Behind {}

// Makes a step in a home once that has caught up.
inline fn when_caught_up<T: Owned>(home: Int, shape: Shape, step: fn() -> T fails Behind) -> T {
  loop {
    return step() catch Behind {} {
      catch_up(home, shape)
      continue
    }
  }
}

fn catch_up(home: Int, shape: Shape) {
  loop {
    match take Space.recover_next(home, shape) {
      :caught_up => return
      :put_back => {}
      :under_way(recovery) => help_with(home, recovery)
      :orphans(batch) => post_for_stopped_worker(batch)
    }
  }
}

fn help_with(home: Int, recovery: Recovery) {
  let_earlier_rows_go_first(recovery.row, recovery.time() - 1us)
  relay_recovery(home, recovery)
}

// A wide sleeper who wants this row may be owed another, whose lease ran out by some time in a home
// that nobody has been to since. Its alarm has then rung.
fn let_earlier_rows_go_first(row: Row, time: Time) {
  proved require row.is_valid()

  up_to = Space.rung_by(wide_stripe, row, time) else return
  catch_up_everywhere(row.shape(), up_to)
}

// Whether `let_earlier_rows_go_first` would now have anything to do.
fn has_earlier_rows(row: Row) -> Bool {
  proved require row.is_valid()

  Space.rung_by(wide_stripe, row, end_of_time) is some(now)
    and next_due_anywhere(row.shape()).0 <= now
}

// Returns when the next of all the leases on a shape is due, and its home.
fn next_due_anywhere(shape: Shape) -> (Time, Int) {
  var first = (end_of_time, 0)
  for home in 0..stripe_count { first = min(first, (Space.next_due(home, shape), home)) }
  first
}

// Has all the homes catch up to some time, in the order that their leases ran out.
fn catch_up_everywhere(shape: Shape, up_to: Time) {
  loop {
    (due, home) = next_due_anywhere(shape)
    if due > up_to { return }
    if take Space.recover_next(home, shape) is :under_way(recovery) {
      relay_recovery(home, recovery)
    }
  }
}

fn relay_recovery(home: Int, recovery: Recovery) {
  audience = deliver_recovery(home, recovery) else return
  tell(audience, recovery.row)
  Space.end_recovery(home, recovery.number)
}

// Returns none if another caller has ended the recovery.
//
// Two callers can't each give the row to a different taker. A home's offers only grow during a
// recovery, and it places the row only once the wide stripe has declined the latest. Whoever was
// asleep for a smaller offer was asleep for that one too.
fn deliver_recovery(home: Int, recovery: Recovery) -> Audience? {
  deliver(
    home,
    max_rounds: Int.max_value(),
    declined => Space.place_recovery(home, recovery.number, declined),
    offer => Space.offer_recovery(wide_stripe, home, recovery, offer),
  )
}
