// Lets a test have a limit stop a caller just before any one of its steps, and then stop its
// cleanups too.

import sim
import tasks
import ../packed { Shape }
import ../rows { Pattern, Row }
import ../times { Time }
import ../tuplespace {
  Admission, Answer, Behind, Found, Grant, Recovery, Lease, Loan, Mode, Offer, Origin, Pace,
  Placement, Posted, VisitReport, Space, Ticket, Visit,
}
import ../watchers { Watchlist }

const memory_limit = 1 << 20

pub port Fuse {
  // Has the calling unit of work stopped once it has made this many steps and tries another.
  light(steps: Int)

  // Counts a step, and says whether whoever is making it has to be stopped first.
  count(stripe: Int) -> go_on | stop_caller | stop_cleanup

  // How many steps the stopped caller's cleanups have tried in all.
  cleanup_steps() -> Int
}

// Only steps in these stripes count. Each cleanup that runs after the stop is a unit of work too,
// and gets `steps_per_cleanup`. Any one step can use up a real cleanup's CPU time.
pub locked type Countdown {
  stripes: List<Int>,
  steps_per_cleanup: Int?,
  test_unit: tasks.UnitId,
  unit: tasks.UnitId? = none,
  steps_left: Int = 0,
  cleanups: List<tasks.UnitId> = [],
}

pub fn Countdown.new(take stripes: List<Int>, steps_per_cleanup: Int? = none) -> Countdown {
  Countdown { stripes, steps_per_cleanup, test_unit: tasks.current_unit() }
}

pub Countdown is Fuse {
  fn light(edit self, steps: Int) { (@unit, @steps_left) = (tasks.current_unit(), steps) }

  fn count(edit self, stripe: Int) -> Fuse.count {
    unit = tasks.current_unit()
    if unit == @test_unit or not @stripes.has(stripe) { return :go_on }
    if @unit == unit {
      @steps_left -= 1
      return if @steps_left == -1 { :stop_caller } else { :go_on }
    }

    is_spent = @steps_per_cleanup == @cleanups.count(other => other == unit)
    @cleanups.push(unit)
    if is_spent { :stop_cleanup } else { :go_on }
  }

  fn cleanup_steps(self) -> Int { @cleanups.size }
}

fn step(stripe: Int) {
  match Fuse.count(stripe) {
    :go_on => {}
    // It goes over a real limit, since a panic wouldn't have a cleanup that's under way start
    // again.
    :stop_caller => expect List.filled(8 * memory_limit, u8(1)).is_empty()
    // A cleanup that uses up its own CPU time doesn't start again either.
    :stop_cleanup => {
      sim.allow_panics(1)
      panic("the cleanup has used up its time")
    }
  }
}

// A limit stops a caller only at a wait or at a step that edits.
pub data Stopping {}

pub Stopping is Space {
  forward peek, parked_row, grants, next_due, rung_by, watched_row, knows

  fn post(self, stripe: Int, shape: Shape, take row: Row) -> Posted {
    step(stripe)
    Space.post(stripe, shape, row)
  }

  fn place(self, home: Int, row: Row, declined: Offer) -> Placement fails Behind {
    step(home)
    Space.place(home, row, declined)
  }

  fn offer_wide(self, stripe: Int, home: Int, row: Row, offer: Offer) -> Bool {
    step(stripe)
    Space.offer_wide(stripe, home, row, offer)
  }

  fn announce(self, stripe: Int, row: Row, last_turn: Int) -> Watchlist {
    step(stripe)
    Space.announce(stripe, row, last_turn)
  }

  fn get(self, stripe: Int, pattern: Pattern, mode: Mode) -> Found? fails Behind {
    step(stripe)
    Space.get(stripe, pattern, mode)
  }

  fn get_or_enlist(self, home: Int, pattern: Pattern, mode: Mode, pace: Pace) -> Admission
      fails Behind {
    step(home)
    Space.get_or_enlist(home, pattern, mode, pace)
  }

  fn enlist_wide(self, stripe: Int, pattern: Pattern, mode: Mode) -> (Ticket, Visit) {
    step(stripe)
    Space.enlist_wide(stripe, pattern, mode)
  }

  fn end_visits(self, stripe: Int, ticket: Ticket) -> Bool {
    step(stripe)
    Space.end_visits(stripe, ticket)
  }

  fn collect_if_served(self, stripe: Int, ticket: Ticket) -> Found? {
    step(stripe)
    Space.collect_if_served(stripe, ticket)
  }

  fn collect(self, stripe: Int, ticket: Ticket) -> Found? {
    step(stripe)
    Space.collect(stripe, ticket)
  }

  fn close(self, stripe: Int, ticket: Ticket) {
    step(stripe)
    Space.close(stripe, ticket)
  }

  fn unpark(self, stripe: Int, ticket: Ticket) {
    step(stripe)
    Space.unpark(stripe, ticket)
  }

  fn cancel(self, stripe: Int, ticket: Ticket) -> Posted {
    step(stripe)
    Space.cancel(stripe, ticket)
  }

  fn put_back(self, home: Int, loan: Loan, row: Row) -> Space.put_back {
    step(home)
    Space.put_back(home, loan, row)
  }

  fn forget(self, home: Int, loan: Loan) {
    step(home)
    Space.forget(home, loan)
  }

  fn postpone(self, stripe: Int, lease: Lease, take row: Row, delay: Duration) {
    step(stripe)
    Space.postpone(stripe, lease, row, delay)
  }

  fn strand(self, stripe: Int, ticket: Ticket) -> Lease? {
    step(stripe)
    Space.strand(stripe, ticket)
  }

  fn confirm(self, home: Int, lease: Lease) -> Bool {
    step(home)
    Space.confirm(home, lease)
  }

  fn renew(self, home: Int, lease: Lease, length: Duration) -> Bool {
    step(home)
    Space.renew(home, lease, length)
  }

  fn surrender(self, home: Int, lease: Lease, is_try: Bool) -> Posted {
    step(home)
    Space.surrender(home, lease, is_try)
  }

  fn withdraw(self, stripe: Int, ticket: Ticket) -> Lease? {
    step(stripe)
    Space.withdraw(stripe, ticket)
  }

  fn adopt(self, home: Int, grants: [Grant]) {
    step(home)
    Space.adopt(home, grants)
  }

  fn settle_grants(self, stripe: Int, home: Int, last: Int) {
    step(stripe)
    Space.settle_grants(stripe, home, last)
  }

  fn recover_next(self, home: Int, shape: Shape) -> Space.recover_next {
    step(home)
    Space.recover_next(home, shape)
  }

  fn place_recovery(self, home: Int, number: Int, declined: Offer) -> Placement? {
    step(home)
    Space.place_recovery(home, number, declined)
  }

  fn offer_recovery(self, stripe: Int, home: Int, recovery: Recovery, offer: Offer) -> Bool {
    step(stripe)
    Space.offer_recovery(stripe, home, recovery, offer)
  }

  fn end_recovery(self, home: Int, number: Int) {
    step(home)
    Space.end_recovery(home, number)
  }

  fn first_due(self, home: Int, pattern: Pattern) -> Time fails Behind {
    step(home)
    Space.first_due(home, pattern)
  }

  fn set_alarm(self, stripe: Int, ticket: Ticket, time: Time) -> Time {
    step(stripe)
    Space.set_alarm(stripe, ticket, time)
  }

  fn clear_alarm(self, stripe: Int, ticket: Ticket) {
    step(stripe)
    Space.clear_alarm(stripe, ticket)
  }

  fn warn(self, stripe: Int, row: Row, due: Time) {
    step(stripe)
    Space.warn(stripe, row, due)
  }

  fn stage(self, home: Int, batch: tasks.Notify, take answer: Answer) {
    step(home)
    Space.stage(home, batch, answer)
  }

  fn post_staged(self, home: Int, batch: tasks.Notify) -> (Posted, Size?) {
    step(home)
    Space.post_staged(home, batch)
  }

  fn post_owed(self, home: Int, batch: tasks.Notify, number: Size?) -> (Recovery?, Size?) {
    step(home)
    Space.post_owed(home, batch, number)
  }

  fn orphan(self, stripe: Int, batch: tasks.Notify) {
    step(stripe)
    Space.orphan(stripe, batch)
  }

  fn discard(self, home: Int, batch: tasks.Notify) {
    step(home)
    Space.discard(home, batch)
  }

  fn learn(self, stripe: Int, origin: Origin) {
    step(stripe)
    Space.learn(stripe, origin)
  }

  fn watch(self, home: Int, pattern: Pattern, visit: Visit) -> VisitReport fails Behind {
    step(home)
    Space.watch(home, pattern, visit)
  }

  fn update_watchlist(self, home: Int, watchlist: Watchlist) {
    step(home)
    Space.update_watchlist(home, watchlist)
  }
}

// Runs some work under `Stopping`, and returns whether it ended within this many steps.
pub fn finishes(steps: Int, work: concurrent fn()) -> Bool {
  sim.allow_panics(1)
  tasks.isolated(limits: tasks.Limits { memory: memory_limit }, () => {
    Fuse.light(steps)
    work()
    true
  }) catch tasks.StopReport(_) {
    false
  }
}
