import cores
import sim
import ./helpers/plain
import ./helpers/fuse { Countdown, Fuse, Stopping }
import ./helpers/pauses { pause }
import ./helpers/queues { each_text, long_text, short_text }

with Space = new()

const any_job: [Part] = [:text("job"), :any_int]

// This pattern is wide, and matches the same rows as `any_job` as long as only jobs are posted.
const any_pair: [Part] = [:any_text, :any_int]

fn job(number: Int) -> Row { Row([:text("job"), :int(number)]) }

fn post_job(number: Int) { post([:text("job"), :int(number)]) }

test "a row can be read many times, and removed once" {
  pattern = each(any_job, any_pair)
  post_job(7)
  expect try_read(pattern) == job(7) and try_read(pattern) == job(7)
  expect try_remove(pattern) == job(7)
  expect try_read(pattern) is none and try_remove(pattern) is none
}

test "a row that's posted twice is there twice" {
  post_job(7)
  post_job(7)
  expect try_remove(any_job) == job(7) and try_remove(any_job) == job(7)
  expect try_remove(any_job) is none
}

test "a pattern finds only rows of its own shape and values" {
  post_job(7)
  expect try_read([:text("job")]) is none and try_read([:text("job"), :any_int, :any_int]) is none
  expect try_read([:text("job"), :any_float]) is none and try_read([:any_text, :int(8)]) is none
}

test "a row may be empty" {
  post([])
  expect try_remove([]) == Row([]) and try_remove([]) is none
}

test "a wide pattern finds the rows of every stripe" {
  for n in 0..200 { post([:int(n)]) }
  var found = List<Int>()
  while try_remove([:any_int]) is some(row) { found.push(row.int(0)) }
  expect found.sorted() == List.filled_by(200, n => n)
}

test "a wide pattern doesn't starve a row behind a stripe that's never empty" {
  for n in 0..200 { post([:int(n)]) }
  var seen = Set<Int>()
  for _ in 0..5000 {
    n = (try try_remove([:any_int])).int(0)
    seen.add(n)
    post([:int(n)])
  }

  expect seen.size == 200
}

test "a wide pattern doesn't miss rows that move from stripe to stripe" {
  post([:int(0)])
  simulate(only: [], () => cores.each(2, core => {
    for n in 0..8 {
      if core == 0 {
        post([:int(n + 1)])
        expect try_remove([:int(n)]) is not none
      } else {
        expect try_read([:any_int]) is not none
      }
    }
  }))
}

test "an inner space is separate from the one around it" {
  post_job(1)
  with Space = new() {
    expect try_read(any_job) is none
    post_job(2)
  }

  expect try_remove(any_job) == job(1) and try_remove(any_job) is none
}

test "a held row is hidden, and is gone once it's confirmed" {
  pattern = each(any_job, any_pair)
  post_job(7)
  held = try try_hold(pattern)
  expect held.row == job(7)
  expect try_read(pattern) is none and try_remove(pattern) is none and try_hold(pattern) is none
  held.confirm()
  expect try_read(pattern) is none
}

test "an abandoned take puts back exactly the same row, once" (fields: List<Field>) {
  pattern = fields.map(field => plain.wildcard_for(field))
  post(fields)
  (try try_hold(pattern)).abandon()
  expect try_remove(pattern) == Row(fields)
  expect try_remove(pattern) is none
}

test "a dropped hold puts its row at the back of the line" {
  post_job(1)
  post_job(2)
  expect try_hold(any_job) is not none
  expect try_remove(any_job) == job(2) and try_remove(any_job) == job(1)
}

test "a worker that panics puts its row back" {
  sim.allow_panics(1)
  post_job(7)
  expect tasks.isolated(() => {
    held = try_hold(any_job) else return
    if held.row.int(1) == 7 { panic("the job is bad") }
    held.confirm()
  }) fails tasks.StopReport(_)

  expect try_remove(any_job) == job(7) and try_remove(any_job) is none
}

const any_note: [Part] = [:text("note"), :any_text]

test "a long row is held, confirmed and put back as a short one is, even by a sleeper" {
  (note, pattern) = (each_text(), each(any_note, [:any_text, :any_text]))
  row = Row([:text("note"), :text(note)])
  _ = tasks.all(
    () => {
      pause(1s)
      post(row.fields())
    },
    () => hold(pattern, forever).abandon(),
  )

  held = try try_hold(pattern)
  expect held.row == row and try_read(pattern) is none
  held.confirm()
  expect try_read(pattern) is none
}

test "giving a request up again doesn't touch the next one" {
  post([:text("note"), :text(long_text)])
  :held(_, ticket) = (try get(any_note, :hold)).custody else panic("the row is long")
  give_up(ticket)
  held = try try_hold(any_note)
  give_up(ticket)
  expect try_read(any_note) is none
  held.confirm()
}

test "a lent row that's stopped on its way back is put back once" {
  post_job(7)
  :lent(origin, loan) = (try get(any_job, :hold)).custody else panic("the row is short")
  expect try_read(any_pair) is none  // The row is now watched.
  :parked(parked) = Space.put_back(home_of(job(7)), loan, job(7)) else panic("it's watched")

  // These are the cleanups that a stop in the relay would run.
  strand(parked.ticket)
  put_back(origin, :lent(loan, job(7)))
  expect try_remove(any_job) == job(7) and try_remove(any_job) is none
}

test "a returned loan is forgotten once its row is back" {
  var stripes = new_stripes()
  with Space = edit stripes {
    post_job(7)
    held = try try_hold(any_job)
    expect try_read(any_pair) is none  // The row is now watched.
    held.abandon()
    expect Space.put_back returned :parked(_) and try_remove(any_job) == job(7)
  }

  expect stripes.all(
    stripe => stripe.as_home.returned_loans.is_empty()
      and stripe.held.is_empty()
      and stripe.parked.is_empty()
  )
}

test "ending a hold under another space panics, however that space was made" {
  sim.allow_panics(2)
  (empty, ending, pattern) = (new(), each(0..3), each(any_note, [:any_text, :any_text]))
  found = with Space = empty {
    post([:text("note"), :text(each_text())])
    try get(pattern, :hold)
  }

  other = each(new(), empty)
  with Space = other {
    if each(true, false) {
      // The same stripe of this space has had a Hold of its own.
      post(found.row.fields())
      (try try_hold(pattern)).confirm()
    }

    expect tasks.isolated(() => {
      held = Hold.of(found)
      match ending {
        0 => held.confirm()
        1 => held.postpone(1s)
        else => held.abandon()
      }
    }) fails tasks.StopReport(_)

    expect try_read(any_note) is none
  }
}

test "so does ending or renewing a leased hold" {
  sim.allow_panics(2)
  found = with Space = new() {
    post_job(7)
    try get(any_job, :lease(1h))
  }

  ending = each(0..6)
  expect tasks.isolated(() => {
    held = LeasedHold.of(found)
    match ending {
      0 => _ = held.confirm()
      1 => _ = held.confirm_with([[:text("job"), :int(8)]])
      2 => _ = held.renew(0s)
      3 => _ = held.postpone(0s)
      4 => _ = held.postpone(1s)
      else => held.abandon()
    }
  }) fails tasks.StopReport(_)

  expect try_read(any_job) is none
}

test "the first holders of a space can all confirm at once" {
  for n in 0..3 { post_job(n) }
  simulate(only: [], () => cores.each(3, _ => hold(any_job, 0s).confirm()))
  expect try_read(any_job) is none
}

const modes: List<Mode> = [:read, :remove, :hold, :lease(1h)]

// Makes a waiting call, and confirms it if it's a hold.
fn wait_as(mode: Mode, pattern: [Part], timeout: Duration) -> Row {
  match mode {
    :read => read(pattern, timeout)
    :remove => remove(pattern, timeout)
    :hold => {
      held = hold(pattern, timeout)
      row = copy held.row
      held.confirm()
      row
    }
    :lease(length) => {
      held = hold_leased(pattern, timeout, length)
      row = copy held.row
      expect held.confirm()
      row
    }
  }
}

fn row_or_none(mode: Mode, pattern: [Part], timeout: Duration) -> Row? {
  wait_as(mode, pattern, timeout) catch :timed_out { none }
}

test "a wait returns a row that's already there, even with no time to wait" {
  mode = each(modes)
  post_job(7)
  expect wait_as(mode, each(any_job, any_pair), 0s) == job(7)
  expect (try_read(any_job) is not none) == (mode is :read)
}

test "a wait times out on time, and doesn't take a later row" {
  sim.set_max_delay(0ms)
  timeout = each(0s, 3s)
  start = Clock.monotonic()
  expect wait_as(each(modes), each(any_job, any_pair), timeout) fails :timed_out
  expect Clock.monotonic() - start == timeout
  post_job(7)
  expect try_remove(any_job) == job(7)
}

test "a post goes straight to a sleeping taker, and a newcomer can't get in first" {
  (mode, pattern) = (each(Mode.remove, Mode.hold, Mode.lease(1h)), each(any_job, any_pair))
  (_, taken) = tasks.all(
    () => {
      pause(1s)
      post_job(7)
      expect try_read(any_job) is none and try_remove(any_job) is none
    },
    () => wait_as(mode, pattern, forever),
  )

  expect taken == job(7)
}

test "takers are served in the order that they came, whatever their patterns" {
  patterns: List<[Part]> = [any_job, any_pair, [:text("job"), :int(7)], [:any_text, :int(7)]]
  order = [each(0..4), each(0..4), each(0..4)]
  ends = tasks.map_index(4, n => {
    pause(1s * n)
    if n < 3 {
      _ = remove(patterns[order[n]], forever)
    } else {
      for _ in 0..3 {
        post_job(7)
        pause(1s)
      }
    }

    Clock.monotonic()
  })

  expect ends.is_sorted()
}

test "every sleeping reader sees a row that a taker gets" {
  order = [Mode.read, :remove, :read, :read, :remove]
  (_, seen) = tasks.all(
    () => {
      pause(10s)
      post_job(7)
    },
    () => tasks.map_index(order.size, n => {
      pause(1s * n)
      row_or_none(order[n], if n % 2 == 0 { any_job } else { any_pair }, 1m)
    }),
  )

  expect seen == [some(job(7)), some(job(7)), some(job(7)), some(job(7)), none]
}

test "an abandoned row goes to whoever has fallen asleep meanwhile" {
  (mode, pattern) = (each(modes), each(any_job, any_pair))
  post_job(7)
  (_, row) = tasks.all(
    () => {
      held = hold(any_job, 0s)
      pause(2s)
      held.abandon()
    },
    () => {
      pause(1s)
      wait_as(mode, pattern, forever)
    },
  )

  expect row == job(7)
}

test "a canceled wait takes nothing" {
  (mode, pattern) = (each(modes), each(any_job, any_pair))
  tasks.limit_waits(1s, () => {
    expect wait_as(mode, pattern, forever) fails :canceled
    post_job(7)
    expect wait_as(mode, pattern, forever) fails :canceled
  })

  expect try_remove(any_job) == job(7)
}

test "a canceled task can still make the calls that don't wait" {
  tasks.limit_waits(0s, () => {
    expect tasks.is_canceled()
    post_job(7)
    (try_hold(any_pair) else panic("it was just posted")).abandon()
    (try_hold(any_job) else panic("it was just put back")).confirm()
    expect try_remove(any_pair) is none
  })
}

test "a sleeper that's stopped takes nothing, even if a row had been handed to it" {
  sim.allow_panics(1)
  (mode, pattern, was_served) = (each(modes), each(any_job, any_pair), each(true, false))
  expect tasks.isolated(
    () => tasks.all(
      () => {
        pause(1s)
        if was_served { post_job(7) }
        if try_read([]) is none { panic("the sleeper's work is stopped") }
      },
      () => wait_as(mode, pattern, forever),
    )
  ) fails tasks.StopReport(_)

  if not was_served { post_job(7) }
  expect try_remove(any_job) == job(7) and try_remove(any_job) is none
}

fn begin_post(number: Int) -> Posted {
  Space.post(home_of(job(number)), job(number).shape(), job(number))
}

test "posts stop locking the wide stripe once no wide pattern is waiting" {
  expect remove(any_pair, 1s) fails :timed_out
  :parked(parked) = begin_post(1) else panic("the shape is watched")
  relay(parked)
  expect begin_post(2) is :done
}

test "a wide pattern is still watched for after another shape's has gone" {
  (_, taken) = tasks.all(
    () => {
      expect remove([:any_int], 1s) fails :timed_out
      for n in 0..500 { post([:int(n)]) }
      post_job(7)
    },
    () => remove(any_pair, 1m),
  )

  expect taken == job(7)
}

// The tests below make a parked row's steps by hand, to put other events exactly between them.

// Lies down as `remove` or `read` does, without sleeping.
fn lie_down(pattern: [Part], mode: Mode) -> OpenWait {
  :asleep(guard, _) = take get_or_enlist(pattern, mode) else panic("a row was there")
  guard
}

test "a post that a wide sleeper can't want doesn't lock the wide stripe" {
  taker = lie_down([:any_text, :int(2)], :remove)
  expect begin_post(1) is :done
  post_job(2)
  expect collect(taker)?.row == job(2)
}

fn park(number: Int) -> Parked {
  expect try_read([:any_text, :int(number)]) is none  // The stripes now watch for this row.
  :parked(parked) = begin_post(number) else panic("it's watched")
  parked
}

fn deliver_now(parked: Parked) -> Audience {
  deliver_parked(home_of(parked.row), parked.row) else panic("nobody comes between its steps")
}

test "a wide taker that came after the home was asked doesn't overtake one that came before it" {
  parked = park(7)
  :ask_wide(offer, _) =
    Space.place(home_of(job(7)), parked.row, Offer {}) else panic("it's watched")
  (first, second) = (lie_down(any_job, :remove), lie_down(any_pair, :remove))
  expect not Space.offer_wide(wide_stripe, home_of(job(7)), parked.row, offer)
  relay(parked)
  expect collect(first)?.row == job(7) and collect(second) is none
}

test "a row isn't shelved if a wide taker has come since the wide stripe declined it" {
  parked = park(7)
  :ask_wide(offer, _) =
    Space.place(home_of(job(7)), parked.row, Offer {}) else panic("it's watched")
  taker = lie_down(any_pair, :remove)
  expect Space.place(home_of(job(7)), parked.row, offer) is :ask_wide(_, _)
  relay(parked)
  expect collect(taker)?.row == job(7)
}

test "a home goes on watching for a wide taker that came while it was being told to stop" {
  parked = park(1)
  audience = deliver_now(parked)
  watchlist = Space.announce(wide_stripe, parked.row, audience.last_turn)
  expect not watchlist.may_want(job(2).shape(), job(2).packed())
  taker = lie_down([:any_text, :int(2)], :remove)
  Space.update_watchlist(home_of(job(1)), watchlist)
  post_job(2)
  expect collect(taker)?.row == job(2)
}

test "a poster that's stopped before it delivers still posts its row, once" {
  parked = park(7)
  strand(parked.ticket)
  strand(parked.ticket)
  held = try try_hold(any_job)
  expect held.row == job(7) and held.try_number == 1 and try_remove(any_job) is none
}

test "a stranded row's wide sleeper is woken, even if a stopped caller has begun its recovery" {
  (_, taken) = tasks.all(
    () => {
      pause(1s)
      parked = park(7)
      lease = Space.strand(parked.ticket.stripe, parked.ticket) else panic("it's parked")
      expect Space.recover_next(lease.home, lease.shape) is :under_way(_)
      publish(lease)
    },
    () => row_or_none(:remove, any_pair, 1m),
  )

  expect taken == job(7)
}

test "a row that's stranded as takers lie down goes to one, and a reader doesn't miss it" {
  (first, second) = (each(any_job, any_pair), each(any_job, any_pair))
  reader = lie_down(any_pair, :read)
  parked = park(7)
  simulate(only: [], () => cores.each(3, core => {
    if core == 0 { return strand(parked.ticket) }

    // Whoever gets the row leaves another for the one who didn't.
    number = remove(if core == 1 { first } else { second }, forever).int(1)
    post(if number == 7 { job(8).fields() } else { [:int(number)] })
  }))

  expect try_remove([:any_int])?.int(0) == 8 and try_read(any_job) is none
  expect collect(reader)?.row == job(7)
}

test "a poster that's stopped after it delivers still wakes the readers who were asleep" {
  early = lie_down(any_pair, :read)
  parked = park(7)
  audience = deliver_now(parked)
  expect try_remove(any_job) == job(7)
  late = lie_down(any_pair, :read)
  announce_after_stop(parked.ticket, audience)
  announce_after_stop(parked.ticket, audience)
  expect collect(early)?.row == job(7) and collect(late) is none
  expect try_read(any_job) is none and Space.parked_row(parked.ticket.stripe, parked.ticket) is none
}

test "a slow wide sleeper's visit doesn't make a home forget a later one's" {
  (ticket, visit) = Space.enlist_wide(wide_stripe, Pattern([:any_int]), :remove)
  later = lie_down(any_pair, :remove)
  expect visit_homes(Pattern([:any_int]), visit) is :no_match(_)
  post_job(7)
  expect collect(later)?.row == job(7)
  give_up(ticket)
}

test "a wide sleeper that's still visiting isn't given a row ahead of an older one" {
  post_job(1)
  (ticket, visit) = Space.enlist_wide(wide_stripe, Pattern(any_pair), each(modes))
  if each(true, false) {
    expect visit_homes(Pattern(any_pair), visit) is :has_match
  } else {
    expect try_read([:any_float]) is none  // A later visitor gets to the home first.
  }

  post_job(2)
  expect not Space.end_visits(wide_stripe, ticket) and Space.collect(wide_stripe, ticket) is none
  expect try_remove(any_job) == job(1) and try_remove(any_job) == job(2)
}

test "nor is a wide reader shown it, when it goes to a taker who came earlier" {
  post_job(1)
  taker = lie_down([:text("job"), :int(2)], :remove)
  (ticket, visit) = Space.enlist_wide(wide_stripe, Pattern(any_pair), :read)
  expect visit_homes(Pattern(any_pair), visit) is :has_match
  post_job(2)
  expect Space.collect(wide_stripe, ticket) is none and collect(taker)?.row == job(2)
}

test "a visitor keeps its turn if the row doesn't match it, or has no older one on its shelf" {
  has_older = each(true, false)
  if has_older { post_job(1) }
  pattern = Pattern([:any_text, :int(3)])
  (ticket, visit) = Space.enlist_wide(wide_stripe, pattern, :remove)
  expect visit_homes(pattern, visit) is :no_match(_)
  if has_older { relay(park(2)) } else { post_job(3) }
  expect Space.end_visits(wide_stripe, ticket)
  if has_older { post_job(3) }
  expect Space.collect(wide_stripe, ticket)?.row == job(3)
}

// Has another caller look for a row before each step that places or offers one, a hundred times.
type Polling { pattern: [Part], mode: Mode }

fn Polling.poll(self) {
  if Space.enlist_wide.calls.size >= 100 { return }

  // A poller that does get the row passes it on, for the test to count.
  if take get(@pattern, @mode) is some(found) and @mode is :remove {
    post([:int(found.row.int(1))])
  }
}

Polling is Space {
  forward post, announce, peek, get, get_or_enlist, enlist_wide, end_visits, collect_if_served

  forward collect,
    close,
    unpark,
    parked_row,
    cancel,
    put_back,
    forget,
    postpone,
    strand,
    confirm,
    renew

  forward surrender,
    withdraw,
    grants,
    adopt,
    settle_grants,
    recover_next,
    end_recovery,
    first_due,
    next_due

  forward rung_by, set_alarm, clear_alarm, watched_row, warn, stage, post_staged, post_owed, orphan
  forward discard, knows, learn, watch, update_watchlist

  fn place(self, home: Int, row: Row, declined: Offer) -> Placement fails Behind {
    @poll()
    Space.place(home, row, declined)
  }

  fn offer_wide(self, stripe: Int, home: Int, row: Row, offer: Offer) -> Bool {
    @poll()
    Space.offer_wide(stripe, home, row, offer)
  }

  fn place_recovery(self, home: Int, number: Int, declined: Offer) -> Placement? {
    @poll()
    Space.place_recovery(home, number, declined)
  }

  fn offer_recovery(self, stripe: Int, home: Int, recovery: Recovery, offer: Offer) -> Bool {
    @poll()
    Space.offer_recovery(stripe, home, recovery, offer)
  }
}

test "calls that find nothing don't keep a row from being delivered, whatever they look for" {
  pattern = each([Part.any_int, :any_float], [:any_text, :int(8)], [:any_text, :int(7)])
  (mode, has_older, is_put_back) = (each(Mode.read, :remove), each(false, true), each(false, true))
  if is_put_back { post_job(7) }
  held = try_hold(any_job)
  if has_older { post_job(1) }
  reader = lie_down([:any_text, :int(7)], :read)
  with Space = Polling { pattern, mode } {
    if take held is some(job) { job.abandon() } else { post_job(7) }
  }

  expect Space.enlist_wide.calls.size < 20
  if has_older { expect try_remove(any_job) == job(1) }
  expect (try_remove(any_job) == job(7)) != (try_remove([:int(7)]) is not none)
  expect collect(reader)?.row.int(1) == 7 and try_read(any_job) is none
}

// The tests below make a recovery's steps by hand, as two callers might.

// Has a watched job's lease run out, and returns its recovery.
fn begin_recovery(held: LeasedHold) -> Recovery {
  expect held.renew(0s)
  :under_way(recovery) =
    Space.recover_next(home_of(held.row), held.row.shape()) else panic("it's watched")
  recovery
}

fn lease_job(number: Int) -> LeasedHold {
  post_job(number)
  try_hold_leased(any_job, 1h) else panic("it was just posted")
}

test "a recovery that's offered twice goes to one wide taker, however late the second offer is" {
  (one, two, home) = (lease_job(1), lease_job(2), home_of(job(1)))
  takers = List.filled_by(3, _ => lie_down(any_pair, :remove))
  recovery = begin_recovery(one)
  some(:ask_wide(offer, _)) =
    Space.place_recovery(home, recovery.number, Offer {}) else panic("it asks")
  expect try_read(any_job) is none  // This caller makes all of its steps.
  has_next = each(true, false)
  if has_next { expect two.renew(0s) and try_read(any_job) is none }
  expect Space.offer_recovery(wide_stripe, home, recovery, offer)
  relay_recovery(home, recovery)
  var got = List<Int>()
  for taker in take takers {
    if collect(taker) is some(found) { got.push(found.row.int(1)) }
  }

  expect got.size == 1 + Int(has_next) and got.is_sorted() and try_read(any_job) is none
}

test "a recovery that two callers place is shelved once, and its wide reader is told" {
  held = lease_job(1)
  reader = lie_down(any_pair, :read)
  recovery = begin_recovery(held)
  expect deliver_recovery(home_of(job(1)), recovery) == deliver_recovery(home_of(job(1)), recovery)
  post_job(2)
  expect collect(reader)?.row == job(1).after_try()
  expect try_remove(any_job) == job(1) and try_remove(any_job) == job(2)
  expect try_read(any_job) is none
}

test "a slow caller can't end a later recovery than its own" {
  (one, two, home) = (lease_job(1), lease_job(2), home_of(job(1)))
  reader = lie_down([:any_text, :int(2)], :read)
  taker = lie_down([:any_text, :int(1)], :remove)
  first = begin_recovery(one)
  catch_up(home, job(1).shape())
  _ = begin_recovery(two)
  Space.end_recovery(home, first.number)
  expect try_remove(any_job) == job(2)
  expect collect(reader)?.row == job(2).after_try() and collect(taker)?.row == job(1).after_try()
}

test "a wide sleeper's lease starts once, even if it has ended before the poster sends it home" {
  taker = lie_down(any_pair, :lease(1h))
  parked = park(7)
  audience = deliver_now(parked)
  (grants, confirms) = (Space.grants(wide_stripe, home_of(job(7))), each(true, false))
  if confirms { expect LeasedHold.of(try collect(taker)).confirm() } else { _ = take taker }
  Space.adopt(home_of(job(7)), grants)
  announce(parked, audience)
  expect try_remove(any_job) == if confirms { none } else { some(job(7)) }
  expect Space.next_due(home_of(job(7)), job(7).shape()) == end_of_time
  expect try_read(any_job) is none
}

test "a wide sleeper gets the row of a lease whose poster is too slow to warn it" {
  (_, row) = tasks.all(
    () => {
      holder = lie_down(any_job, :lease(1s))
      pause(2s)
      parked = park(7)
      audience = deliver_now(parked)
      held = LeasedHold.of(collect(holder) else panic("it came first"))
      pause(1h)
      announce(parked, audience)
      expect not held.confirm()
    },
    () => {
      pause(1s)
      row_or_none(:remove, any_pair, 1m)
    },
  )

  expect row == job(7)
}

// The tests below stop a caller before each of its steps in turn. Its cleanups then have all the
// time that they need, or are each stopped after a step or two.

const wide_note: [Part] = [:any_text, :any_text]

fn note(text: Str) -> Row { Row([:text("note"), :text(text)]) }

// No caller makes this many steps, so each test's last runs aren't stopped at all.
const max_steps = 20

// A visit to any other stripe does nothing that these tests could see.
fn countdown() -> Countdown {
  Countdown([home_of(note("")), wide_stripe], each_cleanup_limit())
}

fn every_stripe() -> List<Int> { List.filled_by(wide_stripe + 1, stripe => stripe) }

fn each_cleanup_limit() -> Int? { each(none, some(1), some(2)) }

fn finishes(steps: Int, work: concurrent fn()) -> Bool {
  has_finished = fuse.finishes(steps, work)
  expect has_finished or steps < max_steps - 1
  has_finished
}

fn expect_no_row_or_request(stripes: [Stripe]) {
  for stripe in stripes {
    expect stripe.held.is_empty()
      and stripe.parked.is_empty()
      and stripe.as_home.staged.is_empty()
      and stripe.as_home.orphans.is_empty()

    // A cleanup that's stopped can't know that it won't start again, so its loan is remembered.
    expect stripe.as_home.returned_loans.size <= Int(Fuse.count returned :stop_cleanup)
    expect stripe.as_home.leases.is_empty() and stripe.as_home.recovery is none
    expect every _, bay in stripe.bays { bay.is_empty() }
    if stripe.as_wide is some(wide) {
      expect wide.grants.is_empty() and wide.lease_homes.is_empty() and wide.visitors.is_empty()
    }
  }
}

// Has a reader of each kind and perhaps a taker fall asleep while some work runs, and then takes
// what's left. Returns whether the row came, which it has to do once at most, and for all of them.
fn is_delivered(row: Row, taker: [Part]?, work: concurrent fn()) -> Bool {
  (_, got) = tasks.all(work, () => tasks.map_index(3, n => {
    pause(1s)
    if n < 2 { return row_or_none(:read, [any_note, wide_note][n], 1m) }
    row_or_none(:remove, try taker, 1m)
  }))

  taken = got[2] else try_remove(any_note)
  expect got[0] == taken and got[1] == taken and try_read(any_note) is none
  expect (taken is none or taken == row) and (taker is none or got[2] == taken)
  taken is not none
}

test "a poster that's stopped at any step has posted to everyone or to nobody" {
  (row, steps) = (note(each_text()), each(0..max_steps))
  taker = each(some(any_note), some(wide_note), none)
  var stripes = new_stripes()
  with Space = edit stripes, Fuse = countdown(), Space = Stopping {} {
    has_posted = is_delivered(row, taker, () => {
      pause(2s)
      _ = finishes(steps, () => post(row.fields()))
    })

    expect has_posted == (steps > 0)
  }

  expect_no_row_or_request(stripes)
}

test "a holder that's stopped at any step of taking or abandoning puts its row back once" {
  (row, steps) = (note(each_text()), each(0..max_steps))
  (pattern, taker) = (each(any_note, wide_note), each(some(any_note), some(wide_note), none))
  var stripes = new_stripes()
  with Space = edit stripes, Fuse = countdown(), Space = Stopping {} {
    expect is_delivered(row, taker, () => {
      _ = tasks.all(
        () => finishes(steps, () => {
          held = hold(pattern, forever) catch _ { panic("the row is coming") }
          pause(2s)
          held.abandon()
        }),
        () => {
          pause(1500ms)
          post(row.fields())
        },
      )
    })
  }

  expect_no_row_or_request(stripes)
}

// The holder is stopped while it waits, renews or abandons. Its lease may have run out by then.
test "a leased holder that's stopped at any step puts its row back once" {
  (row, steps, lease) = (note(long_text), each(0..max_steps), each(0s, 1s, forever))
  (pattern, taker) = (each(any_note, wide_note), each(some(any_note), some(wide_note), none))
  var stripes = new_stripes()
  with Space = edit stripes, Fuse = countdown(), Space = Stopping {} {
    expect is_delivered(row, taker, () => {
      _ = tasks.all(
        () => finishes(steps, () => {
          held = hold_leased(pattern, forever, lease) catch _ { panic("the row is coming") }
          pause(2s)
          _ = held.renew(1h)
          held.abandon()
        }),
        () => {
          pause(1500ms)
          post(row.fields())
        },
      )
    })
  }

  expect_no_row_or_request(stripes)
}

// Only a sleeper's alarm can move the row on, since the holder never ends its hold in time.
test "a poster that's stopped at any step leaves nobody asleep behind the lease that it starts" {
  (row, steps) = (note(short_text), each(1..max_steps))
  (holder, taker) = (each(any_note, wide_note), each(any_note, wide_note))
  var stripes = new_stripes()
  with Space = edit stripes, Fuse = countdown(), Space = Stopping {} {
    busy = lie_down(holder, :lease(1s))
    (_, taken) = tasks.all(
      () => {
        pause(1s)
        _ = finishes(steps, () => post(row.fields()))
      },
      () => hold(taker, 1m),
    )

    expect taken.row == row and taken.try_number == 2
    taken.confirm()
    expect not LeasedHold.of(try collect(busy)).confirm() and try_read(any_note) is none
  }

  expect_no_row_or_request(stripes)
}

test "a renewal that's stopped at any step has either done nothing or told the sleepers" {
  (row, steps, pattern) = (note(short_text), each(0..max_steps), each(any_note, wide_note))
  with Fuse = countdown(), Space = Stopping {} {
    post(row.fields())
    held = try try_hold_leased(any_note, 1h)
    (_, seen) = tasks.all(
      () => {
        pause(1s)
        _ = finishes(steps, () => { _ = held.renew(1s) })
      },
      () => row_or_none(:read, pattern, 1m),
    )

    expect (seen is none) == (steps == 0) and held.confirm() == (steps == 0)
  }
}

test "a caller that's stopped at any step of another's recovery leaves it for the next" {
  (row, steps) = (note(short_text), each(0..max_steps))
  (taker, mode) = (each(any_note, wide_note), each(Mode.remove, Mode.lease(1h)))
  var stripes = new_stripes()
  with Space = edit stripes, Fuse = countdown(), Space = Stopping {} {
    post(row.fields())
    held = try try_hold_leased(any_note, 1h)
    sleepers = [lie_down(taker, mode), lie_down(any_note, :read), lie_down(wide_note, :read)]
    expect held.renew(0s)
    _ = finishes(steps, () => { _ = try_read(any_note) })
    expect try_read(any_note) is none
    for sleeper in take sleepers {
      found = try collect(sleeper)
      expect found.row == row.after_try()
      if found.custody is :leased(_) { expect LeasedHold.of(found).confirm() }
    }

    expect try_read(any_note) is none
  }

  expect_no_row_or_request(stripes)
}

test "a taker that's stopped at any step has taken its row only if its call returned" {
  (row, steps) = (note(each_text()), each(0..max_steps))
  (mode, pattern, delay) = (each(modes), each(any_note, wide_note), each(0s, 2s))
  var stripes = new_stripes()
  with Space = edit stripes, Fuse = countdown(), Space = Stopping {} {
    (has_returned, _) = tasks.all(
      () => finishes(steps, () => {
        pause(1s)
        expect row_or_none(mode, pattern, 1m) == row
      }),
      () => {
        pause(delay)
        post(row.fields())
      },
    )

    expect try_remove(any_note) == if has_returned and mode is not :read { none } else { some(row) }
  }

  expect_no_row_or_request(stripes)
}

const delayed_count = 40

// Has notes come due a second from now, under the given name.
fn postpone_notes(name: Str) {
  for _ in 0..delayed_count {
    post([:text(name), :text("delayed")])
    (try_hold([:text(name), :text("delayed")]) else panic("it was just posted")).postpone(1s)
  }
}

// All of a worker's cleanups also share a limit, so none of them may work through others' rows.
test "a stopped holder's cleanups make few steps, however many delays have just ended" {
  (row, steps) = (note(each_text()), each(0..4))
  (lease, name, is_watched) = (each(none, some(1h)), each("note", "other"), each(false, true))
  own: [Part; 2] = [:text("note"), :text(row.text(1))]
  var stripes = new_stripes()
  with Space = edit stripes, Fuse = Countdown(every_stripe()), Space = Stopping {} {
    postpone_notes(name)
    post(row.fields())
    _ = tasks.all(
      () => finishes(steps, () => {
        held = if lease is none { try_hold(own) } else { none }
        leased = if lease is some(length) { try_hold_leased(own, length) } else { none }
        pause(2s)
        _ = take (held, leased)
      }),
      () => {
        // This reader is too busy to answer its alarm.
        pause(500ms)
        if not is_watched { return }
        :asleep(reader, alarm) = take get_or_enlist(wide_note, :read) else return
        _ = check_alarm(reader.ticket, wide_note, alarm)
        pause(1h)
        _ = collect(reader)
      },
    )

    pause(1s)
    expect Fuse.cleanup_steps() <= 10
    expect try_remove(own) == row and try_read(own) is none
    for _ in 0..delayed_count { expect try_remove([:text(name), :any_text]) is not none }
    expect try_read(wide_note) is none
  }

  expect_no_row_or_request(stripes)
}

// Waits for a note and postpones it, two seconds later, for ten.
fn postpone_note(pattern: [Part], lease: Duration?) {
  if lease is some(length) {
    held = hold_leased(pattern, forever, length) catch _ { panic("the row is coming") }
    pause(2s)
    expect held.postpone(10s)
  } else {
    held = hold(pattern, forever) catch _ { panic("the row is coming") }
    pause(2s)
    held.postpone(10s)
  }
}

// Posts a row while some work is asleep for it. Returns the hold of a taker who then falls asleep,
// and how long that one waited.
fn next_hold(row: Row, pattern: [Part], work: concurrent fn()) -> (Hold, Duration) {
  sim.set_max_delay(0ms)
  (_, got) = tasks.all(work, () => {
    pause(1s)
    post(row.fields())
    start = Clock.monotonic()
    (hold(pattern, 1m), Clock.monotonic() - start)
  })

  got
}

// Only the next taker's alarm can bring the row back, since nobody else makes a call.
test "a holder that's stopped at any step has postponed its row for the whole delay or not at all" {
  (row, steps, lease) = (note(each_text()), each(0..max_steps), each(none, some(1h)))
  (pattern, taker) = (each(any_note, wide_note), each(any_note, wide_note))
  var stripes = new_stripes()
  with Space = edit stripes, Fuse = countdown(), Space = Stopping {} {
    (held, waited) =
      next_hold(row, taker, () => { _ = finishes(steps, () => postpone_note(pattern, lease)) })

    if Space.postpone.calls.size + Space.renew.calls.size > 0 {
      expect waited == 12s and held.try_number == 2
    } else {
      expect waited <= 2s
    }

    expect held.row == row
    held.confirm()
    pause(2h)
    expect try_read(any_note) is none
  }

  expect_no_row_or_request(stripes)
}

// The tests below give a caller a row that's large for its memory. Its cleanups have that limit
// too, so none of them may need room for the row.

const small_memory = 256 << 10

fn large_note() -> Row { note("x".repeat(small_memory * each(3, 6, 9, 15, 80) / 10)) }

// Runs some work with little memory, and returns whether it ended.
fn fits(work: concurrent fn()) -> Bool {
  sim.allow_panics(20)
  tasks.isolated(limits: tasks.Limits { memory: small_memory }, () => {
    work()
    true
  }) catch tasks.StopReport(_) {
    false
  }
}

test "a poster with little memory has posted to everyone or to nobody" {
  (row, taker) = (large_note(), each(some(any_note), some(wide_note), none))
  var stripes = new_stripes()
  with Space = edit stripes {
    has_posted = is_delivered(row, taker, () => {
      pause(2s)
      expect fits(() => post(row.fields())) or row.text(1).size > small_memory / 2
    })

    expect has_posted or row.text(1).size > small_memory
  }

  expect_no_row_or_request(stripes)
}

test "a holder with little memory puts back the row that it's handed, once" {
  (row, taker) = (large_note(), each(some(any_note), some(wide_note), none))
  (pattern, panics) = (each(any_note, wide_note), each(true, false))
  var stripes = new_stripes()
  with Space = edit stripes {
    expect is_delivered(row, taker, () => {
      _ = tasks.all(
        () => fits(() => {
          held = hold(pattern, forever) catch _ { panic("the row is coming") }
          pause(2s)
          if panics { panic("the job is bad") }
          held.abandon()
        }),
        () => {
          pause(1500ms)
          post(row.fields())
        },
      )
    })
  }

  expect_no_row_or_request(stripes)
}

test "a holder with little memory puts back the row that it finds, once" {
  (row, pattern, is_watched) = (large_note(), each(any_note, wide_note), each(true, false))
  var stripes = new_stripes()
  with Space = edit stripes {
    // With this many wide patterns asleep, every row of their shape is relayed.
    others = List.filled_by(if is_watched { 20 } else { 0 }, n => {
      lie_down([:any_text, :text("{n}")], :read)
    })

    post(row.fields())
    _ = fits(() => (try_hold(pattern) else panic("it was just posted")).abandon())
    expect try_remove(any_note) == row and try_read(any_note) is none
    for other in take others { expect collect(other) is none }
  }

  expect_no_row_or_request(stripes)
}

test "a leased holder with little memory puts back the row that it's handed, once" {
  (row, taker) = (large_note(), each(some(any_note), some(wide_note), none))
  (pattern, lease) = (each(any_note, wide_note), each(1s, forever))
  var stripes = new_stripes()
  with Space = edit stripes {
    expect is_delivered(row, taker, () => {
      _ = tasks.all(
        () => fits(() => {
          held = hold_leased(pattern, forever, lease) catch _ { panic("the row is coming") }
          pause(2s)
          held.abandon()
        }),
        () => {
          pause(1500ms)
          post(row.fields())
        },
      )
    })
  }

  expect_no_row_or_request(stripes)
}

test "a holder with little memory postpones its row or puts it back, once" {
  (row, lease) = (large_note(), each(none, some(1h)))
  (pattern, taker) = (each(any_note, wide_note), each(any_note, wide_note))
  var stripes = new_stripes()
  with Space = edit stripes {
    (held, waited) = next_hold(row, taker, () => { _ = fits(() => postpone_note(pattern, lease)) })
    expect held.row == row
    expect waited == 12s or (waited <= 2s and row.text(1).size > small_memory / 2)
    held.confirm()
    pause(2h)
    expect try_read(any_note) is none
  }

  expect_no_row_or_request(stripes)
}

test "a caller with little memory needs no room for the row of another's recovery" {
  row = large_note()
  post(row.fields())
  held = try try_hold_leased(any_note, 1h)
  reader = lie_down(wide_note, :read)
  expect held.renew(0s)
  tasks.isolated(limits: tasks.Limits { memory: small_memory }, () => {
    expect try_read([:text("note"), :text("")]) is none
  })

  expect collect(reader)?.row == row.after_try() and try_remove(any_note) == row
}

test "a wide holder that's stopped by the size of its row puts it back" {
  sim.allow_panics(20)
  row = note("x".repeat(8 << 20))
  _ = tasks.all(
    () => {
      pause(1s)
      post(row.fields())
    },
    () => expect tasks.isolated(limits: tasks.Limits { memory: 1 << 20 }, () => {
      held = hold(wide_note, forever)
      pause(1s)
      held.confirm()
    }) fails tasks.StopReport(_),
  )

  expect try_remove(any_note)?.text(1).size == row.text(1).size and try_read(any_note) is none
}

// The tests below stop a worker that's confirming a note with three answers.

const any_result: [Part] = [:text("result"), :any_int, :any_text]
const wide_score: [Part] = [:any_int, :any_float]

fn answers_with(text: Str) -> List<List<Field>> {
  from text

  [[:text("result"), :int(1), :text(text)], [:int(7), :float(0.5)], [:text("job"), :int(1)]]
}

// Has some work run while a wide taker is asleep for the second answer, and then takes what's left.
// Returns whether the answers came, which all have to do once unless the note is back.
fn is_answered(row: Row, answers: [List<Field>], work: concurrent fn()) -> Bool {
  post(row.fields())
  (_, score) = tasks.all(
    () => {
      pause(1s)
      work()
    },
    () => row_or_none(:remove, wide_score, 1m),
  )

  back = try_remove(any_note)
  expect back is none or back == row
  for at, got in [try_remove(any_result), score, try_remove(any_job)] {
    expect got == if back is none { some(Row(answers[at])) } else { none }
  }

  for pattern in [any_note, any_result, wide_score, any_job] { expect try_read(pattern) is none }
  back is none
}

test "a worker that's stopped at any step of confirming has posted all its answers or none" {
  (row, steps) = (note(each_text()), each(0..max_steps))
  answers = answers_with("x".repeat(100))
  homes = [home_of(row), wide_stripe] + answers.map(fields => home_of(Row(fields)))
  var stripes = new_stripes()
  with Space = edit stripes, Fuse = Countdown(homes, each_cleanup_limit()), Space = Stopping {} {
    has_answered = is_answered(row, answers, () => {
      _ = finishes(steps, () => (try_hold(any_note) else panic("it's there")).confirm_with(answers))
    })

    // It takes the note and stages three answers, and then a long note has to be closed.
    expect has_answered == (steps >= 4 + Int(row.packed().is_long()))
  }

  expect_no_row_or_request(stripes)
}

test "so has a leased one, and it's none if the lease has run out" {
  (row, steps, lease) = (note(short_text), each(0..max_steps), each(0s, 1h))
  answers = answers_with("x".repeat(100))
  homes = [home_of(row), wide_stripe] + answers.map(fields => home_of(Row(fields)))
  var stripes = new_stripes()
  with Space = edit stripes, Fuse = Countdown(homes, each_cleanup_limit()), Space = Stopping {} {
    has_answered = is_answered(row, answers, () => {
      _ = finishes(steps, () => {
        held = try_hold_leased(any_note, lease) else panic("it's there")
        expect held.confirm_with(answers) == (lease > 0s)
      })
    })

    expect has_answered == (steps >= 5 and lease > 0s)
  }

  expect_no_row_or_request(stripes)
}

const part_count = 30
const queue_count = 3

// There are more of these than there can be cleanups in a row.
fn parts() -> List<List<Field>> {
  List.filled_by(part_count, n => [:int(n % queue_count), :int(n)])
}

// Nobody makes a call after the stop but the sleepers, who lie down one after another.
test "a stopped worker's answers reach the sleepers in order, however little its cleanups can do" {
  (steps, sleeper_count) = (each(part_count - 1..part_count + 12), each(0, 4, part_count))
  (mode, is_wide) = (each(modes), each(false, true))
  var stripes = new_stripes()
  with Space = edit stripes,
      Fuse = Countdown(every_stripe(), each_cleanup_limit()),
      Space = Stopping {} {
    post(note("").fields())
    (_, got) = tasks.all(
      () => {
        pause(1m)
        _ = fuse.finishes(steps, () => {
          (try_hold(any_note) else panic("it's there")).confirm_with(parts())
        })
      },
      () => tasks.map_index(sleeper_count, n => {
        pause(1s * n)
        lead: Part = if is_wide { :any_int } else { :int(n % queue_count) }
        row_or_none(mode, [lead, if mode is :read { :int(n) } else { :any_int }], 1h)?.int(1)
      }),
    )

    has_answered = try_remove(any_note) is none
    expect has_answered == (steps > part_count)
    expect got == List.filled_by(sleeper_count, n => if has_answered { some(n) } else { none })
    if has_answered {
      for n in (if mode is :read { 0 } else { sleeper_count })..part_count {
        expect try_remove([:int(n % queue_count), :any_int])?.int(1) == n
      }
    }

    expect try_read([:any_int, :any_int]) is none
  }

  expect_no_row_or_request(stripes)
}

// Stages some answers, and leaves them as a worker would whose cleanup was stopped at once.
fn orphan_answers(answers: [List<Field>]) {
  draft = DraftAnswers.of(answers)
  batch = draft.batch
  draft.cancel_cleanup()
  orphan(batch)
}

test "callers who post the same orphans together post each once, and in order" {
  takers = List.filled_by(each(0, 2), _ => lie_down([:any_int], :remove))
  orphan_answers(List.filled_by(4, n => [:int(n)]))
  simulate(only: [], () => cores.each(3, core => {
    expect (try_read([:int(3 - core)]) is none) == (3 - core < takers.size)
  }))

  for n in takers.size..4 { expect try_remove([:int(n)]) is not none }
  for n, taker in take takers { expect collect(taker)?.row.int(0) == n }
  expect try_read([:any_int]) is none
}

test "whoever sees an orphan can see those before it, even as they're being orphaned" {
  is_watched = each(false, true)
  simulate(only: [], () => cores.each(3, core => {
    if core == 0 { return orphan_answers(List.filled_by(3, n => [:int(n)])) }
    _ = read([if is_watched and core == 1 { :any_int } else { :int(core) }], forever)
    expect try_read([:int(0)]) is not none
  }))
}

test "an orphan goes behind a row whose delay is over, and ahead of a later post" {
  takers = List.filled_by(each(0, 3), _ => lie_down(any_pair, :hold))
  strand(park(1).ticket)
  orphan_answers([job(2).fields()])
  post_job(3)
  var got = List<Int>()
  for taker in take takers { got.push((try collect(taker)).row.int(1)) }
  while try_remove(any_job) is some(row) { got.push(row.int(1)) }
  expect got == [1, 2, 3]
}

test "a worker with little memory has posted all its answers or none" {
  text = "x".repeat(each(1000, 100_000, 200_000, 300_000, 1_000_000))
  (row, answers) = (note(each_text()), answers_with(text))
  var stripes = new_stripes()
  with Space = edit stripes {
    has_answered = is_answered(row, answers, () => {
      _ = fits(() => (try_hold(any_note) else panic("it's there")).confirm_with(answers))
    })

    expect has_answered or text.size > small_memory / 2
  }

  expect_no_row_or_request(stripes)
}

test "a lease wakes only the sleepers who want its row, and only if it's due sooner" {
  lead = each(Part.text("job"), :any_text)
  sleepers = List.filled_by(50, n => lie_down([lead, :int(1000 + n)], :read))
  held = lease_job(7)
  wanting = lie_down([lead, :int(7)], :remove)
  for length in [2h, 1m, 10m] { expect held.renew(length) }
  alarms = sleepers.map(guard => Space.set_alarm(guard.ticket.stripe, guard.ticket, end_of_time))
  expect alarms.all(alarm => alarm == end_of_time)
  alarm = Space.set_alarm(wanting.ticket.stripe, wanting.ticket, end_of_time)
  expect times.left_until(alarm) == 1m

  // It leaves no alarm behind.
  ticket = wanting.ticket
  expect collect(wanting) is none
  expect Space.set_alarm(ticket.stripe, ticket, end_of_time) == end_of_time
}

test "a delay sets the alarms of just those who want its row, wherever their wildcards are" {
  sim.set_max_delay(0ms)
  lead = each(Part.text("job"), :any_text)
  post([:text("job")] + List.filled(5, Field.int(0)))
  held = try try_hold([:text("job")] + List.filled(5, Part.any_int))

  // A sleeper's digits in base 3 say which of its fields are right, wild and wrong.
  digits = List.filled_by(243, n => List.filled_by(5, at => n / 3.pow(at) % 3))
  sleepers = digits.map(own => {
    lie_down([lead] + own.map(digit => [Part.int(0), :any_int, :int(1)][digit]), :read)
  })

  held.postpone(1m)
  for n, guard in sleepers {
    alarm = Space.set_alarm(guard.ticket.stripe, guard.ticket, end_of_time)
    expect times.left_until(alarm) == if digits[n].has(2) { forever } else { 1m }
  }
}

test "empty bays don't pile up" {
  var stripe = Stripe {}
  for size in 0..2 * max_idle_bays {
    row = Row(List.filled(size, Field.int(0)))
    pattern = Pattern(List.filled(size, Part.any_int))
    expect stripe.post(0, row.shape(), row) is :done and stripe.get(0, pattern, :remove)?.row == row
    expect stripe.collect(0, stripe.enlist(0, pattern, :read)) is none
  }

  expect stripe.bays.size == max_idle_bays
}

// Returns a stripe with so many shapes that it drops any other bay as soon as that's empty.
fn crowded_stripe() -> Stripe {
  var stripe = Stripe {}
  for size in 0..max_idle_bays {
    row = Row(List.filled(size, Field.int(0)))
    expect stripe.post(0, row.shape(), row) is :done
  }

  stripe
}

test "a crowded stripe keeps a bay that has only a row" {
  var stripe = crowded_stripe()
  for n in 0..2 { expect stripe.post(0, job(n).shape(), job(n)) is :done }
  for n in 0..2 {
    expect stripe.get(0, Pattern(any_job), :remove)?.row == job(n)
  }

  expect stripe.bays.size == max_idle_bays
}

test "a crowded stripe keeps a bay that has only a sleeper, even one that has been served" {
  var stripe = crowded_stripe()
  (mode, is_served_first) = (each(modes), each(true, false))
  stays = stripe.enlist(0, Pattern(any_job), mode)
  leaves = stripe.enlist(0, Pattern([:text("job"), :int(8)]), each(modes))
  if is_served_first { _ = stripe.post(0, job(7).shape(), job(7)) }
  if mode is :read { _ = stripe.get(0, Pattern(any_job), :remove) }
  expect stripe.collect(0, leaves) is none
  if not is_served_first { _ = stripe.post(0, job(7).shape(), job(7)) }
  expect stripe.collect(0, stays)?.row == job(7)
}

// Each isolated call counts as another taker, so the queue keeps changing hands.
test "takers that are told to pause still get their rows in order, or time out" {
  has_rows = each(true, false)
  for n in 0..600 {
    if has_rows { post_job(n) }
    row = tasks.isolated(() => row_or_none(:remove, any_job, 1s))
    expect row == if has_rows { some(job(n)) } else { none }
  }

  expect Space.get_or_enlist.calls.any(call => call.args.pace is :after(_))
}

test "only a taker with a timeout of 1 ms or more is told to pause" {
  (mode, timeout) = (each(modes), each(0s, 999us, 1ms))
  for _ in 0..300 {
    post_job(7)
    expect tasks.isolated(() => row_or_none(mode, any_job, timeout)) == job(7)
  }

  has_paused = Space.get_or_enlist.calls.any(call => call.args.pace is :after(_))
  expect has_paused == (mode is not :read and timeout == 1ms)
}

test "queues with numbers in a row have different homes" {
  first = each(0, 1, -8, 1_000_000)
  homes = List.filled_by(16, n => home_of(Row([:int(first + n), :text("job")])))
  expect Set.of(homes).size == 16
}
