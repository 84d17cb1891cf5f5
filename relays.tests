// Makes a parked row's steps by hand, to put other events exactly between them.

import cores
import ./helpers/pauses { pause }

with Space = new()

test "a wide taker that came after the home was asked doesn't overtake one that came before it" {
  parked = park(7)
  :ask_wide(offer, _) =
    Space.place(home_of(job(7)), parked.row, Offer {}) else panic("it's watched")
  (first, second) = (lie_down(any_job, :remove), lie_down(any_pair, :remove))
  expect not Space.offer_wide(wide_stripe, home_of(job(7)), parked.row, offer)
  relay(parked)
  expect collect(first)?.row == job(7) and collect(second) is none
}

test "a row isn't shelved if a wide taker has come since the wide stripe declined it" {
  parked = park(7)
  :ask_wide(offer, _) =
    Space.place(home_of(job(7)), parked.row, Offer {}) else panic("it's watched")
  taker = lie_down(any_pair, :remove)
  expect Space.place(home_of(job(7)), parked.row, offer) is :ask_wide(_, _)
  relay(parked)
  expect collect(taker)?.row == job(7)
}

test "a home goes on watching for a wide taker that came while it was being told to stop" {
  parked = park(1)
  audience = deliver_now(parked)
  watchlist = Space.announce(wide_stripe, parked.row, audience.last_turn)
  expect not watchlist.may_want(job(2).shape(), job(2).packed())
  taker = lie_down([:any_text, :int(2)], :remove)
  Space.update_watchlist(home_of(job(1)), watchlist)
  post_job(2)
  expect collect(taker)?.row == job(2)
}

test "a poster that's stopped before it delivers still posts its row, once" {
  parked = park(7)
  strand(parked.ticket)
  strand(parked.ticket)
  held = try try_hold(any_job)
  expect held.row == job(7) and held.try_number == 1 and try_remove(any_job) is none
}

test "a stranded row's wide sleeper is woken, even if a stopped caller has begun its recovery" {
  (_, taken) = tasks.all(
    () => {
      pause(1s)
      parked = park(7)
      lease = Space.strand(parked.ticket.stripe, parked.ticket) else panic("it's parked")
      expect Space.recover_next(lease.home, lease.shape) is :under_way(_)
      publish(lease)
    },
    () => row_or_none(:remove, any_pair, 1m),
  )

  expect taken == job(7)
}

test "a row that's stranded as takers lie down goes to one, and a reader doesn't miss it" {
  (first, second) = (each(any_job, any_pair), each(any_job, any_pair))
  reader = lie_down(any_pair, :read)
  parked = park(7)
  simulate(only: [], () => cores.each(3, core => {
    if core == 0 { return strand(parked.ticket) }

    // Whoever gets the row leaves another for the one who didn't.
    number = remove(if core == 1 { first } else { second }, forever).int(1)
    post(if number == 7 { job(8).fields() } else { [:int(number)] })
  }))

  expect try_remove([:any_int])?.int(0) == 8 and try_read(any_job) is none
  expect collect(reader)?.row == job(7)
}

test "a poster that's stopped after it delivers still wakes the readers who were asleep" {
  early = lie_down(any_pair, :read)
  parked = park(7)
  audience = deliver_now(parked)
  expect try_remove(any_job) == job(7)
  late = lie_down(any_pair, :read)
  announce_after_stop(parked.ticket, audience)
  announce_after_stop(parked.ticket, audience)
  expect collect(early)?.row == job(7) and collect(late) is none
  expect try_read(any_job) is none and Space.parked_row(parked.ticket.stripe, parked.ticket) is none
}

// Has another caller look for a row before each step that places or offers one, a hundred times.
type Polling { pattern: [Part], mode: Mode }

fn Polling.poll(self) {
  if Space.enlist_wide.calls.size >= 100 { return }

  // A poller that does get the row passes it on, for the test to count.
  if take get(@pattern, @mode) is some(found) and @mode is :remove {
    post([:int(found.row.int(1))])
  }
}

Polling is Space {
  forward post, announce, peek, get, get_or_enlist, enlist_wide, end_visits, collect_if_served

  forward collect,
    close,
    unpark,
    parked_row,
    cancel,
    put_back,
    forget,
    postpone,
    strand,
    confirm,
    renew

  forward surrender,
    withdraw,
    grants,
    adopt,
    settle_grants,
    recover_next,
    end_recovery,
    first_due,
    next_due

  forward rung_by, set_alarm, clear_alarm, watched_row, warn, stage, post_staged, post_owed, orphan
  forward discard, knows, learn, watch, update_watchlist

  fn place(self, home: Int, row: Row, declined: Offer) -> Placement fails Behind {
    @poll()
    Space.place(home, row, declined)
  }

  fn offer_wide(self, stripe: Int, home: Int, row: Row, offer: Offer) -> Bool {
    @poll()
    Space.offer_wide(stripe, home, row, offer)
  }

  fn place_recovery(self, home: Int, number: Int, declined: Offer) -> Placement? {
    @poll()
    Space.place_recovery(home, number, declined)
  }

  fn offer_recovery(self, stripe: Int, home: Int, recovery: Recovery, offer: Offer) -> Bool {
    @poll()
    Space.offer_recovery(stripe, home, recovery, offer)
  }
}

test "calls that find nothing don't keep a row from being delivered, whatever they look for" {
  pattern = each([Part.any_int, :any_float], [:any_text, :int(8)], [:any_text, :int(7)])
  (mode, has_older, is_put_back) = (each(Mode.read, :remove), each(false, true), each(false, true))
  if is_put_back { post_job(7) }
  held = try_hold(any_job)
  if has_older { post_job(1) }
  reader = lie_down([:any_text, :int(7)], :read)
  with Space = Polling { pattern, mode } {
    if take held is some(job) { job.abandon() } else { post_job(7) }
  }

  expect Space.enlist_wide.calls.size < 20
  if has_older { expect try_remove(any_job) == job(1) }
  expect (try_remove(any_job) == job(7)) != (try_remove([:int(7)]) is not none)
  expect collect(reader)?.row.int(1) == 7 and try_read(any_job) is none
}
