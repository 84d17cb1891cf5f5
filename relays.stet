// Delivering a row that one step can't place.
//
// If a wide pattern may be waiting for a row, or its home is behind, the row has to be *relayed*.
// Its home and the wide stripe are asked in turn until one of them takes it (routing.stet has the
// rules), and the readers in the other are then shown it.
//
// The caller who posts a row or puts it back relays it. The row stays *parked* meanwhile, so that a
// cleanup can finish the job. If that caller can't deliver it, the row is *stranded*: it's given a
// lease that nobody holds, and that has run out already.
//
// A row that comes back from a lease, or an answer that a stopped worker left, has no such caller.
// Its relay is a recovery (recoveries.stet).

part of tuplespace

// The readers in the stripe that a row didn't go to, who were asleep when it was delivered. They're
// shown the row only afterward, so that nobody reads a row that can't be taken yet. If the row went
// to a taker at home under a lease, the wide sleepers also have to be told when that's `due`.
internal data Audience { stripe: Int, last_turn: Int, due: Time = end_of_time }

// Does what a post has left for its caller.
fn finish(take posted: Posted) { finish_by(posted, relay) }

// A cleanup passes `relay_from_cleanup`. That's a function and not a flag, so that the claims on
// what a cleanup never calls can be proved.
inline fn finish_by(take posted: Posted, relay_it: fn(Parked)) {
  match take posted {
    :done => {}
    :wake(key) => discharge(MustWake { key })
    :parked(parked) => relay_it(parked)
  }
}

fn wake(key: tasks.Notify) { key.wake_all() }

// Has any rows that should come first go back, and then delivers this one.
fn relay(parked: Parked) {
  row = parked.row
  (home, shape) = (home_of(row), row.shape())
  is_delivered = deliver_or_strand(parked, () => {
    let_earlier_rows_go_first(row, end_of_time)
    when_caught_up(home, shape, () => deliver_parked(home, row))
  })

  // A home that's behind lets no wide pattern visit, so none can hold the row up any longer.
  if not is_delivered { catch_up(home, shape) }
}

// A cleanup has no time for other rows. So if any should come first, it strands this behind them.
fn relay_from_cleanup(parked: Parked) {
  _ = deliver_or_strand(parked, () => {
    if has_earlier_rows(parked.row) { return none }
    deliver_parked(home_of(parked.row), parked.row) catch Behind {} { none }
  })
}

// Returns whether the attempt delivered the row. This has to come right after the row is parked.
inline fn deliver_or_strand(parked: Parked, attempt: fn() -> Audience?) -> Bool {
  owner = ParkedRow { ticket: parked.ticket }
  audience = attempt() else {
    discharge(owner)
    return false
  }

  owner.cancel_cleanup()
  announce(parked, audience)
  true
}

// Leaves a parked row to whoever comes to its home next, and wakes the sleepers who want it.
fn strand(ticket: Ticket) {
  claim Space.recover_next never called and Space.post_owed never called

  discharge(MustPublish { lease: Space.strand(ticket.stripe, ticket) else return })
}

// Each wide call that finds nothing begins an era, so the rounds could go on forever. This returns
// none after three.
fn deliver_parked(home: Int, row: Row) -> Audience? fails Behind {
  proved require row.is_valid()
  claim Space.place.calls.size <= 3

  deliver(
    home,
    max_rounds: 3,
    declined => Space.place(home, row, declined),
    offer => Space.offer_wide(wide_stripe, home, row, offer),
  )
}

// Asks a home to place a row, and the wide stripe to take it if the home says so. That goes around
// again if the home's era, its first taker or its shelf has changed meanwhile.
inline fn deliver<E>(
  home: Int,
  max_rounds: Int,
  place: fn(Offer) -> Placement? fails E,
  offer_wide: fn(Offer) -> Bool,
) -> Audience? fails E {
  var declined = Offer {}
  for _ in 0..max_rounds {
    match try place(declined) {
      :placed(audience) => return audience
      :ask_wide(offer, last_turn) => {
        if offer_wide(offer) { return Audience { stripe: home, last_turn } }
        declined = offer
      }
    }
  }

  none
}

// This has to come right after the row is delivered, with no step between.
fn announce(parked: Parked, audience: Audience) {
  announcing = MustAnnounce { ticket: parked.ticket, audience }
  tell(audience, parked.row)
  Space.unpark(parked.ticket.stripe, parked.ticket)
  announcing.cancel_cleanup()
}

fn tell(audience: Audience, row: Row) {
  proved require row.is_valid()

  watchlist = Space.announce(audience.stripe, row, audience.last_turn)
  warn_of_lease(audience, row)
  if audience.stripe == wide_stripe { Space.update_watchlist(home_of(row), watchlist) }
}

// If the row went to its taker under a lease, the other sleepers who want it have to know.
fn warn_of_lease(audience: Audience, row: Row) {
  proved require row.is_valid()

  if audience.stripe != wide_stripe { return send_grants(audience.stripe) }
  if audience.due < end_of_time { Space.warn(wide_stripe, row, audience.due) }
}

fn announce_after_stop(ticket: Ticket, audience: Audience) {
  row = Space.parked_row(ticket.stripe, ticket) else return
  _ = Space.announce(audience.stripe, row, audience.last_turn)
  unparking = MustUnpark { ticket }
  discharge(MustWarnOfLease { ticket, audience })
  discharge(unparking)
}

fn warn_after_stop(ticket: Ticket, audience: Audience) {
  warn_of_lease(audience, Space.parked_row(ticket.stripe, ticket) else return)
}
