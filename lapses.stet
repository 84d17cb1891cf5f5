// How a lease's row goes back.
//
// A lease is kept in its row's home. No thread watches the clock for it. Instead, a home
// is *behind* from the moment that a lease runs out, and refuses each step that would look at or
// add to the rows of that shape. Whoever is refused has the home catch up, and tries again. So the
// row is back before anyone could tell that it wasn't.
//
// A row that a wide pattern may want has to be relayed, as a post's is. But this relay, a *lapse*,
// has no owner. It stays in the home, which is behind until it's over, and all who come by make its
// steps. So each step may be repeated, even long afterward, and a caller may be stopped at any.

part of tuplespace

// Stands for a lease. Its origin is where its holder was given the row.
internal data Lease { origin: Origin, home: Int, shape: Shape, key: tasks.Notify }

// A home has one lapse at a time, and numbers them from 1. The audience is set once it's placed.
internal type Lapse { number: Int, row: Frozen<Row>, audience: Audience? = none }
  claim @row.is_valid()

internal data Behind {}

// Makes a step in a home once that has caught up.
inline fn when_caught_up<T: Owned>(home: Int, shape: Shape, step: fn() -> T fails Behind) -> T {
  loop {
    return step() catch Behind {} {
      catch_up(home, shape)
      continue
    }
  }
}

fn catch_up(home: Int, shape: Shape) {
  loop {
    match take Space.lapse(home, shape) {
      :caught_up => return
      :put_back => {}
      :under_way(lapse) => relay_lapse(home, lapse)
    }
  }
}

fn relay_lapse(home: Int, lapse: Lapse) {
  audience = deliver_lapse(home, lapse) else return
  tell(audience, lapse.row)
  Space.end_lapse(home, lapse.number)
}

// Returns none if another caller has ended the lapse.
//
// Two callers can't each give the row to a different taker. A home's offers only grow during a
// lapse, and it places the row only once the wide stripe has declined the latest. Whoever was
// asleep for a smaller offer was asleep for that one too.
fn deliver_lapse(home: Int, lapse: Lapse) -> Audience? {
  var declined = Offer {}
  loop {
    match try Space.place_lapse(home, lapse.number, declined) {
      :placed(audience) => return audience
      :ask_wide(offer, last_turn) => {
        if Space.offer_lapse(wide_stripe, home, lapse, offer) {
          return Audience { stripe: home, last_turn }
        }

        declined = offer
      }
    }
  }
}

// Puts a leased row back, unless it's confirmed or has run out.
unique type Lessee { lease: Lease } cleanup surrender(lease)

fn surrender(lease: Lease) {
  check_space(lease.origin)
  finish(Space.surrender(lease.home, lease))
}

fn Lessee.confirm(take self) -> Bool {
  check_space(@lease.origin)
  is_in_time = Space.confirm(@lease.home, @lease)
  @cancel_cleanup()
  is_in_time
}

// It reads the clock only if there are leases out on this shape.
inline fn Stripe.is_behind(self, shape: Shape) -> Bool {
  claim not result or @may_be_behind(shape)
  claim never panics

  @lapse is not none or (@leases.get(shape) is some(leases) and leases.first_due() <= times.now())
}

fn Stripe.start_lease(
  edit self,
  shape: Shape,
  key: tasks.Notify,
  take row: Frozen<Row>,
  due: Time,
) {
  proved require row.is_valid()
  claim @has_same_contents(old self)
  claim never panics except [count_one]

  @leases.get_or_insert_by(shape, () => Leases(shape)).start(key, row, due)
}

// Ends a lease and returns its row, unless it has run out or has ended already.
fn Stripe.end_lease(edit self, lease: Lease) -> Frozen<Row>? {
  claim identical(self, Stripe { ..old self, leases: @leases })
  claim if result is some(row) { row.is_valid() }
  claim never panics

  edit leases = try @leases.get(lease.shape)
  term = try leases.end_in_time(lease.key, times.now())
  if leases.is_empty() { @leases.swap_remove(lease.shape) }
  term.row
}

// Ends the lease that ran out first, and returns its row.
fn Stripe.end_overdue(edit self, shape: Shape) -> Frozen<Row>? {
  claim identical(self, Stripe { ..old self, leases: @leases })
  claim if result is some(row) { row.is_valid() }
  claim never panics

  edit leases = try @leases.get(shape)
  term = try leases.end_overdue(times.now())
  if leases.is_empty() { @leases.swap_remove(shape) }
  term.row
}
