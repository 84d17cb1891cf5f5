// Makes a recovery's steps by hand, as two callers might.

with Space = new()

// Has a watched job's lease run out, and returns its recovery.
fn begin_recovery(held: LeasedHold) -> Recovery {
  expect held.renew(0s)
  :under_way(recovery) =
    Space.recover_next(home_of(held.row), held.row.shape()) else panic("it's watched")
  recovery
}

test "a recovery that's offered twice goes to one wide taker, however late the second offer is" {
  (one, two, home) = (lease_job(1), lease_job(2), home_of(job(1)))
  takers = List.filled_by(3, _ => lie_down(any_pair, :remove))
  recovery = begin_recovery(one)
  some(:ask_wide(offer, _)) =
    Space.place_recovery(home, recovery.number, Offer {}) else panic("it asks")
  expect try_read(any_job) is none  // This caller makes all of its steps.
  has_next = each(true, false)
  if has_next { expect two.renew(0s) and try_read(any_job) is none }
  expect Space.offer_recovery(wide_stripe, home, recovery, offer)
  relay_recovery(home, recovery)
  var got = List<Int>()
  for taker in take takers {
    if collect(taker) is some(found) { got.push(found.row.int(1)) }
  }

  expect got.size == 1 + Int(has_next) and got.is_sorted() and try_read(any_job) is none
}

test "a recovery that two callers place is shelved once, and its wide reader is told" {
  held = lease_job(1)
  reader = lie_down(any_pair, :read)
  recovery = begin_recovery(held)
  expect deliver_recovery(home_of(job(1)), recovery) == deliver_recovery(home_of(job(1)), recovery)
  post_job(2)
  expect collect(reader)?.row == job(1).after_try()
  expect try_remove(any_job) == job(1) and try_remove(any_job) == job(2)
  expect try_read(any_job) is none
}

test "a slow caller can't end a later recovery than its own" {
  (one, two, home) = (lease_job(1), lease_job(2), home_of(job(1)))
  reader = lie_down([:any_text, :int(2)], :read)
  taker = lie_down([:any_text, :int(1)], :remove)
  first = begin_recovery(one)
  catch_up(home, job(1).shape())
  _ = begin_recovery(two)
  Space.end_recovery(home, first.number)
  expect try_remove(any_job) == job(2)
  expect collect(reader)?.row == job(2).after_try() and collect(taker)?.row == job(1).after_try()
}
