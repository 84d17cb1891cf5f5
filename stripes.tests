// Which bays a stripe keeps.

test "empty bays don't pile up" {
  var stripe = Stripe {}
  for size in 0..2 * max_idle_bays {
    row = Row(List.filled(size, Field.int(0)))
    pattern = Pattern(List.filled(size, Part.any_int))
    expect stripe.post(0, row.shape(), row) is :done and stripe.get(0, pattern, :remove)?.row == row
    expect stripe.collect(0, stripe.enlist(0, pattern, :read)) is none
  }

  expect stripe.bays.size == max_idle_bays
}

// Returns a stripe with so many shapes that it drops any other bay as soon as that's empty.
fn crowded_stripe() -> Stripe {
  var stripe = Stripe {}
  for size in 0..max_idle_bays {
    row = Row(List.filled(size, Field.int(0)))
    expect stripe.post(0, row.shape(), row) is :done
  }

  stripe
}

test "a crowded stripe keeps a bay that has only a row" {
  var stripe = crowded_stripe()
  for n in 0..2 { expect stripe.post(0, job(n).shape(), job(n)) is :done }
  for n in 0..2 {
    expect stripe.get(0, Pattern(any_job), :remove)?.row == job(n)
  }

  expect stripe.bays.size == max_idle_bays
}

test "a crowded stripe keeps a bay that has only a sleeper, even one that has been served" {
  var stripe = crowded_stripe()
  (mode, is_served_first) = (each(modes), each(true, false))
  stays = stripe.enlist(0, Pattern(any_job), mode)
  leaves = stripe.enlist(0, Pattern([:text("job"), :int(8)]), each(modes))
  if is_served_first { _ = stripe.post(0, job(7).shape(), job(7)) }
  if mode is :read { _ = stripe.get(0, Pattern(any_job), :remove) }
  expect stripe.collect(0, leaves) is none
  if not is_served_first { _ = stripe.post(0, job(7).shape(), job(7)) }
  expect stripe.collect(0, stays)?.row == job(7)
}
