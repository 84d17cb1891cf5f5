// How a lease reaches its home, and whose alarms it sets.

import sim
import ./helpers/pauses { pause }

with Space = new()

test "a wide sleeper's lease starts once, even if it has ended before the poster sends it home" {
  taker = lie_down(any_pair, :lease(1h))
  parked = park(7)
  audience = deliver_now(parked)
  (grants, confirms) = (Space.grants(wide_stripe, home_of(job(7))), each(true, false))
  if confirms { expect LeasedHold.of(try collect(taker)).confirm() } else { _ = take taker }
  Space.adopt(home_of(job(7)), grants)
  announce(parked, audience)
  expect try_remove(any_job) == if confirms { none } else { some(job(7)) }
  expect Space.next_due(home_of(job(7)), job(7).shape()) == end_of_time
  expect try_read(any_job) is none
}

test "a wide sleeper gets the row of a lease whose poster is too slow to warn it" {
  (_, row) = tasks.all(
    () => {
      holder = lie_down(any_job, :lease(1s))
      pause(2s)
      parked = park(7)
      audience = deliver_now(parked)
      held = LeasedHold.of(collect(holder) else panic("it came first"))
      pause(1h)
      announce(parked, audience)
      expect not held.confirm()
    },
    () => {
      pause(1s)
      row_or_none(:remove, any_pair, 1m)
    },
  )

  expect row == job(7)
}

test "a lease wakes only the sleepers who want its row, and only if it's due sooner" {
  lead = each(Part.text("job"), :any_text)
  sleepers = List.filled_by(50, n => lie_down([lead, :int(1000 + n)], :read))
  held = lease_job(7)
  wanting = lie_down([lead, :int(7)], :remove)
  for length in [2h, 1m, 10m] { expect held.renew(length) }
  alarms = sleepers.map(guard => Space.set_alarm(guard.ticket.stripe, guard.ticket, end_of_time))
  expect alarms.all(alarm => alarm == end_of_time)
  alarm = Space.set_alarm(wanting.ticket.stripe, wanting.ticket, end_of_time)
  expect times.left_until(alarm) == 1m

  // It leaves no alarm behind.
  ticket = wanting.ticket
  expect collect(wanting) is none
  expect Space.set_alarm(ticket.stripe, ticket, end_of_time) == end_of_time
}

test "a delay sets the alarms of just those who want its row, wherever their wildcards are" {
  sim.set_max_delay(0ms)
  lead = each(Part.text("job"), :any_text)
  post([:text("job")] + List.filled(5, Field.int(0)))
  held = try try_hold([:text("job")] + List.filled(5, Part.any_int))

  // A sleeper's digits in base 3 say which of its fields are right, wild and wrong.
  digits = List.filled_by(243, n => List.filled_by(5, at => n / 3.pow(at) % 3))
  sleepers = digits.map(own => {
    lie_down([lead] + own.map(digit => [Part.int(0), :any_int, :int(1)][digit]), :read)
  })

  held.postpone(1m)
  for n, guard in sleepers {
    alarm = Space.set_alarm(guard.ticket.stripe, guard.ticket, end_of_time)
    expect times.left_until(alarm) == if digits[n].has(2) { forever } else { 1m }
  }
}
