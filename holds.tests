// Holds, and what's kept to put their rows back. tests/ has leases, delays and tries.

import cores
import sim
import ./helpers/pauses { pause }
import ./helpers/plain
import ./helpers/queues { each_text, long_text }

with Space = new()

test "a held row is hidden, and is gone once it's confirmed" {
  pattern = each(any_job, any_pair)
  post_job(7)
  held = try try_hold(pattern)
  expect held.row == job(7)
  expect try_read(pattern) is none and try_remove(pattern) is none and try_hold(pattern) is none
  held.confirm()
  expect try_read(pattern) is none
}

test "an abandoned take puts back exactly the same row, once" (fields: List<Field>) {
  pattern = fields.map(field => plain.wildcard_for(field))
  post(fields)
  (try try_hold(pattern)).abandon()
  expect try_remove(pattern) == Row(fields)
  expect try_remove(pattern) is none
}

test "a dropped hold puts its row at the back of the line" {
  post_job(1)
  post_job(2)
  expect try_hold(any_job) is not none
  expect try_remove(any_job) == job(2) and try_remove(any_job) == job(1)
}

test "a worker that panics puts its row back" {
  sim.allow_panics(1)
  post_job(7)
  expect tasks.isolated(() => {
    held = try_hold(any_job) else return
    if held.row.int(1) == 7 { panic("the job is bad") }
    held.confirm()
  }) fails tasks.StopReport(_)

  expect try_remove(any_job) == job(7) and try_remove(any_job) is none
}

test "a long row is held, confirmed and put back as a short one is, even by a sleeper" {
  (note, pattern) = (each_text(), each(any_note, [:any_text, :any_text]))
  row = Row([:text("note"), :text(note)])
  _ = tasks.all(
    () => {
      pause(1s)
      post(row.fields())
    },
    () => hold(pattern, forever).abandon(),
  )

  held = try try_hold(pattern)
  expect held.row == row and try_read(pattern) is none
  held.confirm()
  expect try_read(pattern) is none
}

test "giving a request up again doesn't touch the next one" {
  post([:text("note"), :text(long_text)])
  :held(_, ticket) = (try get(any_note, :hold)).custody else panic("the row is long")
  give_up(ticket)
  held = try try_hold(any_note)
  give_up(ticket)
  expect try_read(any_note) is none
  held.confirm()
}

test "a lent row that's stopped on its way back is put back once" {
  post_job(7)
  :lent(origin, loan) = (try get(any_job, :hold)).custody else panic("the row is short")
  expect try_read(any_pair) is none  // The row is now watched.
  :parked(parked) = Space.put_back(home_of(job(7)), loan, job(7)) else panic("it's watched")

  // These are the cleanups that a stop in the relay would run.
  strand(parked.ticket)
  put_back(origin, :lent(loan, job(7)))
  expect try_remove(any_job) == job(7) and try_remove(any_job) is none
}

test "a returned loan is forgotten once its row is back" {
  var stripes = new_stripes()
  with Space = edit stripes {
    post_job(7)
    held = try try_hold(any_job)
    expect try_read(any_pair) is none  // The row is now watched.
    held.abandon()
    expect Space.put_back returned :parked(_) and try_remove(any_job) == job(7)
  }

  expect stripes.all(
    stripe => stripe.as_home.returned_loans.is_empty()
      and stripe.held.is_empty()
      and stripe.parked.is_empty()
  )
}

test "ending a hold under another space panics, however that space was made" {
  sim.allow_panics(2)
  (empty, ending, pattern) = (new(), each(0..3), each(any_note, [:any_text, :any_text]))
  found = with Space = empty {
    post([:text("note"), :text(each_text())])
    try get(pattern, :hold)
  }

  other = each(new(), empty)
  with Space = other {
    if each(true, false) {
      // The same stripe of this space has had a Hold of its own.
      post(found.row.fields())
      (try try_hold(pattern)).confirm()
    }

    expect tasks.isolated(() => {
      held = Hold.of(found)
      match ending {
        0 => held.confirm()
        1 => held.postpone(1s)
        else => held.abandon()
      }
    }) fails tasks.StopReport(_)

    expect try_read(any_note) is none
  }
}

test "ending or renewing a leased hold under another space panics" {
  sim.allow_panics(2)
  found = with Space = new() {
    post_job(7)
    try get(any_job, :lease(1h))
  }

  ending = each(0..6)
  expect tasks.isolated(() => {
    held = LeasedHold.of(found)
    match ending {
      0 => _ = held.confirm()
      1 => _ = held.confirm_with([[:text("job"), :int(8)]])
      2 => _ = held.renew(0s)
      3 => _ = held.postpone(0s)
      4 => _ = held.postpone(1s)
      else => held.abandon()
    }
  }) fails tasks.StopReport(_)

  expect try_read(any_job) is none
}

test "the first holders of a space can all confirm at once" {
  for n in 0..3 { post_job(n) }
  simulate(only: [], () => cores.each(3, _ => hold(any_job, 0s).confirm()))
  expect try_read(any_job) is none
}
