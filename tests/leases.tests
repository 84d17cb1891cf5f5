// Leases, as a caller sees them.

import cores
import sim
import tasks
import tuplespace { Part, Space }
import ../helpers/queues { Jobs, each_kind_on_time }
import ../helpers/pauses { pause }

with Space = tuplespace.new()

test "a row goes to the back of the line at the moment that its lease runs out" {
  jobs = each_kind_on_time()
  jobs.post(1)
  jobs.post(2)
  held = jobs.lease(100ms)
  pause(50ms)
  jobs.post(3)
  pause(100ms)
  jobs.post(4)
  expect jobs.drain() == [2, 3, 1, 4]
  _ = take held
  expect jobs.drain().is_empty()
}

test "rows go back in the order that their leases ran out, and ahead of one abandoned later" {
  jobs = each_kind_on_time()
  for number in 1..=5 { jobs.post(number) }
  held = [30ms, 10ms, 30ms, 20ms].map(length => jobs.lease(length))
  unleased = tuplespace.hold(jobs.pattern(), 0s)
  pause(1s)
  unleased.abandon()
  expect jobs.drain() == [2, 4, 1, 3, 5] and held.size == 4
}

test "a renewed lease can be confirmed after its first length" {
  jobs = each_kind_on_time()
  jobs.post(1)
  held = jobs.lease(100ms)
  pause(80ms)
  expect held.renew(100ms)
  pause(70ms)
  expect jobs.peek() is none
  pause(20ms)
  expect held.confirm()
  pause(1h)
  expect jobs.peek() is none
}

test "a renewal at the very end of a lease is too late" {
  jobs = each_kind_on_time()
  jobs.post(1)
  held = jobs.lease(100ms)
  pause(80ms)
  expect held.renew(100ms)
  pause(99ms)
  expect jobs.peek() is none
  pause(1ms)
  expect not held.renew(100ms) and jobs.peek() == 1
}

test "a late confirm changes nothing, even if nobody has looked" {
  jobs = each_kind_on_time()
  jobs.post(1)
  held = jobs.lease(100ms)
  pause(100ms)
  expect held.row.int(1) == 1
  expect not if each(true, false) { held.confirm() } else { held.confirm_with([[:int(1)]]) }
  expect jobs.drain() == [1] and tuplespace.try_read([:any_int]) is none
}

test "a lease that runs out adds a try, as an abandoned one does" {
  jobs = each_kind_on_time()
  jobs.post(7)
  jobs.post(7)
  first = jobs.lease(1h)
  expect first.try_number == 1
  first.abandon()
  second = jobs.lease(1h)
  expect second.try_number == 1 and second.confirm()
  third = jobs.lease(10ms)
  expect third.try_number == 2
  pause(10ms)
  fourth = jobs.lease(1h)
  expect fourth.try_number == 3
  expect fourth.confirm_with([[:text("failed"), :int(7)], [:text(jobs.name), :int(7)]])
  expect tuplespace.try_remove([:text("failed"), :int(7)]) is not none
  expect jobs.lease(1h).try_number == 1
}

test "a lease of zero or less runs out at once, and its holder can't disturb the next" {
  jobs = each_kind_on_time()
  jobs.post(1)
  late = jobs.lease(each(0s, -1s, -forever))
  expect late.row.fields() == [:text(jobs.name), :int(1)] and late.try_number == 1
  next = try tuplespace.try_hold(jobs.pattern())
  expect next.try_number == 2 and not late.renew(1h)
  late.abandon()
  expect jobs.peek() is none
  next.confirm_with([])
  expect jobs.peek() is none
}

test "a lease of forever never runs out, unless it's renewed for less" {
  jobs = each_kind_on_time()
  jobs.post(1)
  held = jobs.lease(each(forever, 1s))
  expect held.renew(forever)
  for _ in 0..4 { pause(forever / 2) }
  expect jobs.peek() is none and held.renew(0s) and jobs.peek() == 1
}

test "a leased worker that panics puts its row back at once" {
  sim.allow_panics(1)
  jobs = each_kind_on_time()
  jobs.post(1)
  expect tasks.isolated(() => {
    held = jobs.lease(1h)
    if held.try_number == 1 { panic("the job is bad") }
  }) fails tasks.StopReport(_)

  expect jobs.lease(1h).try_number == 2
}

test "a sleeper gets a row just as its lease runs out, however that was renewed" {
  (jobs, is_reader, start) = (each_kind_on_time(), each(true, false), Clock.monotonic())
  (first, renewal) = (each(100ms, 1h, forever), each(0s, 10ms, 500ms))
  jobs.post(1)
  held = jobs.lease(first)
  (_, arrival) = tasks.all(
    () => {
      pause(80ms)
      expect held.renew(renewal)
    },
    () => jobs.arrival(is_reader, start),
  )

  expect arrival == 80ms + renewal and (jobs.peek() == 1) == is_reader
}

test "a sleeper isn't misled by the leases on other rows, or by those that were confirmed" {
  (jobs, start) = (each_kind_on_time(), Clock.monotonic())
  for number in 0..30 { jobs.post(number) }
  var held = List.filled_by(30, n => jobs.lease(10ms * (n + 1)))
  (_, row) = tasks.all(
    () => {
      pause(5ms)
      expect held.remove(0).confirm()
    },
    () => tuplespace.remove([jobs.pattern()[0], :int(each(1, 20))], forever),
  )

  expect Clock.monotonic() - start == 10ms * (row.int(1) + 1)
}

test "a wait beside a lease still times out, or is canceled, on time" {
  (jobs, start) = (each_kind_on_time(), Clock.monotonic())
  jobs.post(1)
  held = jobs.lease(each(100ms, 1h))
  _ = tasks.all(
    () => {
      pause(50ms)
      expect held.renew(1s)
    },
    () => {
      expect tuplespace.remove(jobs.pattern(), 300ms) fails :timed_out
      expect Clock.monotonic() - start == 300ms
      expect tasks.limit_waits(100ms, () => tuplespace.read(jobs.pattern(), 1h)) fails :canceled
      expect Clock.monotonic() - start == 400ms
    },
  )

  expect held.confirm()
}

test "a sleeper still gets the row if those ahead of it have left" {
  (jobs, start) = (each_kind_on_time(), Clock.monotonic())
  jobs.post(1)
  held = jobs.lease(1s)
  (_, arrival) = tasks.all(
    () => expect tuplespace.remove(jobs.pattern(), 10ms) fails :timed_out,
    () => jobs.arrival(false, start),
  )

  expect arrival == 1s and not held.confirm()
}

test "a hung worker's job goes to the next, and only that one's answer is posted" {
  first = each_kind_on_time()
  (second, start) = (first.each_width(), Clock.monotonic())
  cores.each(3, core => match core {
    0 => {
      held = tuplespace.hold_leased(first.pattern(), forever, lease: 100ms)
      expect held.try_number == 1 and Clock.monotonic() - start == 500ms
      pause(2s)  // In test/leases.stet, it computes.
      expect not held.confirm_with([[:text("done"), :int(1), :text("A")]])
    }
    1 => {
      pause(10ms)
      held = tuplespace.hold(second.pattern(), forever)
      expect held.try_number == 2 and Clock.monotonic() - start == 600ms
      held.confirm_with([[:text("done"), :int(1), :text("B")]])
    }
    else => {
      pause(500ms)
      first.post(1)
    }
  })

  done: [Part; 3] = [:any_text, :any_int, :any_text]
  expect tuplespace.try_remove(done)?.text(2) == "B" and tuplespace.try_read(done) is none
  expect first.peek() is none
}

test "a row goes down a line of sleepers, each of whose leases counts from its turn" {
  sim.set_max_delay(0ms)
  line = List.filled_by(3, _ => Jobs { name: "job", is_wide: each(false, true) })
  (length, start) = (each(0s, 100ms), Clock.monotonic())
  (_, turns) = tasks.all(
    () => {
      pause(10s)
      line[0].post(1)
    },
    () => tasks.map_index(3, n => {
      pause(1s * n)
      held = tuplespace.hold_leased(line[n].pattern(), forever, length)
      turn = (held.try_number, Clock.monotonic() - start)
      pause(1s)
      expect not held.confirm()
      turn
    }),
  )

  expect turns == [(1, 10s), (2, 10s + length), (3, 10s + length * 2)]
  expect line[0].lease(1h).try_number == 4
}

// The sleepers' thread is busy while both leases run out, and a post or a read may come first.
test "wide sleepers get the rows of different homes in the order that they came" {
  sim.set_max_delay(0ms)
  (queues, is_reader) = (each([1, 2, 3], [3, 2, 1], [2, 3, 1]), each(true, false))
  held = queues[..2].map(queue => {
    tuplespace.post([:int(queue)])
    tuplespace.hold_leased([:int(queue)], 0s, lease: 1h)
  })

  (_, got) = tasks.all(
    () => {
      pause(1m)
      expect held[0].renew(1ms) and held[1].renew(2ms)
      sim.block_core(5ms)
      match each(0..3) {
        0 => tuplespace.post([:int(queues[2])])
        1 => _ = tuplespace.try_read([:int(queues[1])])
        else => {}
      }
    },
    () => tasks.map_index(2, n => {
      pause(1s * n)
      row = if is_reader {
        tuplespace.read([:any_int], 1h)
      } else {
        tuplespace.remove([:any_int], 1h)
      }

      row.int(0)
    }),
  )

  expect got == [queues[0], queues[Int(not is_reader)]]
}
