// Postponing, as a caller sees it.

import tasks
import tuplespace { Space }
import ./queues { Jobs, each_kind }

with Space = tuplespace.new()

fn pause(time: Duration) { _ = tasks.sleep(time) }

test "a delay may outlast the lease" {
  jobs = each_kind()
  jobs.post(1)
  held = jobs.lease(100ms)
  pause(50ms)
  expect held.postpone(200ms)
  pause(100ms)
  expect jobs.peek() is none
  pause(110ms)
  expect tuplespace.try_hold(jobs.pattern())?.try_number == 2
}

test "a delay may be shorter than the lease, which then doesn't put the row back again" {
  jobs = each_kind()
  jobs.post(1)
  held = jobs.lease(1h)
  pause(50ms)
  expect held.postpone(10ms)
  pause(20ms)
  next = try tuplespace.try_hold(jobs.pattern())
  expect next.try_number == 2
  next.confirm()
  pause(2h)
  expect jobs.peek() is none
}

test "postponing after the lease has run out changes nothing, and can't disturb the next holder" {
  (jobs, delay) = (each_kind(), each(0s, 1s))
  jobs.post(1)
  late = jobs.lease(100ms)
  pause(100ms)
  if each(true, false) {
    next = jobs.lease(1h)
    expect not late.postpone(delay)
    pause(1m)
    expect jobs.peek() is none and next.try_number == 2 and next.confirm()
  } else {
    expect not late.postpone(delay)
    next = jobs.lease(1h)
    expect next.try_number == 2 and next.confirm()
  }

  pause(2h)
  expect jobs.peek() is none
}

test "a delay of zero or less is the same as abandoning" {
  jobs = each_kind()
  jobs.post(1)
  for number, delay in [0s, -1s, -forever] {
    held = jobs.lease(1h)
    expect held.try_number == number + 1 and held.postpone(delay)
  }

  expect jobs.lease(1h).try_number == 4
}

test "a sleeper gets a postponed row just as its delay is over" {
  (jobs, is_reader, start) = (each_kind(), each(true, false), Clock.monotonic())
  delay = each(0s, 10ms, 500ms)
  jobs.post(1)
  (_, arrival) = tasks.all(
    () => {
      held = jobs.lease(each(100ms, 1h, forever))
      pause(80ms)
      expect held.postpone(delay)
    },
    () => {
      pause(1ms)
      jobs.arrival(is_reader, start)
    },
  )

  expect arrival == 80ms + delay and (jobs.peek() == 1) == is_reader
}
