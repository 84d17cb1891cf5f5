// Postponing, as a caller sees it.

import sim
import tasks
import tuplespace { Hold, LeasedHold, Space }
import ../helpers/queues { Jobs, each_kind_on_time }
import ../helpers/pauses { pause }

with Space = tuplespace.new()

type Job = plain(Hold) | leased(LeasedHold)

fn each_lease() -> Duration? { each(none, some(30s)) }

fn take_job(jobs: Jobs, lease: Duration?, timeout: Duration = 0s) -> Job {
  length = lease else return :plain(tuplespace.hold(jobs.pattern(), timeout))
  :leased(tuplespace.hold_leased(jobs.pattern(), timeout, length))
}

fn Job.try_number(self) -> Int {
  match self {
    :plain(held) => held.try_number
    :leased(held) => held.try_number
  }
}

fn Job.postpone(take self, delay: Duration) {
  match take self {
    :plain(held) => held.postpone(delay)
    :leased(held) => expect held.postpone(delay)
  }
}

fn Job.confirm_with(take self, answers: [List<tuplespace.Field>]) {
  match take self {
    :plain(held) => held.confirm_with(answers)
    :leased(held) => expect held.confirm_with(answers)
  }
}

test "a postponed row goes to the back of the line at the moment that its delay is over" {
  jobs = each_kind_on_time()
  jobs.post(1)
  jobs.post(2)
  take_job(jobs, each_lease()).postpone(100ms)
  pause(50ms)
  expect tuplespace.try_read([jobs.pattern()[0], :int(1)]) is none
  jobs.post(3)
  pause(100ms)
  jobs.post(4)
  expect jobs.drain() == [2, 3, 1, 4]
  pause(1h)
  expect jobs.drain().is_empty()
}

// The worker may be handed the job in its sleep. A wide one then has it from the wide stripe.
test "a worker puts a job off for longer after each try, and sets it aside on the third" {
  (jobs, lease, is_asleep) = (each_kind_on_time(), each_lease(), each(false, true))
  start = Clock.monotonic() + 1s
  (_, times) = tasks.all(
    () => {
      if is_asleep { pause(1s) }
      jobs.post(7)
    },
    () => {
      if not is_asleep { pause(1s) }
      var times = List<Duration>()
      loop {
        job = take_job(jobs, lease, timeout: forever)
        times.push(Clock.monotonic() - start)
        expect job.try_number() == times.size
        if times.size == 3 {
          job.confirm_with([[:text("failed"), :int(7)]])
          return times
        }

        job.postpone(100ms * times.size)
      }
    },
  )

  expect times == [0ms, 100ms, 300ms]
  pause(1h)
  expect tuplespace.try_remove([:any_text, :any_int])?.fields() == [:text("failed"), :int(7)]
  expect tuplespace.try_read([:any_text, :any_int]) is none
}

test "a delay may outlast the lease" {
  jobs = each_kind_on_time()
  jobs.post(1)
  held = jobs.lease(100ms)
  pause(50ms)
  expect held.postpone(200ms)
  pause(100ms)
  expect jobs.peek() is none
  pause(110ms)
  expect tuplespace.try_hold(jobs.pattern())?.try_number == 2
}

test "a delay may be shorter than the lease, which then doesn't put the row back again" {
  jobs = each_kind_on_time()
  jobs.post(1)
  held = jobs.lease(1h)
  pause(50ms)
  expect held.postpone(10ms)
  pause(20ms)
  next = try tuplespace.try_hold(jobs.pattern())
  expect next.try_number == 2
  next.confirm()
  pause(2h)
  expect jobs.peek() is none
}

test "postponing after the lease has run out changes nothing, and can't disturb the next holder" {
  (jobs, delay) = (each_kind_on_time(), each(0s, 1s))
  jobs.post(1)
  late = jobs.lease(100ms)
  pause(100ms)
  if each(true, false) {
    next = jobs.lease(1h)
    expect not late.postpone(delay)
    pause(1m)
    expect jobs.peek() is none and next.try_number == 2 and next.confirm()
  } else {
    expect not late.postpone(delay)
    next = jobs.lease(1h)
    expect next.try_number == 2 and next.confirm()
  }

  pause(2h)
  expect jobs.peek() is none
}

test "a delay of zero or less is the same as abandoning" {
  (jobs, lease) = (each_kind_on_time(), each_lease())
  jobs.post(1)
  for number, delay in [0s, -1s, -forever] {
    job = take_job(jobs, lease)
    expect job.try_number() == number + 1
    job.postpone(delay)
  }

  expect jobs.lease(1h).try_number == 4
}

test "a row comes back after its task has ended, and its equal is left alone" {
  (jobs, lease) = (each_kind_on_time(), each_lease())
  jobs.post(7)
  jobs.post(7)
  tasks.isolated(() => take_job(jobs, lease).postpone(100ms))
  other = tuplespace.hold(jobs.pattern(), 0s)
  expect other.try_number == 1
  other.confirm()
  expect tuplespace.try_hold(jobs.pattern()) is none
  pause(110ms)
  back = try tuplespace.try_hold(jobs.pattern())
  expect back.row.fields() == [:text(jobs.name), :int(7)] and back.try_number == 2
}

// A pause lasts whole milliseconds, so it's the delay that has the odd microsecond.
test "a row is hidden until the last microsecond of its delay, which counts from the call" {
  (jobs, time, extra) = (each_kind_on_time(), each(1ms, 1s, forever - 1s), each(0us, 1us))
  jobs.post(1)
  job = take_job(jobs, each_lease())
  pause(20s)
  job.postpone(time + extra)
  pause(time)
  expect (jobs.peek() is none) == (extra > 0us)
  pause(extra)
  expect jobs.drain() == [1]
}

test "a delay of forever is never over" {
  jobs = each_kind_on_time()
  jobs.post(1)
  take_job(jobs, each_lease()).postpone(each(forever, forever * 1000))
  for _ in 0..4 {
    expect tuplespace.read(jobs.pattern(), forever / 2) fails :timed_out
  }
}

test "delays and leases that end together put their rows back in the order that they began" {
  jobs = each_kind_on_time()
  for number in 1..=4 { jobs.post(number) }
  (one, two, three) = (take_job(jobs, each_lease()), take_job(jobs, each_lease()), jobs.lease(1s))
  two.postpone(1s)
  one.postpone(1s)
  take_job(jobs, each_lease()).postpone(999ms)
  pause(1m)
  expect jobs.drain() == [4, 3, 2, 1] and not three.confirm()
}

test "a canceled task can still postpone" {
  (jobs, lease) = (each_kind_on_time(), each_lease())
  jobs.post(1)
  tasks.limit_waits(1s, () => {
    job = take_job(jobs, lease)
    pause(1s)
    expect tasks.is_canceled()
    job.postpone(1m)
  })

  expect jobs.peek() is none and jobs.arrival(false, Clock.monotonic()) == 1m
}

// The holder was asleep too, so each of the two may be at home or in the wide stripe.
test "a sleeper gets a postponed row just as its delay is over" {
  (jobs, is_reader, start) = (each_kind_on_time(), each(true, false), Clock.monotonic())
  sleeper = jobs.each_width()
  (lease, delay) = (each(none, some(100ms), some(1h), some(forever)), each(0s, 10ms, 500ms))
  (_, arrival) = tasks.all(
    () => {
      job = take_job(jobs, lease, timeout: forever)
      pause(79ms)
      job.postpone(delay)
    },
    () => {
      pause(1ms)
      jobs.post(1)
      sleeper.arrival(is_reader, start)
    },
  )

  expect arrival == 80ms + delay and (jobs.peek() == 1) == is_reader
}

test "a sleeper gets its own row on time, among more than one call can index" {
  sim.set_max_delay(0ms)
  (jobs, start) = (Jobs { name: "job", is_wide: each(false, true) }, Clock.monotonic())
  for number in 1..=2000 {
    jobs.post(number)
    tuplespace.hold([:text("job"), :any_int], 0s).postpone(1s * number)
  }

  for number in [2, 4, 1500, 2000] {
    _ = tuplespace.remove([jobs.pattern()[0], :int(number)], forever)
    expect Clock.monotonic() - start == 1s * number
  }
}

test "a row that's much longer than its neighbors comes back whole, in its place and on try 2" {
  sim.set_max_delay(0ms)
  text = "x".repeat(4000)
  for n in 0..20 { tuplespace.post([:text("doc"), :int(n), :text("")]) }
  tuplespace.post([:text("doc"), :int(20), :text(text)])
  tuplespace.hold([:text("doc"), :int(20), :any_text], 0s).postpone(20ms)
  tuplespace.post([:text("doc"), :int(21), :text("")])
  pause(50ms)
  tuplespace.post([:text("doc"), :int(22), :text("")])
  for n in List.filled_by(20, n => n) + [21, 20, 22] {
    held = tuplespace.hold([:text("doc"), :any_int, :any_text], 0s)
    expect held.row.fields() == [:text("doc"), :int(n), :text(if n == 20 { text[..] } else { "" })]
    expect held.try_number == if n == 20 { 2 } else { 1 }
    held.confirm()
  }

  expect tuplespace.try_read([:text("doc"), :any_int, :any_text]) is none
}
