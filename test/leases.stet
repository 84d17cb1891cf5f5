// Runs leases and delays on real threads and the real clock.

import cores
import tasks
import tuplespace { Part, Space }
import ../helpers/pauses { pause }
import ../helpers/scripts { Failed, expect_on_time }

// Holds up all of this thread's tasks.
fn compute(time: Duration) {
  end = Clock.monotonic() + time
  while Clock.monotonic() < end {}
}

fn expect_only(pattern: [Part], fields: [tuplespace.Field]) {
  row = tuplespace.remove(pattern, 0s)
  if row.fields() != fields { fail Failed { what: "{row} was left" } }
  if tuplespace.try_read(pattern) is some(other) { fail Failed { what: "{other} was left too" } }
}

// Returns how long after it was leased a hung worker's job got to the next, who was asleep. The
// task that has waited longest for it is on the hung worker's thread, and has a lease of its own.
fn time_a_hung_worker(name: Str, first: Part, second: Part) -> Duration {
  tuplespace.post([:text(name), :int(1)])
  start = Clock.monotonic()
  cores.each(2, thread => {
    if thread == 1 {
      _ = tuplespace.remove([:text("hung")], forever)
      held = tuplespace.hold([second, :any_int], forever)
      waited = Clock.monotonic() - start
      return held.confirm_with([[:text("done"), :int(1), :text("B")], [:int(waited.micros())]])
    }

    held = tuplespace.hold_leased([first, :any_int], 0s, lease: 100ms)
    _ = tasks.all(
      () => {
        pause(5ms)
        tuplespace.post([:text("hung")])
        while tuplespace.try_read([:text("done"), :any_int, :any_text]) is none { compute(50ms) }
      },
      () => tuplespace.hold_leased([first, :any_int], 1s, lease: 20ms).abandon(),
    )

    if held.confirm_with([[:text("done"), :int(1), :text("A")]]) {
      fail Failed { what: "the hung worker wasn't late" }
    }
  })

  expect_only([:any_text, :any_int, :any_text], [:text("done"), :int(1), :text("B")])
  tuplespace.remove([:any_int], 0s).int(0) * 1us
}

fn check_a_hung_worker_loses_its_job(name: Str, first: Part, second: Part) {
  expect_on_time("a hung worker's job went back", due: 120ms, () => {
    with Space = tuplespace.new() { time_a_hung_worker(name, first, second) }
  })
}

// Each thread adds one to a counter a thousand times, and now and then outstays its lease.
fn check_a_counter_is_exact(lead: Part) {
  tuplespace.post([:text("n"), :int(0)])
  cores.each(4, _ => {
    var added = 0
    while added < 1000 {
      held = tuplespace.hold_leased([lead, :any_int], 1m, lease: 5ms)
      next = held.row.int(1) + 1
      if Random.below(100) == 0 { pause(10ms) }
      added += Int(held.confirm_with([[:text("n"), :int(next)]]))
    }
  })

  expect_only([:any_text, :any_int], [:text("n"), :int(4000)])
}

// Leases are about as long as the calls, so confirms race them all the time, and several threads
// often help with one recovery. Limits on CPU time stop the workers at any step.
fn check_stopped_workers_answer_once() {
  tuplespace.post([:text("n"), :int(0)])
  cores.each(4, _ => {
    for _ in 0..40 {
      tasks.isolated(limits: tasks.Limits { cpu: :total(20ms) }, () => {
        loop {
          lead: Part = if Random.below(2) == 0 { :text("n") } else { :any_text }
          held = tuplespace.hold_leased([lead, :any_int], 20s, lease: 1us * Random.below(20))
          number = held.row.int(1)
          if Random.below(4) == 0 { _ = held.renew(1us * Random.below(20)) }
          _ = held.confirm_with([[:text("n"), :int(number + 1)], [:float(0.5), :int(number)]])
        }
      }) catch tasks.StopReport(_) {}
    }
  })

  count = tuplespace.read([:text("n"), :any_int], 0s).int(1)
  expect_only([:any_text, :any_int], [:text("n"), :int(count)])
  for number in 0..count { _ = tuplespace.remove([:float(0.5), :int(number)], 0s) }
  if tuplespace.try_read([:any_float, :any_int]) is some(row) {
    fail Failed { what: "{row} was answered twice" }
  }
}

// Returns how long after it was postponed a job got to a sleeper. Its worker's thread has ended.
fn time_a_postponed_job(name: Str, first: Part, second: Part) -> Duration {
  times = cores.map([0, 1], thread => {
    if thread == 0 {
      pause(5ms)
      tuplespace.post([:text(name), :int(1)])
      _ = tuplespace.remove([:text("held")], forever)
      tuplespace.hold([second, :any_int], forever).confirm()
      return Clock.monotonic()
    }

    held = tuplespace.hold([first, :any_int], forever)
    tuplespace.post([:text("held")])
    pause(5ms)
    start = Clock.monotonic()
    held.postpone(50ms)
    start
  })

  times[0] - times[1]
}

fn check_a_postponed_job_comes_back(name: Str, first: Part, second: Part) {
  expect_on_time("a postponed job came back", due: 50ms, () => {
    with Space = tuplespace.new() { time_a_postponed_job(name, first, second) }
  })
}

// Four threads postpone a few jobs again and again, and limits on CPU time stop them at any step.
fn check_stopped_workers_postpone_once(name: Str) {
  for n in 0..3 { tuplespace.post([:text(name), :int(n)]) }
  cores.each(4, _ => {
    for _ in 0..10 {
      tasks.isolated(limits: tasks.Limits { cpu: :total(20ms) }, () => {
        loop {
          lead: Part = if Random.below(2) == 0 { :text(name) } else { :any_text }
          delay = 1us * Random.below(20)
          if Random.below(2) == 0 {
            tuplespace.hold([lead, :any_int], 20s).postpone(delay)
          } else {
            _ = tuplespace.hold_leased([lead, :any_int], 20s, 1us * Random.below(20))
              .postpone(delay)
          }
        }
      }) catch tasks.StopReport(_) {}
    }
  })

  pause(1ms)
  for n in 0..3 { expect_only([:any_text, :int(n)], [:text(name), :int(n)]) }
}

fn main() {
  for name in [copy "job", "j".repeat(1000)] {
    for first in [Part.text(name), :any_text] {
      for second in [Part.text(name), :any_text] {
        check_a_hung_worker_loses_its_job(name, first, second)
        check_a_postponed_job_comes_back(name, first, second)
      }
    }

    with Space = tuplespace.new() { check_stopped_workers_postpone_once(name) }
  }

  with Space = tuplespace.new() {
    for lead in [Part.text("n"), :any_text] { check_a_counter_is_exact(lead) }
    check_stopped_workers_answer_once()
  }
}
