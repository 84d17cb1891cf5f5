// Stops workers with real limits on CPU time, when far more is owed than one limit allows for.

import cores
import tasks
import tuplespace { Field, Part, Space }
import ../helpers/pauses { pause }
import ../helpers/scripts { Failed }

const any_job: [Part] = [:text("job"), :any_int]

// Runs some work until it ends, panics or has used up its CPU time.
fn limited(cpu: Duration, work: concurrent fn()) {
  tasks.isolated(limits: tasks.Limits { cpu: :total(cpu) }, work) catch tasks.StopReport(_) {}
}

// Removes every match, and returns their second fields.
fn remove_all(pattern: [Part]) -> List<Int> {
  var numbers = List<Int>()
  while tuplespace.try_remove(pattern) is some(row) { numbers.push(row.int(1)) }
  numbers
}

fn expect_each_once(what: Str, take numbers: List<Int>, first: Int, end: Int) {
  numbers.sort()
  if numbers != List.filled_by(end - first, n => first + n) {
    fail Failed { what: "{what}: {numbers.size} rows came, and not one for each of {first}..{end}" }
  }
}

const postponed_count = 3_000_000

// Postpones the jobs from 0 on, and returns the moment when they all come due. On a busy machine
// that may be too soon for a worker to begin, and it then starts again with a longer delay.
fn postpone_jobs() -> MonotonicTime {
  var delay = 4s
  loop {
    until = Clock.monotonic() + delay
    for n in 0..postponed_count {
      tuplespace.post([:text("job"), :int(n)])
      tuplespace.hold([:text("job"), :int(n)], 0s).postpone(until - Clock.monotonic())
    }

    if Clock.monotonic() + 500ms < until { return until }
    sleep_past(until)
    expect_each_once("postponed jobs", remove_all(any_job), 0, postponed_count)
    delay *= 2
  }
}

fn sleep_past(time: MonotonicTime) { pause(time - Clock.monotonic() + 10ms) }

fn hold_job(number: Int) -> tuplespace.Hold {
  tuplespace.try_hold([:text("job"), :int(number)]) else panic("it was posted")
}

// How a worker's holds end, just after the postponed jobs have come due.
type Ending = abandon | abandon_leased | crash

fn hold_jobs(count: Int, until: MonotonicTime, ending: Ending) {
  if ending is :abandon_leased {
    leased = tuplespace.try_hold_leased([:text("job"), :int(-1)], 30s) else panic("it was posted")
    sleep_past(until)
    return leased.abandon()
  }

  held = List.filled_by(count, n => hold_job(-1 - n))
  sleep_past(until)
  if ending is :crash { panic("the job is bad") }
  for job in take held { job.abandon() }
}

fn check_held_rows_go_back(count: Int, ending: Ending) {
  until = postpone_jobs()
  for n in 0..count { tuplespace.post([:text("job"), :int(-1 - n)]) }
  limited(100ms, () => hold_jobs(count, until, ending))
  expect_each_once("{count} holds that {ending}", remove_all(any_job), -count, postponed_count)
}

fn check_a_sleeper_gets_a_held_row() {
  until = postpone_jobs()
  tuplespace.post([:text("job"), :int(-1)])
  held: [Part; 2] = [:text("job"), :int(-1)]
  _ = tasks.all(
    () => limited(100ms, () => hold_jobs(1, until, :abandon)),
    () => {
      while tasks.sleep(1ms) is :woke and tuplespace.try_read(held) is not none {}

      // A wait looks once more as it times out, so this one is canceled instead.
      tasks.limit_waits(40s, () => tuplespace.remove(held, forever))
    },
  )

  expect_each_once("beside a sleeper", remove_all(any_job), 0, postponed_count)
}

fn check_answers_follow_delays() {
  until = postpone_jobs()
  tuplespace.post([:text("job"), :int(-1)])
  answers: List<List<Field>> = [
    [:text("done"), :int(1)],
    [:text("job"), :int(-2)],
    [:text("done"), :int(3)],
  ]

  limited(100ms, () => {
    job = hold_job(-1)
    sleep_past(until)
    job.confirm_with(answers)
  })

  done = remove_all([:text("done"), :any_int])
  if done != [] and done != [1, 3] { fail Failed { what: "the answers were {done}" } }
  _ = tuplespace.remove([:text("job"), :int(if done.is_empty() { -1 } else { -2 })], 0s)
  expect_each_once("beside answers", remove_all(any_job), 0, postponed_count)
}

const any_part: [Part] = [:text("part"), :any_int]

// Takes parts, by a wide lease or a narrow removal, until it's canceled. Returns their numbers.
fn take_parts(leases: Bool) -> List<Int> {
  var numbers = List<Int>()
  loop {
    if not leases {
      numbers.push((tuplespace.remove(any_part, forever) catch _ { return numbers }).int(1))
      continue
    }

    part = tuplespace.hold_leased([:any_text, :any_int], forever, 30s) catch _ { return numbers }
    number = part.row.int(1)
    if part.confirm() { numbers.push(number) }
  }
}

fn split(count: Int, cpu: Duration) {
  pause(300ms)
  tuplespace.post([:text("split")])
  limited(cpu, () => {
    job = tuplespace.try_hold([:text("split")]) else panic("it was posted")
    job.confirm_with(List.filled_by(count, n => [:text("part"), :int(n)]))
  })
}

// Three threads of takers are asleep for the answers, so each post has to wake one.
fn check_many_answers_come(count: Int, cpu: Duration, takers: Int, leases: Bool) {
  cores.each(4, thread => {
    if thread == 3 {
      split(count, cpu)
      pause(100ms)
      while tasks.sleep(10ms) is :woke and tuplespace.try_read(any_part) is not none {}
      return tuplespace.post([:float(0.0)])
    }

    (_, taken) = tasks.race(
      () => {
        _ = tuplespace.read([:float(0.0)], forever) catch _ { return }
      },
      () => tasks.map_index(takers, _ => take_parts(leases)),
    )

    for number in taken.flatten() { tuplespace.post([:float(1.0), :int(number)]) }
  })

  _ = tuplespace.remove([:float(0.0)], 0s)
  end = if tuplespace.try_remove([:text("split")]) is none { count } else { 0 }
  expect_each_once("answers", remove_all([:float(1.0), :any_int]) + remove_all(any_part), 0, end)
}

fn main() {
  with Space = tuplespace.new() {
    for _ in 0..3 {
      check_many_answers_come(300_000, cpu: 100ms, takers: 1000, leases: true)
    }

    check_many_answers_come(3_000_000, cpu: 1s, takers: 100, leases: false)
    check_held_rows_go_back(1, :abandon)
    check_held_rows_go_back(1, :abandon_leased)
    check_held_rows_go_back(100, :crash)
    check_a_sleeper_gets_a_held_row()
    check_answers_follow_delays()
  }
}
