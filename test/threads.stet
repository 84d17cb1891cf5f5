// Runs the space on real threads, which the simulated tests can't.

import cores
import tasks
import tuplespace { Part, Space }
import ../helpers/pauses { pause }
import ../helpers/scripts { Failed }

const thread_count = 8
const jobs_per_thread = 20_000
const queue_count = 4

// Each thread posts its jobs and takes as many, with every kind of pattern and of take. A narrow
// pattern's queue may run dry, so it has a timeout. A wide one always has a row coming, since each
// thread posts before it takes, so a lost row or a lost wake shows as its timeout.
fn work(thread: Int) -> List<Int> {
  var taken = List<Int>()
  for n in 0..jobs_per_thread {
    tuplespace.post([:int(Random.below(queue_count)), :int(thread * jobs_per_thread + n)])
    narrow: [Part; 2] = [:int(Random.below(queue_count)), :any_int]
    number = take_job(narrow, 20us) catch :timed_out { take_job([:any_int, :any_int], 30s) }
    taken.push(number)
  }

  taken
}

fn take_job(pattern: [Part], timeout: Duration) -> Int {
  loop {
    if Random.below(2) == 0 { return tuplespace.remove(pattern, timeout).int(1) }
    held = tuplespace.hold(pattern, timeout)
    number = held.row.int(1)
    if Random.below(2) == 0 {
      held.confirm()
      return number
    }

    held.abandon()
  }
}

fn check_each_job_is_taken_once() {
  cores.each(thread_count, thread => {
    for number in work(thread) { tuplespace.post([:text("done"), :int(number)]) }
  })

  for number in 0..thread_count * jobs_per_thread {
    if tuplespace.try_remove([:text("done"), :int(number)]) is none {
      fail Failed { what: "job {number} was never taken" }
    }
  }

  if tuplespace.try_read([:text("done"), :any_int]) is some(row) {
    fail Failed { what: "a job was taken twice: {row}" }
  }

  if tuplespace.try_read([:any_int, :any_int]) is some(row) {
    fail Failed { what: "a job was both taken and left: {row}" }
  }
}

// Only one thread can run at a time, so each pass has to wake a sleeper on another thread.
fn check_no_wake_is_lost() {
  tuplespace.post([:text("baton"), :int(0)])
  cores.each(thread_count, thread => {
    for lap in 0..2000 {
      turn = lap * thread_count + thread
      lead: Part = if lap % 2 == 0 { :text("baton") } else { :any_text }
      _ = tuplespace.remove([lead, :int(turn)], 30s)
      tuplespace.post([:text("baton"), :int(turn + 1)])
    }
  })
}

// The worker is over its limit from the moment that it gets its copy of the row.
fn check_a_memory_limit_loses_no_row(lead: Part) {
  text = "x".repeat(8 << 20)
  pattern: [Part; 2] = [lead, :any_text]
  for delay in [0s, 20ms] {
    _ = tasks.all(
      () => {
        if delay > 0s { pause(delay) }
        tuplespace.post([:text("large"), :text(text)])
      },
      () => tasks.isolated(limits: tasks.Limits { memory: 1 << 20 }, () => {
        held = tuplespace.hold(pattern, 30s)
        pause(1ms)
        held.abandon()
      }) catch tasks.StopReport(_) {},
    )

    if tuplespace.remove(pattern, 1s).text(1) != text { fail Failed { what: "the row changed" } }
  }
}

// Workers take and abandon the same few rows until a limit on CPU time stops them, at any step.
// If they sleep, most of the stops come there, so it's tried both ways. One row is short, and one
// is long.
fn check_stopped_workers_lose_no_row(sleeps: Bool) {
  row_count = 2
  for number in 0..row_count {
    tuplespace.post([:float(0.5), :int(number), :text("x".repeat(100 * number))])
  }

  cores.each(4, _ => {
    for _ in 0..(if sleeps { 15 } else { 40 }) {
      tasks.isolated(limits: tasks.Limits { cpu: :total(20ms) }, () => {
        loop {
          lead: Part = if Random.below(2) == 0 { :float(0.5) } else { :any_float }
          if sleeps {
            tuplespace.hold([lead, :int(Random.below(row_count)), :any_text], 20s).abandon()
            continue
          }

          _ = tuplespace.try_read([:any_float, :int(-1), :any_text])  // This visits every home.
          if take tuplespace.try_hold([lead, :any_int, :any_text]) is some(held) { held.abandon() }
        }
      }) catch tasks.StopReport(_) {}
    }
  })

  var left = List<Int>()
  while tuplespace.try_remove([:any_float, :any_int, :any_text]) is some(row) {
    left.push(row.int(1))
  }

  if left.sorted() != List.filled_by(row_count, n => n) {
    fail Failed { what: "stopped workers left the rows {left}" }
  }
}

// A poster that's stopped may or may not have posted its last row, but never posts it twice.
fn check_stopped_posters_repeat_no_row() {
  cores.each(4, thread => {
    own: [Part; 2] = [:int(thread), :any_float]
    for _ in 0..40 {
      tasks.isolated(limits: tasks.Limits { cpu: :total(20ms) }, () => {
        loop {
          _ = tuplespace.try_read([:any_int, :float(F64(thread))])  // This keeps the row watched.
          tuplespace.post([:int(thread), :float(F64(thread))])
          _ = tuplespace.try_remove(own)
        }
      }) catch tasks.StopReport(_) {}

      _ = tuplespace.try_remove(own)
      if tuplespace.try_read(own) is some(row) { fail Failed { what: "{row} was posted twice" } }
    }
  })
}

// A poster wakes its taker after it has let go of the lock, and may be stopped in between. A wake
// that was lost would leave the taker asleep until its timeout, and the poster with no answer.
fn check_stopped_posters_lose_no_wake() {
  cores.each(2, thread => {
    if thread == 0 {
      while tuplespace.remove([:text("ping"), :any_int], 1m).int(1) != 0 {}
      return
    }

    for _ in 0..100 {
      tasks.isolated(limits: tasks.Limits { cpu: :total(5ms) }, () => {
        loop {
          tuplespace.post([:text("ping"), :int(1)])
          while tuplespace.try_read([:text("ping"), :any_int]) is not none {}
        }
      }) catch tasks.StopReport(_) {}

      tuplespace.post([:text("ping"), :int(2)])
      deadline = Clock.monotonic() + 20s
      while tuplespace.try_read([:text("ping"), :any_int]) is not none {
        if Clock.monotonic() > deadline { fail Failed { what: "a taker was left asleep" } }
      }
    }

    tuplespace.post([:text("ping"), :int(0)])
  })
}

// A worker answers one job after another until a limit on CPU time stops it. Each job's last answer
// is the next job, so whichever job is left says exactly which answers there have to be.
fn check_stopped_workers_answer_once(answer_count: Int, cpu: Duration, stops: Int) {
  text = "x".repeat(100 * Random.below(2))
  tuplespace.post([:text("sum"), :int(0), :text(text)])
  any_job: [Part; 3] = [:text("sum"), :any_int, :any_text]
  var answered = 0
  for _ in 0..stops {
    tasks.isolated(limits: tasks.Limits { cpu: :total(cpu) }, () => {
      loop {
        job = tuplespace.hold(any_job, 0s)
        number = job.row.int(1)
        job.confirm_with(List.filled_by(answer_count + 1, n => {
          if n == answer_count { return [:text("sum"), :int(number + 1), :text(text)] }
          [:int(n % queue_count), :text("part"), :int(number * answer_count + n)]
        }))
      }
    }) catch tasks.StopReport(_) {}

    total = tuplespace.read(any_job, 0s).int(1) * answer_count
    for n in answered..total {
      queue = n % answer_count % queue_count
      if tuplespace.remove([:int(queue), :text("part"), :any_int], 0s).int(2) != n {
        fail Failed { what: "answer {n} wasn't next" }
      }
    }

    if tuplespace.try_read([:any_int, :text("part"), :any_int]) is some(row) {
      fail Failed { what: "the answer {row} was left over" }
    }

    answered = total
  }

  _ = tuplespace.remove(any_job, 0s)
  if tuplespace.try_read(any_job) is some(row) { fail Failed { what: "{row} was doubled" } }
}

// Workers drain one queue as fast as they can, which is when takers are told to pause. The poster
// gets far ahead, so the shelf grows large and is compacted.
fn check_a_busy_queue_keeps_its_order() {
  count = 1_000_000
  cores.each(4, thread => {
    if thread == 0 {
      for number in 0..count + 3 { tuplespace.post([:text("busy"), :int(number)]) }
      return
    }

    var last = -1
    loop {
      number = tuplespace.remove([:text("busy"), :any_int], 1m).int(1)
      if number <= last { fail Failed { what: "row {number} came after row {last}" } }
      if number >= count { return }
      tuplespace.post([:text("seen"), :int(number)])
      last = number
    }
  })

  for number in reverse 0..count {
    if tuplespace.try_remove([:text("seen"), :int(number)]) is none {
      fail Failed { what: "row {number} was never taken" }
    }
  }

  if tuplespace.try_read([:text("seen"), :any_int]) is some(row) {
    fail Failed { what: "a row was taken twice: {row}" }
  }
}

// The poster waits for each pair to be taken, so the wide taker keeps lying down as rows arrive.
fn check_a_wide_taker_gets_a_queue_in_order() {
  count = 100_000
  cores.each(2, thread => {
    for number in 0..count {
      if thread == 0 {
        tuplespace.post([:text("ordered"), :int(number), :float(0.0)])
        if number % 2 == 0 { continue }
        _ = tuplespace.remove([:text("taken"), :int(number)], 30s)
        for _ in 0..Random.below(8) { _ = tuplespace.try_read([:text("taken"), :any_int]) }
      } else {
        got = tuplespace.remove([:any_text, :any_int, :any_float], 30s).int(1)
        if got != number { fail Failed { what: "row {got} came before row {number}" } }
        if number % 2 == 1 { tuplespace.post([:text("taken"), :int(number)]) }
      }
    }
  })
}

// Runs a check beside so many wide sleepers that each of its rows has to be relayed.
fn while_watched<E>(check: fn() fails E) fails E {
  tasks.cancel_when(
    () => {
      pause(10ms)
      check()
    },
    () => tasks.each_index(20, n => {
      _ = tuplespace.read([:any_float, :int(-2 - n), :any_text], forever) catch _ { return }
    }),
  )
}

fn main() {
  with Space = tuplespace.new() {
    check_each_job_is_taken_once()
    check_a_busy_queue_keeps_its_order()
    check_a_wide_taker_gets_a_queue_in_order()
    check_no_wake_is_lost()
    for lead in [Part.text("large"), :any_text] { check_a_memory_limit_loses_no_row(lead) }
    for sleeps in [false, true] {
      check_stopped_workers_lose_no_row(sleeps)
      while_watched(() => check_stopped_workers_lose_no_row(sleeps))
    }

    check_stopped_posters_repeat_no_row()
    check_stopped_posters_lose_no_wake()
    check_stopped_workers_answer_once(answer_count: 3, cpu: 5ms, stops: 100)
    check_stopped_workers_answer_once(answer_count: 1_000_000, cpu: 300ms, stops: 3)
  }
}
