// Times four kinds of work that share one space, as a program would use it. Name some of them on
// the command line to run only those. The answers go to standard output, and the times to the log.

import cores
import splitmix
import tasks
import tuplespace { Space }

const job_count = 2_000_000
const call_count = 2_000_000
const tasks_per_thread = 5000
const user_count = 1_000_000
const lookup_count = 4_000_000
const wide_count = 1_000_000

// A job or a call with this id tells whoever takes it to stop.
const stop = -1

// Runs each thread, and adds up what they return.
fn sum_threads(count: Int, run: concurrent fn(Int) -> Int fails tuplespace.NoRow) -> Int {
  cores.each(count, thread => tuplespace.post([:text("sum"), :int(run(thread))]))
  var sum = 0
  for _ in 0..count {
    sum += tuplespace.remove([:text("sum"), :any_int], 0s).int(1)
  }

  sum
}

fn post_job(id: Int) {
  tuplespace.post([:text("job"), :int(id), :text("resize picture {id}.png")])
}

fn lead_farm(workers: Int, window: Int) -> Int {
  for id in 0..window { post_job(id) }
  var sum = 0
  for n in 0..job_count {
    sum += tuplespace.remove([:text("done"), :any_int, :any_float], forever).int(1)
    if n + window < job_count { post_job(n + window) }
  }

  for _ in 0..workers { post_job(stop) }
  sum
}

fn work_on_farm() -> Int {
  var held = 0
  loop {
    job = tuplespace.hold([:text("job"), :any_int, :any_text], forever)
    held += 1
    if held % 100 == 0 {
      job.abandon()
      continue
    }

    id = job.row.int(1)
    if id != stop {
      tuplespace.post([:text("done"), :int(id), :float(F64(job.row.text(2).size))])
    }

    job.confirm()
    if id == stop { return 0 }
  }
}

fn farm(workers: Int, window: Int) -> Int {
  sum_threads(workers + 1, thread => {
    if thread == 0 { lead_farm(workers, window) } else { work_on_farm() }
  })
}

fn make_calls(thread: Int) -> Int {
  calls_per_task = call_count / (2 * tasks_per_thread)
  sums = tasks.map_index(tasks_per_thread, task => {
    first = (thread * tasks_per_thread + task) * calls_per_task
    var sum = 0
    for id in first..first + calls_per_task {
      tuplespace.post([:text("ask"), :int(id)])
      sum += tuplespace.remove([:text("reply"), :int(id), :any_int], 30s).int(2)
    }

    sum
  })

  tuplespace.post([:text("finished")])
  sums.sum()
}

fn serve_calls() -> Int {
  loop {
    id = tuplespace.remove([:text("ask"), :any_int], forever).int(1)
    if id == stop { return 0 }
    tuplespace.post([:text("reply"), :int(id), :int(id % 1000)])
  }
}

fn monitor_calls() -> Int {
  (_, alarm) = tasks.all(
    () => {
      for _ in 0..2 { _ = tuplespace.remove([:text("finished")], forever) }
      for _ in 0..2 { tuplespace.post([:text("ask"), :int(stop)]) }
      tuplespace.post([:text("alarm"), :int(stop), :int(0)])
    },
    () => tuplespace.remove([:any_text, :int(stop), :any_int], forever),
  )

  alarm.int(2)
}

fn calls() -> Int {
  sum_threads(5, thread => match thread {
    0 | 1 => make_calls(thread)
    2 | 3 => serve_calls()
    else => monitor_calls()
  })
}

fn look_up_users(thread: Int) -> Int {
  var sum = 0
  for n in 0..lookup_count / 4 {
    id = Int(splitmix.mix(u64(4 * n + thread)) % user_count)
    pattern: [tuplespace.Part; 4] = [:text("user"), :int(id), :any_text, :any_int]
    if n % 20 == 0 {
      user = tuplespace.remove(pattern, forever)
      tuplespace.post([:text("user"), :int(id), :text(user.text(2)), :int(user.int(3) + 1)])
    } else {
      sum += tuplespace.read(pattern, forever).text(2).size
    }
  }

  sum
}

fn users() -> Int {
  for id in 0..user_count {
    tuplespace.post([:text("user"), :int(id), :text("name{id}"), :int(id % 100)])
  }

  sum_threads(4, thread => look_up_users(thread))
}

fn wide() -> Int {
  sum_threads(4, thread => {
    var sum = 0
    for n in 0..wide_count / 2 {
      if thread < 2 {
        tuplespace.post([:int(2 * n + thread), :text("job")])
      } else {
        sum += tuplespace.remove([:any_int, :text("job")], forever).int(0)
      }
    }

    sum
  })
}

fn time<E>(name: Str, load: fn() -> Int fails E) fails E {
  chosen = Env.args()
  if not chosen.is_empty() and not chosen.any(arg => arg == name) { return }
  start = Clock.monotonic()
  Console.print("{name}: {load()}")
  Log.line("took {(Clock.monotonic() - start).ms()} ms")
}

fn main() {
  with Space = tuplespace.new() {
    time("farm", () => farm(workers: 3, window: 1000))
    time("sleepy", () => farm(workers: 16, window: 8))
    time("calls", calls)
    time("users", users)
    time("wide", wide)
  }
}
