// Times the space's calls. Each line is the wall time of a load, divided by all of its rounds.

import cores
import tasks
import tuplespace { Space }

const rounds = 1_000_000
const wakes = 100_000

fn time<E>(name: Str, count: Int, load: fn() fails E) fails E {
  start = Clock.monotonic()
  load()
  nanos = (Clock.monotonic() - start).micros() * 1000 / count
  Console.print("{name.pad_end(56)} {"{nanos}".pad_start(6)} ns")
}

fn post_and_remove(queue: Int) {
  for n in 0..rounds {
    tuplespace.post([:int(queue), :text("job"), :int(n)])
    _ = tuplespace.remove([:int(queue), :any_text, :any_int], forever)
  }
}

fn time_one_thread() {
  time("post, remove", rounds, () => post_and_remove(0))
  time("post, hold, confirm", rounds, () => {
    for n in 0..rounds {
      tuplespace.post([:text("job"), :int(n)])
      tuplespace.hold([:text("job"), :any_int], forever).confirm()
    }
  })

  time("post, hold, confirm with an answer, remove that", rounds, () => {
    for n in 0..rounds {
      tuplespace.post([:text("job"), :int(n)])
      tuplespace.hold([:text("job"), :any_int], forever).confirm_with([[:text("done"), :int(n)]])
      _ = tuplespace.remove([:text("done"), :any_int], forever)
    }
  })

  time("post, hold with a lease, confirm", rounds, () => {
    for n in 0..rounds {
      tuplespace.post([:text("job"), :int(n)])
      _ = tuplespace.hold_leased([:text("job"), :any_int], forever, lease: 1h).confirm()
    }
  })

  time("post, remove by a wide pattern", rounds, () => {
    for n in 0..rounds {
      tuplespace.post([:text("job"), :int(n)])
      _ = tuplespace.remove([:any_text, :any_int], forever)
    }
  })

  time("miss by a wide pattern", rounds, () => {
    for _ in 0..rounds { _ = tuplespace.try_read([:any_text, :any_int]) }
  })
}

fn time_unusual_rows() {
  for size in [100, 4000, 1_000_000] {
    (text, count) = ("x".repeat(size), min(rounds, 1_000_000_000 / size))
    time("post, remove, with a text of {size.with_commas()} bytes", count, () => {
      for n in 0..count + 20 {
        if n < count { tuplespace.post([:text("note"), :int(n), :text(text)]) }
        if n >= 20 {
          _ = tuplespace.remove([:text("note"), :any_int, :any_text], 0s)
        }
      }
    })
  }

  fields = List.filled_by(100, n => tuplespace.Field.int(n))
  pattern = List.filled_by(100, n => tuplespace.Part.int(n))
  time("post, remove, with 100 fields", wakes, () => {
    for _ in 0..wakes {
      tuplespace.post(fields)
      _ = tuplespace.remove(pattern, 0s)
    }
  })

  for n in 0..1000 { tuplespace.post([:text("stuck"), :int(-1 - n)]) }
  time("post, remove, behind 1,000 rows that stay", rounds, () => {
    for n in 0..rounds {
      tuplespace.post([:text("stuck"), :int(n)])
      _ = tuplespace.remove([:text("stuck"), :int(n)], 0s)
    }
  })

  time("make a space, post, remove", wakes, () => {
    for n in 0..wakes {
      with Space = tuplespace.new() {
        tuplespace.post([:int(n)])
        _ = tuplespace.remove([:int(n)], 0s)
      }
    }
  })
}

fn time_many_rows() {
  time("post, up to a million rows", rounds, () => {
    for n in 0..rounds { tuplespace.post([:text("user"), :int(n), :text("name")]) }
  })

  time("build an index of those, for each row", rounds, () => {
    _ = tuplespace.read([:text("user"), :int(rounds - 1), :any_text], 0s)
  })

  // A step that's coprime to the count visits every row, out of order.
  time("read one of a million", rounds, () => {
    for n in 0..rounds {
      _ = tuplespace.read([:text("user"), :int(n * 7919 % rounds), :any_text], 0s)
    }
  })

  time("read one of a million, 4 threads", 4 * rounds, () => cores.each(4, thread => {
    for n in 0..rounds {
      _ = tuplespace.read([:text("user"), :int((4 * n + thread) * 7919 % rounds), :any_text], 0s)
    }
  }))

  time("remove one of up to a million", rounds, () => {
    for n in 0..rounds {
      _ = tuplespace.remove([:text("user"), :int(n * 7919 % rounds), :any_text], 0s)
    }
  })
}

fn time_many_sleepers() {
  _ = tasks.all(
    () => {
      _ = tasks.sleep(1s)
      time("post, remove, beside 100,000 sleepers of that stripe", rounds, () => {
        for n in 0..rounds {
          tuplespace.post([:text("reply"), :int(wakes + n)])
          _ = tuplespace.try_remove([:text("reply"), :any_int])
        }
      })

      time("post to one of up to 100,000 sleepers", wakes, () => {
        for n in 0..wakes { tuplespace.post([:text("reply"), :int(n)]) }
      })
    },
    () => tasks.each_index(wakes, n => {
      _ = tuplespace.remove([:text("reply"), :int(n)], forever)
    }),
  )
}

fn time_postponed_rows() {
  time("post, hold, postpone, up to a million rows", rounds, () => {
    for n in 0..rounds {
      tuplespace.post([:text("job"), :int(n)])
      tuplespace.hold([:text("job"), :any_int], forever).postpone(1h)
    }
  })

  time("post, hold, confirm, beside those", rounds, () => {
    for n in 0..rounds {
      tuplespace.post([:text("job"), :int(n)])
      tuplespace.hold([:text("job"), :any_int], forever).confirm()
    }
  })
}

fn time_watched_posts() {
  tasks.cancel_when(
    () => time(
      "post, remove, beside a wide sleeper of that shape",
      rounds,
      () => post_and_remove(0),
    ),
    () => {
      _ = tuplespace.read([:any_int, :text("alarm"), :any_int], forever) catch _ { return }
    },
  )
}

fn time_threads() {
  time("post, remove, 4 threads with a leading field each", 4 * rounds, () => {
    cores.each(4, thread => post_and_remove(thread))
  })

  time("post, remove, 4 threads with the same leading field", 4 * rounds, () => {
    cores.each(4, _ => post_and_remove(0))
  })

  time("hand a row to another thread's sleeper", 2 * wakes, () => cores.each(2, thread => {
    for _ in 0..wakes {
      if thread == 0 { tuplespace.post([:int(1)]) }
      _ = tuplespace.remove([:int(thread)], forever)
      if thread == 1 { tuplespace.post([:int(0)]) }
    }
  }))
}

fn main() {
  with Space = tuplespace.new() {
    time_one_thread()
    time_unusual_rows()
    time_many_rows()
    time_many_sleepers()
    time_watched_posts()
    time_threads()
  }

  with Space = tuplespace.new() { time_postponed_rows() }
}
