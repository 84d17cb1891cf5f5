// Checks that the built space isn't slowed by what shouldn't matter. Each check compares two times,
// and has several tries, so that it doesn't depend on the machine's speed or its other work.

import tuplespace { Space }

const tries = 5

data TooSlow { what: Text }

// Fails unless some try has the load take less than `ratio` times as long as the plain one.
fn compare<E>(
  what: Str,
  ratio: Int,
  plain: fn() -> Duration fails E,
  load: fn() -> Duration fails E,
) fails E | TooSlow {
  var times = List<(Duration, Duration)>()
  for _ in 0..tries {
    (usual, actual) = (plain(), load())
    if actual < usual * ratio { return }
    times.push((usual, actual))
  }

  fail TooSlow { what: "{what}: {times}" }
}

// Times small rows that are removed by their keys, behind one row that stays.
fn time_small_rows(text_size: Int) -> Duration {
  with Space = tuplespace.new() {
    tuplespace.post([:text("doc"), :int(-1), :text("x".repeat(text_size))])
    start = Clock.monotonic()
    for n in 0..200_000 {
      tuplespace.post([:text("doc"), :int(n), :text("hi")])
      if n >= 10 {
        _ = tuplespace.remove([:text("doc"), :int(n - 10), :any_text], 0s)
      }
    }

    Clock.monotonic() - start
  }
}

fn main() {
  compare("behind a large row", 5, () => time_small_rows(0), () => time_small_rows(4_000_000))
}
