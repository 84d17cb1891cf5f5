// Checks that the built space isn't slowed by what shouldn't matter. Each check compares two times,
// and has several tries, so that it doesn't depend on the machine's speed or its other work.

import tuplespace { Part, Space }

const tries = 5

data TooSlow { what: Text }

// Fails unless some try has the load take less than `ratio` times as long as the plain one.
fn compare<E>(
  what: Str,
  ratio: Int,
  plain: fn() -> Duration fails E,
  load: fn() -> Duration fails E,
) fails E | TooSlow {
  var times = List<(Duration, Duration)>()
  for _ in 0..tries {
    (usual, actual) = (plain(), load())
    if actual < usual * ratio { return }
    times.push((usual, actual))
  }

  fail TooSlow { what: "{what}: {times}" }
}

// Rows that stay at the front of a shelf.
data Stayers { count: Int, text_size: Int }

// Small rows that come and go behind those, by their keys. There are `window` of them at a time.
data Churn { window: Int, key_count: Int, is_wide: Bool }

const rounds = 100_000

fn time_churn(stayers: Stayers, churn: Churn) -> Duration {
  with Space = tuplespace.new() {
    text = "x".repeat(stayers.text_size)
    for n in 0..stayers.count { tuplespace.post([:text("doc"), :int(-1 - n), :text(text)]) }
    lead: Part = if churn.is_wide { :any_text } else { :text("doc") }
    start = Clock.monotonic()
    for n in 0..rounds {
      tuplespace.post([:text("doc"), :int(n % churn.key_count), :text("")])
      if n < churn.window { continue }
      _ = tuplespace.remove([lead, :int((n - churn.window) % churn.key_count), :any_text], 0s)
    }

    Clock.monotonic() - start
  }
}

// A few megabytes stay in each case, as one row, as many, or as something between.
fn check_rows_that_stay_slow_no_others() {
  for count in [1, 30, 1000, 30_000] {
    stayers = Stayers { count, text_size: 4_000_000 / count }
    for window in [0, 10, 1000] {
      for (key_count, is_wide) in [(rounds, false), (rounds, true), (100, false)] {
        churn = Churn { window, key_count, is_wide }
        compare(
          "{churn} behind {stayers}",
          ratio: 5,
          () => time_churn(Stayers { count: 1, text_size: 0 }, churn),
          () => time_churn(stayers, churn),
        )
      }
    }
  }
}

fn main() { check_rows_that_stay_slow_no_others() }
