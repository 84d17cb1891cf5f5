// What the scripts in test/ share.

pub data Failed { what: Text }

// Fails unless a load takes less than `ratio` times as long as a plain one. Comparing two times
// keeps the check from depending on the machine's speed.
pub fn compare<E>(
  what: Str,
  ratio: Int,
  plain: fn() -> Duration fails E,
  load: fn() -> Duration fails E,
) fails E | Failed {
  try_timing(what, tries: 5, () => Timing { limit: plain() * ratio, time: load() })
}

// Fails if something ever takes less time than is due, or is always 8 ms late.
pub fn expect_on_time<E>(what: Str, due: Duration, measure: fn() -> Duration fails E)
    fails E | Failed {
  try_timing(what, tries: 10, () => {
    time = measure()
    if time < due { fail Failed { what: "{what} after only {time}" } }
    Timing { limit: due + 8ms, time }
  })
}

data Timing { limit: Duration, time: Duration }

// The machine may be busy, so it's enough that one of the tries is under its limit.
fn try_timing<E>(what: Str, tries: Int, measure: fn() -> Timing fails E) fails E | Failed {
  var misses = List<Timing>()
  for _ in 0..tries {
    timing = measure()
    if timing.time < timing.limit { return }
    misses.push(timing)
  }

  fail Failed { what: "{what}: {misses}" }
}
