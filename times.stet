// When leases end and alarms ring.

// Microseconds on the monotonic clock.
internal type Time = Int

internal const end_of_time: Time = Int.max_value()

internal inline fn now() -> Time {
  claim 0 <= result <= 1 << 53

  Clock.monotonic_micros()
}

// Returns when a length of time is over. One of zero or less is over at once, and `forever` never
// is.
internal fn end_of(length: Duration, start: Time) -> Time {
  proved require 0 <= start <= 1 << 53
  claim (result <= start) == (length <= 0s) and (result == end_of_time) == (length >= forever)
  claim if 0s <= length < forever { result - start == length.micros() }
  claim never panics

  if length >= forever { end_of_time } else { start + max(length, 0s).micros() }
}

// How long to wait for a time. It reads the clock only if that will come.
internal fn left_until(time: Time) -> Duration {
  if time == end_of_time { forever } else { max(time - now(), 0) * 1us }
}
