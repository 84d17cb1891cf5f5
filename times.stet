// When leases end and alarms ring.

internal type Time = MonotonicTime

internal const end_of_time: Time = MonotonicTime.distant_future()

// Returns when a length of time is over. One of zero or less is over at once, and `forever` never
// is.
internal fn end_of(length: Duration, start: Time) -> Time {
  claim result >= start and (length > 0s or result == start)
  claim if length >= forever { result == end_of_time }
  claim if 0s <= length < forever { result - start == length or result == end_of_time }
  claim never panics

  if length >= forever { end_of_time } else { start + max(length, 0s) }
}

// How long to wait for a time. It reads the clock only if that will come.
internal fn left_until(time: Time) -> Duration {
  if time == end_of_time { forever } else { max(time - Clock.monotonic(), 0s) }
}
