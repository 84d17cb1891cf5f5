test "a length of time counts from its start, unless it's negative or forever" {
  start = Clock.monotonic()
  expect end_of(100ms, start) == start + 100ms
  expect end_of(0s, start) == start and end_of(-1h, start) == start
  expect end_of(forever, start) == end_of_time and end_of(forever * 2, start) == end_of_time
}
