// Waits at the edges of what a timeout or a pattern can be.

import tasks
import tuplespace { Field, Part, Space }
import ../helpers/pauses { pause }

with Space = tuplespace.new()

test "a timeout below zero doesn't wait, but still gets a row that's there" {
  pattern: [Part; 2] = [:text("job"), :any_int]
  start = Clock.monotonic()
  expect tuplespace.remove(pattern, -1s) fails :timed_out
  expect Clock.monotonic() == start
  tuplespace.post([:text("job"), :int(1)])
  expect tuplespace.remove(pattern, -1s).fields() == [:text("job"), :int(1)]
  expect tuplespace.try_read(pattern) is none
}

test "a sleeper for zero gets a negative zero, and one for NaN gets a NaN with other bits" {
  (nan, other_nan) = (F64.from_bits(0x7ff8_0000_0000_0000), F64.from_bits(0xfff8_0000_0000_0123))
  (_, got) = tasks.all(
    () => {
      pause(1s)
      tuplespace.post([:float(-0.0), :int(1)])
      tuplespace.post([:float(other_nan), :int(2)])
    },
    () => tasks.map([0.0, nan], lead => tuplespace.remove([:float(lead), :any_int], 1m)),
  )

  expect got[0].float(0).bits() == 1 << 63 and got[0].int(1) == 1
  expect got[1].float(0).is_nan() and got[1].int(1) == 2
  expect tuplespace.try_read([:any_float, :any_int]) is none
}

test "sleepers who differ only past the 64th field are served longest-waiting first" {
  (_, got) = tasks.all(
    () => {
      pause(1m)
      for last in [19, 19, 3] {
        tuplespace.post(List.filled(69, Field.int(0)) + [:int(last)])
        pause(1m)
      }
    },
    () => tasks.map_index(21, n => {
      start = Clock.monotonic()
      pause(1s * n)
      pattern = List.filled(69, Part.int(0)) + [if n < 20 { :int(n) } else { :any_int }]
      row = tuplespace.remove(pattern, 1h) catch :timed_out { return none }

      // The posts are a minute apart, so the minute says which one this was.
      some((row.int(69), (Clock.monotonic() - start).seconds() / 60))
    }),
  )

  expect got == List.filled_by(21, n => match n {
    19 => some((19, 1))
    20 => some((19, 2))
    3 => some((3, 3))
    else => none
  })
}
