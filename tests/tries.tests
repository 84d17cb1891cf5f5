// Which try a hold is.

import sim
import tasks
import tuplespace { Space }
import ../helpers/pauses { pause }
import ../helpers/queues { each_kind }

with Space = tuplespace.new()

test "each hold that's abandoned, dropped or stopped adds a try" {
  sim.allow_panics(1)
  jobs = each_kind()
  pattern = jobs.pattern()
  jobs.post(1)
  first = tuplespace.hold(pattern, 0s)
  expect first.try_number == 1
  first.abandon()
  expect tuplespace.try_hold(pattern)?.try_number == 2
  expect tasks.isolated(() => {
    held = tuplespace.try_hold(pattern) else return
    if held.try_number == 3 { panic("the job is bad") }
  }) fails tasks.StopReport(_)

  expect tuplespace.try_hold(pattern)?.try_number == 4
}

test "a row keeps its tries as it's handed from sleeper to sleeper" {
  jobs = each_kind()
  line = [jobs, jobs.each_width(), jobs.each_width()]
  (_, numbers) = tasks.all(
    () => {
      pause(5s)
      jobs.post(1)
    },
    () => tasks.map_index(3, n => {
      pause(1s * n)
      tuplespace.hold(line[n].pattern(), forever).try_number
    }),
  )

  expect numbers == [1, 2, 3]
}

test "reads add no try, and nor do waits that time out or are canceled" {
  jobs = each_kind()
  pattern = jobs.pattern()
  jobs.post(1)
  expect tuplespace.try_read(pattern) is not none
  held = tuplespace.hold(pattern, 0s)
  expect tuplespace.hold(pattern, 1s) fails :timed_out
  expect tasks.limit_waits(1s, () => tuplespace.hold(pattern, forever)) fails :canceled
  held.abandon()
  _ = tuplespace.read(pattern, 0s)
  expect tasks.limit_waits(0s, () => tuplespace.hold(pattern, forever)) fails :canceled
  expect tuplespace.try_hold(pattern)?.try_number == 2
}

test "a sleeper that's stopped before it wakes adds no try" {
  sim.allow_panics(1)
  (jobs, is_leased) = (each_kind(), each(false, true))
  pattern = jobs.pattern()
  expect tasks.isolated(
    () => tasks.all(
      () => {
        pause(1s)
        jobs.post(1)
        if tuplespace.try_read(pattern) is none { panic("the sleeper's work is stopped") }
      },
      () => if is_leased {
        _ = tuplespace.hold_leased(pattern, forever, lease: 1h).confirm()
      } else {
        tuplespace.hold(pattern, forever).confirm()
      },
    )
  ) fails tasks.StopReport(_)

  expect tuplespace.try_hold(pattern)?.try_number == 1
}

test "tries belong to one posted row, and not to its equals or to a fresh post of it" {
  jobs = each_kind()
  pattern = jobs.pattern()
  jobs.post(1)
  jobs.post(1)
  expect tuplespace.try_hold(pattern)?.try_number == 1
  second = tuplespace.hold(pattern, 0s)
  expect second.try_number == 1
  second.confirm()
  third = tuplespace.hold(pattern, 0s)
  expect third.try_number == 2
  tuplespace.post(third.row.fields())
  third.confirm()
  expect tuplespace.try_hold(pattern)?.try_number == 1
}

test "a row that has been tried still equals one that hasn't, however it's got" {
  jobs = each_kind()
  pattern = jobs.pattern()
  jobs.post(1)
  fresh = tuplespace.read(pattern, 0s)
  (_, seen) = tasks.all(
    () => {
      held = tuplespace.hold(pattern, 0s)
      pause(2s)
      held.abandon()
    },
    () => {
      pause(1s)
      tuplespace.read(pattern, forever)
    },
  )

  expect seen == fresh
  expect tuplespace.try_hold(pattern)?.row == fresh
  expect tuplespace.try_read(pattern) == fresh
  expect fresh
    == if each(true, false) {
      tuplespace.remove(pattern, 0s)
    } else {
      try tuplespace.try_remove(pattern)
    }
}
