// Posting, finding and waiting, and the helpers that the tests of this module's parts share.

import sim
import ./helpers/pauses { pause }

with Space = new()

const any_job: [Part] = [:text("job"), :any_int]

// This pattern is wide, and matches the same rows as `any_job` as long as only jobs are posted.
const any_pair: [Part] = [:any_text, :any_int]

fn job(number: Int) -> Row { Row([:text("job"), :int(number)]) }

fn post_job(number: Int) { post([:text("job"), :int(number)]) }

const any_note: [Part] = [:text("note"), :any_text]

const wide_note: [Part] = [:any_text, :any_text]

fn note(text: Str) -> Row { Row([:text("note"), :text(text)]) }

const modes: List<Mode> = [:read, :remove, :hold, :lease(1h)]

// Makes a waiting call, and confirms it if it's a hold.
fn wait_as(mode: Mode, pattern: [Part], timeout: Duration) -> Row {
  match mode {
    :read => read(pattern, timeout)
    :remove => remove(pattern, timeout)
    :hold => {
      held = hold(pattern, timeout)
      row = copy held.row
      held.confirm()
      row
    }
    :lease(length) => {
      held = hold_leased(pattern, timeout, length)
      row = copy held.row
      expect held.confirm()
      row
    }
  }
}

fn row_or_none(mode: Mode, pattern: [Part], timeout: Duration) -> Row? {
  wait_as(mode, pattern, timeout) catch :timed_out { none }
}

// Lies down as `remove` or `read` does, without sleeping.
fn lie_down(pattern: [Part], mode: Mode) -> OpenWait {
  :asleep(guard, _) = take get_or_enlist(pattern, mode) else panic("a row was there")
  guard
}

fn begin_post(number: Int) -> Posted {
  Space.post(home_of(job(number)), job(number).shape(), job(number))
}

fn park(number: Int) -> Parked {
  expect try_read([:any_text, :int(number)]) is none  // The stripes now watch for this row.
  :parked(parked) = begin_post(number) else panic("it's watched")
  parked
}

fn deliver_now(parked: Parked) -> Audience {
  deliver_parked(home_of(parked.row), parked.row) else panic("nobody comes between its steps")
}

fn lease_job(number: Int) -> LeasedHold {
  post_job(number)
  try_hold_leased(any_job, 1h) else panic("it was just posted")
}

test "a row can be read many times, and removed once" {
  pattern = each(any_job, any_pair)
  post_job(7)
  expect try_read(pattern) == job(7) and try_read(pattern) == job(7)
  expect try_remove(pattern) == job(7)
  expect try_read(pattern) is none and try_remove(pattern) is none
}

test "a row that's posted twice is there twice" {
  post_job(7)
  post_job(7)
  expect try_remove(any_job) == job(7) and try_remove(any_job) == job(7)
  expect try_remove(any_job) is none
}

test "a pattern finds only rows of its own shape and values" {
  post_job(7)
  expect try_read([:text("job")]) is none and try_read([:text("job"), :any_int, :any_int]) is none
  expect try_read([:text("job"), :any_float]) is none and try_read([:any_text, :int(8)]) is none
}

test "a row may be empty" {
  post([])
  expect try_remove([]) == Row([]) and try_remove([]) is none
}

test "an inner space is separate from the one around it" {
  post_job(1)
  with Space = new() {
    expect try_read(any_job) is none
    post_job(2)
  }

  expect try_remove(any_job) == job(1) and try_remove(any_job) is none
}

test "a wait returns a row that's already there, even with no time to wait" {
  mode = each(modes)
  post_job(7)
  expect wait_as(mode, each(any_job, any_pair), 0s) == job(7)
  expect (try_read(any_job) is not none) == (mode is :read)
}

test "a wait times out on time, and doesn't take a later row" {
  sim.set_max_delay(0ms)
  timeout = each(0s, 3s)
  start = Clock.monotonic()
  expect wait_as(each(modes), each(any_job, any_pair), timeout) fails :timed_out
  expect Clock.monotonic() - start == timeout
  post_job(7)
  expect try_remove(any_job) == job(7)
}

test "a post goes straight to a sleeping taker, and a newcomer can't get in first" {
  (mode, pattern) = (each(Mode.remove, Mode.hold, Mode.lease(1h)), each(any_job, any_pair))
  (_, taken) = tasks.all(
    () => {
      pause(1s)
      post_job(7)
      expect try_read(any_job) is none and try_remove(any_job) is none
    },
    () => wait_as(mode, pattern, forever),
  )

  expect taken == job(7)
}

test "takers are served in the order that they came, whatever their patterns" {
  patterns: List<[Part]> = [any_job, any_pair, [:text("job"), :int(7)], [:any_text, :int(7)]]
  order = [each(0..4), each(0..4), each(0..4)]
  ends = tasks.map_index(4, n => {
    pause(1s * n)
    if n < 3 {
      _ = remove(patterns[order[n]], forever)
    } else {
      for _ in 0..3 {
        post_job(7)
        pause(1s)
      }
    }

    Clock.monotonic()
  })

  expect ends.is_sorted()
}

test "every sleeping reader sees a row that a taker gets" {
  order = [Mode.read, :remove, :read, :read, :remove]
  (_, seen) = tasks.all(
    () => {
      pause(10s)
      post_job(7)
    },
    () => tasks.map_index(order.size, n => {
      pause(1s * n)
      row_or_none(order[n], if n % 2 == 0 { any_job } else { any_pair }, 1m)
    }),
  )

  expect seen == [some(job(7)), some(job(7)), some(job(7)), some(job(7)), none]
}

test "an abandoned row goes to whoever has fallen asleep meanwhile" {
  (mode, pattern) = (each(modes), each(any_job, any_pair))
  post_job(7)
  (_, row) = tasks.all(
    () => {
      held = hold(any_job, 0s)
      pause(2s)
      held.abandon()
    },
    () => {
      pause(1s)
      wait_as(mode, pattern, forever)
    },
  )

  expect row == job(7)
}

test "a canceled wait takes nothing" {
  (mode, pattern) = (each(modes), each(any_job, any_pair))
  tasks.limit_waits(1s, () => {
    expect wait_as(mode, pattern, forever) fails :canceled
    post_job(7)
    expect wait_as(mode, pattern, forever) fails :canceled
  })

  expect try_remove(any_job) == job(7)
}

test "a canceled task can still make the calls that don't wait" {
  tasks.limit_waits(0s, () => {
    expect tasks.is_canceled()
    post_job(7)
    (try_hold(any_pair) else panic("it was just posted")).abandon()
    (try_hold(any_job) else panic("it was just put back")).confirm()
    expect try_remove(any_pair) is none
  })
}

test "a sleeper that's stopped takes nothing, even if a row had been handed to it" {
  sim.allow_panics(1)
  (mode, pattern, was_served) = (each(modes), each(any_job, any_pair), each(true, false))
  expect tasks.isolated(
    () => tasks.all(
      () => {
        pause(1s)
        if was_served { post_job(7) }
        if try_read([]) is none { panic("the sleeper's work is stopped") }
      },
      () => wait_as(mode, pattern, forever),
    )
  ) fails tasks.StopReport(_)

  if not was_served { post_job(7) }
  expect try_remove(any_job) == job(7) and try_remove(any_job) is none
}
