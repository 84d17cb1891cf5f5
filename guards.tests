// Stops a caller before each of its steps in turn. Its cleanups then have all the time that they
// need, or are each stopped after a step or two.

import sim
import ./helpers/fuse { Countdown, Fuse, Stopping }
import ./helpers/pauses { pause }
import ./helpers/queues { each_text, long_text, short_text }

with Space = new_stripes(), Audit = Auditor {}

// It's a port so that it sees the stripes themselves, even when a test has wrapped them.
port Audit {
  expect_nothing_left()
}

data Auditor {}

Auditor is Audit {
  // No row, request, lease or answer is left anywhere.
  fn expect_nothing_left(self) {
    for stripe in Space.list() {
      expect stripe.held.is_empty() and stripe.parked.is_empty()
      expect stripe.as_home.staged.is_empty() and stripe.as_home.orphans.is_empty()

      // A cleanup that's stopped can't know that it won't start again, so its loan is remembered.
      expect stripe.as_home.returned_loans.size <= Int(Fuse.count returned :stop_cleanup)
      expect stripe.as_home.leases.is_empty() and stripe.as_home.recovery is none
      expect every _, bay in stripe.bays { bay.is_empty() }
      if stripe.as_wide is some(wide) {
        expect wide.grants.is_empty() and wide.lease_homes.is_empty() and wide.visitors.is_empty()
      }
    }
  }
}

// No caller makes this many steps, so each test's last runs aren't stopped at all.
const max_steps = 20

// A visit to any other stripe does nothing that these tests could see.
fn countdown() -> Countdown {
  Countdown([home_of(note("")), wide_stripe], each_cleanup_limit())
}

fn every_stripe() -> List<Int> { List.filled_by(wide_stripe + 1, stripe => stripe) }

fn each_cleanup_limit() -> Int? { each(none, some(1), some(2)) }

fn finishes(steps: Int, work: concurrent fn()) -> Bool {
  has_finished = fuse.finishes(steps, work)
  expect has_finished or steps < max_steps - 1
  has_finished
}

// Has a reader of each kind and perhaps a taker fall asleep while some work runs, and then takes
// what's left. Returns whether the row came, which it has to do once at most, and for all of them.
fn is_delivered(row: Row, taker: [Part]?, work: concurrent fn()) -> Bool {
  (_, got) = tasks.all(work, () => tasks.map_index(3, n => {
    pause(1s)
    if n < 2 { return row_or_none(:read, [any_note, wide_note][n], 1m) }
    row_or_none(:remove, try taker, 1m)
  }))

  taken = got[2] else try_remove(any_note)
  expect got[0] == taken and got[1] == taken and try_read(any_note) is none
  expect (taken is none or taken == row) and (taker is none or got[2] == taken)
  taken is not none
}

test "a poster that's stopped at any step has posted to everyone or to nobody"
    with Fuse = countdown(), Space = Stopping {} {
  (row, steps) = (note(each_text()), each(0..max_steps))
  taker = each(some(any_note), some(wide_note), none)
  has_posted = is_delivered(row, taker, () => {
    pause(2s)
    _ = finishes(steps, () => post(row.fields()))
  })

  expect has_posted == (steps > 0)
  Audit.expect_nothing_left()
}

test "a holder that's stopped at any step of taking or abandoning puts its row back once"
    with Fuse = countdown(), Space = Stopping {} {
  (row, steps) = (note(each_text()), each(0..max_steps))
  (pattern, taker) = (each(any_note, wide_note), each(some(any_note), some(wide_note), none))
  expect is_delivered(row, taker, () => {
    _ = tasks.all(
      () => finishes(steps, () => {
        held = hold(pattern, forever) catch _ { panic("the row is coming") }
        pause(2s)
        held.abandon()
      }),
      () => {
        pause(1500ms)
        post(row.fields())
      },
    )
  })

  Audit.expect_nothing_left()
}

// The holder is stopped while it waits, renews or abandons. Its lease may have run out by then.
test "a leased holder that's stopped at any step puts its row back once"
    with Fuse = countdown(), Space = Stopping {} {
  (row, steps, lease) = (note(long_text), each(0..max_steps), each(0s, 1s, forever))
  (pattern, taker) = (each(any_note, wide_note), each(some(any_note), some(wide_note), none))
  expect is_delivered(row, taker, () => {
    _ = tasks.all(
      () => finishes(steps, () => {
        held = hold_leased(pattern, forever, lease) catch _ { panic("the row is coming") }
        pause(2s)
        _ = held.renew(1h)
        held.abandon()
      }),
      () => {
        pause(1500ms)
        post(row.fields())
      },
    )
  })

  Audit.expect_nothing_left()
}

// Only a sleeper's alarm can move the row on, since the holder never ends its hold in time.
test "a poster that's stopped at any step leaves nobody asleep behind the lease that it starts"
    with Fuse = countdown(), Space = Stopping {} {
  (row, steps) = (note(short_text), each(1..max_steps))
  (holder, taker) = (each(any_note, wide_note), each(any_note, wide_note))
  busy = lie_down(holder, :lease(1s))
  (_, taken) = tasks.all(
    () => {
      pause(1s)
      _ = finishes(steps, () => post(row.fields()))
    },
    () => hold(taker, 1m),
  )

  expect taken.row == row and taken.try_number == 2
  taken.confirm()
  expect not LeasedHold.of(try collect(busy)).confirm() and try_read(any_note) is none
  Audit.expect_nothing_left()
}

test "a renewal that's stopped at any step has either done nothing or told the sleepers"
    with Fuse = countdown(), Space = Stopping {} {
  (row, steps, pattern) = (note(short_text), each(0..max_steps), each(any_note, wide_note))
  post(row.fields())
  held = try try_hold_leased(any_note, 1h)
  (_, seen) = tasks.all(
    () => {
      pause(1s)
      _ = finishes(steps, () => { _ = held.renew(1s) })
    },
    () => row_or_none(:read, pattern, 1m),
  )

  expect (seen is none) == (steps == 0) and held.confirm() == (steps == 0)
}

test "a caller that's stopped at any step of another's recovery leaves it for the next"
    with Fuse = countdown(), Space = Stopping {} {
  (row, steps) = (note(short_text), each(0..max_steps))
  (taker, mode) = (each(any_note, wide_note), each(Mode.remove, Mode.lease(1h)))
  post(row.fields())
  held = try try_hold_leased(any_note, 1h)
  sleepers = [lie_down(taker, mode), lie_down(any_note, :read), lie_down(wide_note, :read)]
  expect held.renew(0s)
  _ = finishes(steps, () => { _ = try_read(any_note) })
  expect try_read(any_note) is none
  for sleeper in take sleepers {
    found = try collect(sleeper)
    expect found.row == row.after_try()
    if found.custody is :leased(_) { expect LeasedHold.of(found).confirm() }
  }

  expect try_read(any_note) is none
  Audit.expect_nothing_left()
}

test "a taker that's stopped at any step has taken its row only if its call returned"
    with Fuse = countdown(), Space = Stopping {} {
  (row, steps) = (note(each_text()), each(0..max_steps))
  (mode, pattern, delay) = (each(modes), each(any_note, wide_note), each(0s, 2s))
  (has_returned, _) = tasks.all(
    () => finishes(steps, () => {
      pause(1s)
      expect row_or_none(mode, pattern, 1m) == row
    }),
    () => {
      pause(delay)
      post(row.fields())
    },
  )

  expect try_remove(any_note) == if has_returned and mode is not :read { none } else { some(row) }
  Audit.expect_nothing_left()
}

const delayed_count = 40

// Has notes come due a second from now, under the given name.
fn postpone_notes(name: Str) {
  for _ in 0..delayed_count {
    post([:text(name), :text("delayed")])
    (try_hold([:text(name), :text("delayed")]) else panic("it was just posted")).postpone(1s)
  }
}

// All of a worker's cleanups also share a limit, so none of them may work through others' rows.
test "a stopped holder's cleanups make few steps, however many delays have just ended"
    with Fuse = Countdown(every_stripe()), Space = Stopping {} {
  (row, steps) = (note(each_text()), each(0..4))
  (lease, name, is_watched) = (each(none, some(1h)), each("note", "other"), each(false, true))
  own: [Part; 2] = [:text("note"), :text(row.text(1))]
  postpone_notes(name)
  post(row.fields())
  _ = tasks.all(
    () => finishes(steps, () => {
      held = if lease is none { try_hold(own) } else { none }
      leased = if lease is some(length) { try_hold_leased(own, length) } else { none }
      pause(2s)
      _ = take (held, leased)
    }),
    () => {
      // This reader is too busy to answer its alarm.
      pause(500ms)
      if not is_watched { return }
      :asleep(reader, alarm) = take get_or_enlist(wide_note, :read) else return
      _ = check_alarm(reader.ticket, wide_note, alarm)
      pause(1h)
      _ = collect(reader)
    },
  )

  pause(1s)
  expect Fuse.cleanup_steps() <= 10
  expect try_remove(own) == row and try_read(own) is none
  for _ in 0..delayed_count { expect try_remove([:text(name), :any_text]) is not none }
  expect try_read(wide_note) is none
  Audit.expect_nothing_left()
}

// Waits for a note and postpones it, two seconds later, for ten.
fn postpone_note(pattern: [Part], lease: Duration?) {
  if lease is some(length) {
    held = hold_leased(pattern, forever, length) catch _ { panic("the row is coming") }
    pause(2s)
    expect held.postpone(10s)
  } else {
    held = hold(pattern, forever) catch _ { panic("the row is coming") }
    pause(2s)
    held.postpone(10s)
  }
}

// Posts a row while some work is asleep for it. Returns the hold of a taker who then falls asleep,
// and how long that one waited.
fn next_hold(row: Row, pattern: [Part], work: concurrent fn()) -> (Hold, Duration) {
  sim.set_max_delay(0ms)
  (_, got) = tasks.all(work, () => {
    pause(1s)
    post(row.fields())
    start = Clock.monotonic()
    (hold(pattern, 1m), Clock.monotonic() - start)
  })

  got
}

// Only the next taker's alarm can bring the row back, since nobody else makes a call.
test "a holder that's stopped at any step has postponed its row for the whole delay or not at all"
    with Fuse = countdown(), Space = Stopping {} {
  (row, steps, lease) = (note(each_text()), each(0..max_steps), each(none, some(1h)))
  (pattern, taker) = (each(any_note, wide_note), each(any_note, wide_note))
  (held, waited) =
    next_hold(row, taker, () => { _ = finishes(steps, () => postpone_note(pattern, lease)) })

  if Space.postpone.calls.size + Space.renew.calls.size > 0 {
    expect waited == 12s and held.try_number == 2
  } else {
    expect waited <= 2s
  }

  expect held.row == row
  held.confirm()
  pause(2h)
  expect try_read(any_note) is none
  Audit.expect_nothing_left()
}

// The tests below give a caller a row that's large for its memory. Its cleanups have that limit
// too, so none of them may need room for the row.

const small_memory = 256 << 10

fn large_note() -> Row { note("x".repeat(small_memory * each(3, 6, 9, 15, 80) / 10)) }

// Runs some work with little memory, and returns whether it ended.
fn fits(work: concurrent fn()) -> Bool {
  sim.allow_panics(20)
  tasks.isolated(limits: tasks.Limits { memory: small_memory }, () => {
    work()
    true
  }) catch tasks.StopReport(_) {
    false
  }
}

test "a poster with little memory has posted to everyone or to nobody" {
  (row, taker) = (large_note(), each(some(any_note), some(wide_note), none))
  has_posted = is_delivered(row, taker, () => {
    pause(2s)
    expect fits(() => post(row.fields())) or row.text(1).size > small_memory / 2
  })

  expect has_posted or row.text(1).size > small_memory
  Audit.expect_nothing_left()
}

test "a holder with little memory puts back the row that it's handed, once" {
  (row, taker) = (large_note(), each(some(any_note), some(wide_note), none))
  (pattern, panics) = (each(any_note, wide_note), each(true, false))
  expect is_delivered(row, taker, () => {
    _ = tasks.all(
      () => fits(() => {
        held = hold(pattern, forever) catch _ { panic("the row is coming") }
        pause(2s)
        if panics { panic("the job is bad") }
        held.abandon()
      }),
      () => {
        pause(1500ms)
        post(row.fields())
      },
    )
  })

  Audit.expect_nothing_left()
}

test "a holder with little memory puts back the row that it finds, once" {
  (row, pattern, is_watched) = (large_note(), each(any_note, wide_note), each(true, false))

  // With this many wide patterns asleep, every row of their shape is relayed.
  others = List.filled_by(if is_watched { 20 } else { 0 }, n => {
    lie_down([:any_text, :text("{n}")], :read)
  })

  post(row.fields())
  _ = fits(() => (try_hold(pattern) else panic("it was just posted")).abandon())
  expect try_remove(any_note) == row and try_read(any_note) is none
  for other in take others { expect collect(other) is none }
  Audit.expect_nothing_left()
}

test "a leased holder with little memory puts back the row that it's handed, once" {
  (row, taker) = (large_note(), each(some(any_note), some(wide_note), none))
  (pattern, lease) = (each(any_note, wide_note), each(1s, forever))
  expect is_delivered(row, taker, () => {
    _ = tasks.all(
      () => fits(() => {
        held = hold_leased(pattern, forever, lease) catch _ { panic("the row is coming") }
        pause(2s)
        held.abandon()
      }),
      () => {
        pause(1500ms)
        post(row.fields())
      },
    )
  })

  Audit.expect_nothing_left()
}

test "a holder with little memory postpones its row or puts it back, once" {
  (row, lease) = (large_note(), each(none, some(1h)))
  (pattern, taker) = (each(any_note, wide_note), each(any_note, wide_note))
  (held, waited) = next_hold(row, taker, () => { _ = fits(() => postpone_note(pattern, lease)) })
  expect held.row == row
  expect waited == 12s or (waited <= 2s and row.text(1).size > small_memory / 2)
  held.confirm()
  pause(2h)
  expect try_read(any_note) is none
  Audit.expect_nothing_left()
}

test "a caller with little memory needs no room for the row of another's recovery" {
  row = large_note()
  post(row.fields())
  held = try try_hold_leased(any_note, 1h)
  reader = lie_down(wide_note, :read)
  expect held.renew(0s)
  tasks.isolated(limits: tasks.Limits { memory: small_memory }, () => {
    expect try_read([:text("note"), :text("")]) is none
  })

  expect collect(reader)?.row == row.after_try() and try_remove(any_note) == row
}

test "a wide holder that's stopped by the size of its row puts it back" {
  sim.allow_panics(20)
  row = note("x".repeat(8 << 20))
  _ = tasks.all(
    () => {
      pause(1s)
      post(row.fields())
    },
    () => expect tasks.isolated(limits: tasks.Limits { memory: 1 << 20 }, () => {
      held = hold(wide_note, forever)
      pause(1s)
      held.confirm()
    }) fails tasks.StopReport(_),
  )

  expect try_remove(any_note)?.text(1).size == row.text(1).size and try_read(any_note) is none
}

// The tests below stop a worker that's confirming a note with three answers.

const any_result: [Part] = [:text("result"), :any_int, :any_text]
const wide_score: [Part] = [:any_int, :any_float]

fn answers_with(text: Str) -> List<List<Field>> {
  from text

  [[:text("result"), :int(1), :text(text)], [:int(7), :float(0.5)], [:text("job"), :int(1)]]
}

// An answer's text has no part in its home.
fn answering_countdown() -> Countdown {
  homes = answers_with("").map(fields => home_of(Row(fields)))
  Countdown([home_of(note("")), wide_stripe] + homes, each_cleanup_limit())
}

// Has some work run while a wide taker is asleep for the second answer, and then takes what's left.
// Returns whether the answers came, which all have to do once unless the note is back.
fn is_answered(row: Row, answers: [List<Field>], work: concurrent fn()) -> Bool {
  post(row.fields())
  (_, score) = tasks.all(
    () => {
      pause(1s)
      work()
    },
    () => row_or_none(:remove, wide_score, 1m),
  )

  back = try_remove(any_note)
  expect back is none or back == row
  for at, got in [try_remove(any_result), score, try_remove(any_job)] {
    expect got == if back is none { some(Row(answers[at])) } else { none }
  }

  for pattern in [any_note, any_result, wide_score, any_job] { expect try_read(pattern) is none }
  back is none
}

test "a worker that's stopped at any step of confirming has posted all its answers or none"
    with Fuse = answering_countdown(), Space = Stopping {} {
  (row, steps) = (note(each_text()), each(0..max_steps))
  answers = answers_with("x".repeat(100))
  has_answered = is_answered(row, answers, () => {
    _ = finishes(steps, () => (try_hold(any_note) else panic("it's there")).confirm_with(answers))
  })

  // It takes the note and stages three answers, and then a long note has to be closed.
  expect has_answered == (steps >= 4 + Int(row.packed().is_long()))
  Audit.expect_nothing_left()
}

test "a stopped leased worker has posted all its answers or none, and none if its lease ran out"
    with Fuse = answering_countdown(), Space = Stopping {} {
  (row, steps, lease) = (note(short_text), each(0..max_steps), each(0s, 1h))
  answers = answers_with("x".repeat(100))
  has_answered = is_answered(row, answers, () => {
    _ = finishes(steps, () => {
      held = try_hold_leased(any_note, lease) else panic("it's there")
      expect held.confirm_with(answers) == (lease > 0s)
    })
  })

  expect has_answered == (steps >= 5 and lease > 0s)
  Audit.expect_nothing_left()
}

const part_count = 30
const queue_count = 3

// There are more of these than there can be cleanups in a row.
fn parts() -> List<List<Field>> {
  List.filled_by(part_count, n => [:int(n % queue_count), :int(n)])
}

// Nobody makes a call after the stop but the sleepers, who lie down one after another.
test "a stopped worker's answers reach the sleepers in order, however little its cleanups can do"
    with Fuse = Countdown(every_stripe(), each_cleanup_limit()), Space = Stopping {} {
  (steps, sleeper_count) = (each(part_count - 1..part_count + 12), each(0, 4, part_count))
  (mode, is_wide) = (each(modes), each(false, true))
  post(note("").fields())
  (_, got) = tasks.all(
    () => {
      pause(1m)
      _ = fuse.finishes(steps, () => {
        (try_hold(any_note) else panic("it's there")).confirm_with(parts())
      })
    },
    () => tasks.map_index(sleeper_count, n => {
      pause(1s * n)
      lead: Part = if is_wide { :any_int } else { :int(n % queue_count) }
      row_or_none(mode, [lead, if mode is :read { :int(n) } else { :any_int }], 1h)?.int(1)
    }),
  )

  has_answered = try_remove(any_note) is none
  expect has_answered == (steps > part_count)
  expect got == List.filled_by(sleeper_count, n => if has_answered { some(n) } else { none })
  if has_answered {
    for n in (if mode is :read { 0 } else { sleeper_count })..part_count {
      expect try_remove([:int(n % queue_count), :any_int])?.int(1) == n
    }
  }

  expect try_read([:any_int, :any_int]) is none
  Audit.expect_nothing_left()
}

test "a worker with little memory has posted all its answers or none" {
  text = "x".repeat(each(1000, 100_000, 200_000, 300_000, 1_000_000))
  (row, answers) = (note(each_text()), answers_with(text))
  has_answered = is_answered(row, answers, () => {
    _ = fits(() => (try_hold(any_note) else panic("it's there")).confirm_with(answers))
  })

  expect has_answered or text.size > small_memory / 2
  Audit.expect_nothing_left()
}
