// Compares the space with two plain lists, on generated timetables of calls.
//
// Each call is made by its own task, a thousand seconds after the last. The times below are chosen
// so that no two events that affect each other fall in the same millisecond.

import random
import sim
import tasks
import tuplespace { Field, Part, Row, Space }
import ../helpers/plain { Value, Want }
import ../helpers/pauses { pause }

const step_ms = 1_000_000
const hold_ms = 1_500_001
const renew_ms = 400_000
const brief_lease_ms = 700_032
const long_lease_ms = 2 * hold_ms

table Patience | ms: Int {
  brief        | 250_000
  medium       | 3_250_000
  long         | 60_250_000
  lasting      | 600_250_000
}

// A holder who renews does so after `renew_ms`.
table Lease | ms: Int        | renewal_ms: Int? {
  zero      | 0              | none
  brief     | brief_lease_ms | none
  long      | long_lease_ms  | none
  shortened | long_lease_ms  | brief_lease_ms - renew_ms
  extended  | brief_lease_ms | long_lease_ms
  revived   | 0              | long_lease_ms
}

// To `repost` is to confirm with the same row as the answer. A holder who has a delay postpones,
// for less or more than what's left of a long lease.
table Action   | delay_ms: Int? {
  read         | none
  remove       | none
  confirm      | none
  abandon      | none
  repost       | none
  put_off      | 301_024
  put_off_long | 2_401_024
}

// Every holder keeps its row for `hold_ms`.
data Ask { action: Action, pattern: List<Part>, patience: Patience?, lease: Lease? }
type Step = post(List<Field>) | ask(Ask)

data Answer { row: Row?, at_ms: Int, try_number: Int? = none, is_late: Bool = false }

fn run(step: Step, number: Int) -> Answer? {
  start = Clock.monotonic()
  pause(1ms * step_ms * number)
  match step {
    :post(fields) => tuplespace.post(fields)
    :ask(ask) => return run_ask(ask, start) catch :timed_out { answer(none, start) }
  }

  none
}

fn answer(take row: Row?, start: MonotonicTime) -> Answer {
  Answer { row, at_ms: (Clock.monotonic() - start).ms() }
}

fn run_ask(ask: Ask, start: MonotonicTime) -> Answer {
  pattern = ask.pattern
  timeout = ask.patience.map(patience => 1ms * patience.ms)
  if ask.action is :read {
    limit = timeout else return answer(tuplespace.try_read(pattern), start)
    return answer(tuplespace.read(pattern, limit), start)
  }

  if ask.action is :remove {
    limit = timeout else return answer(tuplespace.try_remove(pattern), start)
    return answer(tuplespace.remove(pattern, limit), start)
  }

  if ask.lease is some(lease) { return run_leased(ask, lease, timeout, start) }
  held = if timeout is some(limit) {
    tuplespace.hold(pattern, limit)
  } else {
    tuplespace.try_hold(pattern) else return answer(none, start)
  }

  got = Answer { ..answer(copy held.row, start), try_number: held.try_number }
  row = copy held.row
  pause(1ms * hold_ms)
  match ask.action {
    :confirm => held.confirm()
    :repost => held.confirm_with([row.fields()])
    else => if ask.action.delay_ms is some(ms) { held.postpone(1ms * ms) } else { held.abandon() }
  }

  got
}

fn run_leased(ask: Ask, lease: Lease, timeout: Duration?, start: MonotonicTime) -> Answer {
  held = if timeout is some(limit) {
    tuplespace.hold_leased(ask.pattern, limit, 1ms * lease.ms)
  } else {
    tuplespace.try_hold_leased(ask.pattern, 1ms * lease.ms) else return answer(none, start)
  }

  got = Answer { ..answer(copy held.row, start), try_number: held.try_number }
  row = copy held.row
  pause(1ms * renew_ms)
  if lease.renewal_ms is some(ms) { expect held.renew(1ms * ms) == (lease.ms > renew_ms) }
  pause(1ms * (hold_ms - renew_ms))
  if ask.action.delay_ms is some(ms) {
    return Answer { ..got, is_late: not held.postpone(1ms * ms) }
  }

  match ask.action {
    :confirm => Answer { ..got, is_late: not held.confirm() }
    :repost => Answer { ..got, is_late: not held.confirm_with([row.fields()]) }
    else => got
  }
}

// A row, and the number of holds that it has had.
data Posted { fields: List<Field>, tries: Int = 0 }

type Event = offer(Posted) | ask(Int, Ask) | time_out(Int)

// The answers are the real space's, which the model checks as it comes to each.
type Model {
  answers: List<Answer?>,
  agenda: List<(Int, Event)> = [],
  available: List<Posted> = [],
  asleep: List<(Int, Ask)> = [],
  now: Int = 0,
}

fn Model.expect_answer(self, number: Int, fields: List<Field>?) {
  got = @answers[number] else panic("each ask has an answer")
  expect got.at_ms == @now and got.row.map(row => row.fields()) == fields
}

fn Model.give(edit self, number: Int, ask: Ask, row: Posted) {
  from row

  @expect_answer(number, row.fields)
  if ask.action is :read | :remove { return }
  var ends_after = hold_ms
  if ask.lease is some(lease) {
    renewal = if lease.ms > renew_ms { lease.renewal_ms } else { none }
    ends_after = min(hold_ms, renewal.map(ms => renew_ms + ms) else lease.ms)
  }

  is_late = ends_after < hold_ms
  expect @answers[number]?.try_number == row.tries + 1
  expect ask.action is :abandon or @answers[number]?.is_late == is_late
  if is_late or ask.action is :abandon {
    @agenda.push((@now + ends_after, :offer(Posted { ..row, tries: row.tries + 1 })))
  } else if ask.action.delay_ms is some(delay) {
    @agenda.push((@now + hold_ms + delay, :offer(Posted { ..row, tries: row.tries + 1 })))
  } else if ask.action is :repost {
    @agenda.push((@now + hold_ms, :offer(Posted { fields: row.fields })))
  }
}

fn Model.offer(edit self, row: Posted) {
  from row

  var is_taken = false
  for (number, ask) in replace(edit @asleep, []) {
    if plain.matches(ask.pattern, row.fields) and (ask.action is :read or not is_taken) {
      @give(number, ask, row)
      if ask.action is not :read { is_taken = true }
    } else {
      @asleep.push((number, ask))
    }
  }

  if not is_taken { @available.push(row) }
}

fn Model.ask(edit self, number: Int, ask: Ask) {
  from ask

  if not @available.any(row => plain.matches(ask.pattern, row.fields)) {
    patience = ask.patience else return @expect_answer(number, none)
    @asleep.push((number, ask))
    @agenda.push((@now + patience.ms, :time_out(number)))
    return
  }

  // The space may choose the leading field, and then has to give the oldest match that has it.
  chosen = @answers[number]?.row else panic("a matching row was available")
  at = @available.find_where(row => {
    plain.matches(ask.pattern, row.fields) and row.fields[0] == chosen.field(0)
  }) else panic("the row wasn't available")

  @give(number, ask, copy @available[at])
  if ask.action is not :read { _ = @available.remove(at) }
}

fn Model.play(edit self) {
  while @agenda.find_min_by(entry => entry.0) is some(next) {
    (time, event) = @agenda.remove(next)
    @now = time
    match event {
      :offer(row) => @offer(row)
      :ask(number, ask) => @ask(number, ask)
      :time_out(number) => if @asleep.find_where(entry => entry.0 == number) is some(at) {
        _ = @asleep.remove(at)
        @expect_answer(number, none)
      }
    }
  }
}

fn check(steps: [Step]) {
  sim.set_max_delay(0ms)
  start = Clock.monotonic()
  var model = Model { answers: tasks.map_index(steps.size, n => run(steps[n], n)) }
  for number, step in steps {
    event: Event = match step {
      :post(fields) => :offer(Posted { fields })
      :ask(ask) => :ask(number, ask)
    }

    model.agenda.push((number * step_ms, event))
  }

  model.play()

  // Once the last delay is over, what's left is exactly what the model has left.
  pause(max(start + 1ms * model.now - Clock.monotonic(), 0s))
  for row in model.available {
    held = tuplespace.hold(row.fields.map(field => plain.exact_part(field)), 0s)
    expect held.try_number == row.tries + 1
    held.confirm()
  }

  for step in steps {
    :post(fields) = step else continue
    expect tuplespace.try_read(fields.map(field => plain.wildcard_for(field))) is none
  }
}

with Space = tuplespace.new()

type SmallStep = post(Value, Value) | ask(Action, [Want; 2], Patience?, Lease?)
type SmallSteps = List<SmallStep> where it.size <= 24

// Each row ends with the number of the step that posted it, which tells equal rows apart.
fn check_small(steps: [SmallStep]) {
  check(List.filled_by(steps.size, number => match steps[number] {
    :post(a, b) => Step.post(plain.fields_of([a, b]) + [:int(number)])
    :ask(action, wants, patience, lease) => {
      Step.ask(Ask { action, pattern: plain.parts_of(wants) + [:any_int], patience, lease })
    }
  }))
}

test "calls end when and how a plain model says" (steps: SmallSteps) { check_small(steps) }

// Mixed shapes seldom meet, so these timetables are long and keep to one.
test "crowded calls end when and how a plain model says" (seed: u64) {
  var rng = random.new(seed)
  values = [Value.one, :two]
  wants = [Want.exactly(:one), :exactly(:two), :like(:one)]
  check_small(List.filled_by(40, _ => {
    if rng.below(3) == 0 {
      return SmallStep.post(values[rng.below(2)], values[rng.below(2)])
    }

    SmallStep.ask(
      Action.all[rng.below(Action.all.size)],
      [wants[rng.below(3)], wants[rng.below(3)]],
      Patience.all.get(rng.below(5)),
      Lease.all.get(rng.below(12)),
    )
  }))
}

// Returns eight fields, whose kinds are different for each number below 256.
fn shape_marker(number: Int) -> List<Field> {
  List.filled_by(8, bit => if ((number >> bit) & 1) == 0 { Field.int(0) } else { Field.text("") })
}

// Leaves every stripe with so many shapes that it drops the bays of others as they empty.
fn crowd_stripes() {
  for number in 0..64 {
    for lead in 0..64 {
      fields = [Field.int(lead)] + shape_marker(number)
      tuplespace.post(fields)
      _ = tuplespace.try_remove(fields.map(field => plain.exact_part(field)))
    }

    _ = tuplespace.try_read([Part.any_int] + shape_marker(number).map(plain.exact_part))
  }
}

// A few of the long ones are enough to have a shelf compacted.
const texts: List<Text> = ["", "x".repeat(3000)]

// Spells of mostly posts and of mostly asks take turns, so that shelves and lines of sleepers each
// grow long, are indexed, and are compacted behind those who stay.
fn long_timetable(edit rng: random.Rng, shape_count: Int) -> List<Step> {
  (lead_count, key_count) = ([1, 2][rng.below(2)], [4, 40][rng.below(2)])
  List.filled_by(800, number => {
    (lead, key) = (rng.below(lead_count), rng.below(key_count))
    marker = if shape_count == 1 { List<Field>() } else { shape_marker(rng.below(shape_count)) }
    if rng.below(10) < [1, 8, 3, 6][number / 200] {
      fields: List<Field> = [:int(lead), :int(key), :int(number), :text(texts[rng.below(2)])]
      return Step.post(fields + marker)
    }

    pattern: List<Part> = [
      if rng.below(4) == 0 { :any_int } else { :int(lead) },
      if rng.below(8) == 0 { :any_int } else { :int(key) },
      :any_int,
      if rng.below(4) == 0 { :text(texts[rng.below(2)]) } else { :any_text },
    ]

    Step.ask(Ask {
      action: Action.all[rng.below(Action.all.size)],
      pattern: pattern + marker.map(field => plain.wildcard_for(field)),
      patience: Patience.all.get(rng.below(5)),
      lease: Lease.all.get(rng.below(12)),
    })
  })
}

test "hundreds of calls on one shape end when and how a plain model says" (seed: u64) {
  var rng = random.new(seed)
  check(long_timetable(edit rng, shape_count: 1))
}

test "calls on many shapes, whose empty bays are dropped, end as a plain model says" (seed: u64) {
  var rng = random.new(seed)
  crowd_stripes()
  check(long_timetable(edit rng, shape_count: [10, 100][rng.below(2)]))
}
