// Callers on several cores at once. The simulation switches cores at each step under a lock, and a
// test fails if a caller is left asleep forever.

import concurrency_check { Call, Timing }
import cores
import random
import sim
import tasks
import tuplespace { Part, Space }
import ../helpers/pauses { pause }

with Space = tuplespace.new()

// Rows are `(queue, number)`, and a pattern names the queue or leaves it wild.
fn pattern_for(queue: Int?) -> [Part; 2] {
  [if queue is some(n) { Part.int(n) } else { Part.any_int }, :any_int]
}

test "a post that races a caller's falling asleep always wakes it" {
  pattern = pattern_for(each(some(1), none))
  is_reader = each(true, false)
  simulate(only: [], () => cores.each(2, core => {
    if core == 0 { return tuplespace.post([:int(1), :int(7)]) }
    row = if is_reader {
      tuplespace.read(pattern, forever)
    } else {
      tuplespace.remove(pattern, forever)
    }

    expect row.int(1) == 7
  }))
}

test "a row that races a timeout or a cancel is either returned or left" {
  pattern = pattern_for(each(some(1), none))
  (timeout, deadline) = each((5ms, 1h), (1h, 5ms))
  taken = simulate(only: [], () => cores.map([0, 1], core => {
    if core == 0 {
      pause(1ms * Sim.below(10))
      tuplespace.post([:int(1), :int(7)])
      return false
    }

    _ = tasks.limit_waits(deadline, () => tuplespace.remove(pattern, timeout)) catch _ {
      return false
    }

    true
  }))

  expect taken[1] == (tuplespace.try_remove(pattern) is none)
}

test "workers that abandon and confirm take each row exactly once" {
  queues: List<Int?> = [some(1), none, some(1), none]
  taken = simulate(only: [], () => cores.map([0, 1, 2, 3], core => {
    tuplespace.post([:int(1), :int(core)])
    pattern = pattern_for(queues[core])
    tuplespace.hold(pattern, forever).abandon()
    held = tuplespace.hold(pattern, forever)
    number = held.row.int(1)
    held.confirm()
    number
  }))

  expect taken.sorted() == [0, 1, 2, 3] and tuplespace.try_read(pattern_for(none)) is none
}

test "a worker that's canceled at any point loses no row" {
  pattern = pattern_for(each(some(1), none))
  confirmed = simulate(only: [], () => cores.map([0, 1, 2], core => {
    if core == 0 {
      for number in 0..2 {
        pause(1ms * Sim.below(5))
        tuplespace.post([:int(1), :int(number)])
      }

      return List<Int>()
    }

    tasks.limit_waits(1ms * Sim.below(12), () => {
      var numbers = List<Int>()
      loop {
        held = tuplespace.hold(pattern, forever) catch :canceled { return numbers }
        if tasks.sleep(2ms) is not :woke { return numbers }
        numbers.push(held.row.int(1))
        held.confirm()
      }
    })
  }))

  var numbers = confirmed.flatten()
  while tuplespace.try_remove(pattern) is some(row) { numbers.push(row.int(1)) }
  expect numbers.sorted() == [0, 1]
}

type Pair = (Int, Int)
type Request = post(Pair) | read(Int?) | remove(Int?) | try_remove(Int?)
data Reply { row: Pair? }

fn make(request: Request) -> Reply {
  row: tuplespace.Row? = match request {
    :post((queue, number)) => {
      tuplespace.post([:int(queue), :int(number)])
      none
    }
    :read(queue) => tuplespace.read(pattern_for(queue), 5ms) catch _ { none }
    :remove(queue) => tuplespace.remove(pattern_for(queue), 5ms) catch _ { none }
    :try_remove(queue) => tuplespace.try_remove(pattern_for(queue))
  }

  Reply { row: row.map(found => (found.int(0), found.int(1))) }
}

fn fits(edit rows: Set<Pair>, call: Call<Request, Reply>) -> Bool {
  queue = match call.request {
    :post(row) => return rows.add(row)
    :read(wanted) | :remove(wanted) | :try_remove(wanted) => wanted
  }

  matching = rows.filter(row => queue is none or queue == row.0)
  found = call.result?.row else return matching.is_empty()
  if call.request is not :read(_) { rows.swap_remove(found) }
  matching.has(found)
}

test "calls on three cores have the results of some one order of them" (seed: u64) {
  var rng = random.new(seed)
  plans = List.filled_by(3, core => List.filled_by(5, n => {
    queue = [0, 1].get(rng.below(3))
    match rng.below(5) {
      0 => Request.read(queue)
      1 => Request.remove(queue)
      2 => Request.try_remove(queue)
      else => Request.post((rng.below(2), 10 * core + n))
    }
  }))

  calls = concurrency_check.merge(simulate(only: [], () => cores.map(plans, plan => {
    plan.map(request => concurrency_check.call(request, Timing { gaps: [0s, 2ms] }, make))
  })))

  expect calls.all(call => call.result is not none)
  expect concurrency_check.find_violation(Set<Pair>(), calls, fits) is none
}

test "a row that a sleeper has read can be taken at once" {
  simulate(only: [], () => cores.each(2, core => {
    if core == 0 {
      pause(1ms * Sim.below(3))
      return tuplespace.post([:int(1), :int(7)])
    }

    _ = tuplespace.read(pattern_for(none), forever)
    expect tuplespace.try_remove(pattern_for(1)) is not none
  }))
}

// The post begins first, and may be held up while both takers lie down.
test "a post that's under way still goes to the taker who came first" {
  queues: [Int?; 2] = each([some(1), none], [none, some(1)])
  expect tuplespace.try_read(pattern_for(none)) is none  // The stripes now watch this shape.
  taken = simulate(only: [], () => cores.map([0, 1], core => {
    if core == 0 {
      tuplespace.post([:int(1), :int(7)])
      return List<Bool>()
    }

    tasks.map_index(2, n => {
      if n == 1 { pause(1s) }
      _ = tuplespace.remove(pattern_for(queues[n]), 1m) catch :timed_out { return false }
      true
    })
  }))

  expect taken[1] == [true, false]
}

// Readers share a stripe's lock, except to bring its index up to date.
test "readers of a table find each row while it's being replaced" {
  for number in 0..20 { tuplespace.post([:int(1), :int(number)]) }
  simulate(only: [], () => cores.each(3, core => {
    for number in reverse 17..20 {
      pattern: [Part; 2] = [:int(1), :int(number)]
      if core == 0 {
        tuplespace.post(tuplespace.remove(pattern, forever).fields())
      } else {
        expect tuplespace.read(pattern, forever).int(1) == number
        expect tuplespace.try_read([:int(1), :int(number - 5)])?.int(1) == number - 5
      }
    }
  }))
}

// Each thread adds one to a counter a few times, and is often too late.
test "a confirm that races its lease either answers once or leaves the row" {
  queues: [Int?; 3] = each([some(1), some(1), some(1)], [none, some(1), none])
  tuplespace.post([:int(1), :int(0)])
  simulate(only: [], () => cores.each(3, core => {
    var added = 0, lease = 2ms
    while added < 2 {
      held = tuplespace.hold_leased(pattern_for(queues[core]), forever, lease)
      next = held.row.int(1) + 1
      pause(1ms * Sim.below(4))
      if held.confirm_with([[:int(1), :int(next)]]) { added += 1 } else { lease *= 2 }
    }
  }))

  expect tuplespace.try_remove(pattern_for(none))?.int(1) == 6
  expect tuplespace.try_read(pattern_for(none)) is none
}

// No holder ends its hold until all have had the row, so only the sleepers' alarms can move it.
test "a row whose leases all run out reaches every sleeper, once and never early" {
  queues = List.filled_by(3, _ => each(some(1), none))
  (lease, start) = (each(0s, 3ms), Clock.monotonic())
  turns = simulate(only: [], () => cores.map([0, 1, 2], core => {
    if core == 0 { tuplespace.post([:int(1), :int(7)]) }
    held = tuplespace.hold_leased(pattern_for(queues[core]), forever, lease)
    expect Clock.monotonic() - start >= lease * (held.try_number - 1)
    if held.try_number == 3 { tuplespace.post([:text("all")]) }
    _ = tuplespace.read([:text("all")], forever)
    held.try_number
  }))

  expect turns.sorted() == [1, 2, 3]
  expect tuplespace.try_hold(pattern_for(none))?.try_number == 4
}

test "a lease that's shortened as a sleeper lies down still wakes it" {
  (pattern, is_reader) = (pattern_for(each(some(1), none)), each(true, false))
  tuplespace.post([:int(1), :int(7)])
  held = try tuplespace.try_hold_leased(pattern, forever)
  simulate(only: [], () => cores.each(2, core => {
    if core == 0 {
      expect held.renew(2ms)
      _ = held.renew(forever) and held.renew(5ms)
    } else if is_reader {
      _ = tuplespace.read(pattern, forever)
    } else {
      _ = tuplespace.remove(pattern, forever)
    }
  }))
}

test "a row whose lease has run out is there for every caller, while another relays it" {
  tuplespace.post([:int(1), :int(7)])
  held = try tuplespace.try_hold_leased(pattern_for(1), 1h)
  expect tuplespace.try_read(pattern_for(none)) is none  // The stripes now watch this shape.
  expect held.renew(0s)
  simulate(only: [], () => cores.each(3, core => {
    if core == 0 { tuplespace.post([:int(1), :int(8)]) }
    expect tuplespace.try_read(pattern_for([1, 1].get(core)))?.int(1) == 7
  }))

  for number in [7, 8] {
    expect tuplespace.try_remove(pattern_for(1))?.int(1) == number
  }

  expect tuplespace.try_read(pattern_for(1)) is none
}

// Each worker leaves after one try, so only the sleepers' alarms can move the row.
test "a row that each worker postpones reaches every sleeper, once and never early" {
  queues = List.filled_by(3, _ => each(some(1), none))
  leased_core = each(0..4)
  turns = simulate(only: [], () => cores.map([0, 1, 2], core => {
    if core == 0 { tuplespace.post([:int(1), :int(7)]) }
    if core == leased_core {
      held = tuplespace.hold_leased(pattern_for(queues[core]), forever, lease: forever)
      turn = (held.try_number, Clock.monotonic())
      expect held.postpone(3ms)
      return turn
    }

    held = tuplespace.hold(pattern_for(queues[core]), forever)
    turn = (held.try_number, Clock.monotonic())
    held.postpone(3ms)
    turn
  })).sorted()

  expect turns.map(turn => turn.0) == [1, 2, 3]
  expect turns[1].1 - turns[0].1 >= 3ms and turns[2].1 - turns[1].1 >= 3ms
  last = tuplespace.hold(pattern_for(none), 1s)
  expect last.try_number == 4 and Clock.monotonic() - turns[2].1 >= 3ms
  expect tuplespace.read(pattern_for(none), 1s) fails :timed_out
}
