// Confirming with answers. guards.tests stops a worker that's doing so.

import cores
import sim
import tasks
import tuplespace { Field, Part, Space }
import ../helpers/plain
import ../helpers/pauses { pause }
import ../helpers/queues { each_kind }

with Space = tuplespace.new()

fn wildcards(fields: [Field]) -> List<Part> { fields.map(field => plain.wildcard_for(field)) }

test "any list of answers is posted once, and the row is gone" (answers: List<List<Field>>) {
  jobs = each_kind()
  jobs.post(1)
  tuplespace.hold(jobs.pattern(), 0s).confirm_with(answers)
  for fields in answers {
    expect tuplespace.try_remove(fields.map(field => plain.exact_part(field))) is not none
  }

  for fields in answers { expect tuplespace.try_read(wildcards(fields)) is none }
  expect tuplespace.try_read(jobs.pattern()) is none
}

test "answers go to sleepers in the order given, whatever their homes" {
  jobs = each_kind()
  jobs.post(1)
  (_, numbers) = tasks.all(
    () => {
      pause(1h)
      tuplespace.hold(jobs.pattern(), 0s)
        .confirm_with(List.filled_by(100, n => [:int(n % 7), :int(n)]))
    },
    () => tasks.map_index(100, n => {
      pause(1s * n)
      tuplespace.remove([:any_int, :any_int], forever).int(1)
    }),
  )

  expect numbers == List.filled_by(100, n => n)
}

test "whoever sees an answer can see those before it" {
  jobs = each_kind()
  jobs.post(1)
  awaited = each(2, 3)
  simulate(only: [], () => cores.each(2, core => {
    if core == 0 {
      return tuplespace.hold(jobs.pattern(), 0s).confirm_with([[:int(1)], [:int(2)], [:int(3)]])
    }

    _ = tuplespace.read([:int(awaited)], forever)
    expect tuplespace.try_read([:int(1)]) is not none
  }))
}

test "an answer starts at its first try, even if it equals the row" {
  jobs = each_kind()
  jobs.post(1)
  tuplespace.hold(jobs.pattern(), 0s).abandon()
  held = tuplespace.hold(jobs.pattern(), 0s)
  row = copy held.row
  held.confirm_with([row.fields()])
  expect tuplespace.try_hold(jobs.pattern())?.try_number == 1
}

test "a canceled task can still confirm with answers" {
  jobs = each_kind()
  jobs.post(1)
  tasks.limit_waits(0s, () => {
    (tuplespace.try_hold(jobs.pattern()) else panic("it was just posted")).confirm_with([[:int(1)]])
  })

  expect tuplespace.try_read(jobs.pattern()) is none and tuplespace.try_read([:int(1)]) is not none
}

test "an answer that a wide sleeper leases and hangs on goes to the next sleeper when that ends" {
  sim.set_max_delay(0ms)
  confirmed = Clock.monotonic() + 2s
  tuplespace.post([:text("split")])
  tasks.each_index(3, n => {
    pause(1s * n)
    match n {
      0 => {
        hung = tuplespace.hold_leased([:any_text, :any_int], forever, lease: 200ms)
        expect hung.row.fields() == [:text("part"), :int(1)] and hung.try_number == 1
        pause(1m)
        expect not hung.confirm()
      }
      1 => {
        next = tuplespace.hold([:text("part"), :int(1)], forever)
        expect next.try_number == 2 and Clock.monotonic() - confirmed == 200ms
        next.confirm()
      }
      else => {
        job = tuplespace.hold([:text("split")], 0s)
        job.confirm_with([[:text("part"), :int(1)], [:text("part"), :int(2)]])
      }
    }
  })

  expect tuplespace.try_remove([:any_text, :any_int])?.fields() == [:text("part"), :int(2)]
  expect tuplespace.try_read([:any_text, :any_int]) is none
  expect tuplespace.try_read([:any_text]) is none
}
