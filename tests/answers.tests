// Confirming with answers. tuplespace.tests stops a worker that's doing so.

import cores
import tasks
import tuplespace { Field, Part, Space }
import ../plain

with Space = tuplespace.new()

const any_job: [Part] = [:text("job"), :any_text]

// A hold on the first is a loan, and the second is long enough to be held in its stripe.
fn post_each_job() {
  tuplespace.post([:text("job"), :text("long".repeat(each(1, 20)))])
}

fn wildcards(fields: [Field]) -> List<Part> { fields.map(field => plain.wildcard_for(field)) }

test "any list of answers is posted once, and the row is gone" (answers: List<List<Field>>) {
  post_each_job()
  tuplespace.hold(any_job, 0s).confirm_with(answers)
  for fields in answers {
    expect tuplespace.try_remove(fields.map(field => plain.exact_part(field))) is not none
  }

  for fields in answers { expect tuplespace.try_read(wildcards(fields)) is none }
  expect tuplespace.try_read(any_job) is none
}

test "answers go to sleepers in the order given, whatever their homes" {
  post_each_job()
  (_, numbers) = tasks.all(
    () => {
      _ = tasks.sleep(1h)
      tuplespace.hold(any_job, 0s).confirm_with(List.filled_by(100, n => [:int(n % 7), :int(n)]))
    },
    () => tasks.map_index(100, n => {
      _ = tasks.sleep(1s * n)
      tuplespace.remove([:any_int, :any_int], forever).int(1)
    }),
  )

  expect numbers == List.filled_by(100, n => n)
}

test "whoever sees an answer can see those before it" {
  post_each_job()
  awaited = each(2, 3)
  simulate(only: [], () => cores.each(2, core => {
    if core == 0 {
      return tuplespace.hold(any_job, 0s).confirm_with([[:int(1)], [:int(2)], [:int(3)]])
    }

    _ = tuplespace.read([:int(awaited)], forever)
    expect tuplespace.try_read([:int(1)]) is not none
  }))
}

test "an answer starts at its first try, even if it equals the row" {
  post_each_job()
  tuplespace.hold(any_job, 0s).abandon()
  held = tuplespace.hold(any_job, 0s)
  row = copy held.row
  held.confirm_with([row.fields()])
  expect tuplespace.try_hold(any_job)?.try_number == 1
}

test "a canceled task can still confirm with answers" {
  post_each_job()
  tasks.limit_waits(0s, () => {
    (tuplespace.try_hold(any_job) else panic("it was just posted")).confirm_with([[:int(1)]])
  })

  expect tuplespace.try_read(any_job) is none and tuplespace.try_read([:int(1)]) is not none
}
