import cores
import sim
import ./plain

with Space = new()

const any_job: [Part] = [:text("job"), :any_int]

// This pattern is wide, and matches the same rows as `any_job` as long as only jobs are posted.
const any_pair: [Part] = [:any_text, :any_int]

fn job(number: Int) -> Row { Row([:text("job"), :int(number)]) }

fn post_job(number: Int) { post([:text("job"), :int(number)]) }

test "a row can be read many times, and removed once" {
  pattern = each(any_job, any_pair)
  post_job(7)
  expect try_read(pattern) == job(7) and try_read(pattern) == job(7)
  expect try_remove(pattern) == job(7)
  expect try_read(pattern) is none and try_remove(pattern) is none
}

test "a row that's posted twice is there twice" {
  post_job(7)
  post_job(7)
  expect try_remove(any_job) == job(7) and try_remove(any_job) == job(7)
  expect try_remove(any_job) is none
}

test "a pattern finds only rows of its own shape and values" {
  post_job(7)
  expect try_read([:text("job")]) is none and try_read([:text("job"), :any_int, :any_int]) is none
  expect try_read([:text("job"), :any_float]) is none and try_read([:any_text, :int(8)]) is none
}

test "a row may be empty" {
  post([])
  expect try_remove([]) == Row([]) and try_remove([]) is none
}

test "a wide pattern finds the rows of every stripe" {
  for n in 0..200 { post([:int(n)]) }
  var found = List<Int>()
  while try_remove([:any_int]) is some(row) { found.push(row.int(0)) }
  expect found.sorted() == List.filled_by(200, n => n)
}

test "a wide pattern doesn't starve a row behind a stripe that's never empty" {
  for n in 0..200 { post([:int(n)]) }
  var seen = Set<Int>()
  for _ in 0..5000 {
    n = (try try_remove([:any_int])).int(0)
    seen.add(n)
    post([:int(n)])
  }

  expect seen.size == 200
}

test "a wide pattern doesn't miss rows that move from stripe to stripe" {
  post([:int(0)])
  simulate(only: [], () => cores.each(2, core => {
    for n in 0..8 {
      if core == 0 {
        post([:int(n + 1)])
        expect try_remove([:int(n)]) is not none
      } else {
        expect try_read([:any_int]) is not none
      }
    }
  }))
}

test "an inner space is separate from the one around it" {
  post_job(1)
  with Space = new() {
    expect try_read(any_job) is none
    post_job(2)
  }

  expect try_remove(any_job) == job(1) and try_remove(any_job) is none
}

test "a held row is hidden, and is gone once it's confirmed" {
  pattern = each(any_job, any_pair)
  post_job(7)
  held = try try_hold(pattern)
  expect held.row == job(7)
  expect try_read(pattern) is none and try_remove(pattern) is none and try_hold(pattern) is none
  held.confirm()
  expect try_read(pattern) is none
}

test "an abandoned take puts back exactly the same row, once" (fields: List<Field>) {
  pattern = fields.map(field => plain.wildcard_for(field))
  post(fields)
  (try try_hold(pattern)).abandon()
  expect try_remove(pattern) == Row(fields)
  expect try_remove(pattern) is none
}

test "a dropped hold puts its row at the back of the line" {
  post_job(1)
  post_job(2)
  expect try_hold(any_job) is not none
  expect try_remove(any_job) == job(2) and try_remove(any_job) == job(1)
}

test "a worker that panics puts its row back" {
  sim.allow_panics(1)
  post_job(7)
  expect tasks.isolated(() => {
    held = try_hold(any_job) else return
    if held.row.int(1) == 7 { panic("the job is bad") }
    held.confirm()
  }) fails tasks.StopReport(_)

  expect try_remove(any_job) == job(7) and try_remove(any_job) is none
}

test "giving a request up again doesn't touch the next one in its slot" {
  post_job(7)
  ticket = try (try get(Pattern(any_job), :hold)).ticket
  give_up(ticket)
  held = try try_hold(any_job)
  expect held.guard.ticket.slot == ticket.slot
  give_up(ticket)
  expect try_read(any_job) is none
  held.confirm()
}

test "ending a hold under another space panics" {
  sim.allow_panics(2)
  confirms = each(true, false)
  post_job(7)
  ticket = try (try get(Pattern(any_job), :hold)).ticket
  with Space = new() {
    expect tasks.isolated(() => {
      held = Hold.of(Found { row: job(7), ticket })
      if confirms { held.confirm() } else { held.abandon() }
    }) fails tasks.StopReport(_)
  }
}
