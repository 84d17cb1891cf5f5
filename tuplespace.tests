import cores

with Space = new()

const any_job: [Part] = [:text("job"), :any_int]

// This pattern is wide, and matches the same rows as `any_job` as long as only jobs are posted.
const any_pair: [Part] = [:any_text, :any_int]

fn job(number: Int) -> Row { Row([:text("job"), :int(number)]) }

fn post_job(number: Int) { post([:text("job"), :int(number)]) }

test "a row can be read many times, and removed once" {
  pattern = each(any_job, any_pair)
  post_job(7)
  expect try_read(pattern) == job(7) and try_read(pattern) == job(7)
  expect try_remove(pattern) == job(7)
  expect try_read(pattern) is none and try_remove(pattern) is none
}

test "a row that's posted twice is there twice" {
  post_job(7)
  post_job(7)
  expect try_remove(any_job) == job(7) and try_remove(any_job) == job(7)
  expect try_remove(any_job) is none
}

test "a pattern finds only rows of its own shape and values" {
  post_job(7)
  expect try_read([:text("job")]) is none and try_read([:text("job"), :any_int, :any_int]) is none
  expect try_read([:text("job"), :any_float]) is none and try_read([:any_text, :int(8)]) is none
}

test "a row may be empty" {
  post([])
  expect try_remove([]) == Row([]) and try_remove([]) is none
}

test "a wide pattern finds the rows of every stripe" {
  for n in 0..200 { post([:int(n)]) }
  var found = List<Int>()
  while try_remove([:any_int]) is some(row) { found.push(row.int(0)) }
  expect found.sorted() == List.filled_by(200, n => n)
}

test "a wide pattern doesn't starve a row behind a stripe that's never empty" {
  for n in 0..200 { post([:int(n)]) }
  var seen = Set<Int>()
  for _ in 0..5000 {
    n = (try try_remove([:any_int])).int(0)
    seen.add(n)
    post([:int(n)])
  }

  expect seen.size == 200
}

test "a wide pattern doesn't miss rows that move from stripe to stripe" {
  post([:int(0)])
  simulate(only: [], () => cores.each(2, core => {
    for n in 0..8 {
      if core == 0 {
        post([:int(n + 1)])
        expect try_remove([:int(n)]) is not none
      } else {
        expect try_read([:any_int]) is not none
      }
    }
  }))
}

test "an inner space is separate from the one around it" {
  post_job(1)
  with Space = new() {
    expect try_read(any_job) is none
    post_job(2)
  }

  expect try_remove(any_job) == job(1) and try_remove(any_job) is none
}
