// Which stripes a call goes to, and a wide sleeper's visits.

import cores

with Space = new()

test "queues with numbers in a row have different homes" {
  first = each(0, 1, -8, 1_000_000)
  homes = List.filled_by(16, n => home_of(Row([:int(first + n), :text("job")])))
  expect Set.of(homes).size == 16
}

test "a wide pattern finds the rows of every stripe" {
  for n in 0..200 { post([:int(n)]) }
  var found = List<Int>()
  while try_remove([:any_int]) is some(row) { found.push(row.int(0)) }
  expect found.sorted() == List.filled_by(200, n => n)
}

test "a wide pattern doesn't starve a row behind a stripe that's never empty" {
  for n in 0..200 { post([:int(n)]) }
  var seen = Set<Int>()
  for _ in 0..5000 {
    n = (try try_remove([:any_int])).int(0)
    seen.add(n)
    post([:int(n)])
  }

  expect seen.size == 200
}

test "a wide pattern doesn't miss rows that move from stripe to stripe" {
  post([:int(0)])
  simulate(only: [], () => cores.each(2, core => {
    for n in 0..8 {
      if core == 0 {
        post([:int(n + 1)])
        expect try_remove([:int(n)]) is not none
      } else {
        expect try_read([:any_int]) is not none
      }
    }
  }))
}

test "posts stop locking the wide stripe once no wide pattern is waiting" {
  expect remove(any_pair, 1s) fails :timed_out
  :parked(parked) = begin_post(1) else panic("the shape is watched")
  relay(parked)
  expect begin_post(2) is :done
}

test "a wide pattern is still watched for after another shape's has gone" {
  (_, taken) = tasks.all(
    () => {
      expect remove([:any_int], 1s) fails :timed_out
      for n in 0..500 { post([:int(n)]) }
      post_job(7)
    },
    () => remove(any_pair, 1m),
  )

  expect taken == job(7)
}

test "a post that a wide sleeper can't want doesn't lock the wide stripe" {
  taker = lie_down([:any_text, :int(2)], :remove)
  expect begin_post(1) is :done
  post_job(2)
  expect collect(taker)?.row == job(2)
}

test "a slow wide sleeper's visit doesn't make a home forget a later one's" {
  (ticket, visit) = Space.enlist_wide(wide_stripe, Pattern([:any_int]), :remove)
  later = lie_down(any_pair, :remove)
  expect visit_homes(Pattern([:any_int]), visit) is :no_match(_)
  post_job(7)
  expect collect(later)?.row == job(7)
  give_up(ticket)
}

test "a wide sleeper that's still visiting isn't given a row ahead of an older one" {
  post_job(1)
  (ticket, visit) = Space.enlist_wide(wide_stripe, Pattern(any_pair), each(modes))
  if each(true, false) {
    expect visit_homes(Pattern(any_pair), visit) is :has_match
  } else {
    expect try_read([:any_float]) is none  // A later visitor gets to the home first.
  }

  post_job(2)
  expect not Space.end_visits(wide_stripe, ticket) and Space.collect(wide_stripe, ticket) is none
  expect try_remove(any_job) == job(1) and try_remove(any_job) == job(2)
}

test "a wide reader that's still visiting isn't shown a row ahead of an older one" {
  post_job(1)
  taker = lie_down([:text("job"), :int(2)], :remove)
  (ticket, visit) = Space.enlist_wide(wide_stripe, Pattern(any_pair), :read)
  expect visit_homes(Pattern(any_pair), visit) is :has_match
  post_job(2)
  expect Space.collect(wide_stripe, ticket) is none and collect(taker)?.row == job(2)
}

test "a visitor keeps its turn if the row doesn't match it, or has no older one on its shelf" {
  has_older = each(true, false)
  if has_older { post_job(1) }
  pattern = Pattern([:any_text, :int(3)])
  (ticket, visit) = Space.enlist_wide(wide_stripe, pattern, :remove)
  expect visit_homes(pattern, visit) is :no_match(_)
  if has_older { relay(park(2)) } else { post_job(3) }
  expect Space.end_visits(wide_stripe, ticket)
  if has_older { post_job(3) }
  expect Space.collect(wide_stripe, ticket)?.row == job(3)
}

// Each isolated call counts as another taker, so the queue keeps changing hands.
test "takers that are told to pause still get their rows in order, or time out" {
  has_rows = each(true, false)
  for n in 0..600 {
    if has_rows { post_job(n) }
    row = tasks.isolated(() => row_or_none(:remove, any_job, 1s))
    expect row == if has_rows { some(job(n)) } else { none }
  }

  expect Space.get_or_enlist.calls.any(call => call.args.pace is :after(_))
}

test "only a taker with a timeout of 1 ms or more is told to pause" {
  (mode, timeout) = (each(modes), each(0s, 999us, 1ms))
  for _ in 0..300 {
    post_job(7)
    expect tasks.isolated(() => row_or_none(mode, any_job, timeout)) == job(7)
  }

  has_paused = Space.get_or_enlist.calls.any(call => call.args.pace is :after(_))
  expect has_paused == (mode is not :read and timeout == 1ms)
}
