// The answers that a stopped worker has left to other callers. guards.tests does the stopping.

import cores

with Space = new()

// Stages some answers, and leaves them as a worker would whose cleanup was stopped at once.
fn orphan_answers(answers: [List<Field>]) {
  draft = DraftAnswers.of(answers)
  batch = draft.batch
  draft.cancel_cleanup()
  orphan(batch)
}

test "callers who post the same orphans together post each once, and in order" {
  takers = List.filled_by(each(0, 2), _ => lie_down([:any_int], :remove))
  orphan_answers(List.filled_by(4, n => [:int(n)]))
  simulate(only: [], () => cores.each(3, core => {
    expect (try_read([:int(3 - core)]) is none) == (3 - core < takers.size)
  }))

  for n in takers.size..4 { expect try_remove([:int(n)]) is not none }
  for n, taker in take takers { expect collect(taker)?.row.int(0) == n }
  expect try_read([:any_int]) is none
}

test "whoever sees an orphan can see those before it, even as they're being orphaned" {
  is_watched = each(false, true)
  simulate(only: [], () => cores.each(3, core => {
    if core == 0 { return orphan_answers(List.filled_by(3, n => [:int(n)])) }
    _ = read([if is_watched and core == 1 { :any_int } else { :int(core) }], forever)
    expect try_read([:int(0)]) is not none
  }))
}

test "an orphan goes behind a row whose delay is over, and ahead of a later post" {
  takers = List.filled_by(each(0, 3), _ => lie_down(any_pair, :hold))
  strand(park(1).ticket)
  orphan_answers([job(2).fields()])
  post_job(3)
  var got = List<Int>()
  for taker in take takers { got.push((try collect(taker)).row.int(1)) }
  while try_remove(any_job) is some(row) { got.push(row.int(1)) }
  expect got == [1, 2, 3]
}
