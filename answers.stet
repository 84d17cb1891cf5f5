// Confirming a take together with its answers.
//
// Each answer is first *staged* in its home, where nobody can see it. So all that needs the
// worker's memory is over before the take is permanent. Then each is posted by one step that also
// unstages it, so a cleanup can carry on from wherever the worker was stopped.

part of tuplespace

// The number is the answer's place in its list.
internal type Answer { number: Size, row: Row }
  claim @row.is_valid()

// For each home, the number of the first answer that's still staged there.
type Fronts = [Size?; stripe_count]

// Answers whose take isn't permanent yet.
unique type Draft { batch: tasks.Notify, fronts: Fronts } cleanup discard(batch)

fn discard(batch: tasks.Notify) {
  for home in 0..stripe_count { Space.discard(home, batch) }
}

fn Draft.of(answers: [List<Field>]) -> Draft {
  var draft = Draft { batch: tasks.Notify.new(), fronts: [none; stripe_count] }
  for number, fields in answers {
    home = stripe_of(rows.shape_and_lead(fields).1)
    Space.stage(home, draft.batch, Answer { number, row: Row(fields) })
    if draft.fronts[home] is none { draft.fronts[home] = number }
  }

  draft
}

// This has to come right after the take is made permanent, with no step between.
fn Draft.post(take self) {
  (batch, fronts) = (@batch, @fronts)
  @cancel_cleanup()
  post_staged(batch, fronts)
}

// Answers whose take is permanent.
unique type Owed { batch: tasks.Notify } cleanup post_rest(batch)

fn post_rest(batch: tasks.Notify) {
  var fronts: Fronts = [none; stripe_count]
  for home in 0..stripe_count { fronts[home] = Space.first_staged(home, batch) }
  post_staged(batch, fronts)
}

// A cleanup has its own limit on CPU time, which a long list may pass. So it builds a guard too.
fn post_staged(batch: tasks.Notify, take fronts: Fronts) {
  owed = Owed { batch }
  while next_home(fronts) is some(home) {
    posted = Space.post_staged(home, batch)
    fronts[home] = posted.1
    finish(take posted.0)
  }

  owed.cancel_cleanup()
}

fn next_home(fronts: Fronts) -> Int? {
  home = try fronts.find_min_by(front => front else Int.max_value())
  if fronts[home] is none { none } else { home }
}
