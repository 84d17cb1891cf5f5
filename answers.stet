// Confirming a take together with its answers.
//
// Each answer is first *staged* in its home, where nobody can see it. So all that needs the
// worker's memory is over before the take is permanent. Then each is posted by one step that also
// unstages it, so a cleanup can carry on from wherever the worker was stopped.
//
// If that cleanup is stopped too, the rest are *orphaned*. A home that has orphans is behind, and
// whoever has it catch up posts them all. Any number of callers may do that together.

part of tuplespace

// The number is the answer's place in its list.
internal type Answer { number: Size, row: Row }
  claim @row.is_valid()

// For each home, the number of the first answer that's still staged there, or a lower number.
type Fronts = [Size?; stripe_count]

fn discard(batch: tasks.Notify) {
  discharge(List.filled_by(stripe_count, home => MustDiscard { home, batch }))
}

fn DraftAnswers.of(answers: [List<Field>]) -> DraftAnswers {
  var draft = DraftAnswers { batch: tasks.Notify.new(), fronts: [none; stripe_count] }
  for number, fields in answers {
    home = stripe_of(rows.shape_and_lead(fields).1)
    Space.stage(home, draft.batch, Answer { number, row: Row(fields) })
    if draft.fronts[home] is none { draft.fronts[home] = number }
  }

  draft
}

// This has to come right after the take is made permanent, with no step between.
fn DraftAnswers.post(take self) {
  var fronts = copy @fronts
  batch = @batch
  @cancel_cleanup()
  owner = OwedAnswers { batch }
  while next_home(fronts) is some(home) {
    posted = Space.post_staged(home, batch)
    fronts[home] = posted.1
    finish(take posted.0)
  }

  owner.cancel_cleanup()
}

// This may use up a cleanup's time, but a stopped worker has only one such list.
fn post_rest(batch: tasks.Notify) {
  leftovers = LeftoverAnswers { batch }
  post_for_stopped_worker(batch)
  leftovers.cancel_cleanup()
}

// An answer's step is made only once the one before is delivered, and does nothing if another
// caller has made it. So a watched answer is relayed as a recovery.
fn post_for_stopped_worker(batch: tasks.Notify) {
  // Nobody knows how far the worker got. No answer comes before number 0, so each home is asked for
  // that one first, and says which it really has.
  var fronts: Fronts = [0; stripe_count]
  while next_home(fronts) is some(home) {
    (recovery, next) = Space.post_owed(home, batch, fronts[home])
    if recovery is some(under_way) { help_with(home, under_way) }
    fronts[home] = next
  }
}

// The wide sleepers are woken last, so that they find the homes behind.
fn orphan(batch: tasks.Notify) {
  claim Space.recover_next never called and Space.post_owed never called

  wide = MustOrphan { stripe: wide_stripe, batch }
  discharge(List.filled_by(stripe_count, stripe => MustOrphan { stripe, batch }))
  discharge(wide)
}

fn next_home(fronts: Fronts) -> Int? {
  home = try fronts.find_min_by(front => front else Int.max_value())
  if fronts[home] is none { none } else { home }
}
