fn new_taker() -> tasks.UnitId { tasks.isolated(() => tasks.current_unit()) }

// Returns a pacer whose queue has changed hands until a trial is due, and who was there last.
fn on_trial() -> (Pacer, tasks.UnitId) {
  takers = [new_taker(), new_taker()]
  var pacer = Pacer()
  for n in 1..=changes_between_trials { expect pacer.admit(takers[n % 2], 0) is none }
  (pacer, takers[changes_between_trials % 2])
}

test "a taker who has the queue to itself never pauses" {
  (start, owner) = on_trial()
  var pacer = copy start
  for _ in 0..1000 { expect pacer.admit(owner, 0) is none }
}

test "pauses grow while they pay, up to a limit, and then shrink and stop when they don't" {
  (start, first) = on_trial()
  takers = [first, new_taker()]
  var pacer = copy start, lengths = List<Int>()
  for n in 0..20 {
    (owner, newcomer) = (takers[n % 2], takers[(n + 1) % 2])
    pause = pacer.admit(newcomer, 100) else continue
    lengths.push(pause.spins / shortest_pause)
    if n < 5 {
      for _ in 0..pause.spins / spins_per_step { expect pacer.admit(owner, 100) is none }
    }

    pacer.resume(newcomer, pause)
  }

  expect lengths == [1, 2, 4, 8, 8, 8, 4, 2, 1]
}

test "quick posts pay for a pause only if the takers were keeping up" {
  backlog = each(short_backlog, short_backlog + 1)
  var pacer = on_trial().0
  newcomer = new_taker()
  pause = try pacer.admit(newcomer, backlog)
  for _ in 0..1000 { pacer.count_post() }
  pacer.resume(newcomer, pause)
  expect (pacer.admit(new_taker(), backlog) is none) == (backlog > short_backlog)
}
