import random
import sim
import ./rows { Part }

data Out { key: tasks.Notify, queue: Int, number: Int, due: Time }

fn Out.row(self) -> Row { Row([:int(@queue), :int(@number)]) }

// The runs are long enough for the table to grow and shrink, and leases often end together.
test "leases end when and in the order that a plain list says" (seed: u64) {
  var rng = random.new(seed), leases = Leases(Row([:int(0), :int(0)]).shape())
  var model = List<Out>(), now = Clock.monotonic()
  for step in 0..800 {
    if rng.below(10) < [8, 2][step / 400] {
      out = Out {
        key: tasks.Notify.new(),
        queue: rng.below(3),
        number: rng.below(20),
        due: now + 1us * rng.below(200),
      }

      leases.start(out.key, Term(Frozen.of(out.row()), out.due))
      model.push(out)
    } else if not model.is_empty() {
      at = rng.below(model.size)
      out = copy model[at]
      ended = leases.end_in_time(out.key, now)
      expect ended?.due == if now < out.due { some(out.due) } else { none }
      if ended is not none { _ = model.remove(at) }
      expect leases.end_in_time(out.key, now) is none
    }

    if rng.below(8) == 0 { now += 1us }
    if rng.below(3) == 0 {
      first = model.find_min_by(out => out.due)
      overdue = if first is some(at) and model[at].due <= now {
        model.remove(at).row()
      } else {
        none
      }

      expect leases.end_overdue(now).map(term => copy term.row.value) == overdue
    }

    queue = [0, 1, 2].get(rng.below(4))
    number = if rng.below(3) == 0 { none } else { some(rng.below(20)) }
    pattern =
      Pattern([queue, number].map(n => if n is some(value) { Part.int(value) } else { :any_int }))
    wanted = model.filter(
      out => (queue else out.queue) == out.queue and (number else out.number) == out.number
    )
    expect leases.first_due_for(pattern) == (wanted.map(out => out.due).min() else end_of_time)
    expect leases.first_due() == (model.map(out => out.due).min() else end_of_time)
    expect leases.by_key.size == leases.masks.size * (model.size - leases.unindexed.size)
      and leases.by_due.size == model.size
    expect leases.most_terms <= 4 * model.size + grace
  }
}

test "a queue needs no index" {
  var leases = Leases(Row([:text("job"), :int(0)]).shape())
  for n in 0..100 {
    due = Clock.monotonic() + 1s * (500 - n)
    leases.start(tasks.Notify.new(), Term(Frozen.of(Row([:text("job"), :int(n)])), due))
    expect leases.first_due_for(Pattern([:text("job"), :any_int])) == due
  }

  expect leases.masks.is_empty()
}

// Leases come and go between the batches, and several masks are unfinished at once.
test "an index that's built in batches is never late, and is exact once it's whole" (seed: u64) {
  var rng = random.new(seed), model = List<Out>()
  var leases = Leases { shape: Row([:int(0), :int(0)]).shape(), batch_size: 3 }
  now = Clock.monotonic()
  for _ in 0..30 {
    for _ in 0..rng.below(20) {
      due = now + 1us * (1 + rng.below(50))
      out = Out { key: tasks.Notify.new(), queue: rng.below(3), number: rng.below(20), due }
      leases.start(out.key, Term(Frozen.of(out.row()), due))
      model.push(out)
    }

    for _ in 0..rng.below(min(model.size, 10) + 1) {
      expect leases.end_in_time(model.remove(rng.below(model.size)).key, now) is not none
    }

    (queue, number) = ([0, 1, 2].get(rng.below(4)), [0, 1, 2].get(rng.below(4)))
    pattern =
      Pattern([queue, number].map(n => if n is some(value) { Part.int(value) } else { :any_int }))
    due = model
        .filter(
          out => (queue else out.queue) == out.queue and (number else out.number) == out.number
        )
        .map(out => out.due)
        .min()
      else end_of_time

    // Each call moves the index on, so this many are enough for any backlog.
    enough = model.size + 1
    calls = [1, 1, 2, 2, enough][rng.below(5)]
    for call in 1..=calls {
      entries = leases.by_key.size
      time = leases.first_due_for(pattern)
      expect time == due or (time == leases.first_due() and call < enough)
      expect leases.by_key.size - entries <= leases.batch_size * (leases.masks.size + 1)
    }
  }

  for out in model { expect leases.end_in_time(out.key, now) is not none }
  expect leases.by_key.size == 0
}

// A copy of a Map gets a table of the same size, so this counts the room that isn't in use too.
fn Leases.room(self) -> Int {
  var copies = List<Leases>()
  sim.bytes_allocated(() => copies.push(copy self))
}

test "a table gives its room back once most leases are confirmed, though one stays out" {
  var leases = Leases(Row([:text("job"), :int(0)]).shape())
  (row, now) = (Frozen.of(Row([:text("job"), :int(0)])), Clock.monotonic())
  keys = List.filled_by(1 + 100_000, _ => tasks.Notify.new())
  for key in keys { leases.start(key, Term(row, now + 1h)) }
  most_room = leases.room()
  for key in keys[1..] { expect leases.end_in_time(key, now) is not none }
  expect leases.get(keys[0]) is not none and leases.room() < most_room / 100
}
