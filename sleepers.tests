import random
import ./helpers/plain
import ./rows { Field, Part }

data Waiting { parts: List<Part>, place: Place, key: tasks.Notify }

fn Sleepers.enlist(edit self, parts: [Part], turn: Int) -> Waiting {
  from parts

  key = tasks.Notify.new()
  place = @add(Sleeper { key, turn, era: 0, state: :waiting(Pattern(parts)) })
  Waiting { parts: copy parts, place, key }
}

fn Sleepers.leave(edit self, waiting: Waiting) -> Row? {
  row = @remove(@locate(waiting.place, waiting.key) else panic("it hasn't left"))
  expect @locate(waiting.place, waiting.key) is none
  row
}

fn Sleepers.first_turn_for(edit self, fields: [Field]) -> Int? {
  row = Row(fields)
  @at(try @first_for(row.shape(), row.packed())).turn
}

// The runs are long enough to outgrow the index, and to close the gaps behind those who stay.
test "the longest-waiting match is served, as in a plain list" (seed: u64) {
  var rng = random.new(seed), sleepers = Sleepers()
  var model = List<Waiting>(), served = List<(Waiting, Row)>()
  spread = [2, 10, 100][rng.below(3)]
  for turn in 0..500 {
    fields: [Field; 2] = [:int(rng.below(spread)), :int(rng.below(spread))]
    match rng.below([12, 7][turn / 125 % 2]) {
      0 | 1 => if model.size > 1 {
        expect sleepers.leave(model.remove(1 + rng.below(model.size - 1))) is none
      }
      2 | 3 => if not served.is_empty() {
        (waiting, row) = served.remove(rng.below(served.size))
        expect sleepers.leave(waiting) == row
      }
      4 | 5 => {
        at = model.find_where(waiting => plain.matches(waiting.parts, fields))
        expect sleepers.first_turn_for(fields) == at.map(found => model[found].place.turn)
        waiting = model.remove(at else continue)
        position = try sleepers.locate(waiting.place, waiting.key)
        expect sleepers.serve(position, Row(fields)) == waiting.key
        served.push((waiting, Row(fields)))
      }
      else => {
        parts = List.filled_by(2, _ => {
          if rng.below(6) == 0 { Part.any_int } else { Part.int(rng.below(spread)) }
        })

        model.push(sleepers.enlist(parts, turn))
      }
    }
  }

  for waiting in model { expect sleepers.leave(waiting) is none }
  for (waiting, row) in served { expect sleepers.leave(waiting) == row }
  expect sleepers.is_empty() and sleepers.waiting_count == 0
}

test "a row is compared with one sleeper for each mask, out of thousands" {
  var sleepers = Sleepers(), examined = 0
  for n in 0..1000 {
    _ = sleepers.enlist([:text("reply"), :int(n), :any_int], 3 * n)
    _ = sleepers.enlist([:text("reply"), :any_int, :int(n)], 3 * n + 1)
    _ = sleepers.enlist([:text("other"), :any_int, :any_int], 3 * n + 2)
  }

  // The first row tries the front of the queue before it has the index built.
  row = Row([:text("reply"), :int(900), :int(800)])
  for expected in [max_passed + 3 + 2, 3 + 2] {
    examined = 0
    position =
      try sleepers.search(row.shape(), row.packed(), wants_all: false, () => examined += 1).first
    expect examined == expected and sleepers.at(position).turn == 3 * 800 + 1
  }
}

// Gives a row to everyone who wants it, as a post does to readers, and returns their turns.
fn Sleepers.serve_all(edit self, row: Row, examines: fn()) -> List<Int> {
  if @waiting_count == 0 { return [] }
  var turns = List<Int>()
  for position in @search(row.shape(), row.packed(), wants_all: true, examines).all {
    if @at(position).state is not :waiting(_) { continue }
    turns.push(@at(position).turn)
    _ = @serve(position, row)
  }

  turns
}

const filter_count = 12

// One field may tell the sleepers apart, but for a pool who all wait for the same. The others are
// wildcards at random. Some sleepers leave between the rows.
test "a row costs few looks if a field tells the sleepers apart, and else about one each" (
  seed: u64,
) {
  var rng = random.new(seed), sleepers = Sleepers(), model = List<Waiting>()
  (telling, is_told_apart) = (rng.below(filter_count), rng.below(2) == 0)
  (spread, pool_odds) = ([1, 2, 10][rng.below(3)], [2, 1000][rng.below(2)])
  for turn in 0..400 {
    is_pooled = rng.below(pool_odds) == 0
    parts = List.filled_by(filter_count, at => {
      if is_pooled { return Part.int(-Int(at == filter_count - 1 - telling)) }
      if at == telling and is_told_apart { return Part.int(turn) }
      if rng.below(2) == 0 { Part.any_int } else { Part.int(rng.below(spread)) }
    })

    model.push(sleepers.enlist(parts, turn))
  }

  for _ in 0..6 {
    fields = List.filled_by(filter_count, at => {
      Field.int(rng.below(if at == telling and is_told_apart { 400 } else { spread }))
    })

    (row, waiting) = (Row(fields), sleepers.waiting_count)
    var looks = 0
    first = if waiting > 0 {
      sleepers.search(row.shape(), row.packed(), wants_all: false, () => looks += 1).first
    } else {
      none
    }

    first_turn = first.map(position => sleepers.at(position).turn)
    first_looks = replace(edit looks, 0)
    turns = sleepers.serve_all(row, () => looks += 1)
    wanting = model.filter(sleeper => plain.matches(sleeper.parts, fields))
    expect turns == wanting.map(sleeper => sleeper.place.turn)
    expect first_turn == turns.first()
    limit = 3 * filter_count + if is_told_apart { 0 } else { waiting + turns.size }
    expect looks <= limit and first_looks <= limit
    for sleeper in wanting { expect sleepers.leave(sleeper) == row }
    model.retain(sleeper => not plain.matches(sleeper.parts, fields))
    for _ in 0..rng.below(model.size + 1) { expect sleepers.leave(model.remove(0)) is none }
  }
}

test "a text that's longer than any pattern isn't looked up, but one as long as a pattern's is" {
  var sleepers = Sleepers(), looks = 0
  text = "x".repeat(100)
  for n in 0..2 * max_passed { _ = sleepers.enlist([:any_int, :text("{text}{n % 10}")], n) }
  expect sleepers.first_turn_for([:int(0), :text("{text}9")]) == 9
  row = Row([:int(0), :text(text.repeat(2))])
  expect sleepers.search(row.shape(), row.packed(), wants_all: false, () => looks += 1).first
      is none
    and looks == 0
}

test "a sleeper that shares a line with the match is passed over" {
  var sleepers = Sleepers()
  count = each(2, 3 * max_passed)
  for last in 1..=count {
    _ = sleepers.enlist(List.filled(64, Part.any_int) + [:int(last)], last)
  }

  expect sleepers.first_turn_for(List.filled(64, Field.int(0)) + [:int(count)]) == count
}

test "those who leave don't pile up behind one who stays" {
  var sleepers = Sleepers()
  stays = sleepers.enlist([:int(0)], 0)
  var last = sleepers.enlist([:int(1)], 1)
  for turn in 2..10 * grace {
    next = sleepers.enlist([:int(turn)], turn)
    expect sleepers.leave(replace(edit last, next)) is none
    expect sleepers.first_turn_for([:int(turn)]) == turn and sleepers.queue.size < 2 * grace
  }

  expect sleepers.leave(stays) is none
}

test "a line that has had more sleepers than an index can number still works" {
  start = index.position_limit - 4 * max_passed
  var sleepers = Sleepers { front: start, first_waiting: start }
  var waiting = List.filled_by(2 * max_passed, turn => sleepers.enlist([:int(turn)], turn))
  for turn in 2 * max_passed..8 * max_passed {
    waiting.push(sleepers.enlist([:int(turn)], turn))
    expect sleepers.first_turn_for([:int(turn)]) == turn
    expect sleepers.leave(waiting.remove(0)) is none
  }
}
