import random
import ./helpers/plain { Value, Want }
import ./rows { Part }

fn Shelf.pop(edit self, parts: [Part]) -> Row? { @remove(Pattern(parts)) }

fn Shelf.push(edit self, row: Row) { @add(row.packed()) }

// Each row ends with its own number, which tells equal rows apart.
type Step = add(Value, Value) | remove(Want, Want)

test "the oldest match is found, as in a plain list" (steps: List<Step>) {
  var shelves = Map<packed.Shape, Shelf>(), model = List<Row>()
  for number, step in steps {
    match step {
      :add(a, b) => {
        row = Row(plain.fields_of([a, b]) + [:int(number)])
        shelves.get_or_insert(row.shape(), Shelf()).push(row)
        model.push(row)
      }
      :remove(a, b) => {
        parts = plain.parts_of([a, b]) + [:any_int]
        at = model.find_where(row => plain.matches(parts, row.fields()))
        edit shelf = shelves.get_or_insert(Pattern(parts).shape, Shelf())
        expect shelf.pop(parts) == at.map(found => model.remove(found))
      }
    }
  }
}

// These runs are long enough to outgrow indexes and to compact the log, with short and long rows.
test "a busy shelf gives a plain list's answers" (seed: u64) {
  var rng = random.new(seed), shelf = Shelf(), model = List<(Int, Int, Text, Int)>()
  (spread, long_odds) = ([2, 20, 200][rng.below(3)], [2, 10][rng.below(2)])
  for step in 0..600 {
    (a, b) = (rng.below(spread), rng.below(3))
    if rng.below(100) < [70, 25][step / 150 % 2] {
      text = "{step}".pad_end([0, 2000][Int(rng.below(long_odds) == 0)])
      tries = [0, step][rng.below(2)]
      shelf.add(Row([:int(a), :int(b), :text(text)]).packed(), tries)
      model.push((a, b, text, tries))
      continue
    }

    (gives_a, gives_b) = (rng.below(2) == 0, rng.below(2) == 0)
    pattern = Pattern([
      if gives_a { :int(a) } else { :any_int },
      if gives_b { :int(b) } else { :any_int },
      :any_text,
    ])

    at = model.find_where(row => (row.0 == a or not gives_a) and (row.1 == b or not gives_b))
    oldest = at.map(found => model.remove(found))
    expected = oldest.map(row => Row([:int(row.0), :int(row.1), :text(row.2)]))
    match shelf.look(pattern) {
      :at(position) => expect shelf.row_at(position) == expected
      :nowhere => expect expected is none
      :unsure => {}
    }

    removed = shelf.remove(pattern)
    expect removed?.tries == oldest.map(row => row.3)
    expect removed.map(row => row.without_tries()) == expected and shelf.count == model.size
    expect shelf.side.tries.size == model.count(row => row.3 > 0)
  }
}

// Compacting goes through every row and drops the indexes, so it's the one cost that rows share.
test "each post pays for compacting a few rows, and little is wasted, whatever the sizes" {
  (stay_size, pass_size) = (each(0, 40, 3000), each(0, 40, 300, 3000, 30_000))
  (window, stay_every) = (each(0, 10, 300), each(1, 50, 10_000))
  (stays, passes) = ("s".repeat(stay_size), "p".repeat(pass_size))
  var shelf = Shelf(), posts = 1000, compacted = 0
  for _ in 0..posts { shelf.push(Row([:int(-1), :text(stays)])) }
  for n in 0..1500 {
    shelf.push(Row([:int(n), :text(passes)]))
    if n % stay_every == 0 { shelf.push(Row([:int(-1), :text(stays)])) }
    posts += 1 + Int(n % stay_every == 0)
    if n < window { continue }
    end = shelf.end()
    expect shelf.pop([:int(n - window), :any_text])?.text(1).size == pass_size
    if shelf.end() < end { compacted += shelf.count }
    expect shelf.end() <= 2 * (shelf.count * (stay_size + 32) + window * pass_size) + grace
  }

  expect compacted <= 4 * posts
  while shelf.pop([:any_int, :any_text]) is not none {}
  expect shelf.side.aside.is_empty()
}

test "an index that's built late has the rows in the order of their posts" {
  var shelf = Shelf()
  for n in 0..40 { shelf.push(Row([:int(n / 20), :int(n)])) }
  for n in 20..40 {
    expect shelf.pop([:int(1), :any_int]) == Row([:int(1), :int(n)])
  }

  expect shelf.pop([:int(1), :any_int]) is none and shelf.indexes.size == 1
}

test "a row that shares a line with the match is passed over" {
  var shelf = Shelf()
  count = each(2, 3 * max_passed)
  for last in 1..=count {
    shelf.push(Row(List.filled(64, rows.Field.int(0)) + [:int(last)]))
  }

  expect shelf.pop(List.filled(64, Part.any_int) + [:int(count)])?.int(64) == count
  expect shelf.pop(List.filled(64, Part.any_int) + [:int(count)]) is none
}

test "a queue needs no index" {
  var shelf = Shelf()
  for n in 0..100 { shelf.push(Row([:int(n)])) }
  for n in 0..100 { expect shelf.pop([:any_int]) == Row([:int(n)]) }
  expect shelf.indexes.is_empty()
}

test "an index that's no longer used is dropped, and can be built again" {
  var shelf = Shelf()
  for n in 0..20 { shelf.add(Row([:int(n), :text("")]).packed()) }
  last = Pattern([:int(19), :any_text])
  expect shelf.find(last) is not none and shelf.look(last) is :at(_)
  text = "x".repeat(20)
  for _ in 0..grace / 10 { shelf.add(Row([:int(-1), :text(text)]).packed()) }
  while shelf.remove(Pattern([:any_int, :text(text)])) is not none {}
  expect shelf.look(last) is :unsure and shelf.remove(last)?.int(0) == 19
}

test "a large shelf's log is freed as it empties" {
  var shelf = Shelf()
  for n in 0..100 { shelf.add(Row([:int(n), :text("x".repeat(grace))]).packed()) }
  while shelf.remove(Pattern([:any_int, :any_text])) is not none {}
  expect shelf.end() == 0 and shelf.longest_log <= 5 * grace
}
