import ./plain { Value, Want }
import ./rows { Part }

fn Shelves.pop(edit self, parts: [Part]) -> Row? { @remove(try @find(Pattern(parts))) }

// Each row ends with its own number, which tells equal rows apart.
type Step = add(Value, Value) | remove(Want, Want)

test "the oldest match is found, as in a plain list" (steps: List<Step>) {
  var shelves = Shelves(), model = List<Row>()
  for number, step in steps {
    match step {
      :add(a, b) => {
        row = Row(plain.fields_of([a, b]) + [:int(number)])
        shelves.add(row)
        model.push(row)
      }
      :remove(a, b) => {
        parts = plain.parts_of([a, b]) + [:any_int]
        at = model.find_where(row => plain.matches(parts, row.fields()))
        expect shelves.pop(parts) == at.map(found => model.remove(found))
      }
    }
  }
}

test "an index that's built late has the rows in the order of their posts" {
  var shelves = Shelves()
  for n in 0..3 { shelves.add(Row([:int(n)])) }
  _ = shelves.pop([:int(0)])
  shelves.add(Row([:int(3)]))  // This gets the first slot.
  for n in 1..=3 { expect shelves.pop([:any_int]) == Row([:int(n)]) }
  expect shelves.pop([:any_int]) is none
}

test "a row that shares a line with the match is passed over" {
  var shelves = Shelves()
  for last in [1, 2] {
    shelves.add(Row(List.filled(64, rows.Field.int(0)) + [:int(last)]))
  }

  expect shelves.pop(List.filled(64, Part.any_int) + [:int(2)])?.int(64) == 2
  expect shelves.pop(List.filled(64, Part.any_int) + [:int(2)]) is none
}

test "an index that's no longer used is dropped, and can be built again" {
  var shelves = Shelves()
  shelves.add(Row([:int(-1)]))
  _ = shelves.find(Pattern([:any_int]))
  for n in 0..2 * unused_index_grace {
    shelves.add(Row([:int(n)]))
    expect shelves.pop([:int(n)]) is not none
  }

  expect shelves.by_shape.value_at(0).indexes.map(index => index.mask) == [1]
  expect shelves.pop([:any_int]) == Row([:int(-1)])
}

test "a large shelf is freed when it empties" {
  var shelves = Shelves()
  for n in 0..=max_idle_capacity { shelves.add(Row([:int(n)])) }
  while shelves.pop([:any_int]) is not none {}
  expect shelves.by_shape.is_empty()
}

test "empty shelves don't pile up" {
  var shelves = Shelves()
  for size in 0..2 * max_idle_shelves {
    shelves.add(Row(List.filled(size, rows.Field.int(0))))
    expect shelves.pop(List.filled(size, Part.any_int)) is not none
  }

  expect shelves.by_shape.size == max_idle_shelves
}
