import ./plain { Value, Want }
import ./rows { Part }

fn Sleepers.enlist(edit self, parts: [Part], turn: Int) -> Size {
  @add(Sleeper { pattern: Pattern(parts), turn, era: 0, request: 0 })
}

type Step = sleep(Want, Want) | leave(u8) | serve(Value, Value)
data Waiting { wants: [Want; 2], slot: Size }

test "the longest-waiting match is found, as in a plain list" (steps: List<Step>) {
  var sleepers = Sleepers(), model = List<Waiting>()
  for turn, step in steps {
    match step {
      :sleep(a, b) => {
        model.push(Waiting { wants: [a, b], slot: sleepers.enlist(plain.parts_of([a, b]), turn) })
      }
      :leave(n) => if not model.is_empty() {
        _ = sleepers.remove(model.remove(Int(n) % model.size).slot)
      }
      :serve(a, b) => {
        fields = plain.fields_of([a, b])
        at = model.find_where(waiting => plain.matches(plain.parts_of(waiting.wants), fields))
        expect sleepers.first_for(Row(fields)) == at.map(found => model[found].slot)
        if at is some(found) { _ = sleepers.remove(model.remove(found).slot) }
      }
    }
  }

  for waiting in model { _ = sleepers.remove(waiting.slot) }
  expect sleepers.count_by_mask.is_empty() and sleepers.count_by_class.sum() == 0
}

test "a row is compared with one sleeper for each mask, out of thousands" {
  var sleepers = Sleepers(), examined = 0
  for n in 0..1000 {
    _ = sleepers.enlist([:text("reply"), :int(n), :any_int], 3 * n)
    _ = sleepers.enlist([:text("reply"), :any_int, :int(n)], 3 * n + 1)
    _ = sleepers.enlist([:text("other"), :any_int, :any_int], 3 * n + 2)
  }

  row = Row([:text("reply"), :int(900), :int(800)])
  slot = try sleepers.first_where(row, row.shape(), pattern => {
    examined += 1
    pattern.matches(row.packed())
  })

  expect examined == 2 and sleepers.at(slot).turn == 3 * 800 + 1
}

test "a sleeper that shares a line with the match is passed over" {
  var sleepers = Sleepers()
  for last in [1, 2] {
    _ = sleepers.enlist(List.filled(64, Part.any_int) + [:int(last)], last)
  }

  row = Row(List.filled(64, rows.Field.int(0)) + [:int(2)])
  expect sleepers.at(try sleepers.first_for(row)).turn == 2
}
