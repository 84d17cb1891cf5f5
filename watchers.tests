import ./helpers/plain { Value, Want }
import ./rows { Row }

fn Watchlist.wants(self, row: Row) -> Bool { @may_want(row.shape(), row.packed()) }

type Step = add(Want, Want) | remove(u8)

test "a list wants every row that a waiting pattern matches" (steps: List<Step>) {
  var watchers = Watchers(), model = List<[Want; 2]>()
  for step in steps {
    match step {
      :add(a, b) => {
        watchers.add(Pattern(plain.parts_of([a, b])))
        model.push([a, b])
      }
      :remove(n) => if not model.is_empty() {
        watchers.remove(Pattern(plain.parts_of(model.remove(Int(n) % model.size))))
      }
    }
  }

  list = watchers.list()
  for a in Value.all {
    for b in Value.all {
      fields = plain.fields_of([a, b])
      is_wanted = model.any(wants => plain.matches(plain.parts_of(wants), fields))
      expect list.wants(Row(fields)) == is_wanted or (not is_wanted and model.size > max_listed)
    }
  }
}

test "a list with too many patterns goes by shape, until some have left" {
  var watchers = Watchers()
  for n in 0..=max_listed { watchers.add(Pattern([:any_text, :int(n)])) }
  expect every n in 0..=max_listed { watchers.list().wants(Row([:text("a"), :int(n)])) }
  expect not watchers.list().wants(Row([:int(0)]))
  watchers.remove(Pattern([:any_text, :int(0)]))
  expect not watchers.list().wants(Row([:text("a"), :int(0)]))
}

test "an older list doesn't replace a newer one" {
  var watchers = Watchers(), list = Watchlist()
  watchers.add(Pattern([:any_int]))
  older = watchers.list()
  watchers.add(Pattern([:any_text]))
  list.update(watchers.list())
  list.update(older)
  expect list.wants(Row([:text("a")]))
}
