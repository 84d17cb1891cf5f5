import ./plain

test "a row gives back the fields that it was made of" (n: Int, x: F64, a: Text, b: Text) {
  row = Row([:text(a), :int(n), :float(x), :text(b)])
  expect row.size == 4 and row.text(0) == a and row.int(1) == n and row.text(3) == b
  expect row.float(2).bits() == x.bits()
}

expect "{Row([:text("a \"b\""), :int(-7), :float(2.0), :float(0.5)])}"
  == `("a \"b\"", -7, 2.0, 0.5)`

expect "{Row([])}" == "()"

fn check_match(parts: [Part], fields: [Field]) {
  pattern = Pattern(parts)
  row = Row(fields)
  expect pattern.matches(row) == plain.matches(parts, fields)
  if pattern.matches(row) {
    expect pattern.shape() == row.shape and pattern.key == row.key(pattern.mask)
    expect pattern.lead() is none or pattern.lead() == row.lead()
  }
}

test "any pattern matches as the plain rule says" (parts: List<Part>, fields: List<Field>) {
  check_match(parts, fields)
}

test "a row matches its own fields, with any of them wild" (cells: List<(Field, Bool)>) {
  fields = cells.map(((field, _)) => field)
  parts = cells.map(((field, is_wild)) => {
    if is_wild { plain.wildcard_for(field) } else { plain.exact_part(field) }
  })

  expect Pattern(parts).matches(Row(fields))
  check_match(parts, fields)
}

test "values that look alike match only if they're equal and of one kind" {
  fields: List<Field> = [
    :int(0),
    :int(1),
    :int(Int.min_value()),
    :float(0.0),
    :float(-0.0),
    :float(1.0),
    :float(0.0 / 0.0),
    :text(""),
    :text("1"),
    :text("é"),
  ]

  for a in fields {
    for b in fields {
      check_match([plain.exact_part(a), :any_text], [b, :text("end")])
      check_match([:text("start"), plain.wildcard_for(a)], [:text("start"), b])
      check_match([plain.exact_part(a)], [b, b])
    }
  }
}

test "texts with the same hash don't match" {
  var row = Row([:text("abc")])
  row.bytes[cell_size] = 'x'
  expect not Pattern([:text("abc")]).matches(row)
}

test "fields past the 64th are matched too" {
  fields = List.filled_by(70, at => Field.int(at))
  var parts = fields.map(field => plain.exact_part(field))
  check_match(parts, fields)
  parts[each(63, 64, 69)] = :int(-1)
  expect not Pattern(parts).matches(Row(fields))
}
