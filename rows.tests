import ./helpers/plain

test "a row gives back the fields that it was made of" (n: Int, x: F64, a: Text, b: Text) {
  row = Row([:text(a), :int(n), :float(x), :text(b)])
  expect row.size == 4 and row.text(0) == a and row.int(1) == n and row.text(3) == b
  expect row.float(2).bits() == x.bits()
}

expect "{Row([:text("a \"b\""), :int(-7), :float(2.0), :float(0.5)])}"
  == `("a \"b\"", -7, 2.0, 0.5)`

expect "{Row([])}" == "()"

fn Pattern.fits(self, row: Row) -> Bool { @shape == row.shape() and @matches(row.packed()) }

fn check_match(parts: [Part], fields: [Field]) {
  pattern = Pattern(parts)
  row = Row(fields)
  expect shape_and_lead(fields) == (row.shape(), row.lead())
  expect pattern.fits(row) == plain.matches(parts, fields)
  if pattern.fits(row) {
    expect pattern.key() == row.packed().key(row.shape(), pattern.mask)
    lead = lead_for(pattern.shape, parts)
    expect lead is none or lead == row.lead()
  }
}

test "any pattern matches as the plain rule says" (parts: List<Part>, fields: List<Field>) {
  check_match(parts, fields)
}

test "a row matches its own fields, with any of them wild" (cells: List<(Field, Bool)>) {
  fields = cells.map(((field, _)) => field)
  parts = cells.map(((field, is_wild)) => {
    if is_wild { plain.wildcard_for(field) } else { plain.exact_part(field) }
  })

  expect Pattern(parts).fits(Row(fields))
  check_match(parts, fields)
}

test "values that look alike match only if they're equal and of one kind" {
  fields: List<Field> = [
    :int(0),
    :int(1),
    :int(Int.min_value()),
    :float(0.0),
    :float(-0.0),
    :float(1.0),
    :float(0.0 / 0.0),
    :text(""),
    :text("1"),
    :text("é"),
  ]

  for a in fields {
    for b in fields {
      check_match([plain.exact_part(a), :any_text], [b, :text("end")])
      check_match([:text("start"), plain.wildcard_for(a)], [:text("start"), b])
      check_match([plain.exact_part(a)], [b, b])
    }
  }
}

test "texts with the same hash don't match" {
  (pattern, row) = (Pattern([:text("abc")]), Row([:text("abc\u{0}")]))
  expect pattern.key() == row.packed().key(row.shape(), pattern.mask) and not pattern.fits(row)
}

test "integers of every length come back whole, and match only themselves" {
  n = Int.wrap((u64(1) << each(0..64)) -% u64(each(0..2))) ^ each(0, -1)
  expect Row([:int(n), :text("end")]).fields() == [:int(n), :text("end")]
  for other in [n, n ^ 1, n ^ Int.min_value()] { check_match([:int(other)], [:int(n)]) }
}

test "a short pattern matches a long row, on either side of the limit" {
  text = "x".repeat(each(40..70))
  fields: List<Field> = [:int(-300), :text(text), :float(-0.0)]
  expect Row(fields).fields() == fields
  check_match([:int(-300), :any_text, :float(0.0)], fields)
  check_match([:any_int, :text(text), :any_float], fields)
  check_match([:any_int, :text("{text[1..]}y"), :any_float], fields)
}

test "shapes of many fields are told apart, even if their hashes were the same" {
  size = each(30, 31, 32, 33, 70)
  parts = List.filled(size, Part.any_int)
  var fields = List.filled(size, Field.int(0))
  check_match(parts, fields)
  check_match(parts, fields + [:int(0)])
  fields[each(0, size - 1)] = :text("")
  check_match(parts, fields)
  expect size < 32 or not Pattern(parts).matches(Row(fields).packed())
}

test "fields past the 64th are matched too" {
  fields = List.filled_by(70, at => Field.int(at))
  var parts = fields.map(field => plain.exact_part(field))
  check_match(parts, fields)
  parts[65] = :any_int
  check_match(parts, fields)
  parts[each(63, 64, 69)] = :int(-1)
  expect not Pattern(parts).fits(Row(fields))
}
