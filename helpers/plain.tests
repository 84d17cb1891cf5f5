// What the tests share: rows and patterns with few possible values, so that they often match, and
// matching as the spec words it.

import ../rows { Field, Part }

pub type Value = one | two | half | job | empty
pub type Want = exactly(Value) | like(Value)
pub type Values = List<Value> where it.size <= 3
pub type Wants = List<Want> where it.size <= 3

pub table field_of(value: Value) -> Field {
  :one   => :int(1)
  :two   => :int(2)
  :half  => :float(0.5)
  :job   => :text("job")
  :empty => :text("")
}

pub fn fields_of(values: [Value]) -> List<Field> { values.map(value => field_of(value)) }

pub fn exact_part(field: Field) -> Part {
  match field {
    :int(n) => :int(n)
    :float(x) => :float(x)
    :text(text) => :text(text)
  }
}

pub fn wildcard_for(field: Field) -> Part {
  match field {
    :int(_) => :any_int
    :float(_) => :any_float
    :text(_) => :any_text
  }
}

pub fn parts_of(wants: [Want]) -> List<Part> {
  wants.map(want => match want {
    :exactly(value) => exact_part(field_of(value))
    :like(value) => wildcard_for(field_of(value))
  })
}

pub fn matches(parts: [Part], fields: [Field]) -> Bool {
  parts.size == fields.size and every at, part in parts { part_matches(part, fields[at]) }
}

fn part_matches(part: Part, field: Field) -> Bool {
  match part {
    :int(wanted) => field is :int(n) and n == wanted
    :float(wanted) => field is :float(x) and (x == wanted or (x.is_nan() and wanted.is_nan()))
    :text(wanted) => field is :text(text) and text == wanted
    :any_int => field is :int(_)
    :any_float => field is :float(_)
    :any_text => field is :text(_)
  }
}
