// Rows and patterns, each packed into one allocation, and the hashes that the indexes go by.
//
// The bytes begin with two words for each field, and the texts follow. The first word is a tag,
// which has the field's flags and the offset at which the texts up to that field end. The second
// is the number, or the hash of the text, so that no text is hashed while a lock is held.

import splitmix
import xxh

pub type Field = int(Int) | float(F64) | text(Str)

// One position of a pattern: the value that a row must have there, or a wildcard for one kind.
pub type Part = int(Int) | float(F64) | text(Str) | any_int | any_float | any_text

// A hash of the number of fields and their kinds.
pub type Shape = u64

// Has a bit for each position at which a pattern has a value. Positions past the 64th have no bit,
// so they're matched but not indexed.
pub type Mask = u64

const cell_size = 16
const flag_bits = 4
const kind_flags: u64 = 0b11
const int_kind: u64 = 1
const float_kind: u64 = 2
const text_kind: u64 = 3
const wildcard_flag: u64 = 0b100

// Both zeros are stored as the same word so that they match, and this flag keeps the sign.
const negative_zero_flag: u64 = 0b1000

pub type Row { pub readonly size: Size, internal readonly shape: Shape, bytes: List<u8> }

Row is Equal

Row is Shown {
  fn text(self) -> Text { "({@fields().map(describe).join(", ")})" }
}

fn describe(field: Field) -> Text {
  match field {
    :int(n) => "{n}"
    :float(x) => if "{x}".to_int() is none { "{x}" } else { "{x}.0" }
    :text(text) => "\"{text.replace("\\", "\\\\").replace("\"", "\\\"")}\""
  }
}

internal fn Row.new(fields: [Field]) -> Row {
  tested claim identical(result.fields(), copy fields)

  var text_size = 0
  for field in fields {
    if field is :text(text) { text_size += text.size }
  }

  var row = Row.blank(fields.size, text_size)
  for at, field in fields { row.write(at, field) }
  row
}

// Returns the field at a position, counting from 0.
pub fn Row.field(self, at: Int) -> Field {
  require 0 <= at < @size

  match @kind(at) {
    rows.int_kind => :int(@int(at))
    rows.float_kind => :float(@float(at))
    else => :text(@text(at))
  }
}

pub fn Row.fields(self) -> List<Field> { List.filled_by(@size, at => @field(at)) }

// Returns the integer at a position. The pattern that found the row says which kind is where, so
// asking for another kind is a mistake, and panics. The same goes for `float` and `text`.
pub fn Row.int(self, at: Int) -> Int {
  require 0 <= at < @size and @kind(at) == int_kind

  Int.wrap(@word(at))
}

pub fn Row.float(self, at: Int) -> F64 {
  require 0 <= at < @size and @kind(at) == float_kind

  if (@tag(at) & negative_zero_flag) != 0 { -0.0 } else { F64.from_bits(@word(at)) }
}

pub fn Row.text(self, at: Int) -> Str {
  require 0 <= at < @size and @kind(at) == text_kind

  @text_bytes(at).utf8() else panic("a text field is written from a Str")
}

// Hashes the shape and the fields in the mask. A row has the key of every pattern that it matches,
// under that pattern's mask. Other rows may have it too, so a key never decides a match.
internal fn Row.key(self, mask: Mask) -> u64 {
  var hash = @shape ^ (mask *% splitmix.increment), rest = mask
  while rest != 0 and rest.trailing_zeros() < @size {
    hash = splitmix.mix(hash +% @word(rest.trailing_zeros()))
    rest &= rest - 1
  }

  hash
}

// Hashes the shape and the leading field, if there is one.
internal fn Row.lead(self) -> u64 { @key(1) }

fn Row.tag(self, at: Int) -> u64 { @bytes.load_le64(at * cell_size) }

fn Row.word(self, at: Int) -> u64 { @bytes.load_le64(at * cell_size + 8) }

fn Row.kind(self, at: Int) -> u64 { @tag(at) & kind_flags }

fn Row.text_start(self, at: Int) -> Int {
  if at == 0 { @size * cell_size } else { Int(@tag(at - 1) >> flag_bits) }
}

fn Row.text_bytes(self, at: Int) -> [u8] { @bytes[@text_start(at)..@text_start(at + 1)] }

// Returns room for the fields, which then have to be written in order.
fn Row.blank(size: Size, text_size: Size) -> Row {
  Row { size, shape: 0, bytes: List.filled(size * cell_size + text_size, u8(0)) }
}

inline fn Row.write(edit self, at: Int, field: Field) {
  match field {
    :int(n) => @write_cell(at, int_kind, u64.wrap(n))
    :float(x) if x.bits() == 1 << 63 => @write_cell(at, float_kind | negative_zero_flag, 0)
    :float(x) => @write_cell(at, float_kind, x.bits())
    :text(text) => {
      start = @text_start(at)
      @bytes[start..start + text.size].copy_from(text.bytes)
      @write_cell(at, text_kind, xxh.xxh64(text), text.size)
    }
  }
}

inline fn Row.write_cell(edit self, at: Int, flags: u64, word: u64, text_size: Size = 0) {
  text_end = u64(@text_start(at) + text_size)
  @bytes.store_le64(at * cell_size, (text_end << flag_bits) | flags)
  @bytes.store_le64(at * cell_size + 8, word)
  @shape = (@shape +% (flags & kind_flags)) *% splitmix.increment
}

internal type Pattern { cells: Row, internal readonly mask: Mask, internal readonly key: u64 }

internal fn Pattern.new(parts: [Part]) -> Pattern {
  var text_size = 0
  for part in parts {
    if part is :text(text) { text_size += text.size }
  }

  var cells = Row.blank(parts.size, text_size), mask: Mask = 0
  for at, part in parts {
    match part {
      :int(n) => cells.write(at, :int(n))
      :float(x) => cells.write(at, :float(x))
      :text(text) => cells.write(at, :text(text))
      :any_int => cells.write_cell(at, int_kind | wildcard_flag, 0)
      :any_float => cells.write_cell(at, float_kind | wildcard_flag, 0)
      :any_text => cells.write_cell(at, text_kind | wildcard_flag, 0)
    }

    if at < 64 and not cells.is_wildcard(at) { mask |= u64(1) << at }
  }

  Pattern { key: cells.key(mask), cells, mask }
}

fn Row.is_wildcard(self, at: Int) -> Bool { (@tag(at) & wildcard_flag) != 0 }

internal fn Pattern.shape(self) -> Shape { @cells.shape }

// Returns the `lead` of the rows that match, or none if the pattern begins with a wildcard.
internal fn Pattern.lead(self) -> u64? {
  if @cells.size > 0 and @cells.is_wildcard(0) { none } else { @cells.lead() }
}

internal fn Pattern.matches(self, row: Row) -> Bool {
  if row.size != @cells.size { return false }
  for at in 0..row.size {
    if row.kind(at) != @cells.kind(at) { return false }
    if @cells.is_wildcard(at) { continue }
    if row.word(at) != @cells.word(at) { return false }
    if row.kind(at) == text_kind and row.text_bytes(at) != @cells.text_bytes(at) { return false }
  }

  true
}
