// Rows and patterns as values. A short one needs no allocation.

import splitmix
import xxh
import ./packed { Mask, Packed, Shape, float_kind, int_kind, max_short_length, slack, text_kind }

pub type Field = int(Int) | float(F64) | text(Str)

// One position of a pattern: the value that a row must have there, or a wildcard for one kind.
pub type Part = int(Int) | float(F64) | text(Str) | any_int | any_float | any_text

// Zeros follow the row, so equal rows have equal storage.
type Storage = short([u8; max_short_length + slack]) | long(List<u8>)

pub type Row { pub readonly size: Size, storage: Storage }

Row is Equal

Row is Shown {
  fn text(self) -> Text { "({@fields().map(describe).join(", ")})" }
}

fn describe(field: Field) -> Text {
  match field {
    :int(n) => "{n}"
    :float(x) => if "{x}".to_int() is none { "{x}" } else { "{x}.0" }
    :text(text) => "\"{text.replace("\\", "\\\\").replace("\"", "\\\"")}\""
  }
}

internal fn Row.new(fields: [Field]) -> Row {
  tested claim identical(result.fields(), copy fields)

  pack(fields.size, at => fields[at])
}

internal fn Row.unpack(row: Packed) -> Row {
  length = row.length()
  if row.is_long() {
    var bytes = List.filled(length + slack, u8(0))
    bytes[..length].copy_from(row.bytes[..length])
    return Row { size: row.size(), storage: :long(bytes) }
  }

  var bytes = [u8(0); max_short_length + slack]
  bytes[..length].copy_from(row.bytes[..length])
  Row { size: row.size(), storage: :short(bytes) }
}

inline fn pack(size: Size, field_at: fn(Int) -> Field) -> Row {
  var data_length = 0
  for at in 0..size {
    data_length += match field_at(at) {
      :int(n) => length_of(zigzag(n))
      :float(_) => 8
      :text(text) => text.size
    }
  }

  if size + 1 + data_length <= max_short_length {
    var bytes = [u8(0); max_short_length + slack]
    write(edit bytes, 1, size, field_at)
    return Row { size, storage: :short(bytes) }
  }

  var bytes = List.filled(8 * (size + 1) + data_length + slack, u8(0))
  write(edit bytes, 8, size, field_at)
  Row { size, storage: :long(bytes) }
}

inline fn write(edit bytes: [u8], width: Int, size: Size, field_at: fn(Int) -> Field) {
  var end = packed.begin(edit bytes, width, size)
  for at in 0..size {
    var kind = float_kind
    match field_at(at) {
      :int(n) => {
        kind = int_kind
        bytes.store_le64(end, zigzag(n))
        end += length_of(zigzag(n))
      }
      :float(x) => {
        if x.bits() == 1 << 63 {
          kind = packed.negative_zero_kind
        } else {
          bytes.store_le64(end, x.bits())
        }

        end += 8
      }
      :text(text) => {
        kind = text_kind
        bytes[end..end + text.size].copy_from(text.bytes)
        end += text.size
      }
    }

    packed.write_entry(edit bytes, width, at + 1, end, kind)
  }
}

// Moves the sign to the lowest bit, so that a number near 0 needs few bytes.
fn zigzag(n: Int) -> u64 { (u64.wrap(n) <<% 1) ^ u64.wrap(n >> 63) }

fn unzigzag(word: u64) -> Int { Int(word >> 1) ^ -Int(word & 1) }

fn length_of(word: u64) -> Int { (word.bit_width() + 7) / 8 }

internal inline fn Row.packed(self) -> Packed {
  match @storage {
    :short(bytes) => Packed { bytes }
    :long(bytes) => Packed { bytes }
  }
}

// Returns the field at a position, counting from 0.
pub fn Row.field(self, at: Int) -> Field {
  require 0 <= at < @size

  match @packed().kind(at) {
    packed.int_kind => :int(@int(at))
    packed.float_kind => :float(@float(at))
    else => :text(@text(at))
  }
}

pub fn Row.fields(self) -> List<Field> { List.filled_by(@size, at => @field(at)) }

// Returns the integer at a position. The pattern that found the row says which kind is where, so
// asking for another kind is a mistake, and panics. The same goes for `float` and `text`.
pub fn Row.int(self, at: Int) -> Int {
  require 0 <= at < @size and @packed().kind(at) == int_kind

  unzigzag(@packed().word(at))
}

pub fn Row.float(self, at: Int) -> F64 {
  require 0 <= at < @size and @packed().kind(at) == float_kind

  if @packed().is_negative_zero(at) { -0.0 } else { F64.from_bits(@packed().word(at)) }
}

pub fn Row.text(self, at: Int) -> Str {
  require 0 <= at < @size and @packed().kind(at) == text_kind

  @packed().data(at).utf8() else panic("a text field is written from a Str")
}

internal fn Row.shape(self) -> Shape { packed.shape_of(@size, at => @packed().kind(at)) }

internal fn Row.key(self, shape: Shape, mask: Mask) -> u64 { @packed().key(shape, mask) }

internal fn Row.lead(self) -> u64 {
  lead_of(@shape(), if @size == 0 { :int(0) } else { @field(0) })
}

// Returns a row's `shape` and `lead` from its fields. Reading them from bytes that have only just
// been written would stall the processor.
internal inline fn shape_and_lead(fields: [Field]) -> (Shape, u64) {
  shape = packed.shape_of(fields.size, at => kind_of(fields[at]))
  (shape, lead_of(shape, if fields.is_empty() { :int(0) } else { fields[0] }))
}

inline table kind_of(field: Field) -> u64 {
  :int(_)   => int_kind
  :float(_) => float_kind
  :text(_)  => text_kind
}

// Hashes a shape and a leading field into the high bits. Callers often number their queues, and the
// last product spreads a run of integers evenly, where a better hash would let some collide.
inline fn lead_of(shape: Shape, field: Field) -> u64 {
  word = match field {
    :int(n) => u64.wrap(n)
    :float(x) => if x == 0.0 { 0 } else { splitmix.mix(x.bits()) }
    :text(text) => hash_text(text.bytes)
  }

  (splitmix.mix(shape) +% word) *% splitmix.increment
}

inline fn hash_text(bytes: [u8]) -> u64 {
  if bytes.size > 8 { return xxh.xxh64(bytes) }
  var word: u64 = 0
  for byte in bytes { word = (word <<% 8) | byte }
  word
}

// In the cells, a wildcard is a blank value of its kind.
internal type Pattern { cells: Row, internal readonly shape: Shape, internal readonly mask: Mask }

internal fn Pattern.new(parts: [Part]) -> Pattern {
  var cells = pack(parts.size, at => cell_for(parts[at])), mask: Mask = 0
  for at, part in parts {
    if not is_wildcard(part) {
      if at < 64 { mask |= u64(1) << at }
    } else if at >= 64 and edit cells.storage is :long(bytes) {
      packed.mark_wildcard(edit bytes, at)
    }
  }

  Pattern { shape: packed.shape_of(parts.size, at => kind_of(cell_for(parts[at]))), cells, mask }
}

inline table cell_for(part: Part) -> Field {
  :int(n)     => :int(n)
  :float(x)   => :float(x)
  :text(text) => :text(text)
  :any_int    => :int(0)
  :any_float  => :float(0.0)
  :any_text   => :text("")
}

internal fn Pattern.key(self) -> u64 { @cells.key(@shape, @mask) }

// Returns the `lead` of the rows that match some parts, or none if they begin with a wildcard.
internal inline fn lead_for(shape: Shape, parts: [Part]) -> u64? {
  if parts.is_empty() { return lead_of(shape, :int(0)) }
  if is_wildcard(parts[0]) { none } else { lead_of(shape, cell_for(parts[0])) }
}

inline fn is_wildcard(part: Part) -> Bool { part is :any_int | :any_float | :any_text }

// The row has to have the pattern's Shape.
internal fn Pattern.matches(self, row: Packed) -> Bool { @cells.packed().matches(@mask, row) }
