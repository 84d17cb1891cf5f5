// Rows and patterns as values. A short one needs no allocation.

part encoding

import splitmix
import xxh
import ./counts { count_one }
import ./packed {
  Cell, Mask, Packed, Shape, float_kind, int_kind, max_short_length, slack, text_kind,
}

pub type Field = int(Int) | float(F64) | text(Str)

// One position of a pattern: the value that a row must have there, or a wildcard for one kind.
pub type Part = int(Int) | float(F64) | text(Str) | any_int | any_float | any_text

// Zeros follow the row, so equal rows have equal storage.
type Storage = short([u8; max_short_length + slack]) | long(List<u8>)

// Inside the space, `tries` counts the holds that this posted row has had. It's cleared on the way
// out, so that a caller's rows are equal if their fields are.
pub type Row { pub readonly size: Size, storage: Storage, internal tries: Int = 0 }

// A cleanup can't hold a value whose type has a claim, so functions ask for this instead.
internal spec fn Row.is_valid(self) -> Bool {
  packed.is_row(@bytes()) and not packed.is_marked(@bytes()) and @size == packed.size_in(@bytes())
}

spec fn Row.bytes(self) -> [u8] {
  match @storage {
    :short(bytes) => bytes[..]
    :long(bytes) => bytes[..]
  }
}

// What the row holds. Two rows with the same cells are the same row.
internal spec fn Row.cells(self) -> [Cell] { packed.cells_in(@bytes()) }

spec fn Row.has_field(self, at: Int, field: Field) -> Bool {
  @is_valid() and 0 <= at < @size and @cells()[at] == cell_of(field)
}

Row is Equal

Row is Shown {
  fn text(self) -> Text { "({@fields().map(describe).join(", ")})" }
}

fn describe(field: Field) -> Text {
  match field {
    :int(n) => "{n}"
    :float(x) => if "{x}".to_int() is none { "{x}" } else { "{x}.0" }
    :text(text) => "\"{text.replace("\\", "\\\\").replace("\"", "\\\"")}\""
  }
}

internal fn Row.new(fields: [Field]) -> Row {
  claim result.is_valid() and result.cells() == fields.map(field => cell_of(field))

  pack(fields.size, at => fields[at])
}

internal fn Row.unpack(row: Packed) -> Row {
  proved require packed.is_row(row.bytes) and not packed.is_marked(row.bytes)
  claim result.is_valid() and result.cells() == packed.cells_in(row.bytes)
  claim never panics

  length = row.length()
  if row.is_long() {
    var bytes = List.filled(length + slack, u8(0))
    bytes[..length].copy_from(row.bytes[..length])
    proof packed.copy_is_same_row(row.bytes, bytes)
    return Row { size: row.size(), storage: :long(bytes) }
  }

  var bytes = [u8(0); max_short_length + slack]
  bytes[..length].copy_from(row.bytes[..length])
  proof packed.copy_is_same_row(row.bytes, bytes)
  Row { size: row.size(), storage: :short(bytes) }
}

// Returns the row as it will be if a hold on it isn't confirmed.
internal inline fn Row.after_try(take self) -> Row {
  count_one(edit @tries)
  self
}

internal inline fn Row.with_tries(take self, tries: Int) -> Row {
  @tries = tries
  self
}

internal inline fn Row.without_tries(take self) -> Row { @with_tries(0) }

inline fn pack(size: Size, field_at: fn(Int) -> Field) -> Row {
  spec cells = range_list(0, size).map(at => cell_of(field_at(at)))
  claim result.is_valid() and result.cells() == cells
  claim size <= max_short_length or result.storage is :long(_)

  var data_length = 0
  for at in 0..size {
    invariant data_length == cells[..at].sum(cell => cell.data.size)

    data_length += match field_at(at) {
      :int(n) => length_of(zigzag(n))
      :float(_) => 8
      :text(text) => text.size
    }
  }

  if size + 1 + data_length <= max_short_length {
    var bytes = [u8(0); max_short_length + slack]
    write(edit bytes, 1, size, field_at)
    proof all_are_written(bytes, 1, cells)
    return Row { size, storage: :short(bytes) }
  }

  var bytes = List.filled(8 * (size + 1) + data_length + slack, u8(0))
  write(edit bytes, 8, size, field_at)
  proof all_are_written(bytes, 8, cells)
  Row { size, storage: :long(bytes) }
}

inline fn write(edit bytes: [u8], width: Int, size: Size, field_at: fn(Int) -> Field) {
  spec cells = range_list(0, size).map(at => cell_of(field_at(at)))
  proved require (width == 1 or width == 8) and every byte in bytes { byte == 0 }
  proved require end_of(cells, width, size) <= bytes.size
  claim has_written(bytes, width, cells, size)

  var end = packed.begin(edit bytes, width, size)
  for at in 0..size {
    invariant has_written(bytes, width, cells, at) and end == end_of(cells, width, at)

    spec before = bytes
    (length, low) = write_data(edit bytes, end, field_at(at))
    spec middle = bytes
    end += length
    packed.write_entry(edit bytes, width, at + 1, end, low)
    proof one_more_is_written(before, middle, bytes, width, cells, at)
  }
}

// Writes a field's data over zeros, and returns its length and the low bits of its entry.
inline fn write_data(edit bytes: [u8], start: Size, field: Field) -> (Size, u64) {
  proved require start + cell_of(field).data.size <= bytes.size
  proved require every at in start..bytes.size { bytes[at] == 0 }
  claim result.0 == cell_of(field).data.size and result.1 == cell_of(field).low
  claim has_gained(old bytes, bytes, start, cell_of(field).data)

  match field {
    :int(n) => {
      bytes.store_le64(start, zigzag(n))
      (length_of(zigzag(n)), int_kind)
    }
    :float(x) => {
      if x.bits() == 1 << 63 { return (8, packed.negative_zero_kind) }
      bytes.store_le64(start, x.bits())
      (8, float_kind)
    }
    :text(text) => {
      bytes[start..start + text.size].copy_from(text.bytes)
      (text.size, text_kind)
    }
  }
}

// Moves the sign to the lowest bit, so that a number near 0 needs few bytes.
fn zigzag(n: Int) -> u64 { (u64.wrap(n) <<% 1) ^ u64.wrap(n >> 63) }

fn unzigzag(word: u64) -> Int { Int(word >> 1) ^ -Int(word & 1) }

fn length_of(word: u64) -> Int { (word.bit_width() + 7) / 8 }

internal inline fn Row.packed(self) -> Packed {
  match @storage {
    :short(bytes) => Packed { bytes }
    :long(bytes) => Packed { bytes }
  }
}

// Returns the field at a position, counting from 0.
pub fn Row.field(self, at: Int) -> Field {
  require 0 <= at < @size
  claim every field: Field {
    if @has_field(at, field) { identical(result, field) }
  }

  prove every field: Field {
    if @has_field(at, field) { decodes_to(packed.cell_in(@packed().bytes, at), field) }
  } by {
    cell_decodes(field)
    packed.cell_is_in(@packed().bytes, at)
  }

  match @packed().kind(at) {
    packed.int_kind => :int(@int(at))
    packed.float_kind => :float(@float(at))
    else => :text(@text(at))
  }
}

pub fn Row.fields(self) -> List<Field> { List.filled_by(@size, at => @field(at)) }

// Returns the integer at a position. The pattern that found the row says which kind is where, so
// asking for another kind is a mistake, and panics. The same goes for `float` and `text`.
pub fn Row.int(self, at: Int) -> Int {
  require 0 <= at < @size and @packed().kind(at) == int_kind

  unzigzag(@packed().word(at))
}

pub fn Row.float(self, at: Int) -> F64 {
  require 0 <= at < @size and @packed().kind(at) == float_kind

  if @packed().is_negative_zero(at) { -0.0 } else { F64.from_bits(@packed().word(at)) }
}

pub fn Row.text(self, at: Int) -> Str {
  require 0 <= at < @size and @packed().kind(at) == text_kind

  @packed().data(at).utf8() else panic("a text field is written from a Str")
}

// Tests a row that no proof can follow, such as a cleanup's copy.
internal fn Row.is_intact(self) -> Bool {
  claim result == @is_valid()

  @packed().is_intact() and not @packed().is_removed() and @size == @packed().size()
}

internal spec fn Row.has_shape(self, shape: Shape) -> Bool {
  @is_valid() and shape == packed.shape_for(packed.kinds_of(@cells()))
}

internal fn Row.shape(self) -> Shape {
  proved require @is_valid()
  claim @has_shape(result)
  claim never panics

  prove every at in 0..@size { @packed().kind(at) == @cells()[at].kind() } by {
    packed.cell_is_in(@bytes(), at)
  }

  prove range_list(0, @size).map(at => @packed().kind(at)) == packed.kinds_of(@cells())
  packed.shape_of(@size, at => @packed().kind(at))
}

internal fn Row.lead(self) -> u64 {
  proved require @is_valid()
  claim never panics

  if @size == 0 { return lead_of(@shape(), :int(0)) }
  proof packed.cell_is_in(@bytes(), 0)
  (kind, data) = (@packed().kind(0), @packed().data(0))
  if kind == text_kind or data.size > 8 { return spread(@shape(), hash_text(data)) }
  lead_of(@shape(), if kind == int_kind { :int(@int(0)) } else { :float(@float(0)) })
}

// Returns a row's `shape` and `lead` from its fields. Reading them from bytes that have only just
// been written would stall the processor.
internal inline fn shape_and_lead(fields: [Field]) -> (Shape, u64) {
  claim result.0 == packed.shape_for(packed.kinds_of(fields.map(field => cell_of(field))))

  prove packed.kinds_of(fields.map(field => cell_of(field)))
    == range_list(0, fields.size).map(at => kind_of(fields[at]))
  shape = packed.shape_of(fields.size, at => kind_of(fields[at]))
  (shape, lead_of(shape, if fields.is_empty() { :int(0) } else { fields[0] }))
}

inline table kind_of(field: Field) -> u64 {
  :int(_)   => int_kind
  :float(_) => float_kind
  :text(_)  => text_kind
}

// Hashes a shape and a leading field into the high bits.
inline fn lead_of(shape: Shape, field: Field) -> u64 {
  word = match field {
    :int(n) => u64.wrap(n)
    :float(x) => if x == 0.0 { 0 } else { splitmix.mix(x.bits()) }
    :text(text) => hash_text(text.bytes)
  }

  spread(shape, word)
}

// Callers often number their queues, and the last product spreads a run of integers evenly, where a
// better hash would let some collide.
inline fn spread(shape: Shape, word: u64) -> u64 {
  (splitmix.mix(shape) +% word) *% splitmix.increment
}

inline fn hash_text(bytes: [u8]) -> u64 {
  if bytes.size > 8 { return xxh.xxh64(bytes) }
  var word: u64 = 0
  for byte in bytes { word = (word <<% 8) | byte }
  word
}

// In the cells, a wildcard is a blank value of its kind.
internal type Pattern { cells: Row, internal readonly shape: Shape, internal readonly mask: Mask }
  claim packed.is_row(@cells.bytes()) and packed.fits_within(@mask, @cells.cells().size)
  claim @shape == packed.shape_for(packed.kinds_of(@cells.cells()))

// Whether a row with these cells matches.
internal spec fn Pattern.accepts(self, row: [Cell]) -> Bool {
  opaque

  packed.is_match(@cells.cells(), @mask, row)
}

internal spec fn Pattern.key_value(self) -> u64 {
  opaque

  packed.key_for(@cells.cells(), @shape, @mask)
}

// Its key if it gave values only at some of its positions.
internal spec fn Pattern.key_value_under(self, part: Mask) -> u64 {
  opaque

  packed.key_for(@cells.cells(), @shape, part)
}

internal fn Pattern.new(parts: [Part]) -> Pattern {
  claim stands_for(result.cells.cells(), result.mask, parts, parts.size)

  var cells = pack(parts.size, at => cell_for(parts[at])), mask: Mask = 0
  for at, part in parts {
    invariant packed.is_row(cells.packed().bytes)
      and (parts.size <= max_short_length or cells.storage is :long(_))
    invariant stands_for(cells.cells(), mask, parts, at) and packed.fits_within(mask, at)
    invariant every later in at..parts.size { not cells.cells()[later].is_wildcard }

    if not is_wildcard(part) {
      if at < 64 { mask |= u64(1) << at }
    } else if at >= 64 and edit cells.storage is :long(bytes) {
      packed.mark_wildcard(edit bytes, at)
    }
  }

  prove packed.kinds_of(cells.cells())
    == range_list(0, parts.size).map(at => kind_of(cell_for(parts[at])))
  Pattern { shape: packed.shape_of(parts.size, at => kind_of(cell_for(parts[at]))), cells, mask }
}

inline table cell_for(part: Part) -> Field {
  :int(n)     => :int(n)
  :float(x)   => :float(x)
  :text(text) => :text(text)
  :any_int    => :int(0)
  :any_float  => :float(0.0)
  :any_text   => :text("")
}

internal fn Pattern.key(self) -> u64 {
  claim result == @key_value()
  claim never panics

  @cells.packed().key(@shape, @mask)
}

internal fn Pattern.key_under(self, part: Mask) -> u64 {
  claim result == @key_value_under(part)
  claim never panics

  @cells.packed().key(@shape, part)
}

// The number of bytes that it's packed into.
internal inline fn Pattern.length(self) -> Size { @cells.packed().length() }

// Returns the `lead` of the rows that match some parts, or none if they begin with a wildcard.
internal inline fn lead_for(shape: Shape, parts: [Part]) -> u64? {
  if parts.is_empty() { return lead_of(shape, :int(0)) }
  if is_wildcard(parts[0]) { none } else { lead_of(shape, cell_for(parts[0])) }
}

inline fn is_wildcard(part: Part) -> Bool { part is :any_int | :any_float | :any_text }

internal fn Pattern.matches(self, row: Packed) -> Bool {
  proved require packed.is_row(row.bytes)
    and @shape == packed.shape_for(packed.kinds_of(packed.cells_in(row.bytes)))
  claim result == @accepts(packed.cells_in(row.bytes))
  claim never panics

  @cells.packed().matches(@mask, row)
}

// So an index or a list of watchers that goes by keys misses no match.
internal proof fn match_has_key(pattern: Pattern, row: [Cell]) {
  claim if pattern.accepts(row) {
    pattern.shape == packed.shape_for(packed.kinds_of(row))
      and pattern.key_value() == packed.key_for(row, pattern.shape, pattern.mask)
  }

  if pattern.accepts(row) {
    packed.match_has_same_shape_and_key(pattern.cells.cells(), pattern.mask, row)
  }
}

internal proof fn match_has_key_under(pattern: Pattern, row: [Cell], part: Mask) {
  claim if pattern.accepts(row) and (part & pattern.mask) == part {
    pattern.key_value_under(part) == packed.key_for(row, pattern.shape, part)
  }

  if pattern.accepts(row) and (part & pattern.mask) == part {
    packed.match_has_same_key_under(pattern.cells.cells(), pattern.mask, row, pattern.shape, part)
  }
}

internal proof fn match_has_no_longer_value(pattern: Pattern, row: [Cell], fields: Mask) {
  claim if pattern.accepts(row) and packed.are_longer(row, fields, pattern.length()) {
    (pattern.mask & fields) == 0
  }

  if pattern.accepts(row) and packed.are_longer(row, fields, pattern.length()) {
    packed.match_has_no_longer_value(pattern.cells.bytes(), pattern.mask, row, fields)
  }
}
