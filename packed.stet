// The bytes of a row or a pattern, and the hashes that the indexes go by.
//
// A table of entries comes first, and then each field's data. An entry has an offset and two low
// bits. The first has the offset at which the data begins, and flags. Each of the others has the
// offset at which a field ends, and its kind. An entry is one byte in a *short* row, and eight in
// a long one. Values that match have the same data, so fields are compared without decoding them.

part layout

import splitmix
import xxh

// Stands for the number of fields and their kinds. Past `max_exact_size` fields it's only a hash.
internal type Shape = u64

// Has a bit for each position at which a pattern has a value. Positions past the 64th have no bit,
// so they're matched but not indexed.
internal type Mask = u64

// Data is read and written a word at a time, so a buffer goes on for this long after its last row.
internal const slack = 8
internal const max_short_length = 56

const max_exact_size = 31
const long_flag: u8 = 0b01
const removed_flag: u8 = 0b10

// Marks the entry of a wildcard that has no bit in the mask. Only a long pattern has one.
const wildcard_flag: u64 = 1 << 63

// Both zeros have the same data so that they match, and the kind keeps the sign.
internal const negative_zero_kind: u64 = 0
internal const int_kind: u64 = 1
internal const float_kind: u64 = 2
internal const text_kind: u64 = 3

// The bytes begin with one row, and may go on past its end.
internal data Packed { bytes: [u8] }

internal inline fn Packed.is_long(self) -> Bool { (@bytes[0] & long_flag) != 0 }

internal inline fn Packed.is_removed(self) -> Bool { (@bytes[0] & removed_flag) != 0 }

internal spec fn is_marked(bytes: [u8]) -> Bool {
  bytes.size > 0 and (bytes[0] & removed_flag) != 0
}

internal fn mark_removed(edit bytes: [u8]) {
  proved require is_row(bytes)
  claim is_same_row(old bytes, bytes) and is_marked(bytes)
  claim every at in 1..bytes.size { bytes[at] == (old bytes)[at] }

  spec before = bytes
  bytes[0] |= removed_flag

  proof same_after_first_byte(before, bytes)
}

inline fn Packed.entry(self, at: Int) -> u64 {
  claim result == entry_in(@bytes, width_in(@bytes), at)

  if @is_long() { @bytes.load_le64(8 * at) } else { u64(@bytes[at]) }
}

inline fn Packed.offset(self, at: Int) -> Size {
  claim result == offset_in(@bytes, at)

  Size((@entry(at) & ~wildcard_flag) >> 2)
}

// The number of fields.
internal inline fn Packed.size(self) -> Size {
  claim result == size_in(@bytes)

  if @is_long() { @offset(0) / 8 - 1 } else { @offset(0) - 1 }
}

// The number of bytes.
internal inline fn Packed.length(self) -> Size {
  proved require is_row(@bytes)
  claim result == length_in(@bytes)
  claim never panics

  @offset(@size())
}

// Whether the entries describe a row that's within the bytes.
internal fn Packed.is_intact(self) -> Bool {
  claim result == is_row(@bytes)

  if @bytes.size <= slack { return false }
  width = if @is_long() { 8 } else { 1 }
  var end = @offset(0)
  if end < width or end > @bytes.size - slack { return false }
  for at in 0..@size() {
    invariant end == offset_in(@bytes, at)
    invariant every done in 0..=at { offset_in(@bytes, 0) <= offset_in(@bytes, done) <= end }
    invariant every done in 0..at { offset_in(@bytes, done) <= offset_in(@bytes, done + 1) }

    if @offset(at + 1) < end { return false }
    end = @offset(at + 1)
  }

  end <= @bytes.size - slack and (@is_long() or end <= max_short_length)
}

internal inline fn Packed.is_negative_zero(self, at: Int) -> Bool {
  (@entry(at + 1) & 0b11) == negative_zero_kind
}

internal inline fn Packed.kind(self, at: Int) -> u64 {
  if @is_negative_zero(at) { float_kind } else { @entry(at + 1) & 0b11 }
}

internal inline fn Packed.data(self, at: Int) -> [u8] { @bytes[@offset(at)..@offset(at + 1)] }

inline fn Packed.data_length(self, at: Int) -> Int { @offset(at + 1) - @offset(at) }

// Returns the data of a field that has at most eight bytes.
internal inline fn Packed.word(self, at: Int) -> u64 {
  claim result == word_of(@bytes[offset_in(@bytes, at)..offset_in(@bytes, at + 1)])

  proof masked_load(@bytes, @offset(at), @data_length(at))
  @bytes.load_le64(@offset(at)) & low_bytes[@data_length(at)]
}

const low_bytes: [u64; 9] = low_byte_masks()

fn low_byte_masks() -> [u64; 9] {
  var masks = [u64(0); 9]
  for n in 1..=8 { masks[n] = u64.max_value() >> (64 - 8 * n) }
  masks
}

internal inline fn shape_of(size: Size, kind_at: fn(Int) -> u64) -> Shape {
  spec kinds = range_list(0, size).map(at => kind_at(at))
  claim result == shape_for(kinds)

  var shape: Shape = 0
  for at in 0..min(size, max_exact_size) {
    invariant shape == folded(kinds[..at])

    shape = (shape <<% 2) | kind_at(at)
  }

  for at in max_exact_size..size {
    invariant shape == folded(kinds[..min(at, size)])

    shape = (shape +% kind_at(at)) *% splitmix.increment
  }

  if size > max_exact_size { shape | (1 << 63) } else { shape }
}

// Hashes the shape and the fields in the mask. A row has the key of every pattern that it matches,
// under that pattern's mask. Other rows may have it too, so a key never decides a match.
internal inline fn Packed.key(self, shape: Shape, mask: Mask) -> u64 {
  proved require is_row(@bytes)
  claim result == key_for(cells_in(@bytes), shape, mask)
  claim never panics

  var hash = (shape ^ mask.rotate_left(32)) *% splitmix.increment, rest = mask
  while rest != 0 and rest.trailing_zeros() < @size() {
    invariant hashed_on(cells_in(@bytes), hash, rest) == key_for(cells_in(@bytes), shape, mask)

    at = rest.trailing_zeros()
    proof cell_is_in(@bytes, at)
    word = if @data_length(at) <= 8 { @word(at) } else { xxh.xxh64(@data(at)) }
    hash = splitmix.mix(hash +% word)
    rest &= rest - 1
  }

  hash
}

// Has a bit for each field whose data is longer than this. It looks at no short row.
internal inline fn Packed.fields_over(self, length: Size) -> Mask {
  proved require is_row(@bytes)
  claim are_longer(@cells(), result, length)
  claim never panics

  var fields: Mask = 0
  if not @is_long() { return fields }
  for at in 0..min(@size(), 64) {
    invariant are_longer(@cells(), fields, length)

    proof cell_is_in(@bytes, at)
    if @data_length(at) > length { fields |= u64(1) << at }
  }

  fields
}

// Whether this pattern, whose mask is given, matches a row that has the same Shape.
internal fn Packed.matches(self, mask: Mask, row: Packed) -> Bool {
  spec wanted = cells_in(@bytes)
  spec cells = cells_in(row.bytes)
  proved require is_row(@bytes) and is_row(row.bytes) and fits_within(mask, wanted.size)
  proved require shape_for(kinds_of(wanted)) == shape_for(kinds_of(cells))
  claim result == is_match(wanted, mask, cells)
  claim never panics

  if @size() > max_exact_size and not @matches_beyond_mask(row) { return false }
  prove kinds_of(wanted) == kinds_of(cells) by {
    if wanted.size <= max_exact_size { short_shape_is_exact(kinds_of(wanted), kinds_of(cells)) }
  }

  prove wanted.size == cells.size
      and every at in 0..cells.size { wanted[at].kind() == cells[at].kind() } by {
    prove every at in 0..cells.size { kinds_of(wanted)[at] == kinds_of(cells)[at] }
  }

  var rest = mask
  while rest != 0 {
    invariant every at in 0..64 { not has_bit(rest, at) or has_bit(mask, at) }
    invariant every at in 0..cells.size {
      not has_bit(mask, at) or has_bit(rest, at) or wanted[at].data == cells[at].data
    }

    proof lowest_bit(rest)
    if not @has_same_data(row, rest.trailing_zeros()) { return false }
    rest &= rest - 1
  }

  true
}

// Tests what a hashed shape and a mask leave out.
fn Packed.matches_beyond_mask(self, row: Packed) -> Bool {
  spec wanted = cells_in(@bytes)
  spec cells = cells_in(row.bytes)
  proved require is_row(@bytes) and is_row(row.bytes)
  claim result == is_match(wanted, 0, cells)
  claim never panics

  proof zero_has_no_bits()
  if row.size() != @size() { return false }
  for at in 0..@size() {
    invariant every done in 0..at {
      wanted[done].kind() == cells[done].kind()
        and (not has_value(wanted, 0, done) or wanted[done].data == cells[done].data)
    }

    proof cell_is_in(@bytes, at)
    proof cell_is_in(row.bytes, at)
    if row.kind(at) != @kind(at) { return false }
    if at >= 64 and (@entry(at + 1) & wildcard_flag) == 0 and not @has_same_data(row, at) {
      return false
    }
  }

  true
}

inline fn Packed.has_same_data(self, other: Packed, at: Int) -> Bool {
  proved require is_row(@bytes)
    and is_row(other.bytes)
    and 0 <= at < min(size_in(@bytes), size_in(other.bytes))
  claim result == (cells_in(@bytes)[at].data == cells_in(other.bytes)[at].data)
  claim never panics

  proof cell_is_in(@bytes, at)
  proof cell_is_in(other.bytes, at)
  proof same_word_is_same_data(cells_in(@bytes)[at].data, cells_in(other.bytes)[at].data)
  if @data_length(at) != other.data_length(at) { return false }
  if @data_length(at) <= 8 { @word(at) == other.word(at) } else { @data(at) == other.data(at) }
}

// Writes the first entry, into zeros, and returns where the data begins. The width is an entry's.
internal inline fn begin(edit bytes: [u8], width: Int, size: Size) -> Size {
  proved require width == 1 or width == 8
  claim result == if width == 8 { 8 * (size + 1) } else { size + 1 }
  claim width_in(bytes) == width and not is_marked(bytes) and offset_in(bytes, 0) == result
  claim every at in width..bytes.size { bytes[at] == (old bytes)[at] }

  start = (size + 1) * width
  write_entry(edit bytes, width, 0, start, if width == 1 { 0 } else { long_flag })
  proof first_entry_has_flags(bytes, width)
  start
}

internal inline fn write_entry(edit bytes: [u8], width: Int, at: Int, offset: Size, low: u64) {
  proved require (width == 1 or width == 8) and low <= 3
  claim has_new_entry(old bytes, bytes, width, at, offset, low)

  entry = (u64(offset) << 2) | low
  if width == 1 { bytes[at] = u8(entry) } else { bytes.store_le64(8 * at, entry) }
}

internal fn mark_wildcard(edit bytes: [u8], at: Int) {
  spec cells = cells_in(old bytes)
  require at >= 64
  proved require is_row(bytes) and at < size_in(bytes)
  claim is_row(bytes)
    and cells_in(bytes) == cells.with_item_at(at, Cell { ..cells[at], is_wildcard: true })

  spec before = bytes
  bytes.store_le64(8 * (at + 1), bytes.load_le64(8 * (at + 1)) | wildcard_flag)
  proof flag_changes_one_cell(before, bytes, at)
}
