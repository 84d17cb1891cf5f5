// What a row's bytes stand for. It's all for proofs, and none of it is built.

part of packed

// One field. Its `low` bits give its kind, and only a long pattern has a wildcard.
internal spec data Cell { low: u64, is_wildcard: Bool, data: List<u8> }

internal spec fn Cell.kind(self) -> u64 {
  if @low == negative_zero_kind { float_kind } else { @low }
}

internal spec fn width_in(bytes: [u8]) -> Int {
  if bytes.size > 0 and (bytes[0] & long_flag) != 0 { 8 } else { 1 }
}

internal spec fn entry_in(bytes: [u8], width: Int, at: Int) -> u64 {
  if width == 8 {
    if 0 <= at and 8 * at + 8 <= bytes.size { bytes.load_le64(8 * at) } else { 0 }
  } else {
    if 0 <= at < bytes.size { u64(bytes[at]) } else { 0 }
  }
}

internal spec fn offset_part(entry: u64) -> Int {
  opaque

  claim result >= 0

  Int((entry & ~wildcard_flag) >> 2)
}

internal spec fn low_part(entry: u64) -> u64 {
  opaque

  claim result <= 3

  entry & 0b11
}

internal spec fn has_wildcard_flag(entry: u64) -> Bool {
  opaque

  (entry & wildcard_flag) != 0
}

internal spec fn offset_in(bytes: [u8], at: Int) -> Int {
  offset_part(entry_in(bytes, width_in(bytes), at))
}

internal spec fn size_in(bytes: [u8]) -> Int {
  if width_in(bytes) == 8 { offset_in(bytes, 0) / 8 - 1 } else { offset_in(bytes, 0) - 1 }
}

internal spec fn length_in(bytes: [u8]) -> Int { offset_in(bytes, size_in(bytes)) }

// Whether the bytes begin with a whole row, and go on for `slack` bytes after it.
internal spec fn is_row(bytes: [u8]) -> Bool {
  opaque

  claim if result { 0 <= size_in(bytes) < length_in(bytes) <= bytes.size - slack }

  size_in(bytes) >= 0
    and length_in(bytes) + slack <= bytes.size
    and (width_in(bytes) == 8 or length_in(bytes) <= max_short_length)
    and (every at in 0..=size_in(bytes) {
      offset_in(bytes, 0) <= offset_in(bytes, at) <= length_in(bytes)
    })
    and (every at in 0..size_in(bytes) { offset_in(bytes, at) <= offset_in(bytes, at + 1) })
}

internal spec fn cell_in(bytes: [u8], at: Int) -> Cell {
  entry = entry_in(bytes, width_in(bytes), at + 1)
  (start, end) = (offset_in(bytes, at), offset_in(bytes, at + 1))
  Cell {
    low: low_part(entry),
    is_wildcard: has_wildcard_flag(entry),
    data: if start <= end <= bytes.size { bytes[start..end] } else { [] },
  }
}

internal spec fn cells_in(bytes: [u8]) -> [Cell] {
  opaque

  claim result.size == max(size_in(bytes), 0)
  claim every cell in result { cell.low <= 3 }

  range_list(0, max(size_in(bytes), 0)).map(at => cell_in(bytes, at))
}

internal proof fn cell_is_in(bytes: [u8], at: Int) {
  require is_row(bytes) and 0 <= at < size_in(bytes)
  claim cells_in(bytes)[at] == cell_in(bytes, at)
  claim width_in(bytes) * (size_in(bytes) + 1)
    <= offset_in(bytes, at)
    <= offset_in(bytes, at + 1)
    <= length_in(bytes)
}

// Whether two buffers begin with the same row, whether or not it's marked as removed.
internal spec fn is_same_row(a: [u8], b: [u8]) -> Bool {
  is_row(a)
    and is_row(b)
    and length_in(a) == length_in(b)
    and width_in(a) == width_in(b)
    and cells_in(a) == cells_in(b)
}

proof fn same_after_first_byte(a: [u8], b: [u8]) {
  require is_row(a) and length_in(a) + slack <= b.size
  require width_in(a) == width_in(b) and offset_in(a, 0) == offset_in(b, 0)
  require every at in 1..length_in(a) { a[at] == b[at] }
  claim is_same_row(a, b)

  prove every at in 1..=size_in(a) { entry_in(a, width_in(a), at) == entry_in(b, width_in(a), at) }

  prove every at in 0..=size_in(a) { offset_in(a, at) == offset_in(b, at) }
  prove is_row(b)
  prove every at in 0..size_in(a) { cells_in(a)[at] == cells_in(b)[at] } by {
    cell_is_in(a, at)
    cell_is_in(b, at)
  }
}

// What follows a row doesn't matter, so it can be copied anywhere.
internal proof fn copy_is_same_row(a: [u8], b: [u8]) {
  require is_row(a) and length_in(a) + slack <= b.size
  require every at in 0..length_in(a) { a[at] == b[at] }
  claim is_same_row(a, b) and a[0] == b[0]

  same_after_first_byte(a, b)
}

// The word whose low bytes are these, and whose others are 0.
internal spec fn word_of(data: [u8]) -> u64 {
  opaque

  claim every k in 0..8 { byte_of(result, k) == byte_or_zero(data, k) }

  u64(byte_or_zero(data, 0))
    | (u64(byte_or_zero(data, 1)) << 8)
    | (u64(byte_or_zero(data, 2)) << 16)
    | (u64(byte_or_zero(data, 3)) << 24)
    | (u64(byte_or_zero(data, 4)) << 32)
    | (u64(byte_or_zero(data, 5)) << 40)
    | (u64(byte_or_zero(data, 6)) << 48)
    | (u64(byte_or_zero(data, 7)) << 56)
}

internal spec fn byte_or_zero(data: [u8], at: Int) -> u8 {
  if 0 <= at < data.size { data[at] } else { 0 }
}

internal proof fn same_bytes_are_same_word(a: u64, b: u64) {
  require every k in 0..8 { byte_of(a, k) == byte_of(b, k) }
  claim a == b
}

internal spec fn kinds_of(cells: [Cell]) -> [u64] { cells.map(cell => cell.kind()) }

spec fn folded(kinds: [u64]) -> u64 {
  last = kinds.last() else return 0
  before = folded(kinds[..kinds.size - 1])
  if kinds.size <= max_exact_size {
    (before <<% 2) | last
  } else {
    (before +% last) *% splitmix.increment
  }
}

internal spec fn shape_for(kinds: [u64]) -> Shape {
  opaque

  if kinds.size > max_exact_size { folded(kinds) | (1 << 63) } else { folded(kinds) }
}

internal spec fn Packed.cells(self) -> [Cell] { cells_in(@bytes) }

internal spec fn Packed.shape_value(self) -> Shape { shape_for(kinds_of(@cells())) }

internal spec fn Packed.has_shape(self, shape: Shape) -> Bool {
  is_row(@bytes) and @shape_value() == shape
}

spec fn are_kinds(kinds: [u64]) -> Bool {
  every kind in kinds { 1 <= kind <= 3 }
}

proof fn folding_is_exact(kinds: [u64]) {
  require are_kinds(kinds) and kinds.size <= max_exact_size
  claim Int(folded(kinds)) < 1 << (2 * kinds.size) and folded(kinds) < 1 << 62
  claim kinds.size == 0
    or Int(folded(kinds)) == 4 * Int(folded(kinds[..kinds.size - 1])) + Int(kinds[kinds.size - 1])

  if kinds.size > 0 { folding_is_exact(kinds[..kinds.size - 1]) }
}

proof fn folding_is_one_to_one(a: [u64], b: [u64]) {
  require are_kinds(a) and are_kinds(b) and a.size <= max_exact_size and b.size <= max_exact_size
  require folded(a) == folded(b)
  claim a == b

  folding_is_exact(a)
  folding_is_exact(b)
  if a.size > 0 and b.size > 0 { folding_is_one_to_one(a[..a.size - 1], b[..b.size - 1]) }
}

// A shape of few fields is the shape of no other kinds.
proof fn short_shape_is_exact(a: [u64], b: [u64]) {
  require are_kinds(a)
    and are_kinds(b)
    and a.size <= max_exact_size
    and shape_for(a) == shape_for(b)
  claim a == b

  folding_is_exact(a)
  folding_is_one_to_one(a, b)
}

// Whether a pattern gives a value at a position.
internal spec fn has_value(pattern: [Cell], mask: Mask, at: Int) -> Bool {
  if at < 64 { has_bit(mask, at) } else { at < pattern.size and not pattern[at].is_wildcard }
}

internal spec fn is_match(pattern: [Cell], mask: Mask, row: [Cell]) -> Bool {
  opaque

  pattern.size == row.size and every at in 0..row.size {
    pattern[at].kind() == row[at].kind()
      and (not has_value(pattern, mask, at) or pattern[at].data == row[at].data)
  }
}

internal spec fn fits_within(mask: Mask, size: Int) -> Bool {
  every at in 0..64 { not has_bit(mask, at) or at < size }
}

spec fn hash_of(data: [u8]) -> u64 {
  opaque

  if data.size <= 8 { word_of(data) } else { xxh.xxh64_spec(data, 0) }
}

spec fn hashed_on(cells: [Cell], hash: u64, rest: Mask) -> u64 {
  decreases rest

  if rest == 0 or rest.trailing_zeros() >= cells.size { return hash }
  hashed_on(
    cells,
    splitmix.mix(hash +% hash_of(cells[rest.trailing_zeros()].data)),
    rest & (rest - 1),
  )
}

internal spec fn key_for(cells: [Cell], shape: Shape, mask: Mask) -> u64 {
  opaque

  hashed_on(cells, (shape ^ mask.rotate_left(32)) *% splitmix.increment, mask)
}

proof fn lowest_bit(mask: Mask) {
  require mask != 0
  claim mask.trailing_zeros() < 64 and has_bit(mask, mask.trailing_zeros())
  claim every at in 0..64 {
    has_bit(mask & (mask - 1), at) == (has_bit(mask, at) and at != mask.trailing_zeros())
  }
}

proof fn same_data_hashes_alike(a: [Cell], b: [Cell], hash: u64, rest: Mask) {
  require a.size == b.size
    and every at in 0..a.size { not has_bit(rest, at) or a[at].data == b[at].data }
  claim hashed_on(a, hash, rest) == hashed_on(b, hash, rest)
  decreases rest

  if rest != 0 and rest.trailing_zeros() < a.size {
    same_data_hashes_alike(
      a,
      b,
      splitmix.mix(hash +% hash_of(a[rest.trailing_zeros()].data)),
      rest & (rest - 1),
    )
  }
}

// So no index and no list of watchers can miss a match.
internal proof fn match_has_same_shape_and_key(pattern: [Cell], mask: Mask, row: [Cell]) {
  require is_match(pattern, mask, row)
  claim shape_for(kinds_of(pattern)) == shape_for(kinds_of(row))
  claim key_for(pattern, shape_for(kinds_of(pattern)), mask)
    == key_for(row, shape_for(kinds_of(pattern)), mask)

  same_data_hashes_alike(
    pattern,
    row,
    (shape_for(kinds_of(pattern)) ^ mask.rotate_left(32)) *% splitmix.increment,
    mask,
  )
}

// Nor can a file that goes by only some of a pattern's values.
internal proof fn match_has_same_key_under(
  pattern: [Cell],
  mask: Mask,
  row: [Cell],
  shape: Shape,
  part: Mask,
) {
  require is_match(pattern, mask, row) and (part & mask) == part
  claim key_for(pattern, shape, part) == key_for(row, shape, part)

  same_data_hashes_alike(pattern, row, (shape ^ part.rotate_left(32)) *% splitmix.increment, part)
}

internal spec fn are_longer(cells: [Cell], fields: Mask, length: Int) -> Bool {
  every at in 0..64 {
    if has_bit(fields, at) { at < cells.size and cells[at].data.size > length }
  }
}

// A pattern can't give a value that's longer than itself.
internal proof fn match_has_no_longer_value(pattern: [u8], mask: Mask, row: [Cell], fields: Mask) {
  require is_row(pattern) and is_match(cells_in(pattern), mask, row)
  require are_longer(row, fields, length_in(pattern))
  claim (mask & fields) == 0
}

proof fn same_word_is_same_data(a: [u8], b: [u8]) {
  claim if a.size == b.size and a.size <= 8 and word_of(a) == word_of(b) { a == b }
}

proof fn masked_load(bytes: [u8], at: Int, length: Int) {
  claim if 0 <= at <= bytes.size - 8 and 0 <= length <= 8 {
    (bytes.load_le64(at) & low_bytes[length]) == word_of(bytes[at..at + length])
  }
}

// Whether one buffer is another with an entry written into it.
internal spec fn has_new_entry(
  before: [u8],
  after: [u8],
  width: Int,
  at: Int,
  offset: Int,
  low: u64,
) -> Bool {
  entry = entry_in(after, width, at)
  (start, end) = if width == 8 { (8 * at, 8 * at + 8) } else { (at, at + 1) }
  before.size == after.size
    and 0 <= start
    and end <= after.size
    and offset_part(entry) == offset
    and low_part(entry) == low
    and not has_wildcard_flag(entry)
    and every other in 0..after.size { start <= other < end or after[other] == before[other] }
}

proof fn first_entry_has_flags(bytes: [u8], width: Int) {
  require (width == 1 or width == 8) and width <= bytes.size
  claim u64(bytes[0] & 0b11) == low_part(entry_in(bytes, width, 0))
}

proof fn flag_changes_one_cell(before: [u8], after: [u8], at: Int) {
  spec cells = cells_in(before)

  require is_row(before) and 64 <= at < size_in(before) and before.size == after.size
  require entry_in(after, 8, at + 1) == entry_in(before, 8, at + 1) | wildcard_flag
  require every other in 0..after.size {
    8 * (at + 1) <= other < 8 * (at + 2) or after[other] == before[other]
  }

  claim is_row(after)
    and cells_in(after) == cells.with_item_at(at, Cell { ..cells[at], is_wildcard: true })

  prove width_in(before) == 8 and width_in(after) == 8
  (was, now) = (entry_in(before, 8, at + 1), entry_in(after, 8, at + 1))
  prove offset_part(now) == offset_part(was)
    and low_part(now) == low_part(was)
    and has_wildcard_flag(now)
  prove every other in 0..=size_in(before) {
    other == at + 1 or entry_in(after, 8, other) == entry_in(before, 8, other)
  }

  prove every other in 0..=size_in(before) { offset_in(after, other) == offset_in(before, other) }
  prove every other in 0..size_in(before) {
    cells_in(after)[other]
      == Cell { ..cells[other], is_wildcard: other == at or cells[other].is_wildcard }
  } by {
    cell_is_in(before, other)
    cell_is_in(after, other)
  }
}
