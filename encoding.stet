// Why packing a row and matching a pattern are right. It's all for proofs, and none of it is built.

part of rows

spec fn first_bytes_of(word: u64, count: Int) -> [u8] {
  opaque

  claim result.size == count.clamp(0, 8)
  claim every k in 0..result.size { result[k] == byte_of(word, k) }

  range_list(0, count.clamp(0, 8)).map(k => byte_of(word, k))
}

// The bits that are kept for a float, which are the same for both zeros.
spec fn bits_for(x: F64) -> u64 {
  if x.bits() == 1 << 63 { 0 } else { x.bits() }
}

spec fn cell_of(field: Field) -> Cell {
  opaque

  claim not result.is_wildcard and result.kind() == kind_of(field) and result.low <= 3

  match field {
    :int(n) => Cell {
      low: int_kind,
      is_wildcard: false,
      data: first_bytes_of(zigzag(n), length_of(zigzag(n))),
    }
    :float(x) => Cell {
      low: if x.bits() == 1 << 63 { packed.negative_zero_kind } else { float_kind },
      is_wildcard: false,
      data: first_bytes_of(bits_for(x), 8),
    }
    :text(text) => Cell { low: text_kind, is_wildcard: false, data: text.bytes }
  }
}

proof fn word_reads_back(word: u64, count: Int) {
  require length_of(word) <= count <= 8
  claim packed.word_of(first_bytes_of(word, count)) == word

  packed.same_bytes_are_same_word(packed.word_of(first_bytes_of(word, count)), word)
}

proof fn zigzag_reads_back(n: Int) { claim unzigzag(zigzag(n)) == n by bits }

// Returns the field that a cell was made of.
spec fn decodes_to(cell: Cell, field: Field) -> Bool {
  match field {
    :int(n) =>
      cell.kind() == int_kind and cell.data.size <= 8 and unzigzag(packed.word_of(cell.data)) == n
    :float(x) => cell.kind() == float_kind
      and cell.data.size <= 8
      and identical(
        x,
        if cell.low == packed.negative_zero_kind {
          -0.0
        } else {
          F64.from_bits(packed.word_of(cell.data))
        },
      )
    :text(text) => cell.kind() == text_kind and cell.data == text.bytes
  }
}

proof fn cell_decodes(field: Field) {
  claim decodes_to(cell_of(field), field)

  match field {
    :int(n) => {
      word_reads_back(zigzag(n), length_of(zigzag(n)))
      zigzag_reads_back(n)
    }
    :float(x) => {}
    :text(_) => {}
  }
}

// Where the data of the first few cells ends.
spec fn end_of(cells: [Cell], width: Int, count: Int) -> Int {
  (if width == 8 { 8 * (cells.size + 1) } else { cells.size + 1 })
    + cells[..count.clamp(0, cells.size)].sum(cell => cell.data.size)
}

// Whether the first few cells are in the bytes, with only zeros after their data.
spec fn has_written(bytes: [u8], width: Int, cells: [Cell], count: Int) -> Bool {
  opaque

  0 <= count <= cells.size
    and packed.width_in(bytes) == width
    and not packed.is_marked(bytes)
    and packed.offset_in(bytes, 0) == end_of(cells, width, 0)
    and packed.offset_in(bytes, count) == end_of(cells, width, count)
    and end_of(cells, width, count) <= bytes.size
    and (every at in 0..=count {
      packed.offset_in(bytes, 0) <= packed.offset_in(bytes, at) <= packed.offset_in(bytes, count)
    })
    and (every at in 0..count {
      packed.offset_in(bytes, at) <= packed.offset_in(bytes, at + 1)
        and packed.cell_in(bytes, at) == cells[at]
    })
    and every at in end_of(cells, width, count)..bytes.size { bytes[at] == 0 }
}

// Whether one buffer is another with some data written over its zeros at `start`.
spec fn has_gained(before: [u8], after: [u8], start: Int, data: [u8]) -> Bool {
  before.size == after.size
    and 0 <= start <= after.size - data.size
    and (every at in 0..start { after[at] == before[at] })
    and (every at in 0..data.size { after[start + at] == data[at] })
    and every at in start + data.size..after.size { after[at] == 0 }
}

proof fn one_more_is_written(
  before: [u8],
  middle: [u8],
  after: [u8],
  width: Int,
  cells: [Cell],
  count: Int,
) {
  require has_written(before, width, cells, count)
    and count < cells.size
    and not cells[count].is_wildcard
  require has_gained(before, middle, end_of(cells, width, count), cells[count].data)
  require packed.has_new_entry(
    middle,
    after,
    width,
    count + 1,
    end_of(cells, width, count + 1),
    cells[count].low,
  )
  claim has_written(after, width, cells, count + 1)

  start = end_of(cells, width, count)
  prove end_of(cells, width, count + 1) == start + cells[count].data.size
  prove end_of(cells, width, 0) <= start
  prove after[0] == before[0] and packed.width_in(after) == width
  prove every at in 0..=count {
    packed.entry_in(after, width, at) == packed.entry_in(before, width, at)
  }

  prove every at in 0..=count { packed.offset_in(after, at) == packed.offset_in(before, at) }
  prove every at in 0..count { packed.cell_in(after, at) == packed.cell_in(before, at) } by {
    (low, high) = (packed.offset_in(before, at), packed.offset_in(before, at + 1))
    prove after[low..high] == before[low..high]
  }
}

proof fn all_are_written(bytes: [u8], width: Int, cells: [Cell]) {
  require has_written(bytes, width, cells, cells.size)
  require end_of(cells, width, cells.size) + slack <= bytes.size
  require width == 8 or end_of(cells, width, cells.size) <= max_short_length
  claim packed.is_row(bytes) and packed.cells_in(bytes) == cells and not packed.is_marked(bytes)
  claim packed.width_in(bytes) == width

  prove packed.size_in(bytes) == cells.size and packed.is_row(bytes)
}

// Whether the cells have the parts' kinds and values, and the first few are known as wildcards or
// not.
spec fn stands_for(cells: [Cell], mask: Mask, parts: [Part], count: Int) -> Bool {
  cells.size == parts.size
    and (every at in 0..parts.size {
      cells[at].low == cell_of(cell_for(parts[at])).low
        and cells[at].data == cell_of(cell_for(parts[at])).data
    })
    and every at in 0..min(count, parts.size) {
      packed.has_value(cells, mask, at) == not is_wildcard(parts[at])
    }
}

// Matching, as the README and NOTES.md word it.
spec fn part_allows(part: Part, field: Field) -> Bool {
  match part {
    :int(wanted) => field is :int(n) and n == wanted
    :float(wanted) => field is :float(x) and (x == wanted or (x.is_nan() and wanted.is_nan()))
    :text(wanted) => field is :text(text) and text == wanted
    :any_int => field is :int(_)
    :any_float => field is :float(_)
    :any_text => field is :text(_)
  }
}

spec fn parts_allow(parts: [Part], fields: [Field]) -> Bool {
  parts.size == fields.size and every at in 0..parts.size { part_allows(parts[at], fields[at]) }
}

proof fn part_compares_cells(part: Part, field: Field) {
  spec wanted = cell_of(cell_for(part))
  claim part_allows(part, field)
    == (wanted.kind() == cell_of(field).kind()
      and (is_wildcard(part) or wanted.data == cell_of(field).data))

  cell_decodes(field)
}

proof fn pattern_compares_cells(pattern: Pattern, parts: [Part], fields: [Field]) {
  require stands_for(pattern.cells.cells(), pattern.mask, parts, parts.size)
  claim pattern.accepts(fields.map(field => cell_of(field))) == parts_allow(parts, fields)

  if parts.size == fields.size {
    (wanted, cells) = (pattern.cells.cells(), fields.map(field => cell_of(field)))
    prove every at in 0..parts.size {
      part_allows(parts[at], fields[at])
        == (wanted[at].kind() == cells[at].kind()
          and (not packed.has_value(wanted, pattern.mask, at) or wanted[at].data == cells[at].data))
    } by {
      part_compares_cells(parts[at], fields[at])
    }
  }
}

// It's only here to be proved.
fn read_back(row: Row, at: Int, field: Field) -> Field {
  proved require row.has_field(at, field)
  claim identical(result, field)
  claim never panics

  proof cell_decodes(field)
  proof packed.cell_is_in(row.packed().bytes, at)
  row.field(at)
}

// A row gives back the fields that it was made of, down to the sign of a zero.
pub proof fn row_reads_back(fields: [Field], at: Int) {
  require 0 <= at < fields.size
  claim if Row(fields) returns row {
    row.size == fields.size and identical(read_back(row, at, fields[at]), fields[at])
  }
}

// A pattern accepts just the rows that it should.
pub proof fn matching_is_exact(parts: [Part], fields: [Field]) {
  claim if Pattern(parts) returns pattern and Row(fields) returns row {
    pattern.accepts(row.cells()) == parts_allow(parts, fields)
  }

  if Pattern(parts) returns pattern { pattern_compares_cells(pattern, parts, fields) }
}

// Each narrow pattern that matches a row looks in the home that the row is posted to.
pub proof fn match_looks_in_home(parts: [Part], fields: [Field]) {
  require parts_allow(parts, fields)
  claim if Pattern(parts) returns pattern
      and shape_and_lead(fields) returns (shape, lead)
      and lead_for(pattern.shape, parts) returns looks_in {
    shape == pattern.shape and (looks_in is none or looks_in == lead)
  }

  if Pattern(parts) returns pattern {
    pattern_compares_cells(pattern, parts, fields)
    match_has_key(pattern, fields.map(field => cell_of(field)))
  }
}

// A row is put back in the home that it was posted to.
pub proof fn row_keeps_its_home(fields: [Field]) {
  claim if Row(fields) returns row
      and row.lead() returns lead
      and shape_and_lead(fields) returns posted {
    posted.1 == lead
  }

  if fields.size > 0 and Row(fields) returns row {
    cell_decodes(fields[0])
    packed.cell_is_in(row.packed().bytes, 0)
  }
}
