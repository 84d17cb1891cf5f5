// The masks that a row has to be looked up under, to find the sleepers who want it.
//
// Most programs use only a few, and every row tries those. But patterns can have their wildcards in
// thousands of ways. So a sleeper with any later mask is *filed* under one of its own values,
// whichever has the fewest masks so far, and only a row that has that value tries its mask.
//
// A lookup hashes the fields in its mask, so a row tries none where it's longer than any pattern.

import ./packed { Cell, Mask, Packed, Shape }
import ./rows { Pattern }

const max_common = 8

// The `field` is a mask with one of the pattern's bits, or with none if it has no value. The key is
// the pattern's under that.
type Filing { mask: Mask, field: Mask, key: u64 }

// Its owner gives each sleeper an id. A file has the ids that are under one key, by their masks.
internal type Masks {
  common: List<Mask> = [],
  longest_pattern: Size = 0,
  filings: Map<Int, Filing> = Map(),
  fields: List<Mask> = [],
  files: Map<u64, Map<Mask, Set<Int>>> = Map(),
}
  claim every id, filing in @filings {
    @fields.has(filing.field)
      and @files.get(filing.key) is some(file)
      and file.get(filing.mask) is some(ids)
      and ids.has(id)
  }

// Whether each row that matches this sleeper's pattern will try its mask.
internal spec fn Masks.has(self, id: Int, pattern: Pattern) -> Bool {
  if pattern.length() > @longest_pattern { return false }
  @common.has(pattern.mask)
    or (@filings.get(id) is some(filing)
      and filing.mask == pattern.mask
      and (filing.field & pattern.mask) == filing.field
      and filing.key == pattern.key_value_under(filing.field))
}

// Whether it still has every sleeper but one.
internal spec fn Masks.has_others_of(self, before: Masks, id: Int) -> Bool {
  every other: Int {
    every pattern: Pattern {
      if other != id and before.has(other, pattern) { @has(other, pattern) }
    }
  }
}

internal fn Masks.new() -> Masks { Masks {} }

internal inline fn Masks.add(edit self, id: Int, pattern: Pattern) {
  claim @has(id, pattern) and @has_others_of(old self, id)
  claim never panics

  @longest_pattern = max(@longest_pattern, pattern.length())
  if @common.has(pattern.mask) { return }
  if @common.size < max_common { @common.push(pattern.mask) } else { @file(id, pattern) }
}

fn Masks.file(edit self, id: Int, pattern: Pattern) {
  proved require pattern.length() <= @longest_pattern
  claim @has(id, pattern) and @has_others_of(old self, id)
  claim never panics

  field = @best_field(pattern)
  filing = Filing { mask: pattern.mask, field, key: pattern.key_under(field) }
  @fields.push_unique(field)
  edit file = @files.get_or_insert_by(filing.key, () => Map())
  file.get_or_insert_by(filing.mask, () => Set()).add(id)
  @filings[id] = filing
}

// A file that already has the pattern's mask is best, since rows then try no more than they did.
fn Masks.best_field(self, pattern: Pattern) -> Mask {
  claim (result & pattern.mask) == result
  claim never panics

  var best: Mask = 0, fewest = Int.max_value()
  for at in 0..64 {
    field = pattern.mask & (u64(1) << at)
    if field == 0 { continue }
    file = @files.get(pattern.key_under(field)) else return field
    if file.has(pattern.mask) { return field }
    if file.size < fewest { (best, fewest) = (field, file.size) }
  }

  best
}

internal inline fn Masks.remove(edit self, id: Int) {
  claim @has_others_of(old self, id)
  claim never panics

  if not @filings.is_empty() { @unfile(id) }
}

fn Masks.unfile(edit self, id: Int) {
  claim @has_others_of(old self, id)
  claim never panics

  filing = @filings.swap_remove(id) else return
  edit file = @files[filing.key]
  edit ids = file[filing.mask]
  ids.swap_remove(id)
  if ids.is_empty() { file.swap_remove(filing.mask) }
  if file.is_empty() { @files.swap_remove(filing.key) }
}

// Returns the mask of each sleeper who wants a row, and some others, once each.
internal fn Masks.for_row(self, shape: Shape, row: Packed) -> List<Mask> {
  proved require packed.is_row(row.bytes)
  claim every id: Int {
    every pattern: Pattern {
      if @has(id, pattern) and pattern.shape == shape and pattern.accepts(row.cells()) {
        result.has(pattern.mask)
      }
    }
  }

  claim never panics

  too_long = row.fields_over(@longest_pattern)
  prove every pattern: Pattern {
    if pattern.accepts(row.cells()) and pattern.length() <= @longest_pattern {
      (pattern.mask & too_long) == 0
    }
  } by {
    rows.match_has_no_longer_value(pattern, row.cells(), too_long)
  }

  common = @common.filter(mask => (mask & too_long) == 0)
  if @filings.is_empty() { return common }
  var found = Set<Mask>()
  for at, field in @fields {
    invariant every _, filing in @filings {
      if @fields[..at].has(filing.field)
          and (filing.field & too_long) == 0
          and filing.key == packed.key_for(row.cells(), shape, filing.field) {
        found.has(filing.mask)
      }
    }

    if (field & too_long) != 0 { continue }
    file = @files.get(row.key(shape, field)) else continue
    for mask, _ in file { found.add(mask) }
  }

  prove every pattern: Pattern {
    every field: Mask {
      if pattern.accepts(row.cells()) and (field & pattern.mask) == field {
        pattern.key_value_under(field) == packed.key_for(row.cells(), pattern.shape, field)
      }
    }
  } by {
    rows.match_has_key_under(pattern, row.cells(), field)
  }

  common + found.keys().filter(mask => (mask & too_long) == 0)
}
