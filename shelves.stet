// The available rows that one stripe has of one shape.
//
// A shelf is a log of packed rows, oldest first, so a post only appends. A lookup first tries the
// rows at the front, which is all that a queue needs. If that doesn't settle it, the lookup brings
// the index for its mask up to date. Removed rows stay in the log until they outweigh the rest.

import ./index { Index }
import ./packed { Mask, Packed, slack }
import ./rows { Pattern, Row }

// A lookup passes over this many rows, in the log or in a line, before it turns to the index.
const max_passed = 8

// A shelf may waste this many bytes on top of its rows' own, so that a small one is seldom tidied.
const grace = 16 << 10

// What a lookup that changes nothing can tell. It's unsure if an index needs work first.
internal type Sighting = at(Size) | nowhere | unsure

// A row's position is its offset in the log. Those before `head` are gone, and later ones that are
// gone are marked, and counted in `hole_bytes`. The log ends with `slack` bytes that aren't a row.
internal type Shelf {
  log: List<u8>,
  head: Size = 0,
  hole_bytes: Size = 0,
  internal readonly count: Size = 0,
  longest_log: Size = 0,
  indexes: List<RowIndex> = [],
}

// It has the rows before `covered`, by their keys under the mask.
type RowIndex { mask: Mask, index: Index, covered: Size }

internal fn Shelf.new() -> Shelf { Shelf { log: List.filled(slack, u8(0)) } }

internal fn Shelf.is_empty(self) -> Bool { @count == 0 }

fn Shelf.end(self) -> Size { @log.size - slack }

inline fn row_in(log: [u8], position: Size) -> Packed { Packed { bytes: log[position..] } }

inline fn is_gone(log: [u8], head: Size, position: Size) -> Bool {
  position < head or row_in(log, position).is_removed()
}

internal fn Shelf.row_at(self, position: Size) -> Row { Row.unpack(row_in(@log, position)) }

internal fn Shelf.add(edit self, row: Packed) {
  @log.truncate(@end())
  @log.extend(row.bytes[..row.length() + slack])
  @count += 1
}

// Looks for the oldest row that matches.
internal fn Shelf.look(self, pattern: Pattern) -> Sighting {
  var position = @head
  if @indexes.first_where(entry => entry.mask == pattern.mask) is some(entry)
      and entry.covered > @head {
    var passed = 0
    for at in entry.index.walk(entry.index.slot_for(pattern.key())) {
      if passed == max_passed { return :unsure }
      if @has_match_at(at, pattern) { return :at(at) }
      passed += 1
    }

    position = entry.covered
  }

  for _ in 0..max_passed {
    if position == @end() { return :nowhere }
    if @has_match_at(position, pattern) { return :at(position) }
    position += row_in(@log, position).length()
  }

  :unsure
}

inline fn Shelf.has_match_at(self, position: Size, pattern: Pattern) -> Bool {
  not is_gone(@log, @head, position) and pattern.matches(row_in(@log, position))
}

// Finds the oldest row that matches. It edits the shelf only to keep up its indexes.
internal fn Shelf.find(edit self, pattern: Pattern) -> Size? {
  match @look(pattern) {
    :at(position) => position
    :nowhere => none
    :unsure => @find_by_index(pattern)
  }
}

fn Shelf.find_by_index(edit self, pattern: Pattern) -> Size? {
  at = @indexes.find_where(entry => entry.mask == pattern.mask) else {
    @indexes.push(RowIndex { mask: pattern.mask, index: Index(@count), covered: @head })
    @indexes.size - 1
  }

  edit entry = @indexes[at]
  var position = max(entry.covered, @head)
  while position < @log.size - slack {
    if not entry.index.has_room_for(1) {
      entry.index = Index(@count)
      position = @head
    }

    row = row_in(@log, position)
    if not row.is_removed() {
      entry.index.add(row.key(pattern.shape, pattern.mask), position)
    }

    position += row.length()
  }

  entry.covered = position
  @trim(pattern)
  index = @indexes[at].index
  index.walk(index.slot_for(pattern.key())).first_where(found => @has_match_at(found, pattern))
}

fn Shelf.trim(edit self, pattern: Pattern) {
  edit entry = @indexes.first_where(other => other.mask == pattern.mask) else return
  slot = entry.index.slot_for(pattern.key())
  while entry.index.first(slot) is some(position) and is_gone(@log, @head, position) {
    entry.index.drop_first(slot)
  }
}

// Removes the oldest row that matches.
internal fn Shelf.remove(edit self, pattern: Pattern) -> Row? {
  position = try @find(pattern)
  row = @row_at(position)
  length = row_in(@log, position).length()
  @count -= 1
  if position == @head {
    @head += length
    while @hole_bytes > 0 and row_in(@log, @head).is_removed() {
      hole = row_in(@log, @head).length()
      @hole_bytes -= hole
      @head += hole
    }
  } else {
    packed.mark_removed(edit @log[position..])
    @hole_bytes += length
    @trim(pattern)
  }

  if 2 * (@head + @hole_bytes) > @end() + grace { @compact() }
  row
}

// Moves the rows to the start of the log, which leaves the indexes useless.
fn Shelf.compact(edit self) {
  @indexes.clear()
  var from = @head, to = 0
  while @hole_bytes > 0 {
    (length, is_removed) = (row_in(@log, from).length(), row_in(@log, from).is_removed())
    if is_removed {
      @hole_bytes -= length
    } else {
      @log.copy_items(from, to, length)
      to += length
    }

    from += length
  }

  @longest_log = max(@longest_log, @log.size)
  @log.remove_range(to, from)
  @head = 0
  if @longest_log > 4 * (@log.size + grace) {
    @log.shrink_to_fit()
    @longest_log = 0
  }
}
