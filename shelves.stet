// The available rows that one stripe has of one shape.
//
// A shelf is a log of packed rows, oldest first, so a post only appends. A lookup first tries the
// rows at the front, which is all that a queue needs. If that doesn't settle it, the lookup brings
// the index for its mask up to date. Removed rows stay in the log until they outweigh the rest.
//
// Closing those gaps takes time for every row. So one that's much longer than most, and would soon
// outweigh them all, is set *aside*, with only a stub in the log.

part slots

import ./index { Index, is_rising }
import ./packed { Cell, Mask, Packed, Shape, slack }
import ./rows { Pattern, Row }

// A lookup passes over this many rows, in the log or in a line, before it turns to the index.
const max_passed = 8

// A shelf may waste this many bytes on top of its rows' own, so that a small one is seldom tidied.
const grace = 16 << 10

// A row is set aside if it's this many times as long as the log's average.
const aside_ratio = 4

// Only its length matters, which is about that of a small row.
const stub: Row = Row([:text("set aside")])

// What a lookup that changes nothing can tell. It's unsure if an index needs work first.
internal type Sighting = at(Size) | nowhere | unsure

// A row's position is its offset in the log. Those before `head` are gone, and later ones that are
// gone are marked, and counted in `hole_bytes`. The log ends with `slack` bytes that aren't a row.
internal type Shelf {
  log: List<u8>,
  head: Size = 0,
  hole_bytes: Size = 0,
  internal readonly count: Size = 0,
  longest_log: Size = 0,
  indexes: List<RowIndex> = [],
  side: SideTables = SideTables {},
  slots: ProofOnly<List<Slot>> = proof_only([]),
}
  claim lays_out(@log, @slots, @head, @log.size - slack)
  claim have_cells(@slots, @side.aside) and are_before(@side.aside, @log.size - slack)
  claim @count == @rows().size and @hole_bytes == holes_in(@slots)
  claim every entry in @indexes { entry.is_sound(@slots, @head, @log.size - slack) }

// What few rows have is kept beside the log, by position: the tries of those that have been held,
// and the whole of those that are set aside.
type SideTables { tries: Map<Size, Int> = Map(), aside: Map<Size, Row> = Map() }

// It has the rows before `covered`, by their keys under the mask.
type RowIndex { mask: Mask, index: Index, covered: Size }

internal fn Shelf.new() -> Shelf {
  claim result.rows().size == 0

  Shelf { log: List.filled(slack, u8(0)) }
}

internal fn Shelf.is_empty(self) -> Bool {
  claim result == (@rows().size == 0)

  @count == 0
}

fn Shelf.end(self) -> Size { @log.size - slack }

inline fn row_in(log: [u8], position: Size) -> Packed { Packed { bytes: log[position..] } }

// Returns the row that the log has at a position, or the one that its stub there stands for.
inline fn whole_row(log: [u8], aside: Map<Size, Row>, position: Size) -> Packed {
  if not aside.is_empty() and aside.get(position) is some(row) { return row.packed() }
  row_in(log, position)
}

inline fn is_gone(log: [u8], head: Size, position: Size) -> Bool {
  position < head or row_in(log, position).is_removed()
}

internal fn Shelf.row_at(self, position: Size) -> Row {
  proved require @has_row_at(position)
  claim result.is_valid() and result.cells() == @cells_at(position)
  claim never panics

  proof read_slot(@log, @slots[rank_of(@slots, position)])
  Row.unpack(whole_row(@log, @side.aside, position))
}

internal fn Shelf.add(edit self, row: Packed, tries: Int = 0) {
  proved require packed.is_row(row.bytes) and not packed.is_marked(row.bytes)
  claim @rows() == (old self).rows() + [row.cells()]
  claim never panics

  (position, is_set_aside) = (@end(), @is_too_long(row.length()))
  logged = if is_set_aside { stub.packed() } else { row }
  spec before = @log
  spec slot = Slot { ..slot_for(position, logged.bytes), cells: row.cells() }
  proof slots_are_fewer_than_bytes(@log, @slots, @head, slot.position, @slots.size)
  if tries > 0 { @side.tries[position] = tries }
  if is_set_aside { @side.aside[position] = Row.unpack(row) }
  @log.truncate(position)
  @log.extend(logged.bytes[..logged.length() + slack])
  proof keep_slots(before, @log, @slots, @head, slot.position)
  @slots = proof_only(@slots + [slot])
  @count += 1
}

// Once half of the rows are aside, the rest go in the log, so that its average can rise.
inline fn Shelf.is_too_long(self, length: Size) -> Bool {
  claim never panics

  @count > max_passed
    and length > stub.packed().length()
    and length / aside_ratio > (@end() - @head - @hole_bytes) / @count
    and @side.aside.size < @count / 2
}

// Looks for the oldest row that matches.
internal fn Shelf.look(self, pattern: Pattern) -> Sighting {
  proved require @is_for(pattern.shape)
  claim if result is :at(position) { @is_oldest_match(pattern, position) }
  claim if result is :nowhere { @is_oldest_match(pattern, none) }
  claim never panics

  var position = @head
  if @indexes.first_where(entry => entry.mask == pattern.mask) is some(entry)
      and entry.covered > @head {
    match @look_in(entry, pattern, max_passed) {
      :at(found) => return :at(found)
      :unsure => return :unsure
      :nowhere => position = entry.covered
    }
  }

  spec var rank = rank_of(@slots, position)
  for _ in 0..max_passed {
    invariant 0 <= rank <= @slots.size and position == position_of(@slots, rank, @log.size - slack)
    invariant has_no_match_before(@slots, pattern, position)

    if position == @end() { return :nowhere }
    if @has_match_at(position, pattern) { return :at(position) }
    proof read_slot(@log, @slots[rank])
    position += row_in(@log, position).length()
    spec rank += 1
  }

  :unsure
}

// Looks among the rows that an index covers, and gives up once it has passed over so many.
inline fn Shelf.look_in(self, entry: RowIndex, pattern: Pattern, limit: Size?) -> Sighting {
  proved require @is_for(pattern.shape) and entry.mask == pattern.mask
  proved require entry.is_sound(@slots, @head, @log.size - slack)
  claim if result is :at(position) { @is_oldest_match(pattern, position) }
  claim if result is :nowhere { has_no_match_before(@slots, pattern, entry.covered) }
  claim result is not :unsure or limit is not none
  claim never panics

  prove every slot in @slots {
    if slot.is_match(pattern) and slot.position < entry.covered {
      entry.index.has(pattern.key_value(), slot.position)
    }
  } by {
    rows.match_has_key(pattern, slot.cells)
  }

  var left = limit
  for position in entry.index.walk(entry.index.slot_for(pattern.key())) {
    invariant is_rising(_rest.remaining())
      and every member in _rest.remaining() { entry.index.was_given(member) }
    invariant (left is none) == (limit is none)
    invariant every slot in @slots {
      if slot.is_match(pattern) and slot.position < entry.covered {
        any member in _rest.remaining() { member == slot.position }
      }
    }

    if left is some(count) {
      if count == 0 { return :unsure }
      left = count - 1
    }

    if @has_match_at(position, pattern) { return :at(position) }
  }

  :nowhere
}

inline fn Shelf.has_match_at(self, position: Size, pattern: Pattern) -> Bool {
  proved require @is_for(pattern.shape) and (position < @head or has_start(@slots, position))
  claim result == has_match_at(@slots, pattern, position)
  claim never panics

  proof slots_have_shape(self, pattern.shape)
  proof if position >= @head { read_slot(@log, @slots[rank_of(@slots, position)]) }
  not is_gone(@log, @head, position) and pattern.matches(whole_row(@log, @side.aside, position))
}

// Finds the oldest row that matches. It edits the shelf only to keep up its indexes.
internal fn Shelf.find(edit self, pattern: Pattern) -> Size? {
  proved require @is_for(pattern.shape)
  claim @slots == old @slots and @is_oldest_match(pattern, result)
  claim never panics

  match @look(pattern) {
    :at(position) => position
    :nowhere => none
    :unsure => @find_by_index(pattern)
  }
}

fn Shelf.find_by_index(edit self, pattern: Pattern) -> Size? {
  proved require @is_for(pattern.shape)
  claim @slots == old @slots and @is_oldest_match(pattern, result)
  claim never panics

  at = @indexes.find_where(entry => entry.mask == pattern.mask) else {
    @indexes.push(RowIndex { mask: pattern.mask, index: Index(@count), covered: @head })
    @indexes.size - 1
  }

  proof slots_have_shape(self, pattern.shape)
  proof slots_are_fewer_than_bytes(@log, @slots, @head, @log.size - slack, @slots.size)
  @indexes[at].catch_up(@log, @side.aside, @head, @count, pattern.shape, @slots)
  @indexes[at].trim(@log, @head, pattern.key(), @slots)
  if @look_in(@indexes[at], pattern, none) is :at(position) { position } else { none }
}

// Adds the rows that have come since it was last used. If it fills up, it's built again.
fn RowIndex.catch_up(
  edit self,
  log: [u8],
  aside: Map<Size, Row>,
  head: Size,
  count: Size,
  shape: Shape,
  slots: ProofOnly<List<Slot>>,
) {
  proved require lays_out(log, slots, head, log.size - slack)
    and @is_sound(slots, head, log.size - slack)
  proved require count <= log.size and have_cells(slots, aside) and are_before(aside, log.size)
  proved require every slot in slots {
    slot.is_removed or packed.shape_for(packed.kinds_of(slot.cells)) == shape
  }

  claim @is_sound(slots, head, log.size - slack)
    and @covered == log.size - slack
    and @mask == old @mask
  claim never panics

  var position = max(@covered, head)
  spec var rank = rank_of(slots, position)
  while position < log.size - slack {
    invariant 0 <= rank <= slots.size and position == position_of(slots, rank, log.size - slack)
    invariant @mask == old @mask and covers(@index, @mask, slots, head, position)

    if not @index.has_room_for(1) {
      // It has to grow even if few rows are left, since building it walks over every hole too.
      @index = Index(max(count, @index.used))
      position = head
      spec rank = 0
    }

    proof read_slot(log, slots[rank])
    row = row_in(log, position)
    if not row.is_removed() {
      @index.add(whole_row(log, aside, position).key(shape, @mask), position)
    }

    position += row.length()
    spec rank += 1
  }

  @covered = position
}

// Drops the rows that are gone from the front of a key's line.
fn RowIndex.trim(edit self, log: [u8], head: Size, key: u64, slots: ProofOnly<List<Slot>>) {
  proved require lays_out(log, slots, head, log.size - slack)
    and @is_sound(slots, head, log.size - slack)
  claim @is_sound(slots, head, log.size - slack) and @covered == old @covered and @mask == old @mask
  claim never panics

  line = @index.slot_for(key)
  while @index.first(line) is some(position) {
    proof if position >= head { read_slot(log, slots[rank_of(slots, position)]) }
    if not is_gone(log, head, position) { return }
    @index.drop_first(line)
  }
}

// Removes the oldest row that matches, and returns it with its tries.
internal fn Shelf.remove(edit self, pattern: Pattern) -> Row? {
  spec rows = (old self).rows()
  proved require @is_for(pattern.shape)
  claim if (old self).oldest_match(pattern) is some(at) {
    result is some(row)
      and row.is_valid()
      and row.cells() == rows[at]
      and @rows() == rows.without(at)
  } else {
    result is none and @rows() == rows
  }

  claim never panics

  found = @find(pattern)
  proof lookup_is_plain(self, pattern, found)
  position = try found
  proof oldest_is_first_row(@slots, pattern, rank_of(@slots, position))
  var row = @row_at(position)
  if not @side.tries.is_empty() and @side.tries.swap_remove(position) is some(tries) {
    row.tries = tries
  }

  if position == @head {
    @remove_first()
  } else {
    @make_hole(position)
    if edit @indexes.first_where(entry => entry.mask == pattern.mask) is some(entry) {
      entry.trim(@log, @head, pattern.key(), @slots)
    }
  }

  if not @side.aside.is_empty() { @side.aside.swap_remove(position) }
  if 2 * (@head + @hole_bytes) > @end() + grace { @compact() }
  row
}

// Moves the head past its row, and past the holes after that.
inline fn Shelf.remove_first(edit self) {
  spec slots = old @slots
  proved require @slots.size > 0 and not @slots[0].is_removed
  claim @rows() == rows_of(slots[1..]) and not @has_row_at(old @head)
  claim never panics

  proof read_slot(@log, slots[0])
  proof rows_join([slots[0]], slots[1..])
  prove slots == [slots[0]] + slots[1..]
  @count -= 1
  @head += row_in(@log, @head).length()
  spec var rank = 1
  while @hole_bytes > 0 {
    invariant 1 <= rank <= slots.size and @head == position_of(slots, rank, @log.size - slack)
    invariant @hole_bytes == holes_in(slots[rank..])
      and rows_of(slots[rank..]) == rows_of(slots[1..])

    proof read_slot(@log, slots[rank])
    if not row_in(@log, @head).is_removed() { break }
    prove slots[rank..] == [slots[rank]] + slots[rank + 1..] and holes_in(slots[rank + 1..]) >= 0
    proof rows_join([slots[rank]], slots[rank + 1..])
    hole = row_in(@log, @head).length()
    @hole_bytes -= hole
    @head += hole
    spec rank += 1
  }

  proof split_layout(@log, slots, old @head, @log.size - slack, rank)
  @slots = proof_only(slots[rank..])
  prove every position: Size {
    if has_start(slots, position) and position >= @head { has_start(@slots, position) }
  }
}

inline fn Shelf.make_hole(edit self, position: Size) {
  spec slots = old @slots
  spec rank = rank_of(slots, position)
  proved require @has_row_at(position)
  claim @rows() == rows_of(slots[..rank]) + rows_of(slots[rank + 1..]) and not @has_row_at(position)
  claim never panics

  spec before = @log
  proof read_slot(@log, slots[rank])
  length = row_in(@log, position).length()
  packed.mark_removed(edit @log[position..])
  spec hole = slot_for(position, @log[position..])
  proof hole_replaces_row(before, @log, slots, @head, rank, hole)
  @slots = proof_only(slots.with_item_at(rank, hole))
  @count -= 1
  @hole_bytes += length
}

// Gives back the room that removed rows took. The rest move, which leaves the indexes useless.
fn Shelf.compact(edit self) {
  claim @rows() == (old self).rows()
  claim never panics

  @indexes.clear()
  @longest_log = max(@longest_log, @log.size)
  @close_holes()
  @free_spare_memory()
}

// A log that has only shrunk a little keeps its memory, since it may well grow again.
inline fn Shelf.free_spare_memory(edit self) {
  if @longest_log > 4 * (@log.size + grace) {
    @log.shrink_to_fit()
    @longest_log = 0
  }
}

// Moves the rows to the start of the log. They go one by one until no hole or stub is left, and the
// rest then go together.
fn Shelf.close_holes(edit self) {
  proved require @indexes.is_empty()
  claim @rows() == (old self).rows()
  claim never panics

  spec slots = @slots
  spec end = @log.size - slack
  spec var rank = 0
  spec var moved = List<Slot>()
  var from = @head, to = 0, moved_side = SideTables {}
  while from < @log.size - slack and (@hole_bytes > 0 or not @side.aside.is_empty()) {
    invariant 0 <= rank <= slots.size and 0 <= to <= from and @log.size == end + slack
    invariant lays_out(@log, moved, 0, to) and lays_out(@log, slots[rank..], from, end)
    invariant rows_of(moved) + rows_of(slots[rank..]) == rows_of(slots)
    invariant holes_in(moved) == 0 and @hole_bytes == holes_in(slots[rank..])
    invariant have_cells(moved, moved_side.aside) and are_before(moved_side.aside, to)
    invariant have_cells(slots[rank..], @side.aside) and are_before(@side.aside, end)

    spec before = @log
    spec rest = slots[rank + 1..]
    prove rank < slots.size and slots[rank..] == [slots[rank]] + rest and holes_in(rest) >= 0
    proof read_slot(@log, slots[rank])
    proof rows_join([slots[rank]], rest)
    proof split_layout(@log, slots[rank..], from, end, 1)
    (length, is_removed) = (row_in(@log, from).length(), row_in(@log, from).is_removed())
    prove lays_out(@log, rest, from + length, end)
    if is_removed {
      @hole_bytes -= length
    } else {
      @log.copy_items(from, to, length)
      @side.move_one(from, to, edit moved_side)
      spec slot = Slot { ..slots[rank], position: to }
      proof move_slot(before, @log, slots[rank], to)
      proof keep_slots(before, @log, moved, 0, to)
      proof keep_slots(before, @log, rest, from + length, end)
      proof join_layouts(@log, moved, [slot], 0, to, to + length)
      proof rows_join(moved, [slot])
      spec moved += [slot]
      to += length
    }

    from += length
    spec rank += 1
  }

  @side.move_rest(from, to, edit moved_side)
  spec left = @side.aside
  prove left.is_empty() or rank == slots.size
  prove have_cells(slots[rank..], Map())
  @side = moved_side
  spec before = @log
  @log.remove_range(to, from)
  @head = 0
  spec rest = moved_back(slots[rank..], from - to)
  proof keep_slots(before, @log, moved, 0, to)
  proof move_slots(before, @log, slots[rank..], from, end, from - to)
  proof join_layouts(@log, moved, rest, 0, to, @log.size - slack)
  proof moving_keeps_rows(slots[rank..], from - to)
  proof rows_join(moved, rest)
  prove every slot in rest { slot.position >= to and not @side.aside.has(slot.position) }
  prove have_cells(rest, @side.aside)
  @slots = proof_only(moved + rest)
}

// Files a row's entries under its new position, in other tables so that the two can't be confused.
inline fn SideTables.move_one(edit self, from: Size, to: Size, edit moved: SideTables) {
  if @tries.get(from) is some(tries) { moved.tries[to] = tries }
  if not @aside.is_empty() and take @aside.swap_remove(from) is some(row) { moved.aside[to] = row }
}

// The same for all the rows from some position on, none of which is aside.
inline fn SideTables.move_rest(self, from: Size, to: Size, edit moved: SideTables) {
  proved require to <= from
  claim identical(moved.aside, old moved.aside)
  claim never panics

  for position, tries in @tries {
    if position >= from { moved.tries[position - from + to] = tries }
  }
}
