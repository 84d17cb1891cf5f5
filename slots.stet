// What a shelf's log stands for. It's all for proofs, and none of it is built.

part of shelves

// One row of the log. The `image` begins with the same bytes, which may be a stub's.
spec data Slot { position: Int, length: Int, is_removed: Bool, cells: List<Cell>, image: List<u8> }

spec fn slot_for(position: Int, image: [u8]) -> Slot {
  Slot {
    position,
    length: packed.length_in(image),
    is_removed: packed.is_marked(image),
    cells: packed.cells_in(image),
    image,
  }
}

spec fn Slot.end(self) -> Int { @position + @length }

spec fn Slot.is_match(self, pattern: Pattern) -> Bool {
  not @is_removed and pattern.accepts(@cells)
}

spec fn Slot.is_in(self, log: [u8]) -> Bool {
  opaque

  claim if result { 0 <= @position < @end() <= log.size - slack }

  packed.is_row(@image)
    and @length == packed.length_in(@image)
    and @is_removed == packed.is_marked(@image)
    and 0 <= @position
    and @end() <= log.size - slack
    and every at in 0..@length { log[@position + at] == @image[at] }
}

// Whether each row is the one that's aside for its position, or else the one in the log.
spec fn have_cells(slots: [Slot], aside: Map<Size, Row>) -> Bool {
  every slot in slots {
    slot.is_removed
      or slot.cells == match aside.get(slot.position) {
        some(row) => row.cells()
        none => packed.cells_in(slot.image)
      }
  }
}

spec fn are_before(aside: Map<Size, Row>, end: Int) -> Bool {
  every position, row in aside { position < end and row.is_valid() }
}

proof fn read_slot(log: [u8], slot: Slot) {
  require slot.is_in(log)
  claim packed.is_row(log[slot.position..])
    and packed.length_in(log[slot.position..]) == slot.length
  claim packed.cells_in(log[slot.position..]) == packed.cells_in(slot.image)
    and packed.is_marked(log[slot.position..]) == slot.is_removed

  packed.copy_is_same_row(slot.image, log[slot.position..])
}

proof fn move_slot(before: [u8], after: [u8], slot: Slot, to: Int) {
  require slot.is_in(before) and 0 <= to and to + slot.length <= after.size - slack
  require every at in to..to + slot.length { after[at] == before[at - to + slot.position] }
  claim Slot { ..slot, position: to }.is_in(after)
}

// Slots stay as they are when only bytes outside them change.
proof fn keep_slots(before: [u8], after: [u8], slots: [Slot], start: Int, end: Int) {
  require lays_out(before, slots, start, end) and end <= after.size - slack
  require every at in start..end { after[at] == before[at] }
  claim lays_out(after, slots, start, end)
}

spec fn position_of(slots: [Slot], at: Int, end: Int) -> Int {
  if 0 <= at < slots.size { slots[at].position } else { end }
}

// Whether the slots fill this part of the log, one after another.
spec fn lays_out(log: [u8], slots: [Slot], start: Int, end: Int) -> Bool {
  0 <= start <= end <= log.size - slack
    and position_of(slots, 0, end) == start
    and (every slot in slots {
      slot.is_in(log) and start <= slot.position and slot.end() <= end
    })
    and (every at in 0..slots.size { slots[at].end() == position_of(slots, at + 1, end) })
    and every later in 0..slots.size {
      every earlier in 0..later { slots[earlier].end() <= slots[later].position }
    }
}

proof fn slots_are_fewer_than_bytes(log: [u8], slots: [Slot], start: Int, end: Int, count: Int) {
  require lays_out(log, slots, start, end) and 0 <= count <= slots.size
  claim count <= position_of(slots, count, end)
  decreases count

  if count > 0 {
    slots_are_fewer_than_bytes(log, slots, start, end, count - 1)
  }
}

spec fn rows_of(slots: [Slot]) -> [[Cell]] {
  slots.filter(slot => not slot.is_removed).map(slot => slot.cells)
}

proof fn rows_join(a: [Slot], b: [Slot]) { claim rows_of(a + b) == rows_of(a) + rows_of(b) }

spec fn holes_in(slots: [Slot]) -> Int {
  slots.sum(slot => if slot.is_removed { slot.length } else { 0 })
}

spec fn has_start(slots: [Slot], position: Int) -> Bool {
  any slot in slots { slot.position == position }
}

spec fn rank_of(slots: [Slot], position: Int) -> Int {
  opaque

  claim 0 <= result <= slots.size
  claim if result < slots.size {
    slots[result].position == position
  } else {
    not has_start(slots, position)
  }

  slots.find_where(slot => slot.position == position) else slots.size
}

spec fn key_of(cells: [Cell], mask: Mask) -> u64 {
  packed.key_for(cells, packed.shape_for(packed.kinds_of(cells)), mask)
}

// Whether the index has each row before `covered`, and else only rows that are gone.
spec fn covers(index: Index, mask: Mask, slots: [Slot], head: Int, covered: Int) -> Bool {
  (every position: Size {
    if index.was_given(position) {
      position < covered and (position < head or has_start(slots, position))
    }
  })
    and every slot in slots {
      slot.is_removed
        or slot.position >= covered
        or index.has(key_of(slot.cells, mask), slot.position)
    }
}

spec fn RowIndex.is_sound(self, slots: [Slot], head: Int, end: Int) -> Bool {
  @covered <= end
    and (@covered <= head or @covered == end or has_start(slots, @covered))
    and covers(@index, @mask, slots, head, @covered)
}

// The available rows, oldest first.
internal spec fn Shelf.rows(self) -> [[Cell]] { rows_of(@slots) }

internal spec fn Shelf.is_for(self, shape: Shape) -> Bool {
  every row in @rows() { packed.shape_for(packed.kinds_of(row)) == shape }
}

proof fn slots_have_shape(shelf: Shelf, shape: Shape) {
  require shelf.is_for(shape)
  claim every slot in shelf.slots {
    slot.is_removed or packed.shape_for(packed.kinds_of(slot.cells)) == shape
  }
}

internal spec fn Shelf.oldest_match(self, pattern: Pattern) -> Int? {
  @rows().find_where(row => pattern.accepts(row))
}

internal spec fn Shelf.has_row_at(self, position: Int) -> Bool {
  any slot in @slots { slot.position == position and not slot.is_removed }
}

internal spec fn Shelf.cells_at(self, position: Int) -> [Cell] {
  rank = rank_of(@slots, position)
  if rank < @slots.size { @slots[rank].cells } else { [] }
}

spec fn has_no_match_before(slots: [Slot], pattern: Pattern, position: Int) -> Bool {
  every slot in slots { slot.position >= position or not slot.is_match(pattern) }
}

spec fn has_match_at(slots: [Slot], pattern: Pattern, position: Int) -> Bool {
  any slot in slots { slot.position == position and slot.is_match(pattern) }
}

// Whether this is where the oldest match is, or none if there's no match.
internal spec fn Shelf.is_oldest_match(self, pattern: Pattern, found: Size?) -> Bool {
  position = found else return every slot in @slots { not slot.is_match(pattern) }
  has_match_at(@slots, pattern, position) and has_no_match_before(@slots, pattern, position)
}

proof fn oldest_is_first_row(slots: [Slot], pattern: Pattern, rank: Int) {
  spec older = rows_of(slots[..rank])

  require 0 <= rank < slots.size and slots[rank].is_match(pattern)
  require every at in 0..rank { not slots[at].is_match(pattern) }

  claim rows_of(slots) == older + [slots[rank].cells] + rows_of(slots[rank + 1..])
  claim rows_of(slots).find_where(row => pattern.accepts(row)) == older.size

  prove every row in older { not pattern.accepts(row) }
}

// What a lookup finds in the log is what a search of the plain list of rows would.
internal proof fn lookup_is_plain(shelf: Shelf, pattern: Pattern, found: Size?) {
  require shelf.is_oldest_match(pattern, found)
  claim if found is some(position) {
    shelf.has_row_at(position)
      and shelf.oldest_match(pattern) is some(at)
      and shelf.rows()[at] == shelf.cells_at(position)
  } else {
    shelf.oldest_match(pattern) is none
  }

  if found is some(position) {
    oldest_is_first_row(shelf.slots, pattern, rank_of(shelf.slots, position))
  }
}

spec fn moved_back(slots: [Slot], distance: Int) -> [Slot] {
  slots.map(slot => Slot { ..slot, position: slot.position - distance })
}

proof fn moving_keeps_rows(slots: [Slot], distance: Int) {
  claim rows_of(moved_back(slots, distance)) == rows_of(slots)
  claim holes_in(moved_back(slots, distance)) == holes_in(slots)
}

proof fn move_slots(before: [u8], after: [u8], slots: [Slot], start: Int, end: Int, distance: Int) {
  require lays_out(before, slots, start, end)
    and 0 <= distance <= start
    and end - distance <= after.size - slack
  require every at in start - distance..end - distance { after[at] == before[at + distance] }
  claim lays_out(after, moved_back(slots, distance), start - distance, end - distance)
}

proof fn split_layout(log: [u8], slots: [Slot], start: Int, end: Int, at: Int) {
  require lays_out(log, slots, start, end) and 0 <= at <= slots.size
  claim lays_out(log, slots[..at], start, position_of(slots, at, end))
  claim lays_out(log, slots[at..], position_of(slots, at, end), end)
}

proof fn join_layouts(log: [u8], a: [Slot], b: [Slot], start: Int, middle: Int, end: Int) {
  require lays_out(log, a, start, middle) and lays_out(log, b, middle, end)
  claim lays_out(log, a + b, start, end)
}

proof fn holes_are_within_log(log: [u8], slots: [Slot], start: Int, end: Int, count: Int) {
  require lays_out(log, slots, start, end) and 0 <= count <= slots.size
  claim 0 <= holes_in(slots[..count]) <= position_of(slots, count, end) - start
  decreases count

  if count > 0 { holes_are_within_log(log, slots, start, end, count - 1) }
}

proof fn hole_replaces_row(
  before: [u8],
  after: [u8],
  slots: [Slot],
  head: Int,
  rank: Int,
  hole: Slot,
) {
  spec end = before.size - slack
  spec changed = slots.with_item_at(rank, hole)

  require lays_out(before, slots, head, end)
    and 0 <= rank < slots.size
    and not slots[rank].is_removed
  require hole.is_in(after)
    and hole.is_removed
    and hole.position == slots[rank].position
    and hole.length == slots[rank].length
  require after.size == before.size
    and every at in 0..after.size { at == hole.position or after[at] == before[at] }

  claim lays_out(after, changed, head, end)
  claim rows_of(changed) == rows_of(slots[..rank]) + rows_of(slots[rank + 1..])
  claim rows_of(changed).size == rows_of(slots).size - 1
  claim holes_in(changed) == holes_in(slots) + hole.length and holes_in(changed) <= end
  claim every position: Size {
    if has_start(slots, position) { has_start(changed, position) }
  }

  holes_are_within_log(after, changed, head, end, changed.size)
  prove changed == slots[..rank] + [hole] + slots[rank + 1..]
    and slots == slots[..rank] + [slots[rank]] + slots[rank + 1..]
}
