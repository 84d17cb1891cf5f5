// A hash table from a key to a line of positions, in the order that they were added.
//
// It keeps only part of each key, so two keys may share a line, and its owner has to test what it
// finds. A position that's gone stays until it reaches the front of its line and is dropped. The
// table doesn't grow, since its owner can build a new one from whatever is left.

must only panic explicitly

// An entry is 0 if it's vacant. Otherwise it has a value, a tag from its key, and two low bits that
// say what the value is. The value has 48 bits, which is enough for any address.
const value_shift = 16
const tag_bits: u64 = 0xfffc
const state_bits: u64 = 0b11
const empty_line: u64 = 1
const one_position: u64 = 2
const last_link: u64 = 3

internal const position_limit = 1 << (64 - value_shift)

// A line of several positions is a ring, so its first link is the one after its last.
type Link { position: Size, next: Size, slot: ProofOnly<Size> }

// For proofs, it knows each slot's line and ring, each key's slot, and all that it has been given.
internal type Index {
  entries: List<u64>,
  internal readonly used: Size = 0,
  links: List<Link> = [],
  lines: ProofOnly<List<List<Size>>>,
  rings: ProofOnly<List<List<Size>>>,
  slots: ProofOnly<SpecMap<u64, Size>> = proof_only(SpecMap<u64, Size>()),
  given: ProofOnly<SpecSet<Size>> = proof_only(SpecSet<Size>()),
}
  claim @entries.size > 0 and @lines.size == @entries.size and @rings.size == @entries.size
  claim @used == @entries.count(entry => entry != 0) and 8 * @used <= 7 * @entries.size
  claim every slot in 0..@entries.size {
    stands_for(@entries[slot], @lines[slot], @rings[slot])
      and is_ring(@links, slot, @lines[slot], @rings[slot])
  }
  claim every line in @lines {
    is_rising(line) and every position in line { @given.has(position) }
  }
  claim every key, slot in @slots { is_slot_for(@entries, key, slot) and @entries[slot] != 0 }

internal spec fn is_rising(line: [Size]) -> Bool {
  every later in 0..line.size {
    every earlier in 0..later { line[earlier] < line[later] }
  }
}

spec fn stands_for(entry: u64, line: [Size], ring: [Size]) -> Bool {
  if state_of(entry) == last_link {
    line.size > 1 and ring.size == line.size and ring[ring.size - 1] == value_of(entry)
  } else if state_of(entry) == one_position {
    line.size == 1 and line[0] == value_of(entry) and ring.size == 0
  } else {
    line.size == 0 and ring.size == 0
  }
}

spec fn is_ring(links: [Link], slot: Int, line: [Size], ring: [Size]) -> Bool {
  ring.size <= line.size and every at in 0..ring.size {
    ring[at] < links.size
      and links[ring[at]].slot == slot
      and links[ring[at]].position == line[at]
      and line[at] < position_limit
      and links[ring[at]].next == ring[if at + 1 == ring.size { 0 } else { at + 1 }]
  }
}

// Whether a search for the key stops at this slot, and at none before it.
spec fn is_slot_for(entries: [u64], key: u64, slot: Int) -> Bool {
  0 <= slot < entries.size <= 1 << 48
    and ends_search(entries[slot], key)
    and every other in 0..entries.size {
      if comes_before(other, slot, first_slot(key, entries.size)) {
        not ends_search(entries[other], key)
      }
    }
}

spec fn comes_before(other: Int, slot: Int, start: Int) -> Bool {
  if start <= slot { start <= other < slot } else { other >= start or other < slot }
}

// A key keeps its slot when a vacant entry is filled, or when an entry changes but for its tag.
proof fn slots_stay(entries: [u64], changed: Int, entry: u64) {
  require 0 <= changed < entries.size and entry != 0
  require entries[changed] == 0 or ends_search(entry, entries[changed])
  claim every key: u64 {
    every slot in 0..entries.size {
      if is_slot_for(entries, key, slot) and entries[slot] != 0 {
        is_slot_for(entries.with_item_at(changed, entry), key, slot)
      }
    }
  }
}

// Whether a lookup of the key will come to this position.
internal spec fn Index.has(self, key: u64, position: Int) -> Bool {
  @slots.get(key) is some(slot) and any member in @lines[slot] { member == position }
}

internal spec fn Index.was_given(self, position: Size) -> Bool { @given.has(position) }

internal spec fn Index.slot_count(self) -> Int { @entries.size }

internal spec fn Index.line(self, slot: Int) -> [Size] {
  claim is_rising(result) and every position in result { @was_given(position) }

  if 0 <= slot < @lines.size { @lines[slot] } else { [] }
}

// How many more positions are sure to fit.
internal spec fn Index.room(self) -> Int { 7 * @entries.size / 8 - @used }

// Returns an index with room for this many positions, and nearly half as many again.
internal fn Index.new(count: Size) -> Index {
  claim result.room() > count
  claim every position: Size { not result.was_given(position) }

  size = count * 5 / 3 + 32
  spec nothing = range_list(0, size).map(_ => List<Size>())
  Index {
    entries: List.filled(size, u64(0)),
    lines: proof_only(nothing),
    rings: proof_only(nothing),
  }
}

internal fn Index.has_room_for(self, count: Size) -> Bool {
  claim result == (count <= @room())

  8 * (@used + count) <= 7 * @entries.size
}

inline fn first_slot(key: u64, size: Size) -> Size {
  claim size == 0 or result < size

  Size(key.mul_high(u64(size)))
}

spec fn tag_of(word: u64) -> u64 {
  opaque

  word & tag_bits
}

spec fn ends_search(entry: u64, key: u64) -> Bool { entry == 0 or tag_of(entry) == tag_of(key) }

inline fn has_tag_of(entry: u64, key: u64) -> Bool {
  claim result == (tag_of(entry) == tag_of(key))

  ((entry ^ key) & tag_bits) == 0
}

// Returns where the key's line is, or else the vacant slot that it would get.
internal inline fn Index.slot_for(self, key: u64) -> Size {
  claim result < @slot_count() and is_slot_for(@entries, key, result)
  claim @slots.get(key) is none or @slots.get(key) == result
  claim every position: Size {
    if @has(key, position) { @line(result).has(position) }
  }

  claim terminates

  var slot = first_slot(key, @entries.size)
  spec vacant = @entries.find_where(entry => entry == 0) else 0
  while @entries[slot] != 0 and not has_tag_of(@entries[slot], key) {
    decreases if slot <= vacant { vacant - slot } else { vacant + @entries.size - slot }

    slot = if slot + 1 == @entries.size { 0 } else { slot + 1 }
  }

  slot
}

inline fn state_of(entry: u64) -> u64 {
  claim result <= last_link and (entry != 0 or result == 0)

  entry & state_bits
}

fn value_of(entry: u64) -> Size {
  claim result < position_limit

  Size(entry >> value_shift)
}

// The tag may come from the key, or from an entry that has it.
fn entry_for(tagged: u64, state: u64, value: Size) -> u64 {
  proved require empty_line <= state <= last_link and value < position_limit
  claim result != 0 and state_of(result) == state and value_of(result) == value
  claim tag_of(result) == tag_of(tagged)

  (u64(value) << value_shift) | (tagged & tag_bits) | state
}

// Puts a position at the back of the key's line. It has to be higher than all the others.
internal fn Index.add(edit self, key: u64, position: Size) {
  proved require @room() > 0 and position < position_limit
  proved require every other: Size {
    if @was_given(other) { other < position }
  }

  claim @has(key, position) and @room() >= (old self).room() - 1
  claim every other_key: u64 {
    every other: Size {
      if (old self).has(other_key, other) { @has(other_key, other) }
    }
  }

  claim every other: Size {
    @was_given(other) == (other == position or (old self).was_given(other))
  }

  slot = @slot_for(key)
  entry = @entries[slot]
  @lines = proof_only(@lines.with_item_at(slot, @lines[slot] + [position]))
  @slots = proof_only(@slots.with_entry(key, slot))
  @given = proof_only(@given.with_key(position))
  if state_of(entry) <= empty_line {
    @used += Int(entry == 0)
    proof slots_stay(@entries, slot, entry_for(key, one_position, position))
    @entries[slot] = entry_for(key, one_position, position)
    return
  }

  var last = value_of(entry)
  if state_of(entry) == one_position {
    @links.push(Link { position: last, next: @links.size, slot: proof_only(slot) })
    last = @links.size - 1
    @rings = proof_only(@rings.with_item_at(slot, [last]))
  }

  @links.push(Link { position, next: @links[last].next, slot: proof_only(slot) })
  @links[last].next = @links.size - 1
  proof slots_stay(@entries, slot, entry_for(key, last_link, @links.size - 1))
  @entries[slot] = entry_for(key, last_link, @links.size - 1)
  @rings = proof_only(@rings.with_item_at(slot, @rings[slot] + [@links.size - 1]))
}

internal inline fn Index.first(self, slot: Size) -> Size? {
  proved require slot < @slot_count()
  claim result == @line(slot).first()

  entry = @entries[slot]
  if state_of(entry) == last_link { return @links[@links[value_of(entry)].next].position }
  if state_of(entry) == one_position { value_of(entry) } else { none }
}

internal inline fn Index.drop_first(edit self, slot: Size) {
  proved require @line(slot).size > 0
  claim @line(slot) == (old self).line(slot)[1..]
  claim @slot_count() == (old self).slot_count() and @room() == (old self).room()
  claim every position: Size { @was_given(position) == (old self).was_given(position) }
  claim every key: u64 {
    every position: Size {
      if (old self).has(key, position) and position != (old self).line(slot)[0] {
        @has(key, position)
      }
    }
  }

  entry = @entries[slot]
  @lines = proof_only(@lines.with_item_at(slot, @lines[slot][1..]))
  if state_of(entry) == one_position {
    @entries[slot] = entry_for(entry, empty_line, 0)
    return
  }

  last = value_of(entry)
  second = @links[@links[last].next].next
  if second == last {
    @entries[slot] = entry_for(entry, one_position, @links[last].position)
    @rings = proof_only(@rings.with_item_at(slot, []))
  } else {
    @links[last].next = second
    @rings = proof_only(@rings.with_item_at(slot, @rings[slot][1..]))
  }
}

// Goes through a line from its front. If `link` isn't `last`, more positions follow `upcoming`.
internal type Walk {
  links: [Link],
  upcoming: Size?,
  link: Size = 0,
  last: Size = 0,
  rest: ProofOnly<List<Size>>,
  ring: ProofOnly<List<Size>>,
}
  claim @upcoming == @rest.first() and (@link == @last) == (@rest.size <= 1)
  claim @rest.size <= 1
    or leads_through(@links, @rest, @ring) and @link == @ring[0] and @last == @ring[@ring.size - 1]

spec fn leads_through(links: [Link], line: [Size], ring: [Size]) -> Bool {
  ring.size == line.size and is_rising(line) and every at in 0..ring.size {
    ring[at] < links.size
      and links[ring[at]].position == line[at]
      and (at + 1 == ring.size or links[ring[at]].next == ring[at + 1])
  }
}

internal spec fn Walk.remaining(self) -> [Size] { @rest }

pub Walk is Iterator {
  inline fn next(edit self) -> Size? {
    claim if result is some(position) {
      (old self).remaining() == [position] + @remaining()
    } else {
      (old self).remaining().size == 0 and @remaining().size == 0
    }

    position = try @upcoming
    if @link == @last {
      @upcoming = none
    } else {
      @link = @links[@link].next
      @upcoming = @links[@link].position
      @ring = proof_only(@ring[1..])
    }

    @rest = proof_only(@rest[1..])
    position
  }
}

internal inline fn Index.walk(self, slot: Size) -> Walk {
  proved require slot < @slot_count()
  claim result.remaining() == @line(slot)

  entry = @entries[slot]
  is_linked = state_of(entry) == last_link
  last = if is_linked { value_of(entry) } else { 0 }
  Walk {
    links: @links,
    upcoming: @first(slot),
    link: if is_linked { @links[last].next } else { 0 },
    last,
    rest: proof_only(@lines[slot]),
    ring: proof_only(@rings[slot]),
  }
}
