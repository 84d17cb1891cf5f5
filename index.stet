// A hash table from a key to a line of positions, in the order that they were added.
//
// It keeps only part of each key, so two keys may share a line, and its owner has to test what it
// finds. A position that's gone stays until it reaches the front of its line and is trimmed. The
// table doesn't grow, since its owner can build a new one from whatever is left.

// An entry is 0 if it's vacant. Otherwise it has a value, a tag from its key, and two low bits that
// say what the value is. The value has 48 bits, which is enough for any address.
const value_shift = 16
const tag_bits: u64 = 0xfffc
const state_bits: u64 = 0b11
const empty_line: u64 = 1
const one_position: u64 = 2
const last_link: u64 = 3

// A line of several positions is a ring, so its first link is the one after its last.
type Link { position: Size, next: Size }

internal type Index { entries: List<u64>, used: Size = 0, links: List<Link> = [] }

// Returns an index with room for this many positions, and nearly half as many again.
internal fn Index.new(count: Size) -> Index {
  Index { entries: List.filled(count * 5 / 3 + 32, u64(0)) }
}

internal fn Index.has_room_for(self, count: Size) -> Bool {
  8 * (@used + count) <= 7 * @entries.size
}

// Returns where the key's entry is, or else the vacant one that it would get.
inline fn Index.slot_for(self, key: u64) -> Size {
  var slot = Size(key.mul_high(u64(@entries.size)))
  while @entries[slot] != 0 and ((@entries[slot] ^ key) & tag_bits) != 0 {
    slot = if slot + 1 == @entries.size { 0 } else { slot + 1 }
  }

  slot
}

fn entry_for(key: u64, state: u64, value: Size) -> u64 {
  (u64(value) << value_shift) | (key & tag_bits) | state
}

fn value_of(entry: u64) -> Size { Size(entry >> value_shift) }

// Puts a position at the back of the key's line.
internal fn Index.add(edit self, key: u64, position: Size) {
  require @has_room_for(1)

  slot = @slot_for(key)
  entry = @entries[slot]
  if (entry & state_bits) <= empty_line {
    @used += Int(entry == 0)
    @entries[slot] = entry_for(key, one_position, position)
    return
  }

  var last = value_of(entry)
  if (entry & state_bits) == one_position {
    @links.push(Link { position: last, next: @links.size })
    last = @links.size - 1
  }

  @links.push(Link { position, next: @links[last].next })
  @links[last].next = @links.size - 1
  @entries[slot] = entry_for(key, last_link, @links.size - 1)
}

// Tests the positions in the key's line from the front, and returns the first that passes.
internal inline fn Index.find(self, key: u64, passes: fn(Size) -> Bool) -> Size? {
  entry = @entries[@slot_for(key)]
  last = value_of(entry)
  if (entry & state_bits) != last_link {
    return if (entry & state_bits) == one_position and passes(last) { last } else { none }
  }

  var link = last
  loop {
    link = @links[link].next
    if passes(@links[link].position) { return @links[link].position }
    if link == last { return none }
  }
}

// Drops the positions that are gone from the front of the key's line.
internal fn Index.trim(edit self, key: u64, is_gone: fn(Size) -> Bool) {
  edit entry = @entries[@slot_for(key)]
  if (entry & state_bits) == last_link {
    last = value_of(entry)
    var first = @links[last].next
    while first != last and is_gone(@links[first].position) { first = @links[first].next }
    @links[last].next = first
    if first == last { entry = entry_for(key, one_position, @links[last].position) }
  }

  if (entry & state_bits) == one_position and is_gone(value_of(entry)) {
    entry = entry_for(key, empty_line, 0)
  }
}
