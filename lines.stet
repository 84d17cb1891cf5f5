// A first-in, first-out line of slots for each key. A slot can leave from anywhere in its line in
// constant time.

// Each line is a ring, so its last slot is the one before its first.
type Link { key: u64 = 0, previous: Size = 0, next: Size = 0 }

internal type Lines { firsts: Map<u64, Size> = Map(), links: List<Link> = [] }

internal fn Lines.new() -> Lines { Lines {} }

// Puts a slot that isn't in any line at the back of the key's line.
internal fn Lines.join(edit self, slot: Size, key: u64) {
  if slot >= @links.size { @links.grow_to(slot + 1, Link {}) }
  first = @firsts.get_or_insert(key, slot)
  last = if first == slot { slot } else { @links[first].previous }
  @links[slot] = Link { key, previous: last, next: first }
  @links[last].next = slot
  @links[first].previous = slot
}

// Takes a slot out of the line that it's in.
internal fn Lines.leave(edit self, slot: Size) {
  Link { key, previous, next } = @links[slot]
  if next == slot {
    @firsts.swap_remove(key)
    return
  }

  @links[previous].next = next
  @links[next].previous = previous
  edit first = @firsts[key]
  if first == slot { first = next }
}

// Tests the slots in the key's line from the front, and returns the first that passes.
internal fn Lines.find(self, key: u64, passes: fn(Size) -> Bool) -> Size? {
  first = try @firsts.get(key)
  var slot = first
  while not passes(slot) {
    slot = @links[slot].next
    if slot == first { return none }
  }

  slot
}
