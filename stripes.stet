// One stripe of the space: the state behind one lock, and the steps that are made under it.

part of tuplespace

import ./shelves { Shelves }

// The space that this package's functions work on. Provide it with `new()`.
pub port Space {
  internal store(stripe: Int, take row: Row)
  internal get(stripe: Int, pattern: Pattern, mode: Mode) -> Row?
}

// What a caller wants done with the row that it finds.
internal type Mode = read | remove

locked type Stripe {
  shelves: Shelves = Shelves.new(),

  // Stripes lie side by side, and two that shared a cache line would slow each other's cores.
  padding: [u8; 128] = [0; 128],
}

Stripe is Space {
  fn store(edit self, _stripe: Int, take row: Row) { @shelves.add(row) }

  fn get(edit self, _stripe: Int, pattern: Pattern, mode: Mode) -> Row? {
    place = try @shelves.find(pattern)
    match mode {
      :read => @shelves.at(place)
      :remove => @shelves.remove(place)
    }
  }
}
