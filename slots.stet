// Keeps values under small numbers, which are used again once their values are removed.

internal type Slots<T: Owned> { values: List<T?> = [], vacant: List<Size> = [] }

internal fn Slots.new() -> Slots<T> { Slots {} }

internal fn Slots.size(self) -> Int { @values.size - @vacant.size }

// Every slot that has been used is less than this.
internal fn Slots.capacity(self) -> Size { @values.size }

// Returns the slot that `add` will use next.
internal fn Slots.next_slot(self) -> Size { @vacant.last() else @values.size }

internal fn Slots.add(edit self, take value: T) -> Size {
  if @vacant.pop() is some(slot) {
    @values[slot] = value
    return slot
  }

  @values.push(value)
  @values.size - 1
}

internal fn Slots.get(self, slot: Size) -> edit T? {
  edit value = try @values.get(slot)
  try value
}

internal fn Slots.at(self, slot: Size) -> edit T { @get(slot) else panic("the slot is in use") }

internal fn Slots.remove(edit self, slot: Size) -> T {
  @vacant.push(slot)
  @values[slot].take() else panic("the slot is in use")
}
