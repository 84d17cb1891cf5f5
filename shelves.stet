// The available rows of one stripe, on a shelf for each shape.
//
// A shelf has an index for each mask that's in use, which the first lookup with that mask builds.
// An index lines up the rows that agree on the mask's fields, so a lookup's match is at the front
// of a line unless two hashes collide.

import ./lines { Lines }
import ./packed { Mask, Shape }
import ./rows { Pattern, Row }
import ./slots { Slots }

// An empty shelf is kept for the next row only while it's this small and the shelves are this few.
const max_idle_capacity = 1024
const max_idle_shelves = 64

// An index is dropped once keeping it up since its last use has cost more than building it again
// would. This many posts are allowed on top of that, so that a small shelf keeps its indexes.
const unused_index_grace = 1024

// Says where a row is, until the shelves next change.
internal data Place { shelf: Size, slot: Size }

internal type Shelves { by_shape: Map<Shape, Shelf> = Map() }

type Shelf {
  shape: Shape,
  rows: Slots<Shelved> = Slots(),
  indexes: List<Index> = [],
  posts: Int = 0,
}

// A row's `order` is the number of posts that its shelf had before it.
type Shelved { row: Row, order: Int }

type Index { mask: Mask, lines: Lines, posts_at_last_use: Int }

internal fn Shelves.new() -> Shelves { Shelves {} }

internal fn Shelves.add(edit self, take row: Row) {
  shape = row.shape()
  @by_shape.get_or_insert_by(shape, () => Shelf { shape }).add(row)
}

// Finds the oldest row that matches. It edits the shelves only to keep up their indexes.
internal fn Shelves.find(edit self, pattern: Pattern) -> Place? {
  shelf = try @by_shape.position(pattern.shape)
  Place { shelf, slot: try @by_shape.value_at(shelf).find(pattern) }
}

internal fn Shelves.at(self, place: Place) -> read Row {
  @by_shape.value_at(place.shelf).rows.at(place.slot).row
}

internal fn Shelves.remove(edit self, place: Place) -> Row {
  is_crowded = @by_shape.size > max_idle_shelves
  edit shelf = @by_shape.value_at(place.shelf)
  for edit index in shelf.indexes { index.lines.leave(place.slot) }
  Shelved { row, .. } = shelf.rows.remove(place.slot)
  if shelf.rows.size() == 0 and (is_crowded or shelf.rows.capacity() > max_idle_capacity) {
    @by_shape.swap_remove(row.shape())
  }

  row
}

fn Shelf.add(edit self, take row: Row) {
  slot = @rows.add(Shelved { row, order: @posts })
  @posts += 1
  stale_before = @posts - 2 * @rows.size() - unused_index_grace
  for at in reverse 0..@indexes.size {
    edit index = @indexes[at]
    if index.posts_at_last_use < stale_before {
      _ = @indexes.swap_remove(at)
    } else {
      index.lines.join(slot, @rows.at(slot).row.key(@shape, index.mask))
    }
  }
}

fn Shelf.find(edit self, pattern: Pattern) -> Size? {
  if @rows.size() == 0 { return none }
  at = @indexes.find_where(index => index.mask == pattern.mask) else @add_index(pattern.mask)
  @indexes[at].posts_at_last_use = @posts
  @indexes[at].lines.find(pattern.key(), slot => pattern.matches(@rows.at(slot).row.packed()))
}

// Indexes the rows by a new mask, and returns the index's position.
fn Shelf.add_index(edit self, mask: Mask) -> Size {
  var slots = List<Size>()
  for slot in 0..@rows.capacity() {
    if @rows.get(slot) is not none { slots.push(slot) }
  }

  slots.sort_by_int(slot => @rows.at(slot).order)
  var lines = Lines()
  for slot in slots { lines.join(slot, @rows.at(slot).row.key(@shape, mask)) }
  @indexes.push(Index { mask, lines, posts_at_last_use: @posts })
  @indexes.size - 1
}
