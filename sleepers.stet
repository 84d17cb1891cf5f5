// An index of waiting patterns.
//
// Sleepers that have the same pattern stand in one line. So a row is looked up once for each mask
// that its shape's sleepers use, and is compared only with the front of each line that it finds,
// however many are asleep.

import splitmix
import ./lines { Lines }
import ./packed { Mask, Shape }
import ./rows { Pattern, Row }
import ./slots { Slots }

// A lower `turn` has waited longer. The `era` and the slot of the `request` are kept for the
// stripe.
internal data Sleeper { pattern: Pattern, turn: Int, era: Int, request: Size }

internal type Sleepers {
  slots: Slots<Sleeper> = Slots(),
  lines: Lines = Lines(),
  count_by_mask: Map<Shape, Map<Mask, Int>> = Map(),
  count_by_class: [Int; 64] = [0; 64],
}

// Sorts the shapes into 64 classes, so that one word can stand for a set of them.
fn class_of(shape: Shape) -> Int { Int(splitmix.mix(shape) >> 58) }

internal fn Sleepers.new() -> Sleepers { Sleepers {} }

// Adds a sleeper, whose turn has to be later than all the others', and returns its slot.
internal fn Sleepers.add(edit self, take sleeper: Sleeper) -> Size {
  (shape, key) = (sleeper.pattern.shape, sleeper.pattern.key())
  @count_by_class[class_of(shape)] += 1
  @count_by_mask.get_or_insert(shape, Map()).increment(sleeper.pattern.mask)
  slot = @slots.add(sleeper)
  @lines.join(slot, key)
  slot
}

internal fn Sleepers.remove(edit self, slot: Size) -> Sleeper {
  sleeper = @slots.remove(slot)
  (shape, mask) = (sleeper.pattern.shape, sleeper.pattern.mask)
  @lines.leave(slot)
  @count_by_class[class_of(shape)] -= 1
  edit counts = @count_by_mask[shape]
  counts[mask] -= 1
  if counts[mask] == 0 { counts.swap_remove(mask) }
  if counts.is_empty() { @count_by_mask.swap_remove(shape) }
  sleeper
}

internal fn Sleepers.at(self, slot: Size) -> read Sleeper { @slots.at(slot) }

// Whether anyone is waiting for this shape, or for another of its class.
fn Sleepers.has_class_of(self, shape: Shape) -> Bool { @count_by_class[class_of(shape)] > 0 }

// Returns the slot of the longest-waiting sleeper whose pattern matches.
internal fn Sleepers.first_for(self, row: Row) -> Size? {
  shape = row.shape()
  @first_where(row, shape, pattern => pattern.shape == shape and pattern.matches(row.packed()))
}

// The test is a parameter so that the package's tests can count the sleepers that are examined.
fn Sleepers.first_where(self, row: Row, shape: Shape, matches: fn(Pattern) -> Bool) -> Size? {
  if not @has_class_of(shape) { return none }
  var best: Size? = none
  for mask, _ in try @count_by_mask.get(shape) {
    found = @lines.find(row.key(shape, mask), slot => matches(@at(slot).pattern)) else continue
    if best is some(rival) and @at(rival).turn < @at(found).turn { continue }
    best = found
  }

  best
}
