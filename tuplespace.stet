// A tuple space that the threads and tasks of one process share. One posts a short row of numbers
// and text, and others read or remove the rows that match a pattern.
//
//     with tuplespace.Space = tuplespace.new() {
//       tuplespace.post([:text("job"), :int(7)])
//       job = tuplespace.try_remove([:text("job"), :any_int])
//     }

pub module

part stripes, routing

import ./rows { Pattern }

pub type Field = rows.Field
pub type Part = rows.Part
pub type Row = rows.Row

pub type EmptySpace {}

pub EmptySpace is Space { with Space = new_stripes() }

// Returns an empty space. Provide it as `Space`, around the call that starts the threads.
pub fn new() -> EmptySpace { EmptySpace {} }

// Adds a row. It never waits.
pub fn post(fields: [Field]) uses Space {
  row = Row(fields)
  Space.store(stripe_of(row.lead()), row)
}

// Returns a copy of a row that matches, or none if no such row is available.
pub fn try_read(pattern: [Part]) -> Row? uses Space, Random.below { get(Pattern(pattern), :read) }

// Takes a row that matches for good, or returns none if no such row is available.
pub fn try_remove(pattern: [Part]) -> Row? uses Space, Random.below {
  get(Pattern(pattern), :remove)
}
