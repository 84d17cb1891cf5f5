// One stripe of the space: the state behind one lock, and the steps that are made under it.

part of tuplespace

import ./shelves { Shelves }
import ./slots { Slots }

// The space that this package's functions work on. Provide it with `new()`.
pub port Space {
  internal store(stripe: Int, take row: Row)
  internal get(stripe: Int, pattern: Pattern, mode: Mode) -> Found?

  // Ends a request, and returns its row.
  internal close(stripe: Int, ticket: Ticket) -> Row?

  // Begins to give a request up, and says what's left to do.
  internal cancel(stripe: Int, ticket: Ticket) -> done | wrong_space | put_back(home: Int)
}

// What a caller wants done with the row that it finds.
internal type Mode = read | remove | hold

// There's a ticket if the row is now held.
internal data Found { row: Row, ticket: Ticket? = none }

// A call that isn't finished. No two requests have the same key, so an old ticket can't reach a
// later request in the same slot.
type Request { key: tasks.Notify, state: State }
type State = held(Row)

internal data Ticket { space: tasks.Notify, stripe: Int, slot: Size, key: tasks.Notify }

locked type Stripe {
  space: tasks.Notify,
  shelves: Shelves = Shelves.new(),
  requests: Slots<Request> = Slots.new(),

  // Stripes lie side by side, and two that shared a cache line would slow each other's cores.
  padding: [u8; 128] = [0; 128],
}

Stripe is Space {
  fn store(edit self, _stripe: Int, take row: Row) { @shelves.add(row) }

  fn get(edit self, stripe: Int, pattern: Pattern, mode: Mode) -> Found? {
    place = try @shelves.find(pattern)
    match mode {
      :read => Found { row: @shelves.at(place) }
      :remove => Found { row: @shelves.remove(place) }
      :hold => {
        row = @shelves.remove(place)
        Found { ticket: @open(stripe, :held(row)), row }
      }
    }
  }

  fn close(edit self, _stripe: Int, ticket: Ticket) -> Row? {
    if not @is_open(ticket) { return none }
    match take @requests.remove(ticket.slot).state {
      :held(row) => row
    }
  }

  fn cancel(edit self, _stripe: Int, ticket: Ticket) -> Space.cancel {
    if ticket.space != @space { return :wrong_space }
    if not @is_open(ticket) { return :done }
    match @requests.at(ticket.slot).state {
      :held(row) => :put_back(home_of(row))
    }
  }
}

fn Stripe.open(edit self, stripe: Int, take state: State) -> Ticket {
  key = tasks.Notify.new()
  Ticket { space: @space, stripe, slot: @requests.add(Request { key, state }), key }
}

fn Stripe.is_open(self, ticket: Ticket) -> Bool {
  @requests.get(ticket.slot) is some(request) and request.key == ticket.key
}
