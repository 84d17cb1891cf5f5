// One stripe of the space: the state behind one lock, and the steps that are made under it.

part of tuplespace

import ./shelves { Shelves }
import ./sleepers { Sleeper, Sleepers }
import ./slots { Slots }

// The space that this package's functions work on. Provide it with `new()`.
pub port Space {
  // Delivers or stores a row, but hands it back if a wide pattern may be waiting for it.
  internal post(stripe: Int, take row: Row) -> Row?

  // The steps of a post, for one that involves two stripes.
  internal show_readers(stripe: Int, row: Row)
  internal first_taker(stripe: Int, row: Row) -> Taker?
  internal deliver(stripe: Int, take row: Row, taker: Taker?)

  internal get(stripe: Int, pattern: Pattern, mode: Mode) -> Found?

  // Returns a turn that's later than that of every sleeper who could get one of this stripe's rows.
  internal next_turn(stripe: Int) -> Int
  internal enlist(stripe: Int, pattern: Pattern, mode: Mode, turn: Int) -> Ticket
  internal is_served(stripe: Int, ticket: Ticket) -> Bool

  // Ends a wait, and returns its row if one has come. A hold's request then stays open.
  internal collect(stripe: Int, ticket: Ticket, mode: Mode) -> Found?

  // Ends a request, and returns its row.
  internal close(stripe: Int, ticket: Ticket) -> Row?

  // Begins to give a request up, and says what's left to do.
  internal cancel(stripe: Int, ticket: Ticket) -> done | wrong_space | put_back(home: Int)

  // Tells a stripe that a wide pattern has begun to wait, and what its turn is.
  internal watch(stripe: Int, shape: Shape, turn: Int)
  internal unwatch(stripe: Int, shape: Shape)
  internal has_class_of(stripe: Int, shape: Shape) -> Bool
}

// What a caller wants done with the row that it finds.
internal type Mode = read | remove | hold

// There's a ticket if the row is now held.
internal data Found { row: Row, ticket: Ticket? = none }

// A call that isn't finished. Its caller sleeps on the key. No two requests have the same key, so
// an old ticket can't reach a later request in the same slot.
type Request { key: tasks.Notify, state: State }

// A sleeping request has its slot among the readers or the takers. A reader is then shown a copy.
// A taker holds the row itself, even for `remove`, in case it's stopped before it wakes.
type State = reading(Size) | taking(Size) | shown(Row) | held(Row)

internal data Ticket { space: tasks.Notify, stripe: Int, slot: Size, key: tasks.Notify }

internal data Taker { slot: Size, turn: Int }

locked type Stripe {
  space: tasks.Notify,
  shelves: Shelves = Shelves.new(),
  requests: Slots<Request> = Slots.new(),
  readers: Sleepers = Sleepers.new(),
  takers: Sleepers = Sleepers.new(),
  next_turn: Int = 0,

  // Has a bit for each class of shapes that a wide pattern is waiting for. A bit may outlast the
  // wait, until the next post finds that out.
  watched: u64 = 0,

  // Stripes lie side by side, and two that shared a cache line would slow each other's cores.
  padding: [u8; 128] = [0; 128],
}

Stripe is Space {
  fn post(edit self, stripe: Int, take row: Row) -> Row? {
    if (@watched & class_bit(row.shape)) != 0 { return row }
    @show_readers(stripe, row)
    taker = @first_taker(stripe, row)
    @deliver(stripe, row, taker)
    none
  }

  fn show_readers(edit self, _stripe: Int, row: Row) {
    while @readers.first_for(row) is some(slot) {
      @serve(@readers.remove(slot).request, :shown(row))
    }
  }

  fn first_taker(self, _stripe: Int, row: Row) -> Taker? {
    slot = try @takers.first_for(row)
    Taker { slot, turn: @takers.at(slot).turn }
  }

  fn deliver(edit self, _stripe: Int, take row: Row, taker: Taker?) {
    match taker {
      some(Taker { slot, .. }) => @serve(@takers.remove(slot).request, :held(row))
      none => @shelves.add(row)
    }
  }

  fn get(edit self, stripe: Int, pattern: Pattern, mode: Mode) -> Found? {
    place = try @shelves.find(pattern)
    match mode {
      :read => Found { row: @shelves.at(place) }
      :remove => Found { row: @shelves.remove(place) }
      :hold => {
        row = @shelves.remove(place)
        Found { ticket: @open(stripe, :held(row)), row }
      }
    }
  }

  fn next_turn(self, _stripe: Int) -> Int { @next_turn }

  fn enlist(edit self, stripe: Int, pattern: Pattern, mode: Mode, turn: Int) -> Ticket {
    @next_turn = turn + 1
    sleeper = Sleeper { pattern, turn, request: @requests.next_slot() }
    state: State = match mode {
      :read => :reading(@readers.add(sleeper))
      :remove | :hold => :taking(@takers.add(sleeper))
    }

    @open(stripe, state)
  }

  fn is_served(self, _stripe: Int, ticket: Ticket) -> Bool {
    @requests.at(ticket.slot).state is :shown(_) | :held(_)
  }

  fn collect(edit self, stripe: Int, ticket: Ticket, mode: Mode) -> Found? {
    if mode is :hold and @requests.at(ticket.slot).state is :held(row) {
      return Found { row, ticket }
    }

    Found { row: try @close(stripe, ticket) }
  }

  fn close(edit self, _stripe: Int, ticket: Ticket) -> Row? {
    if not @is_open(ticket) { return none }
    match take @requests.remove(ticket.slot).state {
      :shown(row) | :held(row) => return row
      :reading(slot) => _ = @readers.remove(slot)
      :taking(slot) => _ = @takers.remove(slot)
    }

    none
  }

  fn cancel(edit self, stripe: Int, ticket: Ticket) -> Space.cancel {
    if ticket.space != @space { return :wrong_space }
    if @is_open(ticket) and @requests.at(ticket.slot).state is :held(row) {
      return :put_back(home_of(row))
    }

    _ = @close(stripe, ticket)
    :done
  }

  fn watch(edit self, _stripe: Int, shape: Shape, turn: Int) {
    @watched |= class_bit(shape)
    @next_turn = turn + 1
  }

  fn unwatch(edit self, _stripe: Int, shape: Shape) { @watched &= ~class_bit(shape) }

  fn has_class_of(self, _stripe: Int, shape: Shape) -> Bool {
    @readers.has_class_of(shape) or @takers.has_class_of(shape)
  }
}

fn class_bit(shape: Shape) -> u64 { u64(1) << sleepers.class_of(shape) }

fn Stripe.open(edit self, stripe: Int, take state: State) -> Ticket {
  key = tasks.Notify.new()
  Ticket { space: @space, stripe, slot: @requests.add(Request { key, state }), key }
}

fn Stripe.is_open(self, ticket: Ticket) -> Bool {
  @requests.get(ticket.slot) is some(request) and request.key == ticket.key
}

// The wake is made under the lock, since the poster could be stopped as soon as it lets go.
fn Stripe.serve(edit self, slot: Size, take state: State) {
  edit request = @requests.at(slot)
  request.state = state
  request.key.wake_all()
}
