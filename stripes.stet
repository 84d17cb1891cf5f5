// One stripe of the space: the state behind one lock, and the steps that are made under it.

part of tuplespace

import ./shelves { Shelves }
import ./sleepers { Sleeper, Sleepers }
import ./slots { Slots }
import ./watchers { Watchers, Watchlist }

// The space that this package's functions work on. Provide it with `new()`.
pub port Space {
  // Places a row, or parks it if a wide pattern may be waiting for it.
  internal post(stripe: Int, take row: Row) -> Posted

  // Places a copy of a parked row in its home. But if wide sleepers that haven't declined it yet
  // would come first, it says up to which turn the wide stripe has to be asked.
  internal place(
    home: Int,
    row: Row,
    declined_up_to: Int,
  ) -> placed(era: Int) | ask_wide(up_to: Int, last_turn: Int)

  // Places a copy of a parked row in the wide stripe, if a taker with a turn up to this one wants
  // it.
  internal offer_wide(stripe: Int, row: Row, up_to: Int) -> Bool

  // Shows a row to readers, and returns what the wide sleepers here are still waiting for.
  internal announce(stripe: Int, row: Row, last_turn: Int) -> Watchlist

  // Reads a row without keeping other readers out. If it's unsure, `get` has to be called.
  internal peek(stripe: Int, pattern: Pattern) -> row(Row) | nowhere | unsure

  internal get(stripe: Int, pattern: Pattern, mode: Mode) -> Found?

  // Looking for a row and lying down are one step, so that no post can come between them.
  internal get_or_enlist(home: Int, pattern: Pattern, mode: Mode) -> found(Found) | asleep(Ticket)

  internal enlist_wide(stripe: Int, pattern: Pattern, mode: Mode) -> (Ticket, Visit)

  // Ends a wait only if its row has come.
  internal collect_if_served(stripe: Int, ticket: Ticket, mode: Mode) -> Found?

  // Ends a wait, and returns its row if one has come. A hold's request then stays open.
  internal collect(stripe: Int, ticket: Ticket, mode: Mode) -> Found?

  // Ends a request, and returns its row.
  internal close(stripe: Int, ticket: Ticket) -> Row?
  internal held_row(stripe: Int, ticket: Ticket) -> Row?

  // Ends a request, and posts its row again if it has taken one.
  internal cancel(stripe: Int, ticket: Ticket) -> ended(Posted) | wrong_space

  // A wide sleeper's visit.
  internal watch(home: Int, pattern: Pattern, visit: Visit) -> has_match | no_match

  internal update_watchlist(home: Int, watchlist: Watchlist)
}

// What a caller wants done with the row that it finds.
internal type Mode = read | remove | hold

// There's a ticket if the row is now held.
internal data Found { row: Row, ticket: Ticket? = none }

// A call that isn't finished. Its caller sleeps on the key. No two requests have the same key, so
// an old ticket can't reach a later request in the same slot.
type Request { key: tasks.Notify, state: State }

// A sleeping request has its slot among the readers or the takers. A reader is then shown a copy.
// A taker holds the row itself, even for `remove`, in case it's stopped before it wakes.
type State = reading(Size) | taking(Size) | shown(Row) | held(Row)

internal data Ticket { space: tasks.Notify, stripe: Int, slot: Size, key: tasks.Notify }

// A row that's on its way, and the request that holds it meanwhile.
internal data Parked { row: Row, ticket: Ticket }

// What a wide sleeper tells each home.
internal data Visit { turn: Int, watchlist: Watchlist }

// What a post leaves for its caller to do, once the lock is free.
internal type Posted = done | wake(tasks.Notify) | parked(Parked)

locked type Stripe {
  space: tasks.Notify,
  shelves: Shelves = Shelves.new(),
  requests: Slots<Request> = Slots.new(),
  readers: Sleepers = Sleepers.new(),
  takers: Sleepers = Sleepers.new(),

  // Turns count from 1.
  last_turn: Int = 0,
  era: Int = 0,

  // Only the wide stripe has watchers. A home has a list of them, which may outlast their waits,
  // until the next post that one of them would have wanted finds that out.
  watchers: Watchers? = none,
  watchlist: Watchlist = Watchlist.new(),

  // Stripes lie side by side, and two that shared a cache line would slow each other's cores.
  padding: [u8; 128] = [0; 128],
}

Stripe is Space {
  fn post(edit self, stripe: Int, take row: Row) -> Posted {
    if stripe == wide_stripe or @watchlist.may_want(row.shape(), row.packed()) {
      return :parked(Parked { ticket: @open(stripe, :held(row)), row })
    }

    taker = @takers.first_for(row)
    if @hand_over(row, taker) is some(key) { :wake(key) } else { :done }
  }

  fn place(edit self, _home: Int, row: Row, declined_up_to: Int) -> Space.place {
    taker = @takers.first_for(row)
    up_to = if taker is some(slot) { @takers.at(slot).era } else { @era }
    if up_to > declined_up_to { return :ask_wide(up_to, @last_turn) }
    if @hand_over(row, taker) is some(key) { key.wake_all() }
    :placed(@era)
  }

  fn offer_wide(edit self, _stripe: Int, row: Row, up_to: Int) -> Bool {
    taker = @takers.first_for(row) else return false
    if @takers.at(taker).turn > up_to { return false }
    if @hand_over(row, taker) is some(key) { key.wake_all() }
    true
  }

  fn announce(edit self, _stripe: Int, row: Row, last_turn: Int) -> Watchlist {
    @show_readers(row, last_turn)
    @list_watchers()
  }

  fn peek(self, _stripe: Int, pattern: Pattern) -> Space.peek {
    shelf = @shelves.get(pattern.shape) else return :nowhere
    match shelf.look(pattern) {
      :at(position) => :row(shelf.row_at(position))
      :nowhere => :nowhere
      :unsure => :unsure
    }
  }

  fn get(edit self, stripe: Int, pattern: Pattern, mode: Mode) -> Found? {
    if mode is :read {
      edit shelf = try @shelves.get(pattern.shape)
      return Found { row: shelf.row_at(try shelf.find(pattern)) }
    }

    row = try @shelves.remove(pattern)
    if mode is :hold { Found { ticket: @open(stripe, :held(row)), row } } else { Found { row } }
  }

  fn get_or_enlist(edit self, home: Int, pattern: Pattern, mode: Mode) -> Space.get_or_enlist {
    if take @get(home, pattern, mode) is some(found) { return :found(found) }
    :asleep(@enlist(home, pattern, mode))
  }

  fn enlist_wide(edit self, stripe: Int, pattern: Pattern, mode: Mode) -> (Ticket, Visit) {
    ticket = @enlist(stripe, pattern, mode)
    (ticket, Visit { turn: @last_turn, watchlist: @list_watchers() })
  }

  fn collect_if_served(edit self, stripe: Int, ticket: Ticket, mode: Mode) -> Found? {
    if @requests.at(ticket.slot).state is not :shown(_) | :held(_) { return none }
    @collect(stripe, ticket, mode)
  }

  fn collect(edit self, stripe: Int, ticket: Ticket, mode: Mode) -> Found? {
    if mode is :hold and @requests.at(ticket.slot).state is :held(row) {
      return Found { row, ticket }
    }

    Found { row: try @close(stripe, ticket) }
  }

  fn close(edit self, _stripe: Int, ticket: Ticket) -> Row? {
    if not @is_open(ticket) { return none }
    match take @requests.remove(ticket.slot).state {
      :shown(row) | :held(row) => return row
      :reading(slot) => _ = @dismiss(@readers.remove(slot))
      :taking(slot) => _ = @dismiss(@takers.remove(slot))
    }

    none
  }

  fn held_row(self, _stripe: Int, ticket: Ticket) -> Row? {
    if @is_open(ticket) and @requests.at(ticket.slot).state is :held(row) { row } else { none }
  }

  fn cancel(edit self, stripe: Int, ticket: Ticket) -> Space.cancel {
    if ticket.space != @space { return :wrong_space }
    is_held = @is_open(ticket) and @requests.at(ticket.slot).state is :held(_)
    row = @close(stripe, ticket) else return :ended(:done)
    :ended(if is_held { @post(stripe, row) } else { :done })
  }

  fn watch(edit self, _home: Int, pattern: Pattern, visit: Visit) -> Space.watch {
    @watchlist.update(visit.watchlist)
    @era = max(@era, visit.turn)
    edit shelf = @shelves.get(pattern.shape) else return :no_match
    if shelf.find(pattern) is none { :no_match } else { :has_match }
  }

  fn update_watchlist(edit self, _home: Int, watchlist: Watchlist) { @watchlist.update(watchlist) }
}

fn Stripe.list_watchers(self) -> Watchlist { @watchers?.list() else Watchlist.new() }

fn Stripe.enlist(edit self, stripe: Int, pattern: Pattern, mode: Mode) -> Ticket {
  if edit @watchers is some(watching) { watching.add(pattern) }
  @last_turn += 1
  sleeper = Sleeper { pattern, turn: @last_turn, era: @era, request: @requests.next_slot() }
  state: State = match mode {
    :read => :reading(@readers.add(sleeper))
    :remove | :hold => :taking(@takers.add(sleeper))
  }

  @open(stripe, state)
}

// Stops watching for a sleeper that has left its line, and returns the slot of its request.
fn Stripe.dismiss(edit self, sleeper: Sleeper) -> Size {
  if edit @watchers is some(watching) { watching.remove(sleeper.pattern) }
  sleeper.request
}

// Shows a row to this stripe's readers, and gives it to the taker, or shelves it if there's none.
// Returns the key that wakes the taker.
fn Stripe.hand_over(edit self, take row: Row, taker: Size?) -> tasks.Notify? {
  @show_readers(row, @last_turn)
  if taker is some(slot) { return @serve(@dismiss(@takers.remove(slot)), :held(row)) }
  @shelves.add(row.shape(), row.packed())
  none
}

fn Stripe.show_readers(edit self, row: Row, last_turn: Int) {
  while @readers.first_for(row) is some(slot) and @readers.at(slot).turn <= last_turn {
    @serve(@dismiss(@readers.remove(slot)), :shown(row)).wake_all()
  }
}

fn Stripe.open(edit self, stripe: Int, take state: State) -> Ticket {
  key = tasks.Notify.new()
  Ticket { space: @space, stripe, slot: @requests.add(Request { key, state }), key }
}

fn Stripe.is_open(self, ticket: Ticket) -> Bool {
  @requests.get(ticket.slot) is some(request) and request.key == ticket.key
}

fn Stripe.serve(edit self, slot: Size, take state: State) -> tasks.Notify {
  edit request = @requests.at(slot)
  request.state = state
  request.key
}
