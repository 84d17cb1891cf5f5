// One stripe of the space: the state behind one lock, and the steps that are made under it.

part of tuplespace

import ./pacing { Pacer, Pause }
import ./shelves { Shelf }
import ./sleepers { Place, Sleeper, Sleepers }
import ./watchers { Watchers, Watchlist }

// An empty bay is kept for the next row only while a stripe's bays are this few.
const max_idle_bays = 64

// The space that this package's functions work on. Provide it with `new()`.
pub port Space {
  // Places a row, or parks it if a wide pattern may be waiting for it.
  internal post(stripe: Int, shape: Shape, take row: Row) -> Posted

  // Places a copy of a parked row in its home. But if wide sleepers that haven't declined it yet
  // would come first, it says what the wide stripe has to be offered.
  internal place(
    home: Int,
    row: Row,
    declined: Offer,
  ) -> placed(era: Int) | ask_wide(offer: Offer, last_turn: Int)

  // Places a copy of a parked row in the wide stripe, if a taker that the offer covers wants it.
  internal offer_wide(stripe: Int, row: Row, offer: Offer) -> Bool

  // Shows a row to readers, and returns what the wide sleepers here are still waiting for.
  internal announce(stripe: Int, row: Row, last_turn: Int) -> Watchlist

  // Reads a row without keeping other readers out. If it's unsure, `get` has to be called.
  internal peek(stripe: Int, pattern: Pattern) -> row(Row) | nowhere | unsure

  internal get(stripe: Int, pattern: Pattern, mode: Mode) -> Found?

  // Looking for a row and lying down are one step, so that no post can come between them. A
  // caller that's told to pause has done neither.
  internal get_or_enlist(
    home: Int,
    pattern: Pattern,
    mode: Mode,
    pace: Pace,
  ) -> found(Found) | asleep(Ticket) | pause(Pause)

  internal enlist_wide(stripe: Int, pattern: Pattern, mode: Mode) -> (Ticket, Visit)

  // Notes that a wide sleeper has visited every home. It's false if that has to start again.
  internal end_visits(stripe: Int, ticket: Ticket) -> Bool

  // Ends a wait only if its row has come.
  internal collect_if_served(stripe: Int, ticket: Ticket) -> Found?

  // Ends a wait, and returns its row if one has come. A hold's row then stays held.
  internal collect(stripe: Int, ticket: Ticket) -> Found?

  // Forgets a held row, and returns whether it was there.
  internal close(stripe: Int, ticket: Ticket) -> Bool
  internal held_row(stripe: Int, ticket: Ticket) -> Row?

  // Ends a request, and posts its row again if it has taken one.
  internal cancel(stripe: Int, ticket: Ticket) -> ended(Posted) | wrong_space

  // Posts a lent row again. If that parks it, the loan is remembered until `forget`, so that the
  // row isn't posted twice by a cleanup that's stopped and starts again.
  internal put_back(
    home: Int,
    loan: Loan,
    row: Row,
  ) -> done | wrong_space | parked(Parked) | repeated

  internal forget(home: Int, loan: Loan)
  internal is_lender(stripe: Int, loan: Loan) -> Bool

  // A wide sleeper's visit.
  internal watch(home: Int, pattern: Pattern, visit: Visit) -> has_match | no_match

  internal update_watchlist(home: Int, watchlist: Watchlist)
}

// What a caller wants done with the row that it finds.
internal type Mode = read | remove | hold

// Whether a caller may be told to pause, or has just paused.
internal type Pace = unpaced | arriving | after(Pause)

internal data Found { row: Row, custody: Custody = :free }

// How a row that's taken provisionally can be put back. A short one is *lent*: the space keeps
// nothing, so confirming needs no step. A long one is held in its stripe, since copying it for a
// cleanup could itself exceed a limit on memory.
internal type Custody = free | lent(Loan) | held(Ticket)

internal data Loan { space: tasks.Notify, key: tasks.Notify }

// Stands for a request, which is a call that isn't finished: a sleeper, or a held row. No two have
// the same key, so an old ticket can't reach a later request.
internal data Ticket { space: tasks.Notify, stripe: Int, key: tasks.Notify, bed: Bed? = none }

// Where a sleeper lay down.
internal data Bed { shape: Shape, mode: Mode, place: Place }

// A row that's on its way, and the request that holds it meanwhile.
internal data Parked { row: Row, ticket: Ticket }

// The wide takers with turns `up_to` this one come first for a row. If older rows are on its shelf,
// `shelf_era` is its home's era, and otherwise it's 0.
internal data Offer { up_to: Int = 0, shelf_era: Int = 0 }

// What a wide sleeper tells each home.
internal data Visit { turn: Int, watchlist: Watchlist }

// What a post leaves for its caller to do, once the lock is free.
internal type Posted = done | wake(tasks.Notify) | parked(Parked)

// All that a stripe has of one shape.
type Bay {
  shelf: Shelf = Shelf.new(),
  pacer: Pacer = Pacer.new(),
  takers: Sleepers = Sleepers.new(),
  readers: Sleepers = Sleepers.new(),
}

locked type Stripe {
  space: tasks.Notify,
  bays: Map<Shape, Bay> = Map(),
  held: Map<tasks.Notify, Row> = Map(),
  returned_loans: Set<tasks.Notify> = Set(),

  // Turns count from 1.
  last_turn: Int = 0,
  era: Int = 0,

  // Only the wide stripe has watchers. A home has a list of them, which may outlast their waits,
  // until the next post that one of them would have wanted finds that out.
  watchers: Watchers? = none,
  watchlist: Watchlist = Watchlist.new(),

  // The wide sleepers that are still visiting the homes. A thread has one at most.
  visitors: List<Ticket> = [],

  // Stripes lie side by side, and two that shared a cache line would slow each other's cores.
  padding: [u8; 128] = [0; 128],
}

Stripe is Space {
  fn post(edit self, stripe: Int, shape: Shape, take row: Row) -> Posted {
    if stripe == wide_stripe or @watchlist.may_want(shape, row.packed()) {
      return :parked(Parked { ticket: @hold(stripe, row), row })
    }

    edit bay = @bays.get_or_insert_by(shape, () => Bay {})
    taker = bay.takers.first_for(shape, row.packed())
    if bay.hand_over(shape, row, taker, edit @watchers) is some(key) { :wake(key) } else { :done }
  }

  fn place(edit self, _home: Int, row: Row, declined: Offer) -> Space.place {
    shape = row.shape()
    edit bay = @bays.get_or_insert_by(shape, () => Bay {})
    taker = bay.takers.first_for(shape, row.packed())
    offer = Offer {
      up_to: if taker is some(position) { bay.takers.at(position).era } else { @era },
      shelf_era: if bay.shelf.is_empty() { 0 } else { @era },
    }

    if offer.up_to > declined.up_to or offer.shelf_era > declined.shelf_era {
      @drop_if_idle(shape)
      return :ask_wide(offer, @last_turn)
    }

    if bay.hand_over(shape, row, taker, edit @watchers) is some(key) { key.wake_all() }
    :placed(@era)
  }

  fn offer_wide(edit self, _stripe: Int, row: Row, offer: Offer) -> Bool {
    shape = row.shape()
    if offer.shelf_era > 0 { @dismiss_visitors(shape, row) }
    edit bay = @bays.get(shape) else return false
    taker = bay.takers.first_for(shape, row.packed()) else return false
    if bay.takers.at(taker).turn > offer.up_to { return false }
    if bay.hand_over(shape, row, taker, edit @watchers) is some(key) { key.wake_all() }
    true
  }

  fn announce(edit self, _stripe: Int, row: Row, last_turn: Int) -> Watchlist {
    shape = row.shape()
    if edit @bays.get(shape) is some(bay) {
      bay.show_readers(shape, row, last_turn, edit @watchers)
    }

    @list_watchers()
  }

  fn peek(self, _stripe: Int, pattern: Pattern) -> Space.peek {
    bay = @bays.get(pattern.shape) else return :nowhere
    match bay.shelf.look(pattern) {
      :at(position) => :row(bay.shelf.row_at(position))
      :nowhere => :nowhere
      :unsure => :unsure
    }
  }

  fn get(edit self, stripe: Int, pattern: Pattern, mode: Mode) -> Found? {
    edit bay = try @bays.get(pattern.shape)
    if mode is :read {
      return Found { row: bay.shelf.row_at(try bay.shelf.find(pattern)) }
    }

    row = try bay.shelf.remove(pattern)
    @drop_if_idle(pattern.shape)
    if mode is not :hold { return Found { row } }
    @take_provisionally(Ticket { space: @space, stripe, key: tasks.Notify.new() }, row)
  }

  fn get_or_enlist(
    edit self,
    home: Int,
    pattern: Pattern,
    mode: Mode,
    pace: Pace,
  ) -> Space.get_or_enlist {
    if edit @bays.get(pattern.shape) is some(bay) and bay.admit(pace) is some(pause) {
      return :pause(pause)
    }

    if take @get(home, pattern, mode) is some(found) { return :found(found) }
    :asleep(@enlist(home, pattern, mode))
  }

  fn enlist_wide(edit self, stripe: Int, pattern: Pattern, mode: Mode) -> (Ticket, Visit) {
    ticket = @enlist(stripe, pattern, mode)
    @visitors.push(ticket)
    (ticket, Visit { turn: @last_turn, watchlist: @list_watchers() })
  }

  fn end_visits(edit self, _stripe: Int, ticket: Ticket) -> Bool { @forget_visitor(ticket) }

  fn collect_if_served(edit self, _stripe: Int, ticket: Ticket) -> Found? {
    @found(ticket, try @get_up(ticket, only_if_served: true))
  }

  fn collect(edit self, _stripe: Int, ticket: Ticket) -> Found? {
    @found(ticket, try @get_up(ticket, only_if_served: false))
  }

  fn close(edit self, _stripe: Int, ticket: Ticket) -> Bool {
    @held.swap_remove(ticket.key) is not none
  }

  fn held_row(self, _stripe: Int, ticket: Ticket) -> Row? { @held.get(ticket.key) }

  fn cancel(edit self, stripe: Int, ticket: Ticket) -> Space.cancel {
    if ticket.space != @space { return :wrong_space }
    served = @get_up(ticket, only_if_served: false)
    if ticket.bed?.mode is some(:read) { return :ended(:done) }
    row = served else @held.swap_remove(ticket.key) else return :ended(:done)
    :ended(@post(stripe, row.shape(), row))
  }

  fn put_back(edit self, home: Int, loan: Loan, row: Row) -> Space.put_back {
    if loan.space != @space { return :wrong_space }
    if @returned_loans.has(loan.key) { return :repeated }
    match take @post(home, row.shape(), row) {
      :done => {}
      // The step has to be the cleanup's last act, so this wake is made under the lock.
      :wake(key) => key.wake_all()
      :parked(parked) => {
        @returned_loans.add(loan.key)
        return :parked(parked)
      }
    }

    :done
  }

  fn forget(edit self, _home: Int, loan: Loan) { @returned_loans.swap_remove(loan.key) }

  fn is_lender(self, _stripe: Int, loan: Loan) -> Bool { loan.space == @space }

  fn watch(edit self, _home: Int, pattern: Pattern, visit: Visit) -> Space.watch {
    @watchlist.update(visit.watchlist)
    @era = max(@era, visit.turn)
    edit bay = @bays.get(pattern.shape) else return :no_match
    if bay.shelf.find(pattern) is none { :no_match } else { :has_match }
  }

  fn update_watchlist(edit self, _home: Int, watchlist: Watchlist) { @watchlist.update(watchlist) }
}

fn Stripe.list_watchers(self) -> Watchlist { @watchers?.list() else Watchlist.new() }

fn Stripe.hold(edit self, stripe: Int, take row: Row) -> Ticket {
  key = tasks.Notify.new()
  @held[key] = row
  Ticket { space: @space, stripe, key }
}

fn Stripe.enlist(edit self, stripe: Int, pattern: Pattern, mode: Mode) -> Ticket {
  if edit @watchers is some(watching) { watching.add(pattern) }
  @last_turn += 1
  key = tasks.Notify.new()
  edit bay = @bays.get_or_insert_by(pattern.shape, () => Bay {})
  place = bay.line(mode).add(Sleeper { key, turn: @last_turn, era: @era, state: :waiting(pattern) })
  Ticket { space: @space, stripe, key, bed: Bed { shape: pattern.shape, mode, place } }
}

// Takes a sleeper out of its line, and returns its row if it has been served.
fn Stripe.get_up(edit self, ticket: Ticket, only_if_served: Bool) -> Row? {
  bed = try ticket.bed
  _ = @forget_visitor(ticket)
  edit bay = try @bays.get(bed.shape)
  edit line = bay.line(bed.mode)
  position = try line.locate(bed.place, ticket.key)
  if only_if_served and line.at(position).state is :waiting(_) { return none }
  stop_watching(edit @watchers, line.at(position))
  row = line.remove(position)
  @drop_if_idle(bed.shape)
  row
}

// Returns whether the sleeper was a visitor.
inline fn Stripe.forget_visitor(edit self, ticket: Ticket) -> Bool {
  at = @visitors.find_where(visitor => visitor.key == ticket.key) else return false
  _ = @visitors.swap_remove(at)
  true
}

// Has the visitors that match a row start again, since an older match may be on its shelf.
fn Stripe.dismiss_visitors(edit self, shape: Shape, row: Row) {
  for visitor in @visitors.filter(ticket => @is_waiting_for(ticket, shape, row)) {
    _ = @get_up(visitor, only_if_served: false)
  }
}

fn Stripe.is_waiting_for(self, ticket: Ticket, shape: Shape, row: Row) -> Bool {
  bed = ticket.bed else return false
  if bed.shape != shape { return false }
  line = (@bays.get(shape) else return false).line(bed.mode)
  position = line.locate(bed.place, ticket.key) else return false
  line.at(position).state is :waiting(pattern) and pattern.matches(row.packed())
}

// A hold keeps its sleeper's key, so that the same ticket puts the row back.
fn Stripe.found(edit self, ticket: Ticket, take row: Row) -> Found {
  if ticket.bed?.mode is some(:hold) { @take_provisionally(ticket, row) } else { Found { row } }
}

inline fn Stripe.take_provisionally(edit self, ticket: Ticket, take row: Row) -> Found {
  if not row.packed().is_long() {
    return Found { row, custody: :lent(Loan { space: @space, key: ticket.key }) }
  }

  @held[ticket.key] = row
  Found { row, custody: :held(ticket) }
}

inline fn Stripe.drop_if_idle(edit self, shape: Shape) {
  if @bays.size > max_idle_bays and @bays[shape].is_empty() { @bays.swap_remove(shape) }
}

fn Bay.is_empty(self) -> Bool {
  @shelf.is_empty() and @takers.is_empty() and @readers.is_empty()
}

fn Bay.line(self, mode: Mode) -> edit Sleepers {
  if mode is :read { @readers } else { @takers }
}

inline fn Bay.admit(edit self, pace: Pace) -> Pause? {
  match pace {
    :unpaced => {}
    :arriving => return @pacer.admit(tasks.current_unit(), backlog: @shelf.count)
    :after(pause) => @pacer.resume(tasks.current_unit(), pause)
  }

  none
}

// Shows a row to the readers, and gives it to the taker, or shelves it if there's none. Returns the
// key that wakes the taker.
inline fn Bay.hand_over(
  edit self,
  shape: Shape,
  take row: Row,
  taker: Size?,
  edit watching: Watchers?,
) -> tasks.Notify? {
  @pacer.count_post()
  @show_readers(shape, row, Int.max_value(), edit watching)
  if taker is some(position) {
    stop_watching(edit watching, @takers.at(position))
    return @takers.serve(position, row)
  }

  @shelf.add(row.packed())
  none
}

inline fn Bay.show_readers(
  edit self,
  shape: Shape,
  row: Row,
  last_turn: Int,
  edit watching: Watchers?,
) {
  while @readers.first_for(shape, row.packed()) is some(position)
      and @readers.at(position).turn <= last_turn {
    stop_watching(edit watching, @readers.at(position))
    @readers.serve(position, row).wake_all()
  }
}

inline fn stop_watching(edit watching: Watchers?, sleeper: Sleeper) {
  if edit watching is some(wide) and sleeper.state is :waiting(pattern) { wide.remove(pattern) }
}
