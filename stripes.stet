// The state behind one lock, and the steps' helpers for rows, sleepers and answers.
//
// Their helpers for leases, alarms and recoveries are in stripe_leases.stet.

part of tuplespace

import sorted
import ./counts { count_one }
import ./leases { Leases, Term }
import ./pacing { Pause }
import ./sleepers { Place, Sleeper }
import ./watchers { Sought, Watchers, Watchlist }

// An empty bay is kept for the next row only while a stripe's bays are this few.
const max_idle_bays = 64

// A stripe is a home, the wide stripe or the quiet one (routing.stet). The providers of a port have
// to be of one type, so the other two have a home's fields too, and leave them empty.
locked type Stripe {
  // A home and the wide stripe both have bays, though only a home's have rows on their shelves.
  bays: Map<Shape, Bay> = Map(),

  as_home: Home = Home {},
  as_wide: Wide? = none,
  as_quiet: Quiet = Quiet {},

  // Most steps read the fields above without writing them. Those below are kept apart, since
  // sharing cache lines with them slowed work on several threads by a quarter.

  // Rows that are out of sight, by their tickets' keys. Those that are held are long.
  held: Map<tasks.Notify, Frozen<Row>> = Map(),
  parked: Map<tasks.Notify, Frozen<Row>> = Map(),

  // A stripe makes its id when it first needs one. A `with` can't, and one from `new` wouldn't do,
  // since that value may be given to several.
  id: tasks.Notify? = none,

  // Sleepers' turns count from 1.
  last_turn: Int = 0,

  // Stripes lie side by side, and two that shared a cache line would slow each other's cores.
  padding: [u8; 128] = [0; 128],
}
  // In a home, nobody is asleep while a row that they want is on the shelf.
  claim @as_wide is not none or every _, bay in @bays { bay.is_settled() }
  // In the wide stripe, the watchers know of just the sleepers who are waiting.
  claim if @as_wide is some(wide) {
    every sought: Sought {
      wide.watchers.count(sought) == (@bays.get(sought.shape)?.seekers(sought) else 0)
    }
  }
  claim every shape, bay in @bays { bay.is_sound(shape, @last_turn) }
  claim every _, row in @held { row.is_valid() }
  claim every _, row in @parked { row.is_valid() }

type Home {
  // The latest wide turn that has visited, and what the wide sleepers were waiting for. The list
  // may outlast their waits, until the next post that one of them would have wanted finds that out.
  era: Int = 0,
  watchlist: Watchlist = Watchlist.new(),

  // The loans whose rows have been put back and parked, until their cleanups have finished.
  returned_loans: Set<tasks.Notify> = Set(),

  // A shape is here only while it has leases out.
  leases: Map<Shape, Leases> = Map(),

  // The number of the latest grant that has come from the wide stripe.
  last_adopted: Int = 0,

  // Answers that can't be seen yet, by their batches.
  staged: Map<tasks.Notify, Deque<Answer>> = Map(),

  // The staged batches that stopped workers have left for other callers to post, oldest first.
  orphans: List<tasks.Notify> = [],

  recovery: Recovery? = none,
  recovery_count: Int = 0,
}

type Wide {
  // What the sleepers here are waiting for.
  watchers: Watchers,

  // The sleepers that are still visiting the homes. A thread has one at most.
  visitors: List<Ticket> = [],

  // For each home, the latest recovery whose row was taken here.
  taken_recoveries: Map<Int, Int> = Map(),

  // For each home, the leases that were given here and that it may not have yet.
  grants: Map<Int, List<Grant>> = Map(),
  last_grant: Int = 0,

  // The home of each lease whose sleeper hasn't left yet.
  lease_homes: Map<tasks.Notify, Int> = Map(),
}

// The ids of the stripes that are known to be this space's.
type Quiet { known_ids: Set<tasks.Notify> = Set() }

fn not_wide() -> never { panic("a wide pattern sleeps only in the wide stripe") }

fn Stripe.list_watchers(self) -> Watchlist {
  claim @is_listed_in(result)
  claim never panics

  @as_wide?.watchers.list() else Watchlist.new()
}

fn Stripe.park(edit self, stripe: Int, take row: Row) -> Parked {
  proved require row.is_valid()

  (key, shared_row) = (tasks.Notify.new(), Frozen.of(row))
  @parked[key] = shared_row
  Parked { row: shared_row, ticket: Ticket { stripe, key } }
}

// Gives a row to the first taker here who wants it, and returns the key that wakes that one.
// Otherwise it shelves the row.
inline fn Stripe.post_here(edit self, shape: Shape, take row: Row) -> tasks.Notify? {
  spec before = (old self).contents(shape)
  proved require row.has_shape(shape)
  claim @has_posted(old self, old row)
    and @differs_only_in_leases(Stripe { ..old self, bays: @bays, as_wide: @as_wide })
    and differ_only_in(old @as_wide, @as_wide, shape)
  claim if before.first_taker(old row) is some(at) {
    result == before.takers[at].key
  } else {
    result is none
  }

  claim never panics except [count_one, sorted.SortedMap.count_one_more]

  edit bay = @bays.get_or_insert_by(shape, () => Bay {})
  taker = bay.first_taker(shape, row, proof_only(@last_turn))
  key = try bay.hand_over(shape, row, taker, edit @as_wide, proof_only(@last_turn))
  if take bay.lease_of(proof_only(shape), taker) is some(term) { @start_lease(shape, key, term) }
  key
}

fn Stripe.place_or_ask(edit self, row: Row, declined: Offer) -> Placement {
  proved require row.is_valid()
  claim if result is :placed(_) { @has_posted(old self, row) } else { @has_same_contents(old self) }
  claim never panics except [count_one, sorted.SortedMap.count_one_more]

  shape = row.shape()
  edit bay = @bays.get_or_insert_by(shape, () => Bay {})
  taker = bay.first_taker(shape, row, proof_only(@last_turn))
  offer = Offer {
    up_to: if taker is some(position) { bay.takers.at(position).era } else { @as_home.era },
    shelf_era: if bay.shelf.is_empty() { 0 } else { @as_home.era },
  }

  if offer.up_to > declined.up_to or offer.shelf_era > declined.shelf_era {
    @drop_if_idle(shape)
    return :ask_wide(offer, @last_turn)
  }

  var due = end_of_time
  if bay.hand_over(shape, row, taker, edit @as_wide, proof_only(@last_turn)) is some(key) {
    key.wake_all()
    if take bay.lease_of(proof_only(shape), taker) is some(term) {
      due = term.due
      @start_lease(shape, key, term)
    }
  }

  :placed(Audience { stripe: wide_stripe, last_turn: @as_home.era, due })
}

// Gives a row to the first taker who wants it, if that one's turn is no later than this.
fn Stripe.offer(edit self, home: Int, shape: Shape, row: Row, up_to: Int) -> Bool {
  spec before = (old self).contents(shape)
  proved require row.has_shape(shape)
  claim result == (before.first_taker(row) is some(at) and before.takers[at].turn <= up_to)
  claim if result { @has_posted(old self, row) } else { @has_same_contents(old self) }
  claim (@as_wide is none) == (old @as_wide is none)
  claim never panics except [count_one]

  edit bay = @bays.get(shape) else return false
  taker = bay.first_taker(shape, row, proof_only(@last_turn)) else return false
  if bay.takers.at(taker).turn > up_to { return false }
  if bay.hand_over(shape, row, taker, edit @as_wide, proof_only(@last_turn)) is some(key) {
    key.wake_all()
    if edit @as_wide is some(wide) and take bay.lease_of(proof_only(shape), taker) is some(term) {
      wide.lease_homes[key] = home
      wide.keep_grant(home, key, term)
    }
  }

  true
}

inline fn Stripe.admit(edit self, shape: Shape, pace: Pace) -> Pause? {
  claim @has_same_contents(old self) and (result is none or pace is :arriving)
  claim never panics

  edit bay = try @bays.get(shape)
  match pace {
    :unpaced => {}
    :arriving => return bay.pacer.admit(tasks.current_unit(), backlog: bay.shelf.count)
    :after(pause) => bay.pacer.resume(tasks.current_unit(), pause)
  }

  none
}

fn Stripe.enlist(edit self, stripe: Int, pattern: Pattern, mode: Mode) -> Ticket {
  proved require @as_wide is not none or @contents(pattern.shape).oldest_match(pattern) is none
  claim @has_enlisted(old self, pattern, mode, result)
  claim never panics except [count_one]

  if edit @as_wide is some(wide) { wide.watchers.add(pattern) }
  count_one(edit @last_turn)
  key = tasks.Notify.new()
  edit bay = @bays.get_or_insert_by(pattern.shape, () => Bay {})
  place = bay.enlist(pattern, mode, key, @last_turn, @as_home.era)
  Ticket { stripe, key, bed: Bed { shape: pattern.shape, mode, place } }
}

// Takes a sleeper out of its line, and returns its row if it has been served.
fn Stripe.get_up(edit self, ticket: Ticket, only_if_served: Bool) -> Row? {
  claim @has_let_up(old self, ticket, only_if_served, result)
    and identical(@held, old @held)
    and identical(@parked, old @parked)
  claim if result is some(row) { row.is_valid() }
  claim every cells: List<Cell> {
    @copies(cells)
      == (old self).copies(cells)
        - Int(ticket.bed?.mode is not some(:read) and result is some(row) and row.cells() == cells)
  }

  claim never panics except [count_one]

  bed = try ticket.bed
  _ = @forget_visitor(ticket)
  edit bay = try @bays.get(bed.shape)
  position = try bay.line(bed.mode).locate(bed.place, ticket.key)
  proof sleepers.only_one_is_known_by(bay.line(bed.mode), position, bed.place, ticket.key)
  if only_if_served and bay.line(bed.mode).at(position).state is :waiting(_) { return none }
  row = bay.evict(bed, position, edit @as_wide, proof_only(@last_turn))
  prove @has_let_up(old self, ticket, only_if_served, row)
  prove if row is some(served) { served.has_shape(bed.shape) }
  @drop_if_idle(bed.shape)
  row
}

// Returns whether the sleeper was a visitor.
inline fn Stripe.forget_visitor(edit self, ticket: Ticket) -> Bool {
  edit wide = @as_wide else return false
  at = wide.visitors.find_where(visitor => visitor.key == ticket.key) else return false
  _ = wide.visitors.swap_remove(at)
  true
}

// Has the visitors that match a row start again, since an older match may be on its shelf.
fn Stripe.dismiss_visitors(edit self, shape: Shape, row: Row) {
  proved require row.has_shape(shape)
  claim @has_same_rows(old self, shape) and (@as_wide is none) == (old @as_wide is none)
  claim never panics except [count_one]

  for visitor in copy (@as_wide else return).visitors { @dismiss_if_match(visitor, shape, row) }
}

fn Stripe.dismiss_if_match(edit self, visitor: Ticket, shape: Shape, row: Row) {
  proved require row.has_shape(shape)
  claim @has_same_rows(old self, shape) and (@as_wide is none) == (old @as_wide is none)
  claim never panics except [count_one]

  bed = visitor.bed else return
  if bed.shape != shape { return }
  edit bay = @bays.get(shape) else return
  position = bay.line(bed.mode).locate(bed.place, visitor.key) else return
  :waiting(pattern) = bay.line(bed.mode).at(position).state else return
  if not pattern.matches(row.packed()) { return }
  _ = bay.evict(bed, position, edit @as_wide, proof_only(@last_turn))
  prove @has_same_rows(old self, shape)
  _ = @forget_visitor(visitor)
  @drop_if_idle(shape)
}

// A hold keeps its sleeper's key, so that the same ticket puts the row back.
fn Stripe.found(edit self, ticket: Ticket, take row: Row) -> Found {
  proved require row.is_valid()

  bed = ticket.bed else return Found { row }
  match bed.mode {
    :read | :remove => Found { row }
    :hold => @take_provisionally(ticket, row)
    :lease(_) => Found { row, custody: :leased(@lease_for(ticket, bed.shape)) }
  }
}

inline fn Stripe.take_provisionally(edit self, ticket: Ticket, take row: Row) -> Found {
  proved require row.is_valid()
  claim identical(result.row, row) and identical(self, Stripe { ..old self, held: @held, id: @id })
  claim match result.custody {
    :free | :leased(_) => false
    :lent(_, _) => identical(@held, old @held)
    :held(_, kept) => identical(@held.get(kept.key)?.value, some(row.after_try()))
  }

  claim never panics except [count_one]

  origin = @origin(ticket.stripe)
  if not row.packed().is_long() {
    return Found { row, custody: :lent(origin, Loan { key: ticket.key }) }
  }

  @held[ticket.key] = Frozen.of(row.after_try())
  Found { row, custody: :held(origin, ticket) }
}

inline fn Stripe.origin(edit self, stripe: Int) -> Origin {
  if @id is some(id) { return Origin { stripe, id } }
  id = tasks.Notify.new()
  @id = id
  Origin { stripe, id }
}

// Removes a batch's first answer here, and returns its row and the number of the next.
inline fn Stripe.unstage(edit self, batch: tasks.Notify) -> (Row, Size?)? {
  edit rest = try @as_home.staged.get(batch)
  Answer { row, .. } = try rest.pop_front()
  next = rest.first()?.number
  if next is none {
    @as_home.staged.swap_remove(batch)
    @as_home.orphans.retain(other => other != batch)
  }

  (row, next)
}

// Dropping a bay loses no row and no sleeper.
inline fn Stripe.drop_if_idle(edit self, shape: Shape) {
  proved require @bays.has(shape)
  claim @has_same_contents(old self) and identical(self, Stripe { ..old self, bays: @bays })
  claim never panics

  if @bays.size > max_idle_bays and @bays[shape].is_empty() { @bays.swap_remove(shape) }
}
