// The plain lists that a stripe's steps are proved to act on, and the rules that those keep. It's
// all for proofs, and none of it is built.

part of tuplespace

// What a stripe has of one shape. The oldest row and the longest-waiting sleeper come first.
spec data Contents { rows: List<List<Cell>>, takers: List<Sleeper>, readers: List<Sleeper> }

spec fn Contents.line(self, mode: Mode) -> [Sleeper] {
  if mode is :read { @readers } else { @takers }
}

spec fn Contents.with_line(self, mode: Mode, line: [Sleeper]) -> Contents {
  if mode is :read { Contents { ..self, readers: line } } else { Contents { ..self, takers: line } }
}

spec fn Contents.first_taker(self, row: Row) -> Int? {
  @takers.find_where(taker => taker.wants(row.cells()))
}

spec fn Contents.oldest_match(self, pattern: Pattern) -> Int? {
  @rows.find_where(row => pattern.accepts(row))
}

spec fn served(sleeper: Sleeper, row: Row) -> Sleeper { Sleeper { ..sleeper, state: :served(row) } }

// Each reader who wants the row gets a copy, up to some turn.
spec fn Contents.after_showing(self, row: Row, last_turn: Int) -> Contents {
  Contents {
    ..self,
    readers: @readers.map(reader => {
      if reader.wants(row.cells()) and reader.turn <= last_turn {
        served(reader, row)
      } else {
        reader
      }
    }),
  }
}

// The readers see the row, and it goes to the first taker who wants it, or else onto the shelf.
spec fn Contents.after_post(self, row: Row) -> Contents {
  shown = @after_showing(row, Int.max_value())
  at = @first_taker(row) else return Contents { ..shown, rows: @rows + [row.cells()] }
  Contents { ..shown, takers: @takers.with_item_at(at, served(@takers[at], row)) }
}

// Whether a caller got the oldest match, which is gone unless it only read it, or there was none.
spec fn is_fair_get(
  before: Contents,
  after: Contents,
  pattern: Pattern,
  mode: Mode,
  got: Row?,
) -> Bool {
  at = before.oldest_match(pattern) else return got is none and identical(after, before)
  got is some(row)
    and row.is_valid()
    and row.cells() == before.rows[at]
    and identical(
      after,
      if mode is :read { before } else { Contents { ..before, rows: before.rows.without(at) } },
    )
}

// Whether a sleeper with this pattern has joined the back of its line, where the place and the key
// find it.
spec fn is_lying_down(
  before: Contents,
  after: Contents,
  pattern: Pattern,
  mode: Mode,
  place: Place,
  key: tasks.Notify,
) -> Bool {
  after.line(mode).last() is some(sleeper)
    and sleepers.rank_of(after.line(mode), place, key) == before.line(mode).size
    and identical(sleeper.state, :waiting(pattern))
    and identical(after, before.with_line(mode, before.line(mode) + [sleeper]))
}

spec fn row_of(sleeper: Sleeper) -> Row? {
  if sleeper.state is :served(row) { row } else { none }
}

// How many times a row is here, either on the shelf or with a taker who has yet to wake.
spec fn Contents.copies(self, row: [Cell]) -> Int {
  @rows.count(other => other == row) + @takers.count(taker => taker.holds(row))
}

// Whether nobody is asleep while a row that they want is on the shelf.
spec fn Contents.is_settled(self) -> Bool {
  every row in @rows {
    (every taker in @takers { not taker.wants(row) })
      and every reader in @readers { not reader.wants(row) }
  }
}

spec fn seeks(sleeper: Sleeper, sought: Sought) -> Bool {
  sleeper.state is :waiting(pattern) and watchers.sought_by(pattern) == sought
}

spec fn Contents.seekers(self, sought: Sought) -> Int {
  @takers.count(taker => seeks(taker, sought)) + @readers.count(reader => seeks(reader, sought))
}

// Whether any watchers know of just the sleepers who are waiting here.
spec fn are_in_step(watching: Wide?, shape: Shape, contents: Contents) -> Bool {
  wide = watching else return true
  every sought: Sought {
    sought.shape != shape or wide.watchers.count(sought) == contents.seekers(sought)
  }
}

spec fn is_watched(watching: Wide?, sleeper: Sleeper) -> Bool {
  wide = watching else return true
  :waiting(pattern) = sleeper.state else return true
  wide.watchers.count(watchers.sought_by(pattern)) > 0
}

spec fn Wide.differs_only_in_watchers(self, before: Wide) -> Bool {
  identical(self, Wide { ..before, watchers: @watchers })
}

spec fn has_stopped_watching(before: Wide?, after: Wide?, sleeper: Sleeper) -> Bool {
  was = before else return after is none
  after is some(now) and now.differs_only_in_watchers(was) and every sought: Sought {
    now.watchers.count(sought) == was.watchers.count(sought) - Int(seeks(sleeper, sought))
  }
}

spec fn differ_only_in(before: Wide?, after: Wide?, shape: Shape) -> Bool {
  was = before else return after is none
  after is some(now) and now.differs_only_in_watchers(was) and every sought: Sought {
    sought.shape == shape or now.watchers.count(sought) == was.watchers.count(sought)
  }
}

// A post adds its row once, and changes the number of no other.
proof fn post_keeps_rules(contents: Contents, row: Row) {
  spec after = contents.after_post(row)
  claim every cells: List<Cell> {
    after.copies(cells) == contents.copies(cells) + Int(cells == row.cells())
  }

  claim if contents.is_settled() { after.is_settled() }
}

proof fn showing_keeps_rules(contents: Contents, row: Row, last_turn: Int) {
  claim if contents.is_settled() { contents.after_showing(row, last_turn).is_settled() }
}

// A take removes the row that it returns, once, and changes the number of no other.
proof fn get_keeps_rules(
  before: Contents,
  after: Contents,
  pattern: Pattern,
  mode: Mode,
  got: Row?,
) {
  require is_fair_get(before, after, pattern, mode, got)
  claim every cells: List<Cell> {
    after.copies(cells)
      == before.copies(cells) - Int(mode is not :read and got is some(row) and row.cells() == cells)
  }

  claim if got is some(row) {
    pattern.accepts(row.cells())
  } else {
    every row in before.rows { not pattern.accepts(row) }
  }

  claim if before.is_settled() { after.is_settled() }
}

// A taker leaves with the row that it was served, and one who gets nothing has taken nothing.
proof fn leaving_keeps_rules(before: Contents, mode: Mode, at: Int) {
  spec after = before.with_line(mode, before.line(mode).without(at))

  require 0 <= at < before.line(mode).size

  claim every cells: List<Cell> {
    after.copies(cells)
      == before.copies(cells) - Int(mode is not :read and before.line(mode)[at].holds(cells))
  }

  claim if before.is_settled() { after.is_settled() }
}

spec fn Bay.contents(self) -> Contents {
  Contents { rows: @shelf.rows(), takers: @takers.line(), readers: @readers.line() }
}

spec fn Bay.seekers(self, sought: Sought) -> Int {
  claim result >= 0

  @contents().seekers(sought)
}

spec fn Bay.is_settled(self) -> Bool {
  opaque

  claim result or @shelf.rows().size > 0

  @contents().is_settled()
}

spec fn Bay.is_sound(self, shape: Shape, last_turn: Int) -> Bool {
  @shelf.is_for(shape)
    and @takers.is_for(shape)
    and @readers.is_for(shape)
    and @takers.is_up_to(last_turn)
    and @readers.is_up_to(last_turn)
}

spec fn Bay.is_first_taker(self, row: Row, taker: Size?) -> Bool {
  position = taker else return @contents().first_taker(row) is none
  @takers.has_sleeper_at(position)
    and @contents().first_taker(row) == @takers.rank(position)
    and identical(@takers.line().get(@takers.rank(position)), some(@takers.sleeper(position)))
}

spec fn Stripe.contents(self, shape: Shape) -> Contents {
  bay = @bays.get(shape) else return Contents { rows: [], takers: [], readers: [] }
  bay.contents()
}

// Whether the rows and sleepers of every other shape are as they were.
spec fn Stripe.differs_only_in(self, before: Stripe, shape: Shape) -> Bool {
  every other: Shape {
    other == shape or identical(@contents(other), before.contents(other))
  }
}

spec fn Stripe.has_same_contents(self, before: Stripe) -> Bool {
  every shape: Shape { identical(@contents(shape), before.contents(shape)) }
}

spec fn Stripe.has_posted(self, before: Stripe, row: Row) -> Bool {
  shape = row.packed().shape_value()
  @differs_only_in(before, shape)
    and identical(@contents(shape), before.contents(shape).after_post(row))
}

spec fn Stripe.is_parking(self, parked: Parked) -> Bool {
  identical(@parked.get(parked.ticket.key)?.value, some(parked.row.value))
}

spec fn Stripe.has_parked(self, before: Stripe, row: Row, parked: Parked) -> Bool {
  @has_same_contents(before) and identical(parked.row.value, row) and @is_parking(parked)
}

// A taker who's served is the one that the poster is told to wake.
spec fn Stripe.has_posted_or_parked(self, before: Stripe, row: Row, posted: Posted) -> Bool {
  contents = before.contents(row.packed().shape_value())
  match posted {
    :done => @has_posted(before, row) and contents.first_taker(row) is none
    :wake(key) => @has_posted(before, row)
      and contents.first_taker(row) is some(at)
      and contents.takers[at].key == key
    :parked(parked) => @has_parked(before, row, parked)
  }
}

spec fn Stripe.has_shown(self, before: Stripe, row: Row, last_turn: Int) -> Bool {
  shape = row.packed().shape_value()
  @differs_only_in(before, shape)
    and identical(@contents(shape), before.contents(shape).after_showing(row, last_turn))
}

spec fn Stripe.has_given(
  self,
  before: Stripe,
  pattern: Pattern,
  mode: Mode,
  found: Found?,
) -> Bool {
  @differs_only_in(before, pattern.shape)
    and is_fair_get(
      before.contents(pattern.shape),
      @contents(pattern.shape),
      pattern,
      mode,
      found?.row,
    )
}

spec fn Stripe.has_enlisted(
  self,
  before: Stripe,
  pattern: Pattern,
  mode: Mode,
  ticket: Ticket,
) -> Bool {
  @differs_only_in(before, pattern.shape)
    and ticket.bed is some(bed)
    and bed.shape == pattern.shape
    and bed.mode == mode
    and is_lying_down(
      before.contents(pattern.shape),
      @contents(pattern.shape),
      pattern,
      mode,
      bed.place,
      ticket.key,
    )
}

// Whether just the ticket's own sleeper has left, if it was there, and with what it was served.
spec fn Stripe.has_let_up(
  self,
  before: Stripe,
  ticket: Ticket,
  only_if_served: Bool,
  got: Row?,
) -> Bool {
  is_unchanged = got is none and @has_same_contents(before)
  bed = ticket.bed else return is_unchanged
  contents = before.contents(bed.shape)
  line = contents.line(bed.mode)
  at = sleepers.rank_of(line, bed.place, ticket.key) else return is_unchanged
  if only_if_served and line[at].state is :waiting(_) { return is_unchanged }
  identical(got, row_of(line[at]))
    and identical(@contents(bed.shape), contents.with_line(bed.mode, line.without(at)))
    and @differs_only_in(before, bed.shape)
}

// How many times a row is on a shelf here, or with a taker who has yet to wake.
spec fn Stripe.copies(self, row: [Cell]) -> Int {
  @contents(packed.shape_for(packed.kinds_of(row))).copies(row)
}

// Whether only sleepers of this shape have left, and none of them with a row.
spec fn Stripe.has_same_rows(self, before: Stripe, shape: Shape) -> Bool {
  @differs_only_in(before, shape) and every row: List<Cell> {
    @contents(shape).copies(row) == before.contents(shape).copies(row)
  }
}

// Whether a list has the pattern of each sleeper who's waiting here, if this is the wide stripe.
spec fn Stripe.is_listed_in(self, list: Watchlist) -> Bool {
  @as_wide is none or every sought: Sought {
    @contents(sought.shape).seekers(sought) == 0 or list.has(sought)
  }
}

// A batch's answers that are staged here, in order.
spec fn Stripe.answers(self, batch: tasks.Notify) -> [Answer] {
  if @as_home.staged.get(batch) is some(answers) { answers.items() } else { [] }
}

// Whether the answers of every other batch are as they were.
spec fn Stripe.stages_only(self, before: Stripe, batch: tasks.Notify) -> Bool {
  every other: tasks.Notify {
    other == batch or identical(@as_home.staged.get(other), before.as_home.staged.get(other))
  }
}

// Whether the wide stripe has taken the row of this recovery, or of a later one from its home.
spec fn Stripe.has_taken(self, home: Int, number: Int) -> Bool {
  @as_wide is some(wide) and wide.taken_recoveries.get(home) is some(taken) and number <= taken
}

// A space that has no leases out and no orphans never refuses a step.
spec fn Stripe.may_be_behind(self, shape: Shape) -> Bool {
  @as_home.recovery is not none or @as_home.leases.has(shape) or @as_home.orphans.size > 0
}

// Whether every field but a home's leases is as it was.
spec fn Stripe.differs_only_in_leases(self, before: Stripe) -> Bool {
  identical(self, Stripe { ..before, as_home: Home { ..before.as_home, leases: @as_home.leases } })
}

spec fn Stripe.term(self, shape: Shape, key: tasks.Notify) -> Term? {
  (try @as_home.leases.get(shape)).term(key)
}

// A lease that hasn't been ended, though it may have run out.
spec fn Stripe.term_of(self, lease: Lease) -> Term? { @term(lease.shape, lease.key) }

// The lease on a shape that ends first.
spec fn Stripe.first_term(self, shape: Shape) -> Term? {
  (try @as_home.leases.get(shape)).first_term()
}

// Whether a lease on a row is in its home, or is the last that the wide stripe has to send there.
spec fn Stripe.has_given_lease(self, lease: Lease, row: Row, due: Time) -> Bool {
  wide = @as_wide
    else return @term_of(lease) is some(term) and identical(term.row.value, row) and term.due == due

  wide.grants.get(lease.home) is some(grants)
    and grants.last() is some(grant)
    and grant.key == lease.key
    and identical(grant.term.row.value, row)
    and grant.term.due == due
}
