// What each step does under its stripe's lock, and what's proved of it. space.stet describes them.

part of tuplespace

// A step that only reads can be stopped, so a cleanup's doesn't hash a longer row than this.
const max_sifted_length = 64 << 10

Stripe is Space {
  // POSTING AND RELAYING (relays.stet)

  fn post(edit self, stripe: Int, shape: Shape, take row: Row) -> Posted {
    claim @has_posted_or_parked(old self, row, result)
      and (result is :parked(_) or identical(@parked, old @parked))
      and identical(@held, old @held)
    claim every cells: List<Cell> {
      @copies(cells)
        == (old self).copies(cells) + Int(result is not :parked(_) and cells == row.cells())
    }

    claim every pattern: Pattern {
      if @as_home.watchlist.has(watchers.sought_by(pattern)) and pattern.accepts(row.cells()) {
        result is :parked(_)
      }
    }

    claim never panics except [count_one, sorted.SortedMap.count_one_more]

    if stripe == wide_stripe
        or @as_home.watchlist.may_want(shape, row.packed())
        or @is_behind(shape) {
      return :parked(@park(stripe, row))
    }

    proof post_keeps_rules(@contents(shape), row)
    if @post_here(shape, row) is some(key) { :wake(key) } else { :done }
  }

  fn place(edit self, _home: Int, row: Row, declined: Offer) -> Placement fails Behind {
    claim if succeeds and result is :placed(_) {
      @has_posted(old self, row)
    } else {
      @has_same_contents(old self)
    }

    claim never panics except [count_one, sorted.SortedMap.count_one_more]

    if @is_behind(row.shape()) { fail Behind {} }
    @place_or_ask(row, declined)
  }

  fn offer_wide(edit self, _stripe: Int, home: Int, row: Row, offer: Offer) -> Bool {
    spec shape = row.packed().shape_value()
    claim @differs_only_in(old self, shape)
    claim every cells: List<Cell> {
      @contents(shape).copies(cells)
        == (old self).contents(shape).copies(cells) + Int(result and cells == row.cells())
    }

    claim (@as_wide is none) == (old @as_wide is none)
    claim never panics except [count_one]

    if offer.shelf_era > 0 { @dismiss_visitors(row.shape(), row) }
    proof post_keeps_rules(@contents(shape), row)
    @offer(home, row.shape(), row, offer.up_to)
  }

  fn announce(edit self, _stripe: Int, row: Row, last_turn: Int) -> Watchlist {
    claim @has_shown(old self, row, last_turn) and @is_listed_in(result)
    claim never panics except [count_one]

    shape = row.shape()
    if edit @bays.get(shape) is some(bay) {
      bay.show_readers(shape, row, last_turn, edit @as_wide, proof_only(@last_turn))
    }

    @list_watchers()
  }

  fn parked_row(self, _stripe: Int, ticket: Ticket) -> Frozen<Row>? {
    claim never panics

    @parked.get(ticket.key)
  }

  fn unpark(edit self, _stripe: Int, ticket: Ticket) {
    claim @has_same_contents(old self) and not @parked.has(ticket.key)
    claim never panics

    @parked.swap_remove(ticket.key)
  }

  fn strand(edit self, stripe: Int, ticket: Ticket) -> Lease? {
    // The row is no longer parked, and is under one lease instead.
    claim @has_same_contents(old self) and not @parked.has(ticket.key)
    claim if (old @parked).get(ticket.key) is some(row) {
      result is some(lease)
        and last Clock.monotonic returned now
        and @has_given_lease(lease, row, now)
    } else {
      result is none
    }

    claim never panics except [count_one, sorted.SortedMap.count_one_more]

    row = try @parked.swap_remove(ticket.key)
    home = if stripe == wide_stripe { home_of(row) } else { stripe }
    lease = Lease { origin: @origin(stripe), home, shape: row.shape(), key: ticket.key }
    @give_lease(lease, Term(row, Clock.monotonic(), is_try: false))
    lease
  }

  // LOOKING AND WAITING (routing.stet)

  fn peek(self, _stripe: Int, pattern: Pattern) -> Space.peek {
    spec contents = @contents(pattern.shape)
    claim if result is :row(row) { is_fair_get(contents, contents, pattern, :read, row) }
    claim if result is :nowhere { contents.oldest_match(pattern) is none }
    claim never panics

    if @is_behind(pattern.shape) { return :unsure }
    bay = @bays.get(pattern.shape) else return :nowhere
    match bay.shelf.look(pattern) {
      :at(position) => {
        proof shelves.lookup_is_plain(bay.shelf, pattern, position)
        :row(bay.shelf.row_at(position))
      }
      :nowhere => {
        proof shelves.lookup_is_plain(bay.shelf, pattern, none)
        :nowhere
      }
      :unsure => :unsure
    }
  }

  fn get(edit self, stripe: Int, pattern: Pattern, mode: Mode) -> Found? fails Behind {
    claim if succeeds {
      @has_given(old self, pattern, mode, result)
    } else {
      identical(self, old self) and @may_be_behind(pattern.shape)
    }

    claim (@as_wide is none) == (old @as_wide is none)
    claim never panics except [count_one, sorted.SortedMap.count_one_more]

    if @is_behind(pattern.shape) { fail Behind {} }
    edit bay = try @bays.get(pattern.shape)
    row = try bay.get(pattern, mode, proof_only(@last_turn))
    prove @differs_only_in(old self, pattern.shape)
    if mode is :read { return Found { row } }
    @drop_if_idle(pattern.shape)
    match mode {
      :read | :remove => Found { row }
      :hold => @take_provisionally(Ticket { stripe, key: tasks.Notify.new() }, row)
      :lease(length) => @take_on_lease(stripe, pattern.shape, row, length)
    }
  }

  fn get_or_enlist(edit self, home: Int, pattern: Pattern, mode: Mode, pace: Pace) -> Admission
      fails Behind {
    claim if succeeds {
      match result {
        :found(found) => @has_given(old self, pattern, mode, found)
        :asleep(ticket, _) => @has_enlisted(old self, pattern, mode, ticket)
          and (old self).contents(pattern.shape).oldest_match(pattern) is none
        :pause(_) => @has_same_contents(old self)
      }
    } else {
      @has_same_contents(old self) and @may_be_behind(pattern.shape)
    }

    claim never panics except [count_one, sorted.SortedMap.count_one_more]

    if @admit(pattern.shape, pace) is some(pause) { return :pause(pause) }
    if take @get(home, pattern, mode) is some(found) { return :found(found) }
    ticket = @enlist(home, pattern, mode)
    alarm = @first_due_for(pattern)
    if alarm < end_of_time { @put_alarm(ticket, alarm) }
    :asleep(ticket, alarm)
  }

  fn collect_if_served(edit self, _stripe: Int, ticket: Ticket) -> Found? {
    claim @has_let_up(old self, ticket, only_if_served: true, got: result?.row)
    claim never panics except [count_one]

    @found(ticket, try @get_up(ticket, only_if_served: true))
  }

  fn collect(edit self, _stripe: Int, ticket: Ticket) -> Found? {
    claim @has_let_up(old self, ticket, only_if_served: false, got: result?.row)
    claim never panics except [count_one]

    @found(ticket, try @get_up(ticket, only_if_served: false))
  }

  fn cancel(edit self, stripe: Int, ticket: Ticket) -> Posted {
    // A held row is put back, and is then no longer held under this ticket.
    claim if ticket.bed is none and (old @held).get(ticket.key) is some(row) {
      @has_posted_or_parked(old self, row, result) and not @held.has(ticket.key)
    }

    // Otherwise no row is lost or doubled, even one that a sleeper had been served.
    claim if not (old @held).has(ticket.key) {
      every cells: List<Cell> {
        @copies(cells) + Int(result is :parked(parked) and parked.row.cells() == cells)
          == (old self).copies(cells)
      }
    }

    claim if result is :parked(parked) { @is_parking(parked) }
    claim never panics except [count_one, sorted.SortedMap.count_one_more]

    served = @get_up(ticket, only_if_served: false)
    if ticket.bed?.mode is some(:read) { return :done }
    row = served else (@held.swap_remove(ticket.key) else return :done).into_owned()
    @post(stripe, row.shape(), row)
  }

  // A WIDE SLEEPER'S VISITS (routing.stet)

  fn enlist_wide(edit self, stripe: Int, pattern: Pattern, mode: Mode) -> (Ticket, Visit) {
    claim @has_enlisted(old self, pattern, mode, result.0) and @is_listed_in(result.1.watchlist)
    claim never panics except [count_one, not_wide]

    if @as_wide is none { not_wide() }
    ticket = @enlist(stripe, pattern, mode)
    if edit @as_wide is some(wide) { wide.visitors.push(ticket) }
    (ticket, Visit { turn: @last_turn, watchlist: @list_watchers() })
  }

  fn watch(edit self, _home: Int, pattern: Pattern, visit: Visit) -> VisitReport fails Behind {
    claim @has_same_contents(old self)
    claim if succeeds {
      (result is :no_match(_)) == (@contents(pattern.shape).oldest_match(pattern) is none)
    } else {
      @may_be_behind(pattern.shape)
    }

    claim never panics except [sorted.SortedMap.count_one_more]

    if @is_behind(pattern.shape) { fail Behind {} }
    @as_home.watchlist.update(visit.watchlist)
    @as_home.era = max(@as_home.era, visit.turn)
    if edit @bays.get(pattern.shape) is some(bay) {
      found = bay.shelf.find(pattern)
      proof shelves.lookup_is_plain(bay.shelf, pattern, found)
      if found is not none { return :has_match }
    }

    :no_match(@first_due_for(pattern))
  }

  fn end_visits(edit self, _stripe: Int, ticket: Ticket) -> Bool {
    claim @has_same_contents(old self)
    claim never panics

    @forget_visitor(ticket)
  }

  fn update_watchlist(edit self, _home: Int, watchlist: Watchlist) {
    claim @has_same_contents(old self)
    claim never panics

    @as_home.watchlist.update(watchlist)
  }

  // ENDING AND RENEWING HOLDS (holds.stet)

  fn close(edit self, _stripe: Int, ticket: Ticket) {
    claim @has_same_contents(old self) and not @held.has(ticket.key)
    claim never panics

    @held.swap_remove(ticket.key)
  }

  fn put_back(edit self, home: Int, loan: Loan, row: Row) -> Space.put_back {
    claim match result {
      :done => @has_posted(old self, row)
      :parked(parked) =>
        @has_parked(old self, row, parked) and @as_home.returned_loans.has(loan.key)
      :repeated => @has_same_contents(old self)
    }

    claim (result is :repeated) == (old @as_home.returned_loans).has(loan.key)
    claim never panics except [count_one, sorted.SortedMap.count_one_more]

    if @as_home.returned_loans.has(loan.key) { return :repeated }
    match take @post(home, row.shape(), row) {
      :done => {}
      // The step has to be the cleanup's last act, so this wake is made under the lock.
      :wake(key) => key.wake_all()
      :parked(parked) => {
        @as_home.returned_loans.add(loan.key)
        return :parked(parked)
      }
    }

    :done
  }

  fn forget(edit self, _home: Int, loan: Loan) {
    claim @has_same_contents(old self)
    claim never panics

    @as_home.returned_loans.swap_remove(loan.key)
  }

  fn postpone(edit self, _stripe: Int, lease: Lease, take row: Row, delay: Duration) {
    // Nobody is given the row or can find it, and the hold has nothing left to put back.
    claim @has_same_contents(old self) and not @held.has(lease.key)
    claim last Clock.monotonic returned now
      and @has_given_lease(lease, old row, times.end_of(delay, now))
    claim never panics except [count_one, sorted.SortedMap.count_one_more]

    @held.swap_remove(lease.key)
    due = times.end_of(delay, Clock.monotonic())
    @give_lease(lease, Term(Frozen.of(row), due))
  }

  fn confirm(edit self, _home: Int, lease: Lease) -> Bool {
    claim if (old self).term_of(lease) is some(term) {
      last Clock.monotonic returned now and result == (now < term.due)
    } else {
      not result
    }

    claim identical(@term_of(lease), if result { none } else { (old self).term_of(lease) })
    claim @has_same_contents(old self)
    claim never panics

    @end_lease(lease) is not none
  }

  fn renew(edit self, _home: Int, lease: Lease, length: Duration) -> Bool {
    claim if (old self).term_of(lease) is some(was) {
      last Clock.monotonic returned now
        and result == (now < was.due)
        and @term_of(lease) is some(term)
        and identical(term.row, was.row)
        and term.due == if result { times.end_of(length, now) } else { was.due }
    } else {
      not result and @term_of(lease) is none
    }

    claim @has_same_contents(old self)
    claim never panics except [count_one, sorted.SortedMap.count_one_more]

    edit leases = @as_home.leases.get(lease.shape) else return false
    now = Clock.monotonic()
    term = leases.end_in_time(lease.key, now) else return false
    @start_lease(lease.shape, lease.key, Term(term.row, times.end_of(length, now)))
    true
  }

  fn surrender(edit self, home: Int, lease: Lease, is_try: Bool) -> Posted {
    claim if (old self).term_of(lease) is none { result is :done and @has_same_contents(old self) }
    claim never panics except [count_one, sorted.SortedMap.count_one_more]

    row = (@end_lease(lease) else return :done).into_owned()
    @post(home, row.shape(), if is_try { row.after_try() } else { row })
  }

  fn withdraw(edit self, _stripe: Int, ticket: Ticket) -> Lease? {
    claim never panics except [count_one]

    _ = try @get_up(ticket, only_if_served: false)
    @lease_for(ticket, (try ticket.bed).shape)
  }

  fn knows(self, _stripe: Int, origin: Origin) -> Bool {
    claim never panics

    @id == origin.id or @as_quiet.known_ids.has(origin.id)
  }

  fn learn(edit self, _stripe: Int, origin: Origin) {
    claim @has_same_contents(old self)
    claim never panics

    @as_quiet.known_ids.add(origin.id)
  }

  // GRANTS AND ALARMS (leasing.stet)

  fn grants(self, _stripe: Int, home: Int) -> List<Grant> {
    claim never panics

    @as_wide?.grants.get(home) else []
  }

  fn adopt(edit self, _home: Int, grants: [Grant]) {
    claim @has_same_contents(old self)
    claim never panics except [count_one, sorted.SortedMap.count_one_more]

    for grant in grants {
      if grant.number <= @as_home.last_adopted { continue }
      @as_home.last_adopted = grant.number
      @start_lease(grant.term.row.shape(), grant.key, grant.term)
    }
  }

  fn settle_grants(edit self, _stripe: Int, home: Int, last: Int) {
    claim @has_same_contents(old self)
    claim never panics except [sorted.SortedMap.count_one_more]

    edit wide = @as_wide else return
    grants = wide.grants.swap_remove(home) else return
    for grant in grants {
      if grant.number > last { wide.grants.get_or_insert(home, []).push(grant) }
    }

    for grant in grants {
      term = grant.term
      if grant.number <= last { @bring_alarms_forward(term.row.shape(), term.row, term.due) }
    }
  }

  fn watched_row(self, _home: Int, lease: Lease) -> (Frozen<Row>, Time)? {
    claim never panics

    term = @as_home.leases.get(lease.shape)?.get(lease.key) else {
      recovery = try @as_home.recovery
      return (recovery.row, recovery.time())
    }

    row = term.row.packed()
    if row.length() <= max_sifted_length
        and not @as_home.watchlist.may_want(term.row.shape(), row) {
      return none
    }

    (term.row, term.due)
  }

  fn warn(edit self, _stripe: Int, row: Row, due: Time) {
    claim @has_same_contents(old self)
    claim never panics except [sorted.SortedMap.count_one_more]

    @bring_alarms_forward(row.shape(), row, due)
  }

  fn first_due(edit self, _home: Int, pattern: Pattern) -> Time fails Behind {
    claim @has_same_contents(old self)
    claim never panics except [sorted.SortedMap.count_one_more]

    if @is_behind(pattern.shape) { fail Behind {} }
    @first_due_for(pattern)
  }

  fn set_alarm(edit self, _stripe: Int, ticket: Ticket, time: Time) -> Time {
    claim @has_same_contents(old self) and result <= time
    claim never panics except [sorted.SortedMap.count_one_more]

    bed = ticket.bed else return time
    alarm = (@bays.get(bed.shape) else return time).alarms.time(bed.place.turn)
    if time < alarm { @put_alarm(ticket, time) }
    min(time, alarm)
  }

  fn clear_alarm(edit self, _stripe: Int, ticket: Ticket) {
    claim @has_same_contents(old self)
    claim never panics except [sorted.SortedMap.count_one_more]

    @put_alarm(ticket, end_of_time)
  }

  // CATCHING UP (recoveries.stet)

  fn recover_next(edit self, _home: Int, shape: Shape) -> Space.recover_next {
    spec first = (old self).first_term(shape)
    spec is_idle = old @as_home.recovery is not none or result is :caught_up | :orphans(_)

    // The only row that this can bring back is one whose time has come.
    claim is_idle or first is some(term) and any Clock.monotonic() returned now { term.due <= now }
    claim if result is :put_back {
      first is some(term)
        and @has_posted(
          old self,
          if term.is_try { term.row.value.after_try() } else { term.row.value },
        )
    } else {
      @has_same_contents(old self)
    }

    claim if not is_idle and result is :under_way(recovery) {
      first is some(term) and recovery.row.cells() == term.row.cells()
    }

    claim if is_idle { identical(@as_home.recovery, old @as_home.recovery) }
    claim never panics except [count_one, sorted.SortedMap.count_one_more]

    if @as_home.recovery is some(recovery) { return :under_way(recovery) }
    term = @end_overdue(shape) else {
      return if @as_home.orphans.first() is some(batch) { :orphans(batch) } else { :caught_up }
    }

    (due, row) = (term.due, term.into_row())
    prove @has_same_contents(old self)
    if take @post_or_recover(row, :lease(due)) is some(recovery) {
      :under_way(recovery)
    } else {
      :put_back
    }
  }

  fn place_recovery(edit self, _home: Int, number: Int, declined: Offer) -> Placement? {
    claim if old @as_home.recovery is some(recovery)
        and recovery.audience is none
        and result is some(:placed(_)) {
      @has_posted(old self, recovery.row) and @as_home.recovery?.audience is not none
    } else {
      @has_same_contents(old self)
    }

    claim never panics except [count_one, sorted.SortedMap.count_one_more]

    var recovery = try @as_home.recovery
    if recovery.number != number { return none }
    if recovery.audience is some(audience) { return :placed(audience) }
    placement = @place_or_ask(recovery.row, declined)
    if placement is :placed(audience) { recovery.audience = audience }
    @as_home.recovery = recovery
    placement
  }

  fn offer_recovery(edit self, stripe: Int, home: Int, recovery: Recovery, offer: Offer) -> Bool {
    claim if (old self).has_taken(home, recovery.number) { result and identical(self, old self) }
    claim if result { @has_taken(home, recovery.number) }
    claim never panics except [count_one]

    wide = @as_wide else return false
    if wide.taken_recoveries.get(home) is some(taken) and recovery.number <= taken { return true }
    if not @offer_wide(stripe, home, recovery.row, offer) { return false }
    if edit @as_wide is some(taker) { taker.taken_recoveries[home] = recovery.number }
    true
  }

  fn end_recovery(edit self, _home: Int, number: Int) {
    claim @has_same_contents(old self)
    claim never panics

    if @as_home.recovery?.number == number { @as_home.recovery = none }
  }

  fn next_due(self, _home: Int, shape: Shape) -> Time {
    claim never panics

    @as_home.recovery?.time() else @as_home.leases.get(shape)?.first_due() else end_of_time
  }

  fn rung_by(self, _stripe: Int, row: Row, time: Time) -> Time? {
    claim never panics

    shape = row.shape()
    alarm = (try @bays.get(shape)).alarms.first_for(shape, row.packed())
    if alarm == end_of_time { return none }
    up_to = min(time, Clock.monotonic())
    if alarm <= up_to { up_to } else { none }
  }

  // ANSWERS (answers.stet)

  fn stage(edit self, _home: Int, batch: tasks.Notify, take answer: Answer) {
    claim @has_same_contents(old self) and @stages_only(old self, batch)
    claim identical(@answers(batch), (old self).answers(batch) + [old answer])
    claim never panics

    @as_home.staged.get_or_insert_by(batch, () => Deque()).push_back(answer)
  }

  fn post_staged(edit self, home: Int, batch: tasks.Notify) -> (Posted, Size?) {
    spec answers = (old self).answers(batch)
    claim if answers.first() is some(first) {
      @has_posted_or_parked(old self, first.row, result.0)
        and identical(@answers(batch), answers[1..])
    } else {
      @has_same_contents(old self)
    }

    claim @stages_only(old self, batch) and result.1 == @answers(batch).first()?.number
    claim never panics except [count_one, sorted.SortedMap.count_one_more]

    (row, next) = @unstage(batch) else return (:done, none)
    (@post(home, row.shape(), row), next)
  }

  fn post_owed(edit self, _home: Int, batch: tasks.Notify, number: Size?) -> (Recovery?, Size?) {
    spec answers = (old self).answers(batch)

    // Only the answer that was named can leave its batch, and it's then posted or is the recovery.
    claim identical(@answers(batch), answers)
      or (answers.first() is some(first)
        and first.number == number
        and identical(@answers(batch), answers[1..])
        and if result.0 is some(recovery) {
          @has_same_contents(old self) and identical(recovery.row.value, first.row)
        } else {
          @has_posted(old self, first.row)
        })

    claim @stages_only(old self, batch) and result.1 == @answers(batch).first()?.number
    claim never panics except [count_one, sorted.SortedMap.count_one_more]

    first = (@as_home.staged.get(batch) else return (@as_home.recovery, none)).first()
      else return (@as_home.recovery, none)
    (front, shape) = (first.number, first.row.shape())
    if front != number or @as_home.recovery is not none { return (@as_home.recovery, front) }
    if take @end_overdue(shape) is some(term) {
      due = term.due
      return (@post_or_recover(term.into_row(), :lease(due)), front)
    }

    now = Clock.monotonic()
    (row, next) = @unstage(batch) else return (none, none)
    (@post_or_recover(row, :orphan(now)), next)
  }

  fn orphan(edit self, stripe: Int, batch: tasks.Notify) {
    claim @has_same_contents(old self) and identical(@as_home.staged, old @as_home.staged)
    claim not @as_home.staged.has(batch) or @as_home.orphans.has(batch)
    claim never panics except [sorted.SortedMap.count_one_more]

    if @as_home.staged.has(batch) { @as_home.orphans.push_unique(batch) }
    if not (@as_home.staged.has(batch) or @as_home.recovery is not none or stripe == wide_stripe) {
      return
    }

    now = Clock.monotonic()
    for _, edit bay in @bays {
      bay.alarms.ring(bay.takers, now)
      bay.alarms.ring(bay.readers, now)
    }
  }

  fn discard(edit self, _home: Int, batch: tasks.Notify) {
    claim @has_same_contents(old self) and @stages_only(old self, batch)
    claim not @as_home.staged.has(batch)
    claim never panics

    @as_home.staged.swap_remove(batch)
  }
}
