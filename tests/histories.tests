// Has callers on three cores make generated calls, and looks for one order of them that a plain
// list of rows explains. That's rules 1, 2, 4, 5 and 7 of NOTES.md, and a queue's order.

import concurrency_check { Next }
import cores
import random
import sim
import tasks
import tuplespace { Field, Part, Space }
import ../helpers/pauses { pause }
import ../helpers/queues { long_text, short_text }

// No two posts have the same number. A hold on a long row is kept in another way than a short one.
data Item { queue: Int, number: Int, is_long: Bool }

// A pattern that leaves the queue wild is wide.
data Wanted { queue: Int?, is_long: Bool? }

fn text_for(is_long: Bool) -> Str {
  if is_long { long_text } else { short_text }
}

fn Item.fields(self) -> [Field; 3] { [:int(@queue), :int(@number), :text(text_for(@is_long))] }

fn Item.of(row: tuplespace.Row) -> Item {
  item = Item { queue: row.int(0), number: row.int(1), is_long: row.text(2) == long_text }
  expect row.fields() == item.fields()
  item
}

fn Wanted.pattern(self) -> [Part; 3] {
  [
    if @queue is some(queue) { Part.int(queue) } else { Part.any_int },
    :any_int,
    if @is_long is some(is_long) { :text(text_for(is_long)) } else { :any_text },
  ]
}

fn Wanted.fits(self, item: Item) -> Bool {
  (@queue is none or @queue == item.queue) and (@is_long is none or @is_long == item.is_long)
}

// Numbers the starts and ends of calls, since many fall in the same millisecond.
port Ticks {
  next() -> Int
}

locked type Counter { count: Int = 0 }

Counter is Ticks {
  fn next(edit self) -> Int {
    @count += 1
    @count
  }
}

data Instant { tick: Int, time: MonotonicTime }

fn now() -> Instant { Instant { tick: Ticks.next(), time: Clock.monotonic() } }

// An offer is a post or a put-back, and is known by the tick at which it began. A postponed row
// comes back with no offer, so no read may overlook it.
type Effect =
  | offered(Item)
  | offer_returned(Int)
  | came_back(Item)
  | saw(Wanted, Item)
  | took(Wanted, Item)
  | saw_none(Wanted)
  | took_none(Wanted)

// The effect came at one moment between the start and the end.
data Event { effect: Effect, start: Instant, end: Instant }

fn Event.precedes(self, other: Event) -> Bool {
  @end.tick < other.start.tick or @end.time < other.start.time
}

type Action = read | remove | confirm | abandon | lease | lapse | postpone | lease_and_postpone
data Ask { action: Action, wanted: Wanted, timeout: Duration? }
type Request = post(Item) | ask(Ask)

// A postponed row's return has no place in the order of its caller's own events.
type History { events: List<Event> = [], returns: List<History> = [] }

const delay = 2ms

fn History.offer(edit self, item: Item, start: Instant) {
  end = now()
  @events.push(Event { effect: :offered(item), start, end })
  @events.push(Event { effect: :offer_returned(start.tick), start, end })
}

fn History.postponed(edit self, item: Item, start: Instant) {
  from = Instant { ..start, time: start.time + delay }
  to = Instant { tick: Int.max_value(), time: Clock.monotonic() + delay }
  @returns.push(History { events: [Event { effect: :came_back(item), start: from, end: to }] })
}

fn History.answer(edit self, ask: Ask, start: Instant, row: tuplespace.Row?) {
  if row is some(found) {
    (wanted, item) = (ask.wanted, Item.of(found))
    effect: Effect = if ask.action is :read { :saw(wanted, item) } else { :took(wanted, item) }
    @events.push(Event { effect, start, end: now() })
    return
  }

  // Nobody stays asleep beside a match, so there was none when the time ran out.
  deadline = Instant { ..start, time: start.time + (ask.timeout else 0s) }
  effect: Effect = if ask.action is :read { :saw_none(ask.wanted) } else { :took_none(ask.wanted) }
  @events.push(Event { effect, start: deadline, end: now() })
}

fn get_row(ask: Ask) -> tuplespace.Row? {
  pattern = ask.wanted.pattern()
  if ask.action is :read {
    timeout = ask.timeout else return tuplespace.try_read(pattern)
    return tuplespace.read(pattern, timeout) catch :timed_out { none }
  }

  timeout = ask.timeout else return tuplespace.try_remove(pattern)
  tuplespace.remove(pattern, timeout) catch :timed_out { none }
}

fn get_hold(ask: Ask) -> tuplespace.Hold? {
  timeout = ask.timeout else return tuplespace.try_hold(ask.wanted.pattern())
  tuplespace.hold(ask.wanted.pattern(), timeout) catch :timed_out { none }
}

fn dawdle() {
  if Sim.below(3) == 0 { pause(2ms) }
}

fn History.make(edit self, request: Request) {
  start = now()
  ask = match request {
    :post(item) => {
      tuplespace.post(item.fields())
      return @offer(item, start)
    }
    :ask(ask) => ask
  }

  if ask.action is :read | :remove { return @answer(ask, start, get_row(ask)) }
  if ask.action is :lease | :lapse | :lease_and_postpone { return @make_leased(ask, start) }
  held = get_hold(ask) else return @answer(ask, start, none)
  @answer(ask, start, held.row)
  dawdle()
  if ask.action is :confirm { return held.confirm() }
  (item, ended_at) = (Item.of(held.row), now())
  if ask.action is :postpone {
    held.postpone(delay)
    return @postponed(item, ended_at)
  }

  held.abandon()
  @offer(item, ended_at)
}

// The holder races a short lease to confirm or postpone, or has a lease of zero.
fn History.make_leased(edit self, ask: Ask, start: Instant) {
  (pattern, lease) = (ask.wanted.pattern(), if ask.action is :lapse { 0s } else { 2ms })
  held = if ask.timeout is some(timeout) {
    tuplespace.hold_leased(pattern, timeout, lease) catch :timed_out {
      return @answer(ask, start, none)
    }
  } else {
    tuplespace.try_hold_leased(pattern, lease) else return @answer(ask, start, none)
  }

  @answer(ask, start, held.row)
  (item, latest) = (Item.of(held.row), Clock.monotonic() + lease)
  dawdle()
  if ask.action is :lease_and_postpone {
    ended_at = now()
    if held.postpone(delay) { return @postponed(item, ended_at) }
  } else if held.confirm() {
    return
  }

  // The row went back when the lease ran out, however long ago that was.
  (from, to) = (Instant { ..start, time: start.time + lease }, Instant { ..now(), time: latest })
  @events.push(Event { effect: :offered(item), start: from, end: to })
  @events.push(Event { effect: :offer_returned(from.tick), start: from, end: to })
}

// Each queue's available rows, oldest first, with the offer that has yet to return, if there's one.
type Shelf = List<(Item, Int?)>

// Whether a call can't pass over these rows. Rule 5 has one exception: a wide read may overlook a
// row whose offer hasn't returned.
fn must_notice(rows: Shelf, wanted: Wanted, is_read: Bool) -> Bool {
  may_overlook = is_read and wanted.queue is none
  rows.any(((item, pending)) => wanted.fits(item) and not (may_overlook and pending is not none))
}

// Applies an effect, and returns false if the rules don't allow it now.
fn apply(edit shelf: Shelf, event: Event) -> Bool {
  match event.effect {
    :offered(item) => shelf.push((item, event.start.tick))
    :came_back(item) => shelf.push((item, none))
    :offer_returned(tick) => {
      for edit entry in shelf {
        if entry.1 == tick { entry.1 = none }
      }
    }
    :saw(wanted, item) | :took(wanted, item) => {
      is_read = event.effect is :saw(_, _)
      at = shelf.find_where(entry => entry.0 == item) else return false
      older = shelf[..at].filter(entry => entry.0.queue == item.queue)
      if not wanted.fits(item) or must_notice(older, wanted, is_read) { return false }
      if not is_read { _ = shelf.remove(at) }
    }
    :saw_none(wanted) => return not must_notice(shelf, wanted, is_read: true)
    :took_none(wanted) => return not must_notice(shelf, wanted, is_read: false)
  }

  // No rule orders the rows of different queues, so the search needn't try each way to mix them.
  shelf.sort_by(entry => entry.0.queue)
  true
}

// How many of each caller's events have been put in order, and the rows that they leave.
data Progress { counts: List<Int>, shelf: Shelf }

fn is_explained(histories: [History]) -> Bool {
  first = Progress { counts: List.filled(histories.size, 0), shelf: [] }
  outcome = concurrency_check.search(first, progress => progress, 100_000, progress => {
    heads = List.filled_by(histories.size, n => histories[n].events.get(progress.counts[n]))
    if heads.all(head => head is none) { return none }
    var likely = List<Progress>()
    for n, head in heads {
      event = head else continue
      if heads.any(other => other is some(rival) and rival.precedes(event)) { continue }
      var next = copy progress
      next.counts[n] += 1
      if apply(edit next.shelf, event) { likely.push(next) }
    }

    Next { place: progress.counts.sum(), likely }
  })

  outcome is :explained
}

// Whatever is left at the end is taken too, so that a row which was lost or doubled shows.
fn drain() -> History {
  var history = History {}
  ask = Ask { action: :remove, wanted: Wanted { queue: none, is_long: none }, timeout: none }
  while history.events.last()?.effect is not some(:took_none(_)) { history.make(:ask(ask)) }
  history
}

fn check(plans: [List<Request>]) {
  histories = simulate(only: [], () => cores.map(plans, plan => {
    var history = History {}
    for request in plan {
      dawdle()
      history.make(request)
    }

    history
  }))

  pause(2 * delay)
  expect is_explained(histories + histories.flat_map(history => history.returns) + [drain()])
}

fn any_request(edit rng: random.Rng, number: Int) -> Request {
  if rng.below(5) < 2 {
    return :post(Item { queue: rng.below(2), number, is_long: rng.below(2) == 0 })
  }

  :ask(Ask {
    action: Action.all[rng.below(Action.all.size)],
    wanted: Wanted { queue: [0, 1].get(rng.below(4)), is_long: [true, false].get(rng.below(4)) },
    timeout: [0s, 5ms].get(rng.below(3)),
  })
}

with Space = tuplespace.new(), Ticks = Counter {}

test "posts, reads, takes and holds on three cores have the results of one order" (seed: u64) {
  var rng = random.new(seed)
  check(List.filled_by(3, core => List.filled_by(6, n => any_request(edit rng, 10 * core + n))))
}

// Here all the rows go to one home, while two callers keep visiting it.
test "wide calls that race a poster get its rows in order" (seed: u64) {
  var rng = random.new(seed)
  posts = List.filled_by(8, number => {
    Request.post(Item { queue: 0, number, is_long: rng.below(2) == 0 })
  })

  check(
    [posts] + List.filled_by(2, _ => List.filled_by(4, _ => Request.ask(Ask {
      action: Action.all[rng.below(Action.all.size)],
      wanted: Wanted { queue: none, is_long: [true, false].get(rng.below(3)) },
      timeout: [5ms].get(rng.below(2)),
    })))
  )
}

// The judge itself has to refuse what the rules forbid. Each effect here has its two ticks.
fn explains(callers: [List<(Effect, Int, Int)>]) -> Bool {
  time = Clock.monotonic()
  is_explained(callers.map(effects => History {
    events: effects.map(((effect, start, end)) => {
      Event { effect, start: Instant { tick: start, time }, end: Instant { tick: end, time } }
    }),
  }))
}

test "only a wide read may overlook a row, and only until its post has returned" {
  item = Item { queue: 0, number: 0, is_long: false }
  (narrow, wide) = (Wanted { queue: 0, is_long: none }, Wanted { queue: none, is_long: none })
  miss = each(Effect.saw_none(wide), :saw_none(narrow), :took_none(wide))
  returned_at = each(4, 9)
  is_allowed = explains([
    [(:offered(item), 1, returned_at), (:offer_returned(1), 1, returned_at)],
    [(:saw(narrow, item), 2, 3), (miss, 5, 6)],
  ])

  expect is_allowed == (miss == :saw_none(wide) and returned_at == 9)
}
