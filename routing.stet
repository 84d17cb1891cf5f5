// Which stripes a call has to lock, and the steps that span several of them.
//
// A row's home is the stripe that its shape and leading field hash to. A pattern with a leading
// value has the same home as its matches, and sleeps there. A *wide* pattern begins with a
// wildcard, so its matches may be in any stripe. It sleeps in one more stripe, which is no row's
// home, and which a post locks only if its own stripe has been told to watch the row's shape.

part of tuplespace

const stripe_bits = 5
const stripe_count = 1 << stripe_bits
const wide_stripe = stripe_count

const wrong_space = "a Hold was ended under a space that it didn't come from"

fn new_stripes(space: tasks.Notify) -> List<Stripe> {
  List.filled_by(stripe_count + 1, _ => Stripe { space })
}

fn stripe_of(lead: u64) -> Int { Int(lead >> (64 - stripe_bits)) }

fn home_of(row: Row) -> Int { stripe_of(row.lead()) }

fn offer(take row: Row) {
  home = home_of(row)
  var watched_row = Space.post(home, row)
  if watched_row is none { return }
  atomic Space[home, wide_stripe] {
    if watched_row.take() is some(same_row) { offer_to_all(home, same_row) }
  }
}

// The caller has to hold the locks of the row's home and of the wide stripe.
fn offer_to_all(home: Int, take row: Row) {
  shape = row.shape
  Space.show_readers(home, row)
  Space.show_readers(wide_stripe, row)
  near = Space.first_taker(home, row)
  wide = Space.first_taker(wide_stripe, row)
  if has_waited_longer(wide, near) {
    Space.deliver(wide_stripe, row, wide)
  } else {
    Space.deliver(home, row, near)
  }

  if not Space.has_class_of(wide_stripe, shape) { Space.unwatch(home, shape) }
}

fn has_waited_longer(taker: Taker?, rival: Taker?) -> Bool {
  first = taker else return false
  second = rival else return true
  first.turn < second.turn
}

// Ends a request, and puts back the row if it has taken one. It's safe to repeat.
fn give_up(ticket: Ticket) {
  match Space.cancel(ticket.stripe, ticket) {
    :done => {}
    :wrong_space => panic(wrong_space)
    :put_back(home) => atomic Space[ticket.stripe, home, wide_stripe] {
      if take Space.close(ticket.stripe, ticket) is some(row) { offer_to_all(home, row) }
    }
  }
}

fn get(pattern: Pattern, mode: Mode) -> Found? {
  if pattern.lead() is some(lead) { return Space.get(stripe_of(lead), pattern, mode) }

  // The first pass holds one lock at a time. It can miss every match while rows come and go, so
  // only the second can tell that there's none.
  search(pattern, mode) else atomic Space { search(pattern, mode) }
}

type Attempt = found(Found) | asleep(Ticket)

// Looking for a row and lying down are one step, so that no post can come between them.
fn get_or_enlist(pattern: Pattern, mode: Mode) -> Attempt {
  if pattern.lead() is some(lead) {
    home = stripe_of(lead)
    return atomic Space[home] {
      if take Space.get(home, pattern, mode) is some(found) { return :found(found) }
      :asleep(Space.enlist(home, pattern, mode, Space.next_turn(home)))
    }
  }

  if take search(pattern, mode) is some(found) { return :found(found) }
  atomic Space {
    if take search(pattern, mode) is some(found) { return :found(found) }
    :asleep(enlist_wide(pattern, mode))
  }
}

fn search(pattern: Pattern, mode: Mode) -> Found? {
  // A random start keeps a busy stripe from starving the others.
  start = Random.below(stripe_count)
  for step in 0..stripe_count {
    if take Space.get((start + step) % stripe_count, pattern, mode) is some(found) { return found }
  }

  none
}

// Each stripe counts its own turns. A wide sleeper takes one that's past them all, and moves them
// all past its own, so its turn can be compared with anyone's. The caller has to hold every lock.
fn enlist_wide(pattern: Pattern, mode: Mode) -> Ticket {
  var turn = 0
  for stripe in 0..stripe_count { turn = max(turn, Space.next_turn(stripe)) }
  for stripe in 0..stripe_count { Space.watch(stripe, pattern.shape(), turn) }
  Space.enlist(wide_stripe, pattern, mode, turn)
}
