// Which stripe a call goes to, and the calls that span several.
//
// A row's home is the stripe that its shape and leading field hash to. A pattern with a leading
// value has the same home as its matches and sleeps there, so each of its calls is one step under
// one lock. A *wide* pattern begins with a wildcard, so its matches may be in any stripe.
//
// Only a trusted package may hold two locks at once, so wide patterns work one lock at a time:
// - A wide sleeper lies down in the wide stripe, which is no row's home, and gets a turn there. It
//   then visits each home, which says whether it has a match, and takes a list of what the wide
//   sleepers are waiting for. A row that may match one of those is *watched*.
// - A home's *era* is the latest wide turn that has visited it. A sleeper at home notes the era in
//   which it came, so the wide sleepers that have waited longer are those with turns up to that.
// - A home doesn't place a watched row until the wide stripe has said that none of those takes it.
//   A wide sleeper with a later turn is either behind the home's own taker, or has yet to visit.
// - A sleeper that's still visiting may have an older match on the row's shelf. So if there are
//   rows there, it's made to start again, and isn't given this one out of order.

part of tuplespace

const stripe_bits = 5
const stripe_count = 1 << stripe_bits
const wide_stripe = stripe_count

// This stripe is hardly ever edited, so any number of threads can ask it where a Hold came from.
const quiet_stripe = stripe_count + 1

fn new_stripes() -> List<Stripe> {
  List.filled_by(stripe_count + 2, stripe => new_stripe(is_wide: stripe == wide_stripe))
}

fn new_stripe(is_wide: Bool) -> Stripe {
  Stripe { as_wide: if is_wide { Wide { watchers: Watchers.new() } } else { none } }
}

fn stripe_of(lead: u64) -> Int { Int(lead >> (64 - stripe_bits)) }

fn home_of(row: Row) -> Int {
  proved require row.is_valid()
  claim never panics

  stripe_of(row.lead())
}

// Ends a request, and puts back the row if it has taken one. It's safe to repeat.
fn give_up(ticket: Ticket) {
  claim Space.recover_next never called and Space.post_owed never called

  if ticket.bed?.mode is some(:lease(_)) { return withdraw(ticket) }
  finish_by(Space.cancel(ticket.stripe, ticket), relay_from_cleanup)
}

// Gets a row without waiting.
fn get(parts: [Part], mode: Mode) -> Found? {
  pattern = Pattern(parts)
  if rows.lead_for(pattern.shape, parts) is some(lead) {
    return get_from(stripe_of(lead), pattern, mode)
  }

  // A search alone could miss every match while rows come and go. Lying down catches those.
  match take get_or_enlist_wide(pattern, mode) {
    :found(found) => found
    :asleep(wait, alarm) => {
      _ = check_alarm(wait.ticket, parts, alarm)
      collect(wait)
    }
  }
}

fn get_from(stripe: Int, pattern: Pattern, mode: Mode) -> Found? {
  if mode is :read {
    match take Space.peek(stripe, pattern) {
      :row(row) => return Found { row }
      :nowhere => return none
      :unsure => {}
    }
  }

  when_caught_up(stripe, pattern.shape, () => Space.get(stripe, pattern, mode))
}

type Attempt = found(Found) | asleep(OpenWait, alarm: Time)

inline fn get_or_enlist(parts: [Part], mode: Mode, may_pause: Bool = false) -> Attempt {
  pattern = Pattern(parts)
  lead = rows.lead_for(pattern.shape, parts) else return get_or_enlist_wide(pattern, mode)
  home = stripe_of(lead)
  if mode is :read and take Space.peek(home, pattern) is :row(row) { return :found(Found { row }) }
  var pace: Pace = if may_pause and mode is not :read { :arriving } else { :unpaced }
  loop {
    match take when_caught_up(
      home,
      pattern.shape,
      () => Space.get_or_enlist(home, pattern, mode, pace),
    ) {
      :found(found) => return :found(found)
      :asleep(ticket, alarm) => return :asleep(OpenWait { ticket }, alarm)
      :pause(pause) => {
        pause.make()
        pace = :after(pause)
      }
    }
  }
}

fn get_or_enlist_wide(pattern: Pattern, mode: Mode) -> Attempt {
  loop {
    if take search(pattern, mode) is some(found) { return :found(found) }
    (ticket, visit) = Space.enlist_wide(wide_stripe, pattern, mode)
    wait = OpenWait { ticket }
    if visit_homes(pattern, visit) is :no_match(due) and Space.end_visits(wide_stripe, ticket) {
      return :asleep(wait, due)
    }

    // It has to get up before it takes a match, or a post could give it a second row.
    if take collect(wait) is some(found) { return :found(found) }
  }
}

fn search(pattern: Pattern, mode: Mode) -> Found? {
  // A random start keeps a busy stripe from starving the others.
  start = Random.below(stripe_count)
  for step in 0..stripe_count {
    if take get_from((start + step) % stripe_count, pattern, mode) is some(found) { return found }
  }

  none
}

fn visit_homes(pattern: Pattern, visit: Visit) -> VisitReport {
  var first_due = end_of_time
  for home in 0..stripe_count {
    match when_caught_up(home, pattern.shape, () => Space.watch(home, pattern, visit)) {
      :has_match => return :has_match
      :no_match(due) => first_due = min(first_due, due)
    }
  }

  :no_match(first_due)
}

// Ends a wait, and returns its row if one has come.
fn collect(take wait: OpenWait) -> Found? {
  found = Space.collect(wait.ticket.stripe, wait.ticket)
  wait.cancel_cleanup()
  found
}
