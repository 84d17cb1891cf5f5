// Which stripes a call has to lock, and the steps that span several of them.
//
// A row's home is the stripe that its shape and leading field hash to. A pattern with a leading
// value has the same home as its matches. A *wide* pattern begins with a wildcard, so its matches
// may be in any stripe.

part of tuplespace

const stripe_bits = 5
const stripe_count = 1 << stripe_bits

const wrong_space = "a Hold was ended under a space that it didn't come from"

fn new_stripes(space: tasks.Notify) -> List<Stripe> {
  List.filled_by(stripe_count, _ => Stripe { space })
}

fn stripe_of(lead: u64) -> Int { Int(lead >> (64 - stripe_bits)) }

fn home_of(row: Row) -> Int { stripe_of(row.lead()) }

fn offer(take row: Row) { Space.store(home_of(row), row) }

// Ends a request, and puts back the row if it has taken one. It's safe to repeat.
fn give_up(ticket: Ticket) {
  match Space.cancel(ticket.stripe, ticket) {
    :done => {}
    :wrong_space => panic(wrong_space)
    :put_back(home) => atomic Space[ticket.stripe, home] {
      if Space.close(ticket.stripe, ticket) is some(row) { offer(row) }
    }
  }
}

fn get(pattern: Pattern, mode: Mode) -> Found? {
  if pattern.lead() is some(lead) { return Space.get(stripe_of(lead), pattern, mode) }

  // A random start keeps a busy stripe from starving the others.
  start = Random.below(stripe_count)

  // The first pass holds one lock at a time. It can miss every match while rows come and go, so
  // only the second can tell that there's none.
  search(start, pattern, mode) else atomic Space { search(start, pattern, mode) }
}

fn search(start: Int, pattern: Pattern, mode: Mode) -> Found? {
  for step in 0..stripe_count {
    if Space.get((start + step) % stripe_count, pattern, mode) is some(found) { return found }
  }

  none
}
