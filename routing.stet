// Which stripes a call has to lock, and the steps that span several of them.
//
// A row's home is the stripe that its shape and leading field hash to. A pattern with a leading
// value has the same home as its matches. A *wide* pattern begins with a wildcard, so its matches
// may be in any stripe.

part of tuplespace

const stripe_bits = 5
const stripe_count = 1 << stripe_bits

fn new_stripes() -> List<Stripe> { List.filled_by(stripe_count, _ => Stripe {}) }

fn stripe_of(lead: u64) -> Int { Int(lead >> (64 - stripe_bits)) }

fn get(pattern: Pattern, mode: Mode) -> Row? {
  if pattern.lead() is some(lead) { return Space.get(stripe_of(lead), pattern, mode) }

  // A random start keeps a busy stripe from starving the others.
  start = Random.below(stripe_count)

  // The first pass holds one lock at a time. It can miss every match while rows come and go, so
  // only the second can tell that there's none.
  search(start, pattern, mode) else atomic Space { search(start, pattern, mode) }
}

fn search(start: Int, pattern: Pattern, mode: Mode) -> Row? {
  for step in 0..stripe_count {
    if Space.get((start + step) % stripe_count, pattern, mode) is some(found) { return found }
  }

  none
}
