// Counts the primes below 100,000 on three workers, which know only the space. Each worker gives
// up on its first job, and the job goes back for whoever is free.

import cores
import tuplespace { Space }

const limit = 100_000
const jobs = 20
const workers = 3

fn is_prime(n: Int) -> Bool {
  n >= 2 and every d in 2..=n.isqrt() { n % d != 0 }
}

// A job is `("job", start, end)`, and an empty range means that there's no more work.
fn work() {
  var is_first = true
  loop {
    job = tuplespace.hold([:text("job"), :any_int, :any_int], forever)
    (start, end) = (job.row.int(1), job.row.int(2))
    if start == end { return }  // This drops the hold, so the next worker gets the row too.
    if is_first {
      is_first = false
      job.abandon()
      continue
    }

    var count = 0
    for n in start..end { count += Int(is_prime(n)) }
    tuplespace.post([:text("count"), :int(start), :int(count)])
    job.confirm()
  }
}

fn lead() {
  span = limit / jobs
  for n in 0..jobs {
    tuplespace.post([:text("job"), :int(n * span), :int((n + 1) * span)])
  }

  var total = 0
  for _ in 0..jobs {
    total += tuplespace.remove([:text("count"), :any_int, :any_int], 1m).int(2)
  }

  tuplespace.post([:text("job"), :int(0), :int(0)])
  Console.print("There are {total} primes below {limit}.")
}

fn main() {
  with Space = tuplespace.new() {
    cores.each(workers + 1, thread => if thread == 0 { lead() } else { work() })
  }
}
