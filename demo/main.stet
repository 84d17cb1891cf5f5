// Counts the primes below 100,000 on three workers, which know only the space. One worker hangs on
// the first job, whose lease runs out. Another does that job, and only its answer is counted.

import cores
import tasks
import tuplespace { Space }

const limit = 100_000
const jobs = 20
const workers = 3
const lease = 200ms

fn is_prime(n: Int) -> Bool {
  n >= 2 and every d in 2..=n.isqrt() { n % d != 0 }
}

// A job is `("job", start, end)`, and an empty range means that there's no more work.
fn work() {
  loop {
    job = tuplespace.hold_leased([:text("job"), :any_int, :any_int], forever, lease)
    (start, end) = (job.row.int(1), job.row.int(2))
    if start == end { return }  // This drops the hold, so the next worker gets the row too.
    if start == 0 and job.try_number == 1 { _ = tasks.sleep(lease * 2) }  // The worker hangs.
    var count = 0
    for n in start..end { count += Int(is_prime(n)) }
    if not job.confirm_with([[:text("count"), :int(start), :int(count)]]) {
      Log.line("The job from {start} took too long, so it was left to another worker.")
    }
  }
}

fn lead() {
  span = limit / jobs
  for n in 0..jobs {
    tuplespace.post([:text("job"), :int(n * span), :int((n + 1) * span)])
  }

  var total = 0
  for _ in 0..jobs {
    total += tuplespace.remove([:text("count"), :any_int, :any_int], 1m).int(2)
  }

  tuplespace.post([:text("job"), :int(0), :int(0)])
  Console.print("There are {total} primes below {limit}.")
}

fn main() {
  with Space = tuplespace.new() {
    cores.each(workers + 1, thread => if thread == 0 { lead() } else { work() })
  }
}
