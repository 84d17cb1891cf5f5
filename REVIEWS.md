# Reviews

## 2027-01-09, after postponing was added
Three bugs: one loses a row, and two take minutes where a second would do. Each was seen in a built program that added this package as README.md says, on four cores.

### Bugs
**1. A worker with a limit on CPU time loses its row, or one of its answers, if many delays have just ended.**

```stet
with Space = tuplespace.new() {
  until = Clock.monotonic() + 4s
  for n in 0..3_000_000 {
    tuplespace.post([:text("job"), :int(n)])
    tuplespace.hold([:text("job"), :any_int], 0s).postpone(until - Clock.monotonic())
  }

  tuplespace.post([:text("job"), :int(-1)])
  tasks.isolated(limits: tasks.Limits { cpu: :total(100ms) }, () => {
    job = tuplespace.hold([:text("job"), :any_int], 0s)
    _ = tasks.sleep(until - Clock.monotonic() + 10ms)
    job.abandon()
  }) catch tasks.StopReport(_) {}

  // Now remove every ("job", any integer).
}
```
- Right: 3,000,001 rows. An abandoned take puts its row back (SPEC.md), and no row is lost, even if its worker is stopped (NOTES.md, rules 2 and 5).
- Seen, in every run: 3,000,000 rows, without ("job", -1). The log ends with "the cleanup of a acme/tuplespace/tuplespace.Guard wasn't run: the cleanups that led to it kept stopping".
- The row is also lost if the worker panics in place of abandoning. So is one under a lease of 30 s, which hadn't come back 31 s later.
- If the worker confirms with three answers, of which the second is for the same queue, the take is permanent and only the first and third are posted. Rule 7 says all or none.
- 500,000 postponed rows with a text of 4,000 bytes are enough, and so are a million with 1,000 bytes. Nothing was lost with two million short rows, with a limit of 1 s and five million, or with no limit.

**2. Postponing slows in proportion to the idle workers, if each row is due sooner than the last.**
- Input: 10,000 tasks on one thread loop on `hold(("job", any integer), forever)`. Each postpones its job for the time in the row, and posts ("ack"). Another task posts 100,000 jobs, and waits for the ("ack") after each. Job n is put off for an hour plus 100,000 - n seconds, as if a schedule were loaded latest first. None comes due during the run.
- Right: about as long as the same jobs earliest first, which took 0.13 s. Random delays took 0.18 s. SPEC.md has a call examine few sleepers, and README.md has a sleeper wake for nothing once or twice in the length of a delay.
- Seen: 279 s. It's 22 s with 1,000 workers, and 1.9 s with 100.

**3. Many small rows that stay slow the larger ones that come and go behind them, about 80 times over.**
- Input: post ("doc", -1 - n, "") for a million n. Then, five million times, post ("doc", n, a text of 4,000 bytes) and remove ("doc", n, any text).
- Right: a few seconds. The same rounds took 1.4 s behind one row, and rounds with an empty text took 1.0 s behind the million. README.md says that rows which stay don't slow those that come and go.
- Seen: 117 s. With a text of a million bytes, 2,000 rounds took 12 s, against 0.16 s behind one row.

### For the owner to decide
README.md or NOTES.md names each of these, except the third.
- **Should one call pay for all the delays that have ended?** It's an open question in NOTES.md. Beside bug 1, that cost counts against the caller's own limit: after a million delays had ended, a worker with 100 ms of CPU time was stopped just for abandoning its row.
- **Should every idle worker wake for each postponed row?** With 10,000 of them, 1,000 rows that came due 10 ms apart used 8 s of CPU time in 11 s. With ten workers, they used 0.1 s.
- **May a rare call slow in proportion to the postponed rows?** NOTES.md says that none does, which is true on average. The 524,289th `postpone` took 6 ms, and those at twice, four and eight times as many took 13, 29 and 82 ms.
- **Should fields past the 64th be indexed?** Reading each of 20,000 rows took 18 s if they differed only in the 65th field, and 26 ms if in the 64th.

### Tried, with no fault found
- 1.3 million postponements on four threads, by 4 to 120 workers, with short and long rows, narrow and wide patterns, with and without leases, beside readers. No row came back early, had two holders, had the wrong try or was lost.
- Postponing the empty row, NaNs, both zeros, infinity, the least integer and text with a NUL. Timeouts from 1 µs, just after a long computation.
- A worker with 1 MB of memory that postpones 100,000 rows and brings them back, and one that panics with 100,000 holds.
- Both of README.md's examples, in a new project.

### What's called proved
I made these five slips together in a copy, and `stet prove` still passed. None is in the code, and I didn't run the tests on them. README.md now says that these parts are only tested.
- A delay or a lease of an hour or more never ends. The claims share `times.end_of` with the code, and its own claims allow that.
- A new lease is half as long as was asked for.
- Confirming a long row's hold drops every lease and postponed row in its stripe.
- A row that comes back from a lease or a delay isn't passed on to the wide sleepers who want it.
- A postponed row is put back early while another is on its way back. This is a case that the claims on `Stripe.lapse` leave out.
