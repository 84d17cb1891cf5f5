# Reviews

## 2027-01-09, after postponing was added
Three bugs: one loses a row, and two take minutes where a second would do. Each was seen in a built program that added this package as README.md says, on four cores.

### Bugs
**1. A worker with a limit on CPU time loses its row, or one of its answers, if many delays have just ended.**

```stet
with Space = tuplespace.new() {
  until = Clock.monotonic() + 4s
  for n in 0..3_000_000 {
    tuplespace.post([:text("job"), :int(n)])
    tuplespace.hold([:text("job"), :any_int], 0s).postpone(until - Clock.monotonic())
  }

  tuplespace.post([:text("job"), :int(-1)])
  tasks.isolated(limits: tasks.Limits { cpu: :total(100ms) }, () => {
    job = tuplespace.hold([:text("job"), :any_int], 0s)
    _ = tasks.sleep(until - Clock.monotonic() + 10ms)
    job.abandon()
  }) catch tasks.StopReport(_) {}

  // Now remove every ("job", any integer).
}
```
- Right: 3,000,001 rows. An abandoned take puts its row back (SPEC.md), and no row is lost, even if its worker is stopped (NOTES.md, rules 2 and 5).
- Seen, in every run: 3,000,000 rows, without ("job", -1). The log ends with "the cleanup of a acme/tuplespace/tuplespace.Guard wasn't run: the cleanups that led to it kept stopping".
- The row is also lost if the worker panics in place of abandoning. So is one under a lease of 30 s, which hadn't come back 31 s later.
- If the worker confirms with three answers, of which the second is for the same queue, the take is permanent and only the first and third are posted. Rule 7 says all or none.
- 500,000 postponed rows with a text of 4,000 bytes are enough, and so are a million with 1,000 bytes. Nothing was lost with two million short rows, with a limit of 1 s and five million, or with no limit.

**2. Postponing slows in proportion to the idle workers, if each row is due sooner than the last.**
- Input: 10,000 tasks on one thread loop on `hold(("job", any integer), forever)`. Each postpones its job for the time in the row, and posts ("ack"). Another task posts 100,000 jobs, and waits for the ("ack") after each. Job n is put off for an hour plus 100,000 - n seconds, as if a schedule were loaded latest first. None comes due during the run.
- Right: about as long as the same jobs earliest first, which took 0.13 s. Random delays took 0.18 s. SPEC.md has a call examine few sleepers, and README.md has a sleeper wake for nothing once or twice in the length of a delay.
- Seen: 279 s. It's 22 s with 1,000 workers, and 1.9 s with 100.

**3. Many small rows that stay slow the larger ones that come and go behind them, about 80 times over.**
- Input: post ("doc", -1 - n, "") for a million n. Then, five million times, post ("doc", n, a text of 4,000 bytes) and remove ("doc", n, any text).
- Right: a few seconds. The same rounds took 1.4 s behind one row, and rounds with an empty text took 1.0 s behind the million. README.md says that rows which stay don't slow those that come and go.
- Seen: 117 s. With a text of a million bytes, 2,000 rounds took 12 s, against 0.16 s behind one row.

### For the owner to decide
README.md or NOTES.md names each of these, except the third.
- **Should one call pay for all the delays that have ended?** It's an open question in NOTES.md. Beside bug 1, that cost counts against the caller's own limit: after a million delays had ended, a worker with 100 ms of CPU time was stopped just for abandoning its row.
- **Should every idle worker wake for each postponed row?** With 10,000 of them, 1,000 rows that came due 10 ms apart used 8 s of CPU time in 11 s. With ten workers, they used 0.1 s.
- **May a rare call slow in proportion to the postponed rows?** NOTES.md says that none does, which is true on average. The 524,289th `postpone` took 6 ms, and those at twice, four and eight times as many took 13, 29 and 82 ms.
- **Should fields past the 64th be indexed?** Reading each of 20,000 rows took 18 s if they differed only in the 65th field, and 26 ms if in the 64th.

### Tried, with no fault found
- 1.3 million postponements on four threads, by 4 to 120 workers, with short and long rows, narrow and wide patterns, with and without leases, beside readers. No row came back early, had two holders, had the wrong try or was lost.
- Postponing the empty row, NaNs, both zeros, infinity, the least integer and text with a NUL. Timeouts from 1 µs, just after a long computation.
- A worker with 1 MB of memory that postpones 100,000 rows and brings them back, and one that panics with 100,000 holds.
- Both of README.md's examples, in a new project.

### What's called proved
I made these five slips together in a copy, and `stet prove` still passed. None is in the code, and I didn't run the tests on them. README.md now says that these parts are only tested.
- A delay or a lease of an hour or more never ends. The claims share `times.end_of` with the code, and its own claims allow that.
- A new lease is half as long as was asked for.
- Confirming a long row's hold drops every lease and postponed row in its stripe.
- A row that comes back from a lease or a delay isn't passed on to the wide sleepers who want it.
- A postponed row is put back early while another is on its way back. This is a case that the claims on `Stripe.lapse` leave out.

## 2027-01-09, a second look: answers, sleepers and stops
Three more bugs. The first loses answers, the second holds up a post and can lose one too, and the third takes a minute where 30 ms would do. The code is unchanged since the review above, but none of these needs a delay or a lease that runs out. Each was seen in a built program that added this package, on four cores.

### Bugs
**1. A worker with a limit on CPU time confirms its job, but only some of its answers are posted, if many workers are waiting for them.**

Three threads each run 1,000 tasks, which loop on `hold_leased([:any_text, :any_int], 3s, lease: 30s)` and confirm. Once they're asleep, a fourth thread does this:
```stet
tuplespace.post([:text("split")])
tasks.isolated(limits: tasks.Limits { cpu: :total(100ms) }, () => {
  job = tuplespace.hold([:text("split")], 0s)
  job.confirm_with(List.filled_by(300_000, n => [:text("part"), :int(n)]))
}) catch tasks.StopReport(_) {}
```
- Right: 300,000 answers, counting those confirmed and those left in the space, or else none and ("split") back. That's so even if the worker is stopped (NOTES.md, rule 7).
- Seen, in 10 runs of 12: 94,000 to 145,000 answers, and ("split") gone for good. The caller gets the same StopReport as when all or none were posted. The log says "the cleanup of a acme/tuplespace/tuplespace.Owed wasn't run: the cleanups that led to it kept stopping".
- It also happened with 100 tasks a thread (1 run of 3), and with a limit of 1 s and two million answers (2 of 4).
- It needs no wide pattern or lease. With 100 tasks a thread on `remove([:text("part"), :any_int], 3s)`, a limit of 1 s and three million answers, 187,207 were lost in 1 run of 6.
- Nothing was lost with a limit of 100 s.

**2. Threads that poll with a wide pattern hold up the post of a large row, even one of another shape.**
- Input: 20 tasks wait to remove ("doc", any integer, "want n"), and 20 more to remove (any text, any integer, "want n"), each with its own n. Three other threads loop on `try_remove([:any_int, :any_float])`, which never matches. One task posts ("doc", n, a text of 16 MB) and removes it, 100 times.
- Right: about 1.2 s, as with no pollers or one. README.md says that a post never waits.
- Seen: 90 s. With 4 MB it's 10 to 12 s, against 0.23 s, and two pollers are enough. With 100 KB it hardly shows.
- It can lose the row too. I gave ("doc", 16 MB) as the only answer of a worker with 100 ms of CPU time, beside ten sleepers of each kind on that shape and the same pollers. In 1 run of 30, the job was gone and the answer never came, against rule 7.

**3. A post slows in proportion to the sleepers, if they have wildcards in different places.**
- Input: 10,000 subscribers wait to read rows of 16 fields. Each pattern is "event", the subscriber's number, and 14 optional filters, each of which is a digit or `:any_int` at random. Then 100,000 rows are posted that match nobody.
- Right: about 30 ms, as when every filter is a digit. SPEC.md has a post examine few sleepers, and README.md gives no exception for this.
- Seen: 55 s. It's 6.4 s with 12 fields, and 0.36 s with 8.
- A row that many of them want is far worse. I made the second field and every digit 0, and posted one row that matched nobody and then one that matched all 10,000. That one post took 7 s, against 3 ms with no wildcards.

### For the owner to decide
- **Should a lease run, and count as a try, while its taker's thread is too busy to wake it?** NOTES.md says that it does. I ran README.md's worker as several tasks on one thread, with a lease of 30 ms and a `solve` that computes for 10 ms and never fails, and posted 20 jobs at once. One task finished all 20. Thirty tasks set 12 aside as "failed", and 100 tasks set 18 aside. So adding workers makes good jobs fail, and README.md doesn't warn of it.

### Tried, with no fault found
- 15,600 workers stopped by limits on CPU time, on 4 and 32 threads, as they held, postponed and confirmed five million jobs with two answers each, under leases of up to 200 µs or none. Every answer came once and in order.
- Each way to take and end a hold, on rows of up to 64 MB, by narrow and wide patterns, under limits on memory and CPU time. The same when one step outlasts the limit, as it indexes five million rows.
- 2,000 answers of 1 MB, handed to leased sleepers by a worker with 16 MB of memory.
- Timeouts, leases and delays from the least Duration to the greatest. 200,000 sleepers who time out in random order, none of them early.
- Waits under a deadline, in `as_cleanup` and in `tasks.uncanceled`, and on the threads of a `cores.Crew`.
- The compiler refuses a wait inside `tasks.isolated_yielding`, and an `isolated` call that holds a row while it opens a second space, so neither can go wrong at run time.
