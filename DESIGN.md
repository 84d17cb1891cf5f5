# Design
This page is for those who change the package. README.md is for its users, and NOTES.md has its rules.

## Terms
Each lock guards a *stripe*. A row lies on a *shelf* in the stripe that's its *home*, which is chosen by its leading field and its *shape* (the kinds of its fields). A caller who waits is a *sleeper*, and wide patterns sleep in a *wide stripe* of their own. A call is made of *steps*, each under one lock. A postponed row is kept under a lease that nobody holds, so what's said of leases goes for delays too.

## The files
Each file begins by saying how its part works. Start with tuplespace.stet, space.stet and routing.stet.

| Files | What they have |
|-|-|
| **Between steps, with no lock held** | |
| tuplespace.stet, holds.stet | The public calls, and all that a hold does |
| guards.stet | The cleanups that finish a stopped caller's work, and the rules that they keep to |
| routing.stet | Which stripe a call goes to, and how a wide pattern visits them all |
| relays.stet | Delivering a row that one step can't place |
| recoveries.stet | How a home catches up with leases that have run out, and with stopped workers' answers |
| leasing.stet, answers.stet | Telling sleepers of leases, and confirming with answers |
| **Under a lock** | |
| space.stet, steps.stet | The list of steps, and their code and claims in the same order |
| stripes.stet, stripe_leases.stet | A stripe's fields, and the steps' helpers |
| bays.stet | A stripe's rows and sleepers of one shape |
| **Data structures** | |
| rows.stet, packed.stet | Rows and patterns, and their bytes |
| shelves.stet, sleepers.stet, index.stet, masks.stet | Finding rows for a pattern, and sleepers for a row |
| leases.stet, alarms.stet | When leases end, and when sleepers have to wake for them |
| watchers.stet, pacing.stet | What the wide sleepers want, and when a taker spins |
| times.stet, counts.stet | Small helpers |
| **Only for proofs** | |
| contents.stet, slots.stet, lines.stet, layout.stet, encoding.stet | The plain lists that a stripe, a shelf, a line of sleepers and a row stand for |

## The tests
| Where | What's there | Run by |
|-|-|-|
| x.tests, beside x.stet | Simulated tests that can see inside the package | `stet test` |
| tests/ | Simulated tests that use only what a user can | `stet test` |
| test/ | Scripts, which are built programs that use real threads, clocks and limits | `stet test --scripts` |
| helpers/ | What those share, and no tests | |

A change has to pass .ci/run. The tests work in these ways:
- Timetables of up to 800 calls, on up to 100 shapes, are compared with a plain model, for who gets which row, when and on which try, with leases, renewals, delays and answers. They reach the compacting of shelves and lines, and the dropping of shapes. (tests/model.tests)
- Callers race on simulated cores, with short and long rows, holds, leases, delays and timeouts, and one order of their calls has to explain every result. (tests/histories.tests, and tests/races.tests for cancels, the order of takers and confirms that race leases)
- Posters, holders, takers and workers who postpone or answer are stopped before each of their steps in turn, and so are their cleanups after a step or two. Posters and holders are also given rows that are larger than their memory. (guards.tests)
- test/threads.stet and test/leases.stet run the space on real threads, and stop workers with limits on CPU time and memory.
- test/stops.stet stops workers who owe up to three million answers, or whose rows are behind three million delays that have just ended. test/pollers.stet posts rows of 16 MB beside threads that poll.
- test/costs.stet checks that rows which stay don't slow those that come and go behind them, whatever the size of either, that 10,000 subscribers with wildcards at random don't slow a post, that 100,000 leases and 10,000 sleepers don't slow leases on other rows, and that 100,000 postponed rows don't slow other calls, even the first wait.

## Where the claims stop
README.md says what's proved in a user's terms. In the terms above, the claims say this:
- A row gives back each field that it was made of, down to the sign of a zero. A pattern matches exactly the rows that README.md and NOTES.md say, and one with a leading value has the same home as each of them. (encoding.stet)
- When a row is placed in its home, each matching reader there gets a copy. The row goes once, to the longest-waiting taker there who matches, or else to the back of the shelf. (contents.stet has the plain lists, and steps.stet the claims.)
- A lookup in a stripe gets the oldest match on its shelf, and finds none only if there is none. A take removes that row and no other. A lookup is told to try again only while a lease is out on its shape, a row is on its way back from one, or a stopped worker has left answers in that stripe.
- Nobody in a home is left waiting while a row that matches is on its shelf.
- A sleeper who leaves gets the row that it was served, if any, and nobody else leaves. The step that ends a stopped taker's wait, unless it was for a lease, neither loses nor doubles that row: it posts it again, or keeps it to be passed on.
- Indexing, compacting, keeping a long row apart and dropping an unused shape lose no row and no sleeper, and change no order.
- The wide stripe's list has every wide pattern that's waiting. A home has a copy of that list, and holds back each newly posted row that matches a pattern on it, to be passed on.
- Confirming or renewing a lease succeeds exactly if the lease is in its home and hasn't run out. A confirm then removes it, a renewal has it end no sooner than was asked, and a late call leaves it as it was. Abandoning a lease whose row has already gone back changes no row. (steps.stet)
- Postponing a hold with no lease gives its row to nobody and puts it on no shelf. The row gets a lease that ends no sooner than the delay does. A hold that has a lease is postponed by renewing that. (steps.stet)
- The step that brings a row back from a lease takes the first to end, and only once it has run out. That's proved for when no other row is on its way back to that home. (steps.stet)
- A home's search for a lease that has run out finds the earliest, removes it, and finds none only if there is none. The time that it gives for a sleeper's alarm is no later than the end of any of its leases on a row that matches. (leases.stet)
- Answers are first staged in their homes. Staging one changes no row, and puts it behind that call's others there. A single step posts the first of those and unstages it.
- The step by which other callers post a stopped worker's answers unstages only the first in its home, and only if that's the one it was asked for. The answer is then placed, or kept to be passed on. (steps.stet)
- The step that leaves an undelivered row to other callers gives it a lease that has just run out, and no longer holds it back. Abandoning or dropping a hold never makes the steps that bring back other rows from their leases, or that post a stopped worker's answers. (steps.stet, holds.stet, routing.stet and relays.stet)
- A wait whose timeout is under 1 ms never spins to let other threads use a busy queue.
- No index or sum can fail under a lock, where that would end the process. The exceptions are running out of memory, 2^48 leases or alarms in one stripe, and counters that would take 2^63 calls to overflow.

No claim covers these:
- Waking the sleeper who has been served, timeouts and cancels.
- That a row which a step holds back is then placed once, here or in another stripe, even if its caller is stopped.
- Holds: that a held row is hidden, and is confirmed or put back once, even if its holder is stopped.
- That a new lease is as long as was asked, and that a renewal or a delay is no longer.
- That a lease and its row are left alone by the steps of other calls, and that one which a wide sleeper was given reaches its home.
- That a row goes back when its lease runs out: once, in its place among the posts, and to the wide sleepers who want it. That alarms are set and ring.
- That a postponed row is never seen early, which takes all of those steps together, even if its worker is stopped. That a delay of zero or less abandons the row.
- That a call's answers are all posted if its take became permanent, and none otherwise, and their order across stripes.
- That what a stopped worker leaves is then delivered, and that its sleepers are woken for it.
- Counting tries.
- That pollers can't keep a post from finishing, and how many sleepers a post examines.
- All that a wide pattern does across stripes: that each home has the right list, that it keeps its place among other takers, that it isn't left asleep, and that a read overlooks no more than rule 5 of NOTES.md allows.
- That the public calls pass their rows and patterns to the right steps, and return what those give.

**Checked at run time:** that a hold is ended or renewed under its own space, that a row is intact when it's postponed, and a short one when it's put back, and that a row is asked for a field that it has. Each of those panics outside any lock. That a wide pattern sleeps only in the wide stripe is checked under one.

## Costs
A row is *short* if it packs into 56 bytes, at about one for each field plus its data. Short rows need no allocation, and confirming a hold on one doesn't lock its queue unless it has a lease. Readers share a lock while it's seldom written.

A lookup first tries the oldest few rows, and a post the longest-waiting few sleepers, which is all that a queue needs. Otherwise they use an index, by the positions at which patterns have values. An index is built or brought up to date by the call that needs it, under the lock, and is dropped when a shelf closes the gaps that removals have left. Sleepers whose wildcards are in the same places share one look.

Rows that stay don't slow those that come and go behind them, beyond the cost of a larger index. A row that's over four times as long as the others on its shelf is kept apart from them, and its memory is freed as soon as it's removed.

Each sleeper who wants a leased row sets an alarm for it. Other sleepers aren't disturbed, except that a call indexes at most a few hundred leases in each lock, and a sleeper that leaves some undone may wake early to carry on. A lease and its hold take about 300 bytes while it's out, and a long row's size again.

bench/load.stet measured about this on four virtual cores, with a peak of 75 MB. The times vary by up to twice with how far apart the cores are.

| Load | Time |
|-|-:|
| 2,000,000 jobs and answers, with three workers and 1,000 jobs out | 1.1 s |
| The same, with sixteen workers and 8 jobs out | 11 s |
| 2,000,000 calls by 10,000 tasks, beside a wide sleeper | 3 s |
| 4,000,000 lookups in a million rows by four threads, replacing one in twenty | 1.7 s |
| A million rows from two threads to two others, by a wide pattern | 0.2 s |

The second is slow because each job has to go to the longest-waiting worker, whose thread the kernel then has to wake.

bench/main.stet times single calls:

| Load | Time |
|-|-:|
| Post and remove | 70 ns |
| The same, beside 100,000 sleepers of that shape and leading field | 110 ns |
| The same, beside a wide sleeper of that shape | 75 ns |
| The same, by a wide pattern | 210 ns |
| The same, with a text of 4,000 bytes | 340 ns |
| The same, with a text of a million bytes | 130 µs |
| The same, with 100 fields | 1.3 µs |
| The same, averaged over four threads with a leading field each | 25 ns |
| The same, averaged over four threads with one leading field | 120 ns |
| Post, hold with a lease, and confirm | 250 ns |
| Post, hold, confirm with an answer, and remove that | 270 ns |
| Post, hold and postpone, up to a million rows | 400 ns |
| Post, hold and confirm, beside those | 150 ns |
| A wide pattern that finds nothing | 500 ns |
| Read one of a million rows, by its second field | 130 ns |
| Build an index of a million rows | 60 ms |
| Hand a row to a sleeper on another thread | 1.5 µs |
