# Notes

## Open questions about the spec
- **May a stopped worker have millions of rows on hold at once?** Rule 2 says that it loses none, but the library can't promise that. Each hold goes back by a cleanup of about 2 µs, and under a limit on CPU time the runtime skips what's left of a worker's cleanups after about a second plus twice that limit. A worker with 2 s that was stopped with three million holds lost 340,000 of them, and one with 1 s and a million and a half lost none. A row under a lease still goes back when that runs out, so such a worker should use leases.

## Rules that must always hold
1. A row is permanently taken at most once, and only one worker at a time has a live hold on it. A late holder can't disturb the next.
2. No row is lost or doubled, wherever a worker is stopped and whatever else is in the space. A wait that times out or is canceled has taken nothing.
3. A row goes to the longest-waiting taker whose pattern matches it.
4. Nobody stays asleep while a matching row is available, has outlived its lease, or is owed by a stopped worker.
5. An abandoned provisional take puts back exactly the same row, once.
6. A caller only gets a row that matches its pattern, and is only told that there's none if, at some moment during the call, none was available. A read whose pattern begins with a wildcard may overlook a row whose post or put-back hasn't returned yet.
7. However a confirm races its lease, either the take is permanent and each of its answers is posted once and in order, or the row goes back once and none is posted. That's so even if the worker is stopped, and a holder who's told which is told the truth.
8. No answer can be seen until its take is permanent. Answers are then posted in order, before the call returns.
9. A lease never runs out early. When it does run out, its row goes back as if it had been abandoned at that moment, with no help from its holder.
10. A hold's try is 1, plus one for each earlier hold on that same posted row. The count is no field, and has no part in matching. A postponed hold counts as one, as an abandoned one does.
11. A postponed row is never seen before its delay is over. It then goes back, once, as if it had been abandoned at that moment, with no help from its holder.
12. Calls that find nothing can't keep a post from finishing.

## Other rules that a user would notice
The owner has settled these nine:
- A row that's put back goes to the back of the line, as if it had just been posted, so that one which makes every worker give up can't block the rows behind it.
- A provisionally taken row can't be read or taken until it's put back.
- A hold with no lease never expires. It lasts until the worker confirms it, abandons it, postpones it, drops it or is stopped.
- A row's shape is the number of its fields and the kind of each: integer, float or text. So each wildcard stands for one kind, and the integer 1 doesn't match the float 1.0.
- A wide pattern that races a post may depart from the rules in two ways, since closing them would take two locks at once. A wide read can report no match while a row whose post hasn't returned is already visible to others (rule 6). And a wide taker that's still lying down can lose its turn to one who came just after it.
- A row gains no try if its taker is stopped before it wakes, since that wait never returned a hold. But if the taker asked for a lease, and that ran out first, it counts as any lease does.
- A late holder can't postpone. Its row has gone back and may be another worker's, so the call returns false and changes nothing, as a late confirm does.
- One call may put back many rows whose delays are over, or whose leases have run out, since no thread watches the clock. That may use up its caller's CPU time, so long as nothing is lost.
- A sleeper's lease starts when the row is handed to it. It runs, and counts as a try, even while the sleeper's thread is too busy to wake it. So a wait can return a hold that's already too late.

And also:
- A stopped worker may overrun its limit to finish what it owes. What it has no time for is left to the next call that could notice, or to a sleeper who is woken for it, and that call pays for it.
- A row that a stopped worker leaves so, or that's put back while delays are over in its home, is like one whose delay has just ended. It comes after those, and gains no extra try.
- Answers that a stopped worker leaves are posted before any later call on their locks goes ahead. But a row that's put back there meanwhile, or posted under another lock, may come before them.
- A lease or a delay is over at the very microsecond that it ends. Those that end together, on rows with the same leading field, put them back in the order that they were given, last renewed or postponed.
- A row that's postponed for `forever` never goes back, and keeps its memory until the space is dropped.
- A worker that's stopped as it postpones has either postponed its row for the whole delay, or not at all. If not, the row goes back at once, as any stopped worker's does.
- A lease of `forever` can be renewed for a shorter time, and any lease can be renewed for `forever`.
- Floats match by value, so 0.0 matches -0.0, except that NaN matches NaN. A row keeps the sign of its zero.
- A row may be empty, and may have any number of fields. Only the first 64 are indexed, and all of them are matched.
- A row that's posted twice is there twice.
- A taker's wait begins when it's let into its stripe. A wide one's begins again if it finds, as it lies down, that it may have missed a row. If several threads take from one queue, `remove` and `hold` may first spin, which holds up their thread's other tasks: for a few microseconds now and then, and for some tens of them while several hundred thousand rows a second are flowing. Under a deadline, a spin now and then takes most of a millisecond. A call whose timeout is under 1 ms never spins.
- A wide pattern picks a stripe at random and gets its oldest match, so rows with different leading fields come in no set order. Takers pass none over forever, but repeating a read doesn't list the rows: it shows at most 32 of them. Rows with the same leading field come oldest first, apart from one that a read overlooks under rule 6.
- A task that's already canceled gets `:canceled` from a wait, even if a row is there. The `try_` calls, `post`, confirming, renewing, postponing and abandoning still work.
- A row that's handed to a sleeper just as it times out or is canceled is returned, and the wait succeeds.
- A deadline that was set around a wait ends it with `:canceled`. Only the wait's own timeout gives `:timed_out`.
- Each `with` has a space of its own, which hides an outer one, even if one value from `new()` is given to both. Ending or renewing a hold under another space than its own panics.
