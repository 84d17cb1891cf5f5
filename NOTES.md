# Notes

## Rules that must always hold
1. A row is permanently taken at most once, and only one worker at a time has a live hold on it. A late holder can't disturb the next.
2. No row is lost or doubled, wherever a worker is stopped and whatever else is in the space. A wait that times out or is canceled has taken nothing, and an abandoned hold puts back exactly the same row, once. The one exception is that a worker with a limit on CPU time, stopped with very many holds open, may lose those that have no lease.
3. A row goes to the longest-waiting taker whose pattern matches it. A taker whose pattern begins with a wildcard, and who is still lying down as the row is posted, can lose its turn to one who came just after it.
4. Nobody stays asleep while a matching row is available, has outlived its lease, or is owed by a stopped worker.
5. A caller only gets a row that matches its pattern, and is only told that there's none if, at some moment during the call, none was available. A read whose pattern begins with a wildcard may overlook a row whose post or put-back hasn't returned yet, even if others can see it.
6. However a confirm races its lease, either the take is permanent and each of its answers is then posted once, in order and before the call returns, or the row goes back once and none is posted. No answer can be seen before its take is permanent. That's so even if the worker is stopped, and a holder who's told which is told the truth.
7. A lease never runs out early, and a postponed row is never seen before its delay is over. When either ends, the row goes back once, as if it had been abandoned at that moment, with no help from its holder.
8. A hold's try is 1, plus one for each earlier hold on that same posted row, including one that was postponed. The count is no field, and has no part in matching.
9. Calls that find nothing can't keep a post from finishing.

## Other rules that a user would notice
Rows and their order:
- A row may be empty, and may have any number of fields. One that's posted twice is there twice.
- Floats match by value, so 0.0 matches -0.0, except that NaN matches NaN. A row keeps the sign of its zero.
- A row that's put back goes to the back of the line, as if it had just been posted, so that one which makes every worker give up can't block the rows behind it.
- A wide pattern picks a lock at random and gets its oldest match, so rows with different leading fields come in no set order. Takers pass none over forever, but repeating a read doesn't list the rows: it shows at most 32 of them.
- Each `with` has a space of its own, which hides an outer one, even if one value from `new()` is given to both.

Waits:
- A taker's wait begins when it's let in to its queue's lock, which may be after it has spun. A wide one's begins again if it finds, as it lies down, that it may have missed a row.
- A row that's handed to a sleeper just as it times out or is canceled is returned, and the wait succeeds.
- A deadline that was set around a wait ends it with `:canceled`. Only the wait's own timeout gives `:timed_out`.
- A task that's already canceled gets `:canceled` from a wait, even if a row is there. The `try_` calls, `post`, confirming, renewing, postponing and abandoning still work.

Leases and delays:
- A lease or a delay is over at the very microsecond that it ends. Those that end together, on rows with the same leading field, put them back in the order that they were given, last renewed or postponed.
- A lease of `forever` can be renewed for a shorter time, and any lease can be renewed for `forever`.
- A row that's postponed for `forever` never goes back, and keeps its memory until the space is dropped.

Stopped workers:
- A row gains no try if its taker is stopped before it wakes, since that wait never returned a hold. But if the taker asked for a lease, and that ran out first, it counts as any lease does.
- A worker that's stopped as it postpones has either postponed its row for the whole delay, or not at all. If not, the row goes back at once, as any stopped worker's does.
- A row that a stopped worker leaves to other callers, or that's put back while delays are over under its lock, is like one whose delay has just ended. It comes after those, and gains no extra try.
- Answers that a stopped worker leaves are posted before any later call on their locks goes ahead. But a row that's put back there meanwhile, or posted under another lock, may come before them.
