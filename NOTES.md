# Notes

## Open questions about the spec
- **Where in line does an abandoned row go?** The spec says that the same row is put back, and not where. It goes to the back, as if it had just been posted, so that a row which makes every worker give up can't block the rows behind it.
- **Can a provisionally taken row be read?** No. It isn't available to readers or takers until it's put back.
- **Does a provisional take expire?** No. It lasts until the worker confirms it, abandons it, drops it or is stopped.
- **What is a row's shape?** The number of its fields and the kind of each: integer, float or text. So each wildcard stands for one kind, and the integer 1 doesn't match the float 1.0.
- **Must a wide pattern keep the spec's rules exactly while it races a post?** It doesn't, in two ways, since closing them would take two locks at once. A wide read can report no match while a row whose post hasn't returned is already visible to others (rule 6). And a wide taker that's still lying down can lose its turn to one who came just after it.

## Rules that must always hold
1. A row is permanently taken at most once, and only one worker at a time has it provisionally.
2. No row is lost. A wait that times out or is canceled has taken nothing.
3. A row goes to the longest-waiting taker whose pattern matches it.
4. Nobody stays asleep while a matching row is available.
5. An abandoned provisional take puts back exactly the same row, once.
6. A caller only gets a row that matches its pattern, and is only told that there's none if, at some moment during the call, none was available. A read whose pattern begins with a wildcard may overlook a row whose post or put-back hasn't returned yet.

## Other rules that a user would notice
- Floats match by value, so 0.0 matches -0.0, except that NaN matches NaN. A row keeps the sign of its zero.
- A row may be empty, and may have any number of fields. Only the first 64 are indexed, and all of them are matched.
- A row that's posted twice is there twice.
- A taker's wait begins when it's let into its stripe. A wide one's begins again if it finds, as it lies down, that it may have missed a row. If several threads take from one queue, `remove` and `hold` may first spin, which holds up their thread's other tasks: for a few microseconds now and then, and for some tens of them while several hundred thousand rows a second are flowing. Under a deadline, a spin now and then takes most of a millisecond. A call whose timeout is under 1 ms never spins.
- A wide pattern picks a stripe at random and gets its oldest match, so rows with different leading fields come in no set order. Takers pass none over forever, but repeating a read doesn't list the rows: it shows at most 32 of them. Rows with the same leading field come oldest first, apart from one that a read overlooks under rule 6.
- A task that's already canceled gets `:canceled` from a wait, even if a row is there. The `try_` calls, `post`, `confirm` and `abandon` still work.
- A row that's handed to a sleeper just as it times out or is canceled is returned, and the wait succeeds.
- A deadline that was set around a wait ends it with `:canceled`. Only the wait's own timeout gives `:timed_out`.
- Each `with` has a space of its own, which hides an outer one, even if one value from `new()` is given to both. Ending a Hold under another space than its own panics.
