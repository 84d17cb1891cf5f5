# Notes

## Open questions about the spec
- **Where in line does an abandoned row go?** The spec says that the same row is put back, and not where. It goes to the back, as if it had just been posted, so that a row which makes every worker give up can't block the rows behind it.
- **Can a provisionally taken row be read?** No. It isn't available to readers or takers until it's put back.
- **Does a provisional take expire?** No. It lasts until the worker confirms it, abandons it, drops it or is stopped.
- **What is a row's shape?** The number of its fields and the kind of each: integer, float or text. So each wildcard stands for one kind, and the integer 1 doesn't match the float 1.0.

## Rules that must always hold
1. A row is permanently taken at most once, and only one worker at a time has it provisionally.
2. No row is lost. A wait that times out or is canceled has taken nothing.
3. A row goes to the longest-waiting taker whose pattern matches it.
4. Nobody stays asleep while a matching row is available.
5. An abandoned provisional take puts back exactly the same row, once.
6. A caller only gets a row that matches its pattern, and is only told that there's none if, at some moment during the call, none was available. A read whose pattern begins with a wildcard may overlook a row whose post or put-back hasn't returned yet.
