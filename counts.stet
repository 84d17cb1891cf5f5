// The one sum under a lock that isn't proved to fit.

// At a billion calls a second, this would overflow after 290 years.
internal inline fn count_one(edit count: Int) { count += 1 }
