// Has takers on different threads use a busy queue in long runs, and not by turns.
//
// Moving a queue's memory to another core takes many times as long as a step. So while a queue is
// very busy, a taker that finds that another was there last spins for some microseconds first. Each
// pause has to pay for itself: the others must make steps during it about as fast as a queue that's
// fought over can go. If they do, pauses get longer, and otherwise they soon stop.

must not panic

import tasks

// A pause at level 0 is this many spins, of a nanosecond or two. Each level doubles it.
const shortest_pause = 4096
const max_level = 3

// A pause has paid if there was a step for each of this many spins.
const spins_per_step = 1024

// A taker who finds no more rows than this is keeping up with the posts.
const short_backlog = 8

// Once pauses have stopped, the queue changes hands this many times before they're tried again.
const changes_between_trials = 256

type Level = Int where 0 <= it <= max_level

// Only differences of `takes` and of `posts` matter, so they may wrap.
internal type Pacer {
  last_taker: tasks.UnitId? = none,
  takes: Int = 0,
  posts: Int = 0,
  level: Level = 0,
  changes_to_trial: Size = changes_between_trials,
}

// The counts when a pause began. Posts count only if the taker had next to nothing to take, since
// a poster that outruns its takers is no reason to slow them.
internal data Pause { spins: Int, takes: Int, posts: Int? }

internal fn Pacer.new() -> Pacer { Pacer {} }

internal inline fn Pacer.count_post(edit self) { @posts +%= 1 }

// Lets a taker in, or returns the pause that it has to make first.
internal inline fn Pacer.admit(edit self, taker: tasks.UnitId, backlog: Size) -> Pause? {
  if @last_taker != taker {
    if @changes_to_trial == 0 {
      posts = if backlog > short_backlog { none } else { some(@posts) }
      return Pause { spins: shortest_pause << @level, takes: @takes, posts }
    }

    @changes_to_trial -= 1
    @last_taker = taker
  }

  @takes +%= 1
  none
}

// Lets in a taker that has made its pause.
internal fn Pacer.resume(edit self, taker: tasks.UnitId, pause: Pause) {
  steps = (@takes -% pause.takes) +% (@posts -% (pause.posts else @posts))
  if steps >= pause.spins / spins_per_step {
    @level = min(@level + 1, max_level)
  } else if @level > 0 {
    @level -= 1
  } else {
    @changes_to_trial = changes_between_trials
  }

  @last_taker = taker
  @takes +%= 1
}

// The thread stays busy on purpose, since its other tasks would go straight to the same queue.
internal fn Pause.make(self) {
  for _ in 0..@spins {
    if tasks.is_canceled() { return }
  }
}
