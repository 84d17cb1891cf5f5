// Checks that the built space isn't slowed by what shouldn't matter.

import random
import tasks
import tuplespace { Field, Part, Space }
import ../helpers/pauses { pause }
import ../helpers/scripts { compare }

// Rows that stay at the front of a shelf.
data Stayers { count: Int, text_size: Int }

// Small rows that come and go behind those, by their keys. There are `window` of them at a time.
data Churn { window: Int, key_count: Int, is_wide: Bool }

const rounds = 100_000

fn time_churn(stayers: Stayers, churn: Churn) -> Duration {
  with Space = tuplespace.new() {
    text = "x".repeat(stayers.text_size)
    for n in 0..stayers.count { tuplespace.post([:text("doc"), :int(-1 - n), :text(text)]) }
    lead: Part = if churn.is_wide { :any_text } else { :text("doc") }
    start = Clock.monotonic()
    for n in 0..rounds {
      tuplespace.post([:text("doc"), :int(n % churn.key_count), :text("")])
      if n < churn.window { continue }
      _ = tuplespace.remove([lead, :int((n - churn.window) % churn.key_count), :any_text], 0s)
    }

    Clock.monotonic() - start
  }
}

// A few megabytes stay in each case, as one row, as many, or as something between.
fn check_rows_that_stay_slow_no_others() {
  for count in [1, 30, 1000, 30_000] {
    stayers = Stayers { count, text_size: 4_000_000 / count }
    for window in [0, 10, 1000] {
      for (key_count, is_wide) in [(rounds, false), (rounds, true), (100, false)] {
        churn = Churn { window, key_count, is_wide }
        compare(
          "{churn} behind {stayers}",
          ratio: 5,
          () => time_churn(Stayers { count: 1, text_size: 0 }, churn),
          () => time_churn(stayers, churn),
        )
      }
    }
  }
}

// Posts and removes a document at a time, behind others that have no text and stay.
fn time_documents(stayer_count: Int, text_size: Int, count: Int) -> Duration {
  with Space = tuplespace.new() {
    for n in 0..stayer_count { tuplespace.post([:text("doc"), :int(-1 - n), :text("")]) }
    text = "x".repeat(text_size)
    start = Clock.monotonic()
    for n in 0..count {
      tuplespace.post([:text("doc"), :int(n), :text(text)])
      _ = tuplespace.remove([:text("doc"), :int(n), :any_text], 0s)
    }

    time = Clock.monotonic() - start
    for n in 0..stayer_count {
      if tuplespace.remove([:text("doc"), :any_int, :any_text], 0s).int(1) != -1 - n {
        panic("the rows that stayed are out of order")
      }
    }

    time
  }
}

fn check_small_rows_slow_no_larger_ones() {
  for (text_size, count) in [(4000, 1_000_000), (1_000_000, 2000), (300, 2_000_000)] {
    compare(
      "texts of {text_size} bytes behind a million rows",
      ratio: 5,
      () => time_documents(1, text_size, count),
      () => time_documents(1_000_000, text_size, count),
    )
  }
}

// Leases that are out on other jobs, and takers who are asleep for yet others.
data Crowd { leases: Int, sleepers: Int, is_wide: Bool }

// An urgent round's lease is shorter than the last, so that it's always the next to end.
fn time_leased_rounds(crowd: Crowd, rounds_are_urgent: Bool) -> Duration {
  with Space = tuplespace.new() {
    held = List.filled_by(crowd.leases, n => {
      tuplespace.post([:text("job"), :int(-1 - n)])
      tuplespace.hold_leased([:text("job"), :any_int], 0s, lease: 1h)
    })

    lead: Part = if crowd.is_wide { :any_text } else { :text("job") }
    time = tasks.cancel_when(
      () => {
        pause(200ms)
        start = Clock.monotonic()
        for n in 0..1_000_000 {
          tuplespace.post([:text("job"), :int(n)])
          lease = if rounds_are_urgent { 30m - 1ms * n } else { 1h }
          if not tuplespace.hold_leased([:text("job"), :int(n)], 0s, lease).confirm() {
            panic("no lease here is under ten minutes")
          }
        }

        Clock.monotonic() - start
      },
      () => tasks.each_index(crowd.sleepers + 1, n => {
        if n == crowd.sleepers {
          pause(forever)  // The rounds would be canceled if this side ended.
          return
        }

        _ = tuplespace.remove([lead, :int(-1 - crowd.leases - n)], forever) catch _ { return }
      }),
    )

    _ = take held
    time
  }
}

// More than a few wide sleepers have each post of their shape relayed, so both times have those.
fn check_leases_and_sleepers_slow_no_others() {
  for is_wide in [false, true] {
    for rounds_are_urgent in [false, true] {
      crowd = Crowd { leases: 100_000, sleepers: 10_000, is_wide }
      compare(
        "leased rounds beside {crowd}",
        ratio: 3,
        () => time_leased_rounds(
          Crowd { leases: 0, sleepers: 20 * Int(is_wide), is_wide },
          rounds_are_urgent,
        ),
        () => time_leased_rounds(crowd, rounds_are_urgent),
      )
    }
  }
}

fn postpone_jobs(count: Int) {
  for n in 0..count {
    tuplespace.post([:text("job"), :int(-1 - n)])
    tuplespace.hold([:text("job"), :any_int], 0s).postpone(1h)
  }
}

fn expect_no_row(pattern: [Part]) {
  _ = tuplespace.read(pattern, 0s) catch :timed_out { return }
  panic("no such job was posted")
}

// What's done beside the postponed jobs. A `retry` is postponed briefly, and then held again.
type Round = confirm | retry | miss

fn time_rounds_beside(postponed: Int, round: Round, lead: Part, count: Int) -> Duration {
  with Space = tuplespace.new() {
    postpone_jobs(postponed)
    start = Clock.monotonic()
    for n in 0..count {
      pattern: [Part; 2] = [lead, :int(n)]
      if round is :miss {
        expect_no_row(pattern)
        continue
      }

      tuplespace.post([:text("job"), :int(n)])
      if round is :retry {
        tuplespace.hold(pattern, 0s).postpone(1us)
        while tuplespace.try_read(pattern) is none {}
      }

      tuplespace.hold(pattern, 0s).confirm()
    }

    Clock.monotonic() - start
  }
}

fn check_postponed_rows_slow_no_others() {
  for lead in [Part.text("job"), :any_text] {
    for round in Round.all {
      count = if round is :confirm { 1_000_000 } else { 200_000 }
      compare(
        "rounds that {round} by {lead}, beside postponed jobs",
        ratio: 3,
        () => time_rounds_beside(0, round, lead, count),
        () => time_rounds_beside(100_000, round, lead, count),
      )
    }
  }
}

// The first wait by some pattern isn't to pay for all that was postponed before it.
fn time_first_misses(postponed: Int) -> Duration {
  with Space = tuplespace.new() {
    var time = 0s
    for half in 0..2 {
      postpone_jobs(postponed / 2)
      start = Clock.monotonic()
      expect_no_row([:text("job"), :int(half)])
      expect_no_row([:any_text, :int(half)])
      time += Clock.monotonic() - start
    }

    time
  }
}

fn check_no_wait_indexes_all_postponed_rows() {
  compare(
    "the first waits beside postponed jobs",
    ratio: 5,
    () => time_first_misses(2000),
    () => time_first_misses(200_000),
  )
}

const subscriber_count = 10_000
const filter_count = 14

// Each pattern has a number and some filters, which are digits under `spread` or else wildcards.
fn subscriptions(has_wildcards: Bool, are_numbered: Bool, spread: Int) -> List<List<Part>> {
  var rng = random.new(1)
  List.filled_by(subscriber_count, n => {
    var parts: List<Part> = [:text("event"), :int(if are_numbered { n } else { 0 })]
    for _ in 0..filter_count {
      is_wild = has_wildcards and rng.below(2) == 0
      parts.push(if is_wild { :any_int } else { :int(rng.below(spread)) })
    }

    parts
  })
}

fn event(number: Int) -> List<Field> {
  var fields: List<Field> = [:text("event"), :int(number)]
  fields.grow_by(filter_count, :int(0))
  fields
}

// Returns how long some posts took, and the subscribers who got a row, who lie down in order.
fn publish(patterns: [List<Part>], removes: Bool, events: [List<Field>]) -> (Duration, List<Int>) {
  with Space = tuplespace.new() {
    time = tasks.cancel_when(
      () => {
        pause(200ms)
        start = Clock.monotonic()
        for fields in events { tuplespace.post(fields) }
        taken = Clock.monotonic() - start
        pause(200ms)
        taken
      },
      () => tasks.each_index(patterns.size + 1, n => {
        if n == patterns.size {
          pause(forever)
          return
        }

        _ = (if removes {
          tuplespace.remove(patterns[n], forever)
        } else {
          tuplespace.read(patterns[n], forever)
        }) catch _ {
          return
        }

        tuplespace.post([:int(n)])
      }),
    )

    var woken = List<Int>()
    while tuplespace.try_remove([:any_int]) is some(row) { woken.push(row.int(0)) }
    (time, woken.sorted())
  }
}

fn time_unwanted_events(has_wildcards: Bool) -> Duration {
  patterns = subscriptions(has_wildcards, are_numbered: true, spread: 10)
  wanted = patterns[7].map(part => match part {
    :text(text) => Field.text(text)
    :int(n) => Field.int(n)
    else => Field.int(0)
  })

  (time, woken) = publish(patterns, removes: false, List.filled(100_000, event(-1)) + [wanted])
  if woken != [7] { panic("the subscribers {woken} were woken") }
  time
}

fn time_a_wanted_event(has_wildcards: Bool, removes: Bool) -> Duration {
  patterns = subscriptions(has_wildcards, are_numbered: false, spread: 1)
  (time, woken) = publish(patterns, removes, [event(-1), event(0), event(0)])
  if woken != List.filled_by(if removes { 2 } else { subscriber_count }, n => n) {
    panic("{woken.size} subscribers were woken")
  }

  time
}

fn check_subscribers_slow_no_post() {
  compare(
    "posts that no subscriber wants",
    ratio: 10,
    () => time_unwanted_events(has_wildcards: false),
    () => time_unwanted_events(has_wildcards: true),
  )

  for removes in [false, true] {
    compare(
      "posts that every subscriber wants",
      ratio: 50,
      () => time_a_wanted_event(has_wildcards: false, removes: false),
      () => time_a_wanted_event(has_wildcards: true, removes),
    )
  }
}

fn main() {
  check_rows_that_stay_slow_no_others()
  check_small_rows_slow_no_larger_ones()
  check_leases_and_sleepers_slow_no_others()
  check_postponed_rows_slow_no_others()
  check_no_wait_indexes_all_postponed_rows()
  check_subscribers_slow_no_post()
}
