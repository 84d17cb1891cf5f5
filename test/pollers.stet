// Posts large rows while other threads keep looking for rows that aren't there.

import cores
import tasks
import tuplespace { Field, Part, Space }
import ../helpers/pauses { pause }
import ../helpers/scripts { compare }

const any_doc: [Part] = [:text("doc"), :any_int, :any_text]

// Runs some work beside forty sleepers who want other documents, and some threads that poll.
fn beside(pollers: Int, polled: [Part], work: concurrent fn()) {
  cores.each(pollers + 1, thread => {
    if thread > 0 {
      while tuplespace.try_read([]) is none {
        for _ in 0..100 { _ = tuplespace.try_remove(polled) }
      }

      return
    }

    tasks.cancel_when(
      () => {
        pause(20ms)
        work()
      },
      () => tasks.each_index(40, k => {
        lead: Part = if k < 20 { :text("doc") } else { :any_text }
        row = tuplespace.remove([lead, :any_int, :text("want {k}")], forever) catch _ { return }
        panic("sleeper {k} got document {row.int(1)}")
      }),
    )

    tuplespace.post([])
  })

  _ = tuplespace.try_remove([])
}

fn time_rounds(text: Str, pollers: Int, polled: [Part]) -> Duration {
  beside(pollers, polled, () => {
    start = Clock.monotonic()
    for n in 0..100 {
      tuplespace.post([:text("doc"), :int(n), :text(text)])
      _ = tuplespace.try_remove(any_doc) else panic("it was just posted")
    }

    tuplespace.post([:int((Clock.monotonic() - start).micros())])
  })

  tuplespace.remove([:any_int], 0s).int(0) * 1us
}

fn check_pollers_hold_up_no_post(size: Int, polled: [Part]) {
  text = "x".repeat(size)
  compare(
    "posts of {size} bytes beside pollers",
    ratio: 5,
    () => time_rounds(text, 0, polled),
    () => time_rounds(text, 3, polled),
  )
}

fn check_a_large_answer_comes_or_its_job_goes_back(polled: [Part]) {
  text = "x".repeat(16_000_000)
  answer: List<Field> = [:text("doc"), :int(1), :text(text)]
  beside(3, polled, () => {
    for _ in 0..30 {
      tuplespace.post([:text("job")])
      tasks.isolated(limits: tasks.Limits { cpu: :total(100ms) }, () => {
        (tuplespace.try_hold([:text("job")]) else panic("it was posted")).confirm_with([answer])
      }) catch tasks.StopReport(_) {}

      var count = 0
      while tuplespace.try_remove([:text("job")]) is not none { count += 1 }
      while tuplespace.try_remove(any_doc) is not none { count += 1 }
      if count != 1 { panic("a job and its answer left {count} rows") }
    }
  })
}

fn main() {
  with Space = tuplespace.new() {
    other_shape: [Part; 2] = [:any_int, :any_float]
    for size in [4_000_000, 16_000_000] { check_pollers_hold_up_no_post(size, other_shape) }
    check_pollers_hold_up_no_post(4_000_000, [:any_text, :int(-1), :any_text])
    check_a_large_answer_comes_or_its_job_goes_back(other_shape)
  }
}
