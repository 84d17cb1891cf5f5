// Short and long rows, and a queue of jobs of each kind.

import sim
import tuplespace { LeasedHold, Part }

// A hold on a row with the first is a loan. With the second, the row is held in its stripe.
pub const short_text: Text = "job"
pub const long_text: Text = "j".repeat(1000)

pub fn each_text() -> Text { each(short_text, long_text) }

// Rows are `(name, number)`. A long name makes a long row, and a pattern may leave the name wild.
pub data Jobs { name: Text, is_wide: Bool }

pub fn each_kind() -> Jobs { Jobs { name: each_text(), is_wide: each(false, true) } }

// The same, for a test that expects exact times. No task is then resumed late.
pub fn each_kind_on_time() -> Jobs {
  sim.set_max_delay(0ms)
  each_kind()
}

// The same queue, by a narrow and by a wide pattern.
pub fn Jobs.each_width(self) -> Jobs { Jobs { name: copy @name, is_wide: each(false, true) } }

pub fn Jobs.pattern(self) -> [Part; 2] {
  [if @is_wide { :any_text } else { :text(@name) }, :any_int]
}

pub fn Jobs.post(self, number: Int) { tuplespace.post([:text(@name), :int(number)]) }

pub fn Jobs.lease(self, length: Duration) -> LeasedHold {
  tuplespace.try_hold_leased(@pattern(), length) else panic("a job is there")
}

pub fn Jobs.peek(self) -> Int? { (try tuplespace.try_read(@pattern())).int(1) }

// Removes all that's there.
pub fn Jobs.drain(self) -> List<Int> {
  var numbers = List<Int>()
  while tuplespace.try_remove(@pattern()) is some(row) { numbers.push(row.int(1)) }
  numbers
}

// Waits for a job as a reader or a taker, and returns when it came.
pub fn Jobs.arrival(self, is_reader: Bool, start: MonotonicTime) -> Duration {
  _ = if is_reader {
    tuplespace.read(@pattern(), forever)
  } else {
    tuplespace.remove(@pattern(), forever)
  }

  Clock.monotonic() - start
}
