// Opens and closes the trade that a signal begins, on the recorded books.
import ./dataset { Timing }
import ./folds { Length }
import ./recording { Recording }
import ./signals { Signal }
import ./terms { Delay }

pub data Fill {
  time: Moment,
  book: Size,  // its position among the kept snapshots
  has_waited: Bool,
}

pub data Trade { signal: Signal, opening: Fill, closing: Fill }

// Fills an order that's due at a moment within the recording.
fn fill(recorded: Recording, due: Moment, max_age: Length) -> Fill {
  book = recorded.snapshots.partition_point(other => other.time <= due) - 1
  if due - recorded.snapshots[book].time <= max_age {
    return Fill { time: due, book, has_waited: false }
  }

  // The recording goes on at least until `due`, so an old book is never its last.
  Fill { time: recorded.snapshots[book + 1].time, book: book + 1, has_waited: true }
}

// The signal's horizon has to end within the recording.
pub fn Trade.new(recorded: Recording, signal: Signal, timing: Timing, delay: Delay) -> Trade {
  Trade {
    signal,
    opening: fill(recorded, signal.time + delay, timing.max_age),
    closing: fill(recorded, signal.time + timing.horizon, timing.max_age),
  }
}

pub fn Trade.has_waited(self) -> Bool { @opening.has_waited or @closing.has_waited }
