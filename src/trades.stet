// Opens and closes the trade that a signal begins, on the recorded books.
import ./dataset { Timing }
import ./folds { Length }
import ./recording { Recording, Snapshot }
import ./signals { Signal }
import ./terms { Delay }

pub data Fill {
  time: Moment,
  book: Size,  // its position among the kept snapshots
  has_waited: Bool,
}

pub data Trade { signal: Signal, opening: Fill, closing: Fill }

// Whether it's on the last snapshot up to `due`, or waited for the next because that was too old.
spec fn Fill.is_for(self, snapshots: [Snapshot], due: Int, max_age: Length) -> Bool {
  last = if @has_waited { @book - 1 } else { @book }
  0 <= last
    and @book < snapshots.size
    and snapshots[last].time.micros() <= due
    and (last + 1 == snapshots.size or snapshots[last + 1].time.micros() > due)
    and @has_waited == (due - snapshots[last].time.micros() > max_age.micros())
    and @time.micros() == if @has_waited { snapshots[@book].time.micros() } else { due }
}

pub spec fn Trade.is_filled(self, snapshots: [Snapshot], timing: Timing, delay: Delay) -> Bool {
  began = @signal.time.micros()
  @opening.is_for(snapshots, began + delay.micros(), timing.max_age)
    and @closing.is_for(snapshots, began + timing.horizon.micros(), timing.max_age)
}

// Whether the book isn't crossed or one-sided at its time, or else no kept snapshot follows.
pub spec fn Fill.is_possible(self, recorded: Recording) -> Bool {
  not recording.is_broken_at(recorded.added, @time.micros()) or @book == recorded.snapshots.size - 1
}

// Whether it comes no later than the other, both in time and among snapshots that share a time.
pub spec fn Fill.precedes(self, other: Fill) -> Bool { @time <= other.time and @book <= other.book }

fn fill(recorded: Recording, due: Moment, max_age: Length) -> Fill {
  spec snapshots = recorded.snapshots
  proved require snapshots.size > 0
    and snapshots[0].time <= due <= snapshots[snapshots.size - 1].time

  claim never panics
  claim result.is_for(snapshots, due.micros(), max_age)

  book = recorded.snapshots.partition_point(other => other.time <= due) - 1
  if due - recorded.snapshots[book].time <= max_age {
    return Fill { time: due, book, has_waited: false }
  }

  // The recording goes on at least until `due`, so an old book is never its last.
  Fill { time: recorded.snapshots[book + 1].time, book: book + 1, has_waited: true }
}

pub fn Trade.new(recorded: Recording, signal: Signal, timing: Timing, delay: Delay) -> Trade {
  spec snapshots = recorded.snapshots
  proved require delay < timing.horizon
  proved require snapshots.size > 0
    and snapshots[0].time <= signal.time
    and snapshots[snapshots.size - 1].time - signal.time >= timing.horizon

  // There's always a book to open on, and one to close on.
  claim never panics
  claim result.signal == signal and result.is_filled(snapshots, timing, delay)
  claim result.opening.precedes(result.closing)

  Trade {
    signal,
    opening: fill(recorded, signal.time + delay, timing.max_age),
    closing: fill(recorded, signal.time + timing.horizon, timing.max_age),
  }
}

pub fn Trade.has_waited(self) -> Bool { @opening.has_waited or @closing.has_waited }

// However long a trade waits to close, it does so before one that's begun a horizon later opens.
pub proof fn closes_first(
  snapshots: [Snapshot],
  one: Trade,
  next: Trade,
  timing: Timing,
  delay: Delay,
) {
  require recording.is_in_order(snapshots)
  require one.is_filled(snapshots, timing, delay), next.is_filled(snapshots, timing, delay)
  require next.signal.time - one.signal.time >= timing.horizon

  claim one.closing.precedes(next.opening)
}
