// Opens and closes the trade that a signal begins, on the recorded books.
part proofs/trades

import ./book_age { Timing, is_too_old }
import ./durations { Length }
import ./recording { Recording, lacks_mid_at }
import ./signals { Signal }
import ./terms { Delay }

pub data Fill {
  time: Moment,
  book: Size,  // its position among the kept snapshots
  has_waited: Bool,
}

pub data Trade { signal: Signal, opening: Fill, closing: Fill }

// Whether it's on the last kept snapshot up to `due`, or else waited for the first that would do,
// because that book was too old or the last snapshot was crossed or one-sided.
spec fn Fill.is_for(self, recorded: Recording, due: Int, max_age: Length) -> Bool {
  snapshots = recorded.snapshots
  last = snapshots.find_last_where(book => book.time.micros() <= due) else return false
  if due > snapshots[snapshots.size - 1].time.micros() { return false }
  is_old = due - snapshots[last].time.micros() > max_age.micros()
  if last == snapshots.size - 1 or not (is_old or lacks_mid_at(recorded.added, due)) {
    return not @has_waited and @book == last and @time.micros() == due
  }

  @has_waited
    and last < @book < snapshots.size
    and @time == snapshots[@book].time
    and @is_possible(recorded)
    and every passed in last + 1..@book {
      lacks_mid_at(recorded.added, snapshots[passed].time.micros())
    }
}

pub spec fn Trade.is_filled(self, recorded: Recording, timing: Timing, delay: Delay) -> Bool {
  began = @signal.time.micros()
  @opening.is_for(recorded, began + delay.micros(), timing.max_age)
    and @closing.is_for(recorded, began + timing.horizon.micros(), timing.max_age)
}

// Whether the book isn't crossed or one-sided at its time, or else no kept snapshot follows.
pub spec fn Fill.is_possible(self, recorded: Recording) -> Bool {
  not lacks_mid_at(recorded.added, @time.micros()) or @book == recorded.snapshots.size - 1
}

// Whether it comes no later than the other, both in time and among snapshots that share a time.
pub spec fn Fill.precedes(self, other: Fill) -> Bool { @time <= other.time and @book <= other.book }

fn fill(recorded: Recording, due: Moment, max_age: Length) -> Fill {
  spec snapshots = recorded.snapshots
  proved require snapshots.size > 0
    and snapshots[0].time <= due <= snapshots[snapshots.size - 1].time

  claim never panics
  claim result.is_for(recorded, due.micros(), max_age)

  book = recorded.snapshots.partition_point(other => other.time <= due) - 1
  last = recorded.snapshots.size - 1
  is_old = is_too_old(recorded.snapshots[book].time, due.micros(), max_age)
  if book == last or (not is_old and recorded.first_moment_with_mid(due) == due) {
    return Fill { time: due, book, has_waited: false }
  }

  // The next kept snapshot won't do either, if a crossed or one-sided one has the last word at its
  // time.
  next = match recorded.first_moment_with_mid(recorded.snapshots[book + 1].time) {
    some(regained) => {
      proof recording.mid_returns_by_kept_snapshot(
        recorded.added,
        regained.micros() - 1,
        regained.micros(),
      )
      recorded.snapshots.partition_point(other => other.time < regained)
    }
    none => last
  }

  Fill { time: recorded.snapshots[next].time, book: next, has_waited: true }
}

pub fn Trade.new(recorded: Recording, signal: Signal, timing: Timing, delay: Delay) -> Trade {
  spec snapshots = recorded.snapshots
  proved require delay < timing.horizon
  proved require snapshots.size > 0
    and snapshots[0].time <= signal.time
    and snapshots[snapshots.size - 1].time - signal.time >= timing.horizon

  // There's always a book to open on, and one to close on.
  claim never panics
  claim result.signal == signal and result.is_filled(recorded, timing, delay)
  claim result.opening.precedes(result.closing)

  (opens, closes) = (signal.time + delay, signal.time + timing.horizon)
  opening = fill(recorded, opens, timing.max_age)
  closing = fill(recorded, closes, timing.max_age)
  proof fills_keep_order(
    recorded,
    opening,
    closing,
    opens.micros(),
    closes.micros(),
    timing.max_age,
  )
  Trade { signal, opening, closing }
}

pub fn Trade.has_waited(self) -> Bool { @opening.has_waited or @closing.has_waited }
