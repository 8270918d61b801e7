// Decides when a book is too old to read. Rows, trades and max_age=auto all go by `is_too_old`.
import ./durations { Length }
import ./recording { Recording, Snapshot }

// A moment in microseconds, since a long lookback or horizon could take a Moment out of its range.
pub type Micros = Int where -(1 << 61) <= it <= 1 << 61

// The lengths of time that say which books a snapshot reads, and how old they may be.
pub data Timing { horizon: Length, lookback: Length, max_age: Length }

// How old the book is at a moment, in microseconds. It's none if there's no book yet.
pub spec fn age_at(snapshots: [Snapshot], moment: Int) -> Int? {
  book = try snapshots.last_where(other => other.time.micros() <= moment)
  moment - book.time.micros()
}

// Whether the book is more than max_age old a horizon after `now`, or a lookback before it.
pub spec fn is_stale(snapshots: [Snapshot], now: Moment, timing: Timing) -> Bool {
  after = age_at(snapshots, now.micros() + timing.horizon.micros())
  before = age_at(snapshots, now.micros() - timing.lookback.micros())
  (after is some(age) and age > timing.max_age.micros())
    or (before is some(age) and age > timing.max_age.micros())
}

// Whether the first `count` snapshots are all at or before the moment.
pub spec fn are_passed(snapshots: [Snapshot], count: Int, moment: Int) -> Bool {
  count == 0 or (snapshots.get(count - 1) is some(last) and last.time.micros() <= moment)
}

// Returns the time of the book that stood at a moment, or none if there was none yet.
pub fn book_time_at(recorded: Recording, moment: Micros) -> Moment? {
  claim result == recorded.snapshots.last_where(other => other.time.micros() <= moment)?.time

  passed = recorded.snapshots.partition_point(other => other.time.micros() <= moment)
  recorded.snapshots[..passed].last()?.time
}

// Returns what `book_time_at` does, but without a search, for moments that come in order. `passed`
// counts the snapshots up to the moment, and goes on from the call before.
pub fn next_book_time(recorded: Recording, moment: Micros, edit passed: Size) -> Moment? {
  spec snapshots = recorded.snapshots
  proved require are_passed(snapshots, passed, moment)

  claim are_passed(snapshots, passed, moment)
  claim result == snapshots.last_where(other => other.time.micros() <= moment)?.time

  while recorded.snapshots.get(passed) is some(next) and next.time.micros() <= moment {
    passed += 1
  }

  recorded.snapshots[..passed].last()?.time
}

// Takes the time of the book that stood at the moment. That book is still good if it's exactly
// max_age old, and before the first book there's none to be too old.
pub fn is_too_old(book_time: Moment?, moment: Micros, max_age: Length) -> Bool {
  book_time is some(time) and moment - time.micros() > max_age.micros()
}

pub fn Timing.lookback_start(self, now: Moment) -> Micros { now.micros() - @lookback.micros() }

pub fn Timing.horizon_end(self, now: Moment) -> Micros { now.micros() + @horizon.micros() }

// Whether a snapshot makes no row, given the times of the books a lookback before it and a horizon
// after it.
pub fn Timing.rejects_row(self, now: Moment, earlier: Moment?, later: Moment?) -> Bool {
  is_too_old(earlier, @lookback_start(now), @max_age)
    or is_too_old(later, @horizon_end(now), @max_age)
}

// Whether a snapshot begins no trade, given the time of the book a lookback before it.
pub fn Timing.rejects_signal(self, now: Moment, earlier: Moment?) -> Bool {
  is_too_old(earlier, @lookback_start(now), @max_age)
}
