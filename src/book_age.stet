// Decides when a book is too old to read. Rows, trades and max_age=auto all go by `is_too_old`.
//
// A moment is in microseconds here, since a long lookback could take a Moment out of its range.
import ./durations { Length }
import ./recording { Recording, Snapshot }

// The lengths of time that say which books a snapshot reads, and how old they may be.
pub data Timing { horizon: Length, lookback: Length, max_age: Length }

// How old the book is at a moment, in microseconds. It's none if there's no book yet.
pub spec fn age_at(snapshots: [Snapshot], moment: Int) -> Int? {
  book = try snapshots.last_where(other => other.time.micros() <= moment)
  moment - book.time.micros()
}

// Whether the book is more than max_age old a horizon after `now`, or a lookback before it.
pub spec fn is_stale(snapshots: [Snapshot], now: Moment, timing: Timing) -> Bool {
  after = age_at(snapshots, now.micros() + timing.horizon.micros())
  before = age_at(snapshots, now.micros() - timing.lookback.micros())
  (after is some(age) and age > timing.max_age.micros())
    or (before is some(age) and age > timing.max_age.micros())
}

// Returns the book as it stood at a moment, or none if there was none yet.
pub fn book_at(recorded: Recording, moment: Int) -> Snapshot? {
  claim identical(result, recorded.snapshots.last_where(other => other.time.micros() <= moment))

  passed = recorded.snapshots.partition_point(other => other.time.micros() <= moment)
  recorded.snapshots[..passed].last()
}

// `book` is the one that stood at the moment. It's still good if it's exactly max_age old, and
// before the first book there's none to be too old.
pub fn is_too_old(book: Snapshot?, moment: Int, max_age: Length) -> Bool {
  book is some(standing) and moment - standing.time.micros() > max_age.micros()
}

pub fn Timing.lookback_start(self, now: Moment) -> Int { now.micros() - @lookback.micros() }

pub fn Timing.horizon_end(self, now: Moment) -> Int { now.micros() + @horizon.micros() }

// Whether a snapshot makes no row, given the books a lookback before it and a horizon after it.
pub fn Timing.rejects_row(self, now: Moment, earlier: Snapshot?, later: Snapshot?) -> Bool {
  is_too_old(earlier, @lookback_start(now), @max_age)
    or is_too_old(later, @horizon_end(now), @max_age)
}

// Whether a snapshot begins no trade, given the book a lookback before it.
pub fn Timing.rejects_signal(self, now: Moment, earlier: Snapshot?) -> Bool {
  is_too_old(earlier, @lookback_start(now), @max_age)
}
