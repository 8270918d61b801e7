// Turns a recording into labeled rows, and picks out the rows of a period.
part proofs/dataset

import ./book_age { Timing, are_passed, is_stale, next_book_time }
import ./durations { Length }
import ./features { FeatureVector, History }
import ./folds { Period }
import ./recording { Recording, Snapshot }

pub type Move = up | down

pub data Row {
  time: Moment,
  features: FeatureVector,
  move: Move,
  label_time: Moment,  // the time of the later snapshot that `move` was read from
}

// Only snapshots whose mid-price went up or down, by books that aren't too old, become rows.
pub type Dataset {
  pub readonly horizon: Length,
  pub readonly rows: List<Row>,
  pub readonly flat_count: Size,   // snapshots whose mid-price was the same a horizon later
  pub readonly stale_count: Size,  // snapshots that were left out for the age of a book
}
  // No label looks past the horizon.
  claim every row in @rows { row.label_time - row.time <= @horizon }
  claim every later in 0..@rows.size {
    every earlier in 0..later { @rows[earlier].time <= @rows[later].time }
  }

// The last snapshot that's no more than a horizon after `now`, if the recording goes on that long.
spec fn labeling_book(snapshots: [Snapshot], now: Moment, horizon: Length) -> Snapshot? {
  if (try snapshots.last()).time - now < horizon { return none }
  snapshots.last_where(other => other.time - now <= horizon)
}

// The row that a snapshot becomes, if any. Its features come from the snapshots up to it, and its
// move from the book a horizon later.
spec fn row_at(snapshots: [Snapshot], index: Int, timing: Timing) -> Row? {
  now = try snapshots.get(index)
  later = try labeling_book(snapshots, now.time, timing.horizon)
  if is_stale(snapshots, now.time, timing) { return none }
  change = (later.bid.units + later.ask.units) - (now.bid.units + now.ask.units)
  if change == 0 { return none }
  Row {
    time: now.time,
    features: (try features.replay(snapshots[..index + 1], timing.lookback)).1,
    move: if change > 0 { :up } else { :down },
    label_time: later.time,
  }
}

// The rows that the first `count` snapshots become.
pub spec fn rows_of(snapshots: [Snapshot], count: Int, timing: Timing) -> [Row] {
  if count <= 0 { return [] }
  earlier = rows_of(snapshots, count - 1, timing)
  if row_at(snapshots, count - 1, timing) is some(row) { earlier + [row] } else { earlier }
}

// How many of the first `count` snapshots are left out for age. Those in the last horizon aren't.
pub spec fn count_stale(snapshots: [Snapshot], count: Int, timing: Timing) -> Int {
  now = snapshots.get(count - 1) else return 0
  is_counted = labeling_book(snapshots, now.time, timing.horizon) is not none
    and is_stale(snapshots, now.time, timing)
  count_stale(snapshots, count - 1, timing) + if is_counted { 1 } else { 0 }
}

// Returns the book as it stood one horizon after snapshot `now`, which is the last snapshot up to
// then. Returns none if the recording stops sooner.
fn book_after(recorded: Recording, now: Size, horizon: Length) -> Snapshot? {
  require now < recorded.snapshots.size

  claim if result is some(later) { 0s <= later.time - recorded.snapshots[now].time <= horizon }
  claim identical(result, labeling_book(recorded.snapshots, recorded.snapshots[now].time, horizon))

  start = recorded.snapshots[now].time
  if recorded.snapshots[recorded.snapshots.size - 1].time - start < horizon { return none }
  within_horizon = recorded.snapshots.partition_point(other => other.time - start <= horizon)
  recorded.snapshots[within_horizon - 1]
}

// Returns none if the mid-price is the same.
fn move_between(now: Snapshot, later: Snapshot) -> Move? {
  change = later.doubled_mid() - now.doubled_mid()
  if change > 0 { :up } else if change < 0 { :down } else { none }
}

pub fn Dataset.new(recorded: Recording, timing: Timing) -> Dataset {
  spec snapshots = recorded.snapshots
  claim result.horizon == timing.horizon
  claim identical(result.rows, rows_of(snapshots, snapshots.size, timing))
  claim result.stale_count == count_stale(snapshots, snapshots.size, timing)

  // No label falls short of its horizon by more than max_age.
  claim every row in result.rows { row.label_time - row.time >= timing.horizon - timing.max_age }

  var history = History.new(timing.lookback), rows = List<Row>(), flat_count = 0, stale_count = 0
  var passed: Size = 0
  for index, now in recorded.snapshots {
    invariant features.replay(snapshots[..index], timing.lookback) is some(seen)
      and identical(seen.0, history)
    invariant identical(rows, rows_of(snapshots, index, timing))
    invariant stale_count == count_stale(snapshots, index, timing)
    invariant index == snapshots.size
      or are_passed(snapshots, passed, snapshots[index].time.micros() - timing.lookback.micros())

    vector = history.observe(now)
    prove identical(features.replay(snapshots[..index + 1], timing.lookback), (history, vector))
    later = book_after(recorded, index, timing.horizon) else {
      // The remaining snapshots are in the last horizon too, so they have no rows.
      prove every count in index..=snapshots.size {
        identical(rows, rows_of(snapshots, count, timing))
          and stale_count == count_stale(snapshots, count, timing)
      }

      break
    }

    // A search for each row's earlier book would slow a run by a tenth.
    earlier = next_book_time(recorded, timing.lookback_start(now.time), edit passed)
    if timing.rejects_row(now.time, earlier, later.time) {
      stale_count += 1
    } else if move_between(now, later) is some(move) {
      rows.push(Row { time: now.time, features: vector, move, label_time: later.time })
    } else {
      flat_count += 1
    }
  }

  Dataset { horizon: timing.horizon, rows, flat_count, stale_count }
}

// Returns the start and the end of the run of `rows` that falls in the period.
fn Dataset.bounds(self, period: Period) -> (Size, Size) {
  claim result.0 <= result.1 <= @rows.size
  claim every index, row in @rows { (result.0 <= index < result.1) == period.has(row.time) }

  start = @rows.partition_point(row => row.time < period.start)
  (start, start + @rows[start..].partition_point(row => row.time < period.end))
}

pub spec fn rows_during(rows: [Row], period: Period) -> [Row] {
  rows.filter(row => period.start <= row.time < period.end)
}

pub fn Dataset.during(self, period: Period) -> [Row] {
  claim identical(result, rows_during(@rows, period))
  claim every row in result {
    period.has(row.time) and row.label_time - row.time <= @horizon
  }

  // No row of the period is missing.
  claim every row in @rows {
    if period.has(row.time) {
      any picked in result { identical(picked, row) }
    }
  }

  (start, end) = @bounds(period)

  // The period has none of the rows on either side.
  prove rows_during(@rows[..start], period).is_empty()
    and rows_during(@rows[end..], period).is_empty()

  // It has all of those between.
  prove identical(rows_during(@rows[start..end], period), @rows[start..end])
  @rows[start..end]
}

pub data ClassCounts { up: Size, down: Size }

pub fn ClassCounts.rarer(self) -> Size { min(@up, @down) }

pub fn count_classes(rows: [Row]) -> ClassCounts {
  ClassCounts { up: rows.count(row => row.move == :up), down: rows.count(row => row.move == :down) }
}
