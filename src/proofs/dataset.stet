part of dataset

// Whether the first `shared` snapshots are those before `moment`, and the recording goes on.
spec fn splits_at(snapshots: [Snapshot], shared: Int, moment: Moment) -> Bool {
  0 <= shared < snapshots.size
    and every index, snapshot in snapshots { (index < shared) == (snapshot.time < moment) }
}

// A row that's more than a horizon before `moment` is made of the snapshots before `moment`.
proof fn row_ignores_later(
  one: [Snapshot],
  other: [Snapshot],
  shared: Int,
  moment: Moment,
  index: Int,
  horizon: Length,
  lookback: Length,
) {
  require splits_at(one, shared, moment), splits_at(other, shared, moment)
  require identical(one[..shared], other[..shared])
  require 0 <= index < shared, moment - one[index].time > horizon

  claim identical(row_at(one, index, horizon, lookback), row_at(other, index, horizon, lookback))
}

proof fn shared_rows_match(
  one: [Snapshot],
  other: [Snapshot],
  shared: Int,
  moment: Moment,
  count: Int,
  period: Period,
  horizon: Length,
  lookback: Length,
) {
  require splits_at(one, shared, moment), splits_at(other, shared, moment)
  require identical(one[..shared], other[..shared])
  require 0 <= count <= shared, moment - period.end >= horizon
  decreases count

  claim identical(
    rows_during(rows_of(one, count, horizon, lookback), period),
    rows_during(rows_of(other, count, horizon, lookback), period),
  )

  if count > 0 {
    shared_rows_match(one, other, shared, moment, count - 1, period, horizon, lookback)
    if one[count - 1].time < period.end {
      row_ignores_later(one, other, shared, moment, count - 1, horizon, lookback)
    }
  }
}

proof fn later_rows_are_outside(
  snapshots: [Snapshot],
  shared: Int,
  moment: Moment,
  count: Int,
  period: Period,
  horizon: Length,
  lookback: Length,
) {
  require splits_at(snapshots, shared, moment),
    shared <= count <= snapshots.size,
    period.end <= moment
  decreases count

  claim identical(
    rows_during(rows_of(snapshots, count, horizon, lookback), period),
    rows_during(rows_of(snapshots, shared, horizon, lookback), period),
  )

  if count > shared {
    later_rows_are_outside(snapshots, shared, moment, count - 1, period, horizon, lookback)
  }
}

// The rows of a period that ends a horizon before `moment` depend on no snapshot from then on.
pub proof fn period_ignores_later(
  one: [Snapshot],
  other: [Snapshot],
  moment: Moment,
  period: Period,
  horizon: Length,
  lookback: Length,
) {
  require recording.is_in_order(one), recording.is_in_order(other)
  require one.last() is some(last) and last.time >= moment
  require other.last() is some(last) and last.time >= moment
  require identical(recording.earlier_than(one, moment), recording.earlier_than(other, moment))
  require moment - period.end >= horizon

  claim identical(
    rows_during(rows_of(one, one.size, horizon, lookback), period),
    rows_during(rows_of(other, other.size, horizon, lookback), period),
  )

  shared = recording.earlier_than(one, moment).size
  recording.earlier_come_first(one, moment)
  recording.earlier_come_first(other, moment)
  shared_rows_match(one, other, shared, moment, shared, period, horizon, lookback)
  later_rows_are_outside(one, shared, moment, one.size, period, horizon, lookback)
  later_rows_are_outside(other, shared, moment, other.size, period, horizon, lookback)
}
