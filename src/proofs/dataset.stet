part of dataset

// Whether the first `shared` snapshots are those before `moment`, and the recording goes on.
spec fn splits_at(snapshots: [Snapshot], shared: Int, moment: Moment) -> Bool {
  0 <= shared < snapshots.size
    and every index, snapshot in snapshots { (index < shared) == (snapshot.time < moment) }
}

// A row that's more than a horizon before `moment` is made of the snapshots before `moment`.
proof fn row_ignores_later(
  one: [Snapshot],
  other: [Snapshot],
  shared: Int,
  moment: Moment,
  index: Int,
  timing: Timing,
) {
  require splits_at(one, shared, moment), splits_at(other, shared, moment)
  require identical(one[..shared], other[..shared])
  require 0 <= index < shared, moment - one[index].time > timing.horizon

  claim identical(row_at(one, index, timing), row_at(other, index, timing))
}

proof fn shared_rows_match(
  one: [Snapshot],
  other: [Snapshot],
  shared: Int,
  moment: Moment,
  count: Int,
  period: Period,
  timing: Timing,
) {
  require splits_at(one, shared, moment), splits_at(other, shared, moment)
  require identical(one[..shared], other[..shared])
  require 0 <= count <= shared, moment - period.end >= timing.horizon
  decreases count

  claim identical(
    rows_during(rows_of(one, count, timing), period),
    rows_during(rows_of(other, count, timing), period),
  )

  if count > 0 {
    shared_rows_match(one, other, shared, moment, count - 1, period, timing)
    if one[count - 1].time < period.end {
      row_ignores_later(one, other, shared, moment, count - 1, timing)
    }
  }
}

proof fn later_rows_are_outside(
  snapshots: [Snapshot],
  shared: Int,
  moment: Moment,
  count: Int,
  period: Period,
  timing: Timing,
) {
  require splits_at(snapshots, shared, moment),
    shared <= count <= snapshots.size,
    period.end <= moment
  decreases count

  claim identical(
    rows_during(rows_of(snapshots, count, timing), period),
    rows_during(rows_of(snapshots, shared, timing), period),
  )

  if count > shared {
    later_rows_are_outside(snapshots, shared, moment, count - 1, period, timing)
  }
}

// The rows of a period that ends a horizon before `moment` depend on no snapshot from then on.
pub proof fn period_ignores_later(
  one: [Snapshot],
  other: [Snapshot],
  moment: Moment,
  period: Period,
  timing: Timing,
) {
  require recording.is_in_order(one), recording.is_in_order(other)
  require one.last() is some(last) and last.time >= moment
  require other.last() is some(last) and last.time >= moment
  require identical(recording.earlier_than(one, moment), recording.earlier_than(other, moment))
  require moment - period.end >= timing.horizon

  claim identical(
    rows_during(rows_of(one, one.size, timing), period),
    rows_during(rows_of(other, other.size, timing), period),
  )

  shared = recording.earlier_than(one, moment).size
  recording.earlier_come_first(one, moment)
  recording.earlier_come_first(other, moment)
  shared_rows_match(one, other, shared, moment, shared, period, timing)
  later_rows_are_outside(one, shared, moment, one.size, period, timing)
  later_rows_are_outside(other, shared, moment, other.size, period, timing)
}

// A period has the same rows under another max_age, if that leaves out the same of its snapshots.
pub proof fn rows_ignore_limit(
  snapshots: [Snapshot],
  count: Int,
  period: Period,
  timing: Timing,
  limit: Length,
) {
  spec other = Timing { ..timing, max_age: limit }

  require 0 <= count <= snapshots.size
  require every now in snapshots {
    if period.has(now.time) {
      is_stale(snapshots, now.time, timing) == is_stale(snapshots, now.time, other)
    }
  }

  decreases count

  claim identical(
    rows_during(rows_of(snapshots, count, timing), period),
    rows_during(rows_of(snapshots, count, other), period),
  )

  if count > 0 {
    rows_ignore_limit(snapshots, count - 1, period, timing, limit)
  }
}
