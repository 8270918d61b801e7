// Works out max_age=auto from the recorder's usual time between snapshots.
part proofs/pace

import ./book_age { Timing, age_at, are_passed, is_stale, next_book_time }
import ./durations { Length }
import ./folds { Fold, Layout, Period }
import ./recording { Recording, Snapshot }

// No book is ever older than this, which is the longest Duration.
const no_limit = Duration.from_seconds(Int.max_value())

pub fn max_age_for(usual_step: Length) -> Length { usual_step * 10 }

// The times from each snapshot to the next, other than zero.
spec fn steps_of(snapshots: [Snapshot]) -> [Duration] {
  if snapshots.size < 2 { return [] }
  before = snapshots[..snapshots.size - 1]
  step = snapshots[before.size].time - before[before.size - 1].time
  if step > 0s { steps_of(before) + [step] } else { steps_of(before) }
}

// Whether fewer than half of the steps are shorter than `middle`, and at most half are longer.
spec fn is_median(middle: Duration, steps: [Duration]) -> Bool {
  2 * steps.count(step => step < middle) < steps.size
    and 2 * steps.count(step => step > middle) <= steps.size
}

// Returns the median time from one snapshot to the next, and the shorter of two middle ones. Steps
// of zero don't count, so it's none if all of the snapshots share a time.
fn median_step(snapshots: [Snapshot]) -> Length? {
  claim (result is none) == steps_of(snapshots).is_empty()
  claim if result is some(middle) { is_median(middle, steps_of(snapshots)) }

  var steps = List<Length>()
  for index in 1..snapshots.size {
    invariant steps == steps_of(snapshots.first_items(index))

    if Length.of(snapshots[index].time - snapshots[index - 1].time) is some(step) {
      steps.push(step)
    }
  }

  if steps.is_empty() { return none }
  steps.sort_by_int(step => step.micros())
  proof middle_is_median(steps)
  steps[(steps.size - 1) / 2]
}

pub fn first_stretch_length(layout: Layout) -> Duration { layout.training + layout.horizon }

// Returns the snapshots of the recording's first train + horizon. They come before every test
// period, however far the recording goes on.
fn first_stretch(recorded: Recording, layout: Layout) -> [Snapshot] {
  spec snapshots = recorded.snapshots
  claim identical(result, snapshots.first_items(result.size))
  claim if recorded.period() is some(period) and layout.fits(period) {
    every index, snapshot in snapshots {
      (index < result.size) == (snapshot.time - period.start < layout.training + layout.horizon)
    }
  }

  first = recorded.snapshots.first() else return []
  end = first.time + first_stretch_length(layout)
  recorded.snapshots[..recorded.snapshots.partition_point(other => other.time < end)]
}

// Whether another max_age would leave the same snapshots out of the fold's training, and have its
// trading pass over the same ones.
pub spec fn leaves_out_same(
  snapshots: [Snapshot],
  fold: Fold,
  timing: Timing,
  limit: Length,
) -> Bool {
  every now in snapshots {
    before = age_at(snapshots, now.time.micros() - timing.lookback.micros()) else 0
    (if fold.training.has(now.time) {
      is_stale(snapshots, now.time, timing)
        == is_stale(snapshots, now.time, Timing { ..timing, max_age: limit })
    })
      and if now.time >= fold.testing.start and fold.testing.end - now.time >= timing.horizon {
        (before > timing.max_age.micros()) == (before > limit.micros())
      }
  }
}

// Whether the two limits leave the same snapshots out of the training periods, and have trading
// pass over the same ones in the test periods.
fn limits_agree(
  recorded: Recording,
  layout: Layout,
  lookback: Length,
  one: Length,
  other: Length,
) -> Bool {
  spec snapshots = recorded.snapshots
  spec timing = Timing { horizon: layout.horizon, lookback, max_age: one }
  claim every fold: Fold {
    if result and layout.includes(fold, recorded.period()) {
      leaves_out_same(snapshots, fold, timing, other)
    }
  }

  end = recorded.period()?.end else return true
  first_test = end - layout.testing * layout.count
  training = Period {
    start: first_test - layout.horizon - layout.training,
    end: end - layout.testing - layout.horizon,
  }

  by_one = Timing { horizon: layout.horizon, lookback, max_age: one }
  by_other = Timing { ..by_one, max_age: other }
  var passed_before: Size = 0, passed_after: Size = 0
  for index, snapshot in recorded.snapshots {
    invariant every done in snapshots[..index] {
      before = age_at(snapshots, done.time.micros() - lookback.micros()) else 0
      (if training.has(done.time) {
        is_stale(snapshots, done.time, by_one) == is_stale(snapshots, done.time, by_other)
      })
        and if done.time >= first_test and end - done.time >= layout.horizon {
          (before > one.micros()) == (before > other.micros())
        }
    }

    invariant if snapshots.get(index) is some(next) {
      are_passed(snapshots, passed_before, next.time.micros() - lookback.micros())
        and are_passed(snapshots, passed_after, next.time.micros() + layout.horizon.micros())
    }

    now = snapshot.time
    earlier = next_book_time(recorded, by_one.lookback_start(now), edit passed_before)
    later = next_book_time(recorded, by_one.horizon_end(now), edit passed_after)
    if training.has(now)
        and by_one.rejects_row(now, earlier, later) != by_other.rejects_row(now, earlier, later) {
      return false
    }

    may_trade = now >= first_test and end - now >= layout.horizon
    if may_trade and by_one.rejects_signal(now, earlier) != by_other.rejects_signal(now, earlier) {
      return false
    }
  }

  true
}

// The max_age that the recording's first stretch alone would give.
pub spec fn first_stretch_limit(recorded: Recording, layout: Layout) -> Length {
  if median_step(first_stretch(recorded, layout)) is some(step) {
    max_age_for(step)
  } else {
    no_limit
  }
}

// `taken` is the step that sets max_age. It's the first stretch's median wherever it isn't
// `overall`, the whole recording's.
pub data UsualStep { taken: Length, overall: Length }

// Takes the whole recording's median step, unless that would let later snapshots change a model
// or an earlier trade. Then it takes the first stretch's, and returns none if the first stretch has
// no step.
pub fn usual_step(recorded: Recording, layout: Layout, lookback: Length) -> UsualStep? {
  // Each fold trains and trades as it would by the first stretch alone.
  claim if result is some(step) {
    every fold: Fold {
      if layout.includes(fold, recorded.period()) {
        timing = Timing { horizon: layout.horizon, lookback, max_age: step.taken * 10 }
        leaves_out_same(recorded.snapshots, fold, timing, first_stretch_limit(recorded, layout))
      }
    }
  }

  claim if result is some(step) {
    is_median(step.overall, steps_of(recorded.snapshots))
      and (step.taken == step.overall
        or is_median(step.taken, steps_of(first_stretch(recorded, layout))))
  }

  overall = try median_step(recorded.snapshots)
  early = median_step(first_stretch(recorded, layout))
  early_limit = early.map(step => max_age_for(step)) else no_limit
  if early == overall
      or limits_agree(recorded, layout, lookback, max_age_for(overall), early_limit) {
    UsualStep { taken: overall, overall }
  } else {
    UsualStep { taken: try early, overall }
  }
}
