// The steps toward the two statements in foresight.stet. Those start from a line's settings, and
// these from the two runs that it sets up, whose max_age may differ if it's auto.
part of foresight

// A length for max_age, or else the one that the recording's first stretch gives.
spec fn limit_of(settings: Settings, recorded: Recording, asked: Experiment) -> Length {
  settings.max_age else pace.first_stretch_limit(recorded, asked.layout)
}

// Whether the run's max_age leaves the same snapshots out of the fold's training and trading as
// `limit` would. That's always so if `limit` is max_age.
spec fn leaves_out_same(asked: Experiment, recorded: Recording, fold: Fold, limit: Length) -> Bool {
  pace.leaves_out_same(recorded.snapshots, fold, asked.timing(), limit)
}

// A fold's model depends on no snapshot from its test period on, if both runs leave out the same
// snapshots as one limit would.
proof fn model_ignores_later(
  one: Recording,
  other: Recording,
  asked: Experiment,
  again: Experiment,
  limit: Length,
  fold: Fold,
) {
  spec start = fold.testing.start

  require identical(earlier_than(one.added, start), earlier_than(other.added, start))
  require asked.chosen == again.chosen, asked.lookback == again.lookback
  require leaves_out_same(asked, one, fold, limit), leaves_out_same(again, other, fold, limit)

  claim if experiment.run(one, asked) returns some(before) {
    if experiment.run(other, again) returns some(after) {
      every was in before.fold_results {
        every now in after.fold_results {
          if was.fold == fold and now.fold == fold {
            was.training == now.training
              and if was.trained is some(first) and now.trained is some(second) {
                identical(first.fitted, second.fitted)
              }
          }
        }
      }
    }
  }

  recording.keeping_ignores_later(one.added, start)
  recording.keeping_ignores_later(other.added, start)
  if one.snapshots.last() is some(a)
      and a.time >= start
      and other.snapshots.last() is some(b)
      and b.time >= start
      and asked.layout.describes(fold)
      and again.layout.describes(fold) {
    timing = Timing { ..asked.timing(), max_age: limit }
    dataset.period_ignores_later(one.snapshots, other.snapshots, start, fold.training, timing)

    // In each recording, the run's own max_age gives the training rows that `limit` does.
    dataset.rows_ignore_limit(
      one.snapshots,
      one.snapshots.size,
      fold.training,
      asked.timing(),
      limit,
    )
    dataset.rows_ignore_limit(
      other.snapshots,
      other.snapshots.size,
      fold.training,
      again.timing(),
      limit,
    )
  }
}

// The signals of the first `shared` snapshots depend on no later one. Once those reach the test
// period, both runs have to leave out the same snapshots as one limit would.
proof fn fold_signals_ignore_later(
  one: Recording,
  other: Recording,
  shared: Int,
  asked: Experiment,
  again: Experiment,
  limit: Length,
  given: Terms,
  was: FoldResult,
  now: FoldResult,
) {
  require 0 <= shared <= min(one.added.size, other.added.size)
  require identical(one.added[..shared], other.added[..shared])
  require was.fold == now.fold, asked.chosen == again.chosen, asked.lookback == again.lookback

  spec start = was.fold.testing.start
  spec is_testing = shared > 0 and one.added[shared - 1].time >= start

  require if is_testing {
    leaves_out_same(asked, one, was.fold, limit) and leaves_out_same(again, other, now.fold, limit)
  }

  spec kept = kept_from(one.added[..shared]).size
  claim if experiment.run(one, asked) returns some(before) and is_trained_in(was, before) {
    if experiment.run(other, again) returns some(after) and is_trained_in(now, after) {
      among_first(fold_signals(one.snapshots, was, asked.timing(), given), kept)
        == among_first(fold_signals(other.snapshots, now, again.timing(), given), kept)
    }
  }

  shared_signals_stand(one, shared, was, asked.timing(), given)
  shared_signals_stand(other, shared, now, again.timing(), given)

  // If any shared snapshot is in the test period, so that it could trade, the models are the same.
  if is_testing {
    recording.earlier_are_among_first(one.added, shared, start)
    recording.earlier_are_among_first(other.added, shared, start)
    model_ignores_later(one, other, asked, again, limit, was.fold)
    fold_ignores_limit(one, was, asked, limit, given)
    fold_ignores_limit(other, now, again, limit, given)
    shared_signals_stand(one, shared, was, Timing { ..asked.timing(), max_age: limit }, given)
    shared_signals_stand(other, shared, now, Timing { ..again.timing(), max_age: limit }, given)
  }
}

// The signals of the first `shared` snapshots are those of a recording that stops after them, and
// there are none if it stops before the test period.
proof fn shared_signals_stand(
  recorded: Recording,
  shared: Int,
  outcome: FoldResult,
  timing: Timing,
  given: Terms,
) {
  require 0 <= shared <= recorded.added.size

  spec kept = kept_from(recorded.added[..shared])
  spec period = outcome.fold.testing
  spec is_early = shared == 0 or recorded.added[shared - 1].time < period.start
  claim among_first(fold_signals(recorded.snapshots, outcome, timing, given), kept.size)
    == fold_signals(kept, outcome, timing, given)
  claim if is_early { fold_signals(kept, outcome, timing, given).is_empty() }

  if outcome.trained is some(trained) {
    strategy = Strategy { fitted: trained.fitted, period, timing, threshold: given.threshold }
    recording.kept_come_first(recorded.added, shared)
    signals.signals_ignore_later(recorded.snapshots, kept.size, strategy)
    if is_early {
      recording.kept_are_no_later(recorded.added[..shared], period.start)
      signals.none_before_period(kept, strategy)
    }
  }
}

proof fn fold_ignores_limit(
  recorded: Recording,
  outcome: FoldResult,
  asked: Experiment,
  limit: Length,
  given: Terms,
) {
  spec snapshots = recorded.snapshots
  spec timing = asked.timing()

  require leaves_out_same(asked, recorded, outcome.fold, limit)

  claim fold_signals(snapshots, outcome, timing, given)
    == fold_signals(snapshots, outcome, Timing { ..timing, max_age: limit }, given)

  if outcome.trained is some(trained) {
    period = outcome.fold.testing
    strategy = Strategy { fitted: trained.fitted, period, timing, threshold: given.threshold }
    signals.signals_ignore_limit(snapshots, snapshots.size, strategy, limit)
  }
}
