// The program's main promise: nothing sees the future. The two proofs here are its final statement,
// for any line of settings, even one with max_age=auto. The lemmas in proofs/foresight.stet, and
// those that they call, are only steps toward them.
part proofs/foresight

import ./book_age { Timing }
import ./dataset
import ./durations { Length }
import ./experiment { Experiment, FoldResult, Results }
import ./folds { Fold }
import ./pace
import ./recording { Recording, earlier_than, kept_from }
import ./run_settings { Settings }
import ./signals { Strategy, among_first }
import ./terms { Terms }
import ./trading { fold_signals }

// Whether the outcome is that of one of the trained folds in these results.
spec fn is_trained_in(outcome: FoldResult, results: Results) -> Bool {
  outcome.trained is not none and any other in results.fold_results { identical(other, outcome) }
}

// Replace every snapshot from the start of a fold's test period on, and run the same settings. If
// the fold has the same periods and is still trained, its model is exactly the same.
pub proof fn training_never_sees_future(
  settings: Settings,
  one: Recording,
  other: Recording,
  asked: Experiment,
  again: Experiment,
  was: FoldResult,
  now: FoldResult,
) {
  spec fold = was.fold
  spec start = fold.testing.start

  require settings.experiment(one) returns first and first == asked
  require settings.experiment(other) returns second and second == again
  require identical(earlier_than(one.added, start), earlier_than(other.added, start))
  require now.fold == fold

  claim if experiment.run(one, asked) returns some(before) and is_trained_in(was, before) {
    if experiment.run(other, again) returns some(after) and is_trained_in(now, after) {
      identical(was.trained?.fitted, now.trained?.fitted)
    }
  }

  if asked.layout.includes(fold, one.period()) and again.layout.includes(fold, other.period()) {
    pace.first_stretch_ignores_later(one, other, asked.layout, again.layout, fold)
    model_ignores_later(one, other, asked, again, limit_of(settings, one, asked), fold)
  }
}

// Replace all that follows the first `shared` snapshots, and run the same settings. If a fold has
// the same periods and is still trained, the same ones of those snapshots begin the same trades.
pub proof fn trading_never_sees_future(
  settings: Settings,
  one: Recording,
  other: Recording,
  shared: Int,
  asked: Experiment,
  again: Experiment,
  given: Terms,
  was: FoldResult,
  now: FoldResult,
) {
  spec fold = was.fold

  require settings.experiment(one) returns first and first == asked
  require settings.experiment(other) returns second and second == again
  require 0 <= shared <= min(one.added.size, other.added.size)
  require identical(one.added[..shared], other.added[..shared])
  require now.fold == fold

  spec kept = kept_from(one.added[..shared]).size
  claim if experiment.run(one, asked) returns some(before) and is_trained_in(was, before) {
    if experiment.run(other, again) returns some(after) and is_trained_in(now, after) {
      among_first(fold_signals(one.snapshots, was, asked.timing(), given), kept)
        == among_first(fold_signals(other.snapshots, now, again.timing(), given), kept)
    }
  }

  if asked.layout.includes(fold, one.period()) and again.layout.includes(fold, other.period()) {
    start = fold.testing.start
    if shared > 0 and one.added[shared - 1].time >= start {
      recording.earlier_are_among_first(one.added, shared, start)
      recording.earlier_are_among_first(other.added, shared, start)
      pace.first_stretch_ignores_later(one, other, asked.layout, again.layout, fold)
    }

    limit = limit_of(settings, one, asked)
    fold_signals_ignore_later(one, other, shared, asked, again, limit, given, was, now)
  }
}
