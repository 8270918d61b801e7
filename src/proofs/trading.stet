part of trading

// The signals of the first `shared` snapshots are those of a recording that stops after them, and
// there are none if it stops before the test period.
proof fn shared_signals_stand(
  recorded: Recording,
  shared: Int,
  outcome: FoldResult,
  timing: Timing,
  given: Terms,
) {
  require 0 <= shared <= recorded.added.size

  spec kept = kept_from(recorded.added[..shared])
  spec period = outcome.fold.testing
  spec is_early = shared == 0 or recorded.added[shared - 1].time < period.start
  claim among_first(fold_signals(recorded.snapshots, outcome, timing, given), kept.size)
    == fold_signals(kept, outcome, timing, given)
  claim if is_early { fold_signals(kept, outcome, timing, given).is_empty() }

  if outcome.trained is some(trained) {
    strategy = Strategy { fitted: trained.fitted, period, timing, threshold: given.threshold }
    recording.kept_come_first(recorded.added, shared)
    signals.signals_ignore_later(recorded.snapshots, kept.size, strategy)
    if is_early {
      recording.kept_are_no_later(recorded.added[..shared], period.start)
      signals.none_before_period(kept, strategy)
    }
  }
}
