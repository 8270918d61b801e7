part of trading

// The signals of the first `shared` snapshots are those of a recording that stops after them, and
// there are none if it stops before the test period.
proof fn shared_signals_stand(
  recorded: Recording,
  shared: Int,
  outcome: FoldResult,
  timing: Timing,
  given: Terms,
) {
  require 0 <= shared <= recorded.added.size

  spec kept = kept_from(recorded.added[..shared])
  spec period = outcome.fold.testing
  spec is_early = shared == 0 or recorded.added[shared - 1].time < period.start
  claim among_first(fold_signals(recorded.snapshots, outcome, timing, given), kept.size)
    == fold_signals(kept, outcome, timing, given)
  claim if is_early { fold_signals(kept, outcome, timing, given).is_empty() }

  if outcome.trained is some(trained) {
    strategy = Strategy { fitted: trained.fitted, period, timing, threshold: given.threshold }
    recording.kept_come_first(recorded.added, shared)
    signals.signals_ignore_later(recorded.snapshots, kept.size, strategy)
    if is_early {
      recording.kept_are_no_later(recorded.added[..shared], period.start)
      signals.none_before_period(kept, strategy)
    }
  }
}

proof fn fold_ignores_limit(
  recorded: Recording,
  outcome: FoldResult,
  asked: Experiment,
  limit: Length,
  given: Terms,
) {
  spec snapshots = recorded.snapshots
  spec timing = asked.timing()

  require asked.leaves_out_same(recorded, outcome.fold, limit)

  claim fold_signals(snapshots, outcome, timing, given)
    == fold_signals(snapshots, outcome, Timing { ..timing, max_age: limit }, given)

  if outcome.trained is some(trained) {
    period = outcome.fold.testing
    strategy = Strategy { fitted: trained.fitted, period, timing, threshold: given.threshold }
    signals.signals_ignore_limit(snapshots, snapshots.size, strategy, limit)
  }
}

// Whether the trades are filled by the rules, and their horizons follow one another in the period.
spec fn are_filled_and_spaced(
  traded: [Trade],
  period: Period,
  recorded: Recording,
  timing: Timing,
  delay: Delay,
) -> Bool {
  every index, trade in traded {
    trade.is_filled(recorded, timing, delay)
      and trade.opening.precedes(trade.closing)
      and period.start <= trade.signal.time
      and period.end - trade.signal.time >= timing.horizon
      and every before in traded[..index] {
        trade.signal.time - before.signal.time >= timing.horizon
      }
  }
}

proof fn never_overlap(
  made: [List<Trade>],
  outcomes: [FoldResult],
  recorded: Recording,
  timing: Timing,
  delay: Delay,
) {
  require are_laid_out(outcomes, recorded.snapshots)
  require made.size == outcomes.size
  require every index, traded in made {
    are_filled_and_spaced(traded, outcomes[index].fold.testing, recorded, timing, delay)
  }

  claim are_one_at_a_time(made)

  // Any two signals are at least a horizon apart, since each one's horizon lies within its period.
  prove every one: Trade, next: Trade {
    if one.is_filled(recorded, timing, delay)
        and next.is_filled(recorded, timing, delay)
        and next.signal.time - one.signal.time >= timing.horizon {
      one.closing.precedes(next.opening)
    }
  } by {
    trades.closes_first(recorded, one, next, timing, delay)
  }
}
