part of trading

// Whether the trades are filled by the rules, and their horizons follow one another in the period.
spec fn are_filled_and_spaced(
  fold_trades: [Trade],
  period: Period,
  recorded: Recording,
  timing: Timing,
  delay: Delay,
) -> Bool {
  every index, trade in fold_trades {
    trade.is_filled(recorded, timing, delay)
      and trade.opening.precedes(trade.closing)
      and period.start <= trade.signal.time
      and period.end - trade.signal.time >= timing.horizon
      and every before in fold_trades[..index] {
        trade.signal.time - before.signal.time >= timing.horizon
      }
  }
}

proof fn never_overlap(
  made: [List<Trade>],
  outcomes: [FoldResult],
  recorded: Recording,
  timing: Timing,
  delay: Delay,
) {
  require are_laid_out(outcomes, recorded.snapshots)
  require made.size == outcomes.size
  require every index, fold_trades in made {
    are_filled_and_spaced(fold_trades, outcomes[index].fold.testing, recorded, timing, delay)
  }

  claim are_one_at_a_time(made)

  // Any two signals are at least a horizon apart, since each one's horizon lies within its period.
  prove every one: Trade, next: Trade {
    if one.is_filled(recorded, timing, delay)
        and next.is_filled(recorded, timing, delay)
        and next.signal.time - one.signal.time >= timing.horizon {
      one.closing.precedes(next.opening)
    }
  } by {
    trades.closes_first(recorded, one, next, timing, delay)
  }
}
