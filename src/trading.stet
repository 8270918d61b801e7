// Paper-trades each trained fold's forecasts through its test period. It begins from a run's
// finished results, so it can't change a model or a score. foresight.stet proves that the decision
// to trade never sees the future.
part proofs/trading

import ./book_age { Timing }
import ./experiment { FoldResult }
import ./folds { Period }
import ./profits { Profit, Tally }
import ./recording { Recording, Snapshot }
import ./signals { Scanner, Side, Signal, Strategy, signals_of }
import ./terms { Delay, Fee, Terms }
import ./trades { Trade }

pub data Ledger {
  by_fold: List<Tally?>,  // none for a fold that was skipped
  all: Tally,
}

// A trained fold trades with its own model, in its own test period. A skipped one doesn't trade.
pub spec fn fold_signals(
  snapshots: [Snapshot],
  outcome: FoldResult,
  timing: Timing,
  given: Terms,
) -> [Signal] {
  fitted = outcome.trained?.fitted else return []
  signals_of(snapshots, Strategy {
    fitted,
    period: outcome.fold.testing,
    timing,
    threshold: given.threshold,
  })
}

// Whether the test periods are in time order, and within the recording.
spec fn are_laid_out(outcomes: [FoldResult], snapshots: [Snapshot]) -> Bool {
  every later, after in outcomes {
    snapshots.size > 0
      and snapshots[0].time
        <= after.fold.testing.start
        <= after.fold.testing.end
        <= snapshots[snapshots.size - 1].time
      and every before in outcomes[..later] { before.fold.testing.end <= after.fold.testing.start }
  }
}

// Whether each trade closes before any later one opens, in its own fold or in a later one.
spec fn are_one_at_a_time(made: [List<Trade>]) -> Bool {
  every fold, fold_trades in made {
    every index, trade in fold_trades {
      trade.opening.precedes(trade.closing)
        and (every before in fold_trades[..index] { before.closing.precedes(trade.opening) })
        and every earlier in made[..fold] {
          every before in earlier { before.closing.precedes(trade.opening) }
        }
    }
  }
}

// Returns each fold's trades, of which a skipped fold has none.
fn trade_folds(
  recorded: Recording,
  outcomes: [FoldResult],
  timing: Timing,
  given: Terms,
) -> List<List<Trade>> {
  spec snapshots = recorded.snapshots
  proved require are_laid_out(outcomes, snapshots), given.delay < timing.horizon

  claim result.size == outcomes.size
  claim every index, fold_trades in result {
    fold_trades.map(trade => trade.signal)
      == fold_signals(snapshots, outcomes[index], timing, given)
  }

  claim every fold_trades in result {
    every trade in fold_trades { trade.is_filled(recorded, timing, given.delay) }
  }

  // No trade gets a price that the recording shows was gone.
  claim every fold_trades in result {
    every trade in fold_trades {
      trade.opening.is_possible(recorded) and trade.closing.is_possible(recorded)
    }
  }

  claim are_one_at_a_time(result)

  var scanner = Scanner.new(timing.lookback), made = List<List<Trade>>()
  for done, outcome in outcomes {
    invariant made.size == done
    invariant done == outcomes.size
      or scanner.is_before(snapshots, timing.lookback, outcomes[done].fold.testing.start)

    // No trade is due after its own period, so the folds needn't know of each other's trades.
    invariant every index, fold_trades in made {
      are_filled_and_spaced(
        fold_trades,
        outcomes[index].fold.testing,
        recorded,
        timing,
        given.delay,
      )
    }

    if outcome.trained is some(trained) {
      period = outcome.fold.testing
      strategy = Strategy { fitted: trained.fitted, period, timing, threshold: given.threshold }
      found = scanner.scan(recorded, strategy)
      made.push(found.map(signal => Trade.new(recorded, signal, timing, given.delay)))
    } else {
      made.push([])
    }
  }

  proof never_overlap(made, outcomes, recorded, timing, given.delay)
  made
}

spec fn count_side(found: [Signal], side: Side) -> Int {
  found.count(signal => signal.side == side)
}

fn count_trades(edit tally: Tally, recorded: Recording, made: [Trade], fee: Fee) {
  claim tally.buys == old tally.buys + count_side(made.map(trade => trade.signal), :buy)
  claim tally.sells == old tally.sells + count_side(made.map(trade => trade.signal), :sell)

  for trade in made {
    opening = recorded.snapshots[trade.opening.book]
    closing = recorded.snapshots[trade.closing.book]
    side = trade.signal.side
    tally.add(side, Profit.new(side, opening, closing, fee), trade.has_waited())
  }
}

pub fn run(recorded: Recording, outcomes: [FoldResult], timing: Timing, given: Terms) -> Ledger {
  spec snapshots = recorded.snapshots
  proved require are_laid_out(outcomes, snapshots), given.delay < timing.horizon

  // Every trade that's begun is counted once in its fold, and once in all.
  spec begun = outcomes.map(outcome => fold_signals(snapshots, outcome, timing, given))
  claim result.by_fold.size == outcomes.size
  claim every index, counted in result.by_fold {
    (counted is none) == (outcomes[index].trained is none)
      and if counted is some(tally) {
        tally.buys == count_side(begun[index], :buy)
          and tally.sells == count_side(begun[index], :sell)
      }
  }

  claim result.all.buys == begun.sum(found => count_side(found, :buy))
  claim result.all.sells == begun.sum(found => count_side(found, :sell))

  var by_fold = List<Tally?>(), all = Tally {}
  for index, made in trade_folds(recorded, outcomes, timing, given) {
    // `all` has the trades of the folds so far.
    invariant all.buys == begun[..index].sum(found => count_side(found, :buy))
      and all.sells == begun[..index].sum(found => count_side(found, :sell))

    var tally = Tally {}
    count_trades(edit tally, recorded, made, given.fee)
    count_trades(edit all, recorded, made, given.fee)
    by_fold.push(if outcomes[index].trained is none { none } else { tally })
  }

  Ledger { by_fold, all }
}
