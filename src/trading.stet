// Paper-trades each trained fold's forecasts through its test period. It begins from a run's
// finished results, so it can't change a model or a score.
import ./dataset { Timing }
import ./experiment { FoldResult }
import ./profits { Profit, Tally }
import ./recording { Recording }
import ./signals { Scanner, Strategy }
import ./terms { Fee, Terms }
import ./trades { Trade }

pub data Ledger {
  by_fold: List<Tally?>,  // none for a fold that was skipped
  all: Tally,
}

// Returns each fold's trades, of which a skipped fold has none.
fn trade_folds(
  recorded: Recording,
  outcomes: [FoldResult],
  timing: Timing,
  given: Terms,
) -> List<List<Trade>> {
  var scanner = Scanner.new(timing.lookback), made = List<List<Trade>>()
  for outcome in outcomes {
    if outcome.trained is some(trained) {
      period = outcome.fold.testing
      strategy = Strategy { fitted: trained.fitted, period, timing, threshold: given.threshold }
      found = scanner.scan(recorded, strategy)
      made.push(found.map(signal => Trade.new(recorded, signal, timing, given.delay)))
    } else {
      made.push([])
    }
  }

  made
}

fn count_trades(edit tally: Tally, recorded: Recording, made: [Trade], fee: Fee) {
  for trade in made {
    opening = recorded.snapshots[trade.opening.book]
    closing = recorded.snapshots[trade.closing.book]
    side = trade.signal.side
    tally.add(side, Profit.new(side, opening, closing, fee), trade.has_waited())
  }
}

pub fn run(recorded: Recording, outcomes: [FoldResult], timing: Timing, given: Terms) -> Ledger {
  var by_fold = List<Tally?>(), all = Tally {}
  for index, made in trade_folds(recorded, outcomes, timing, given) {
    var tally = Tally {}
    count_trades(edit tally, recorded, made, given.fee)
    count_trades(edit all, recorded, made, given.fee)
    by_fold.push(if outcomes[index].trained is none { none } else { tally })
  }

  Ledger { by_fold, all }
}
