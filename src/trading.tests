import random
import ./experiment { Experiment }
import ./recording { Snapshot }
import ./samples { market, outcomes_of, recording_of, three_folds }

fn trades_in(snapshots: [Snapshot], asked: Experiment, given: Terms) -> List<List<Trade>> {
  trade_folds(recording_of(snapshots), outcomes_of(snapshots, asked), asked.timing(), given)
}

const every_call = Terms { threshold: 50, fee: 0, delay: 0s }

// The same market, with shared times and with gaps of up to 12 seconds.
fn uneven(seed: Int) -> List<Snapshot> {
  var rng = random.new(seed), snapshots = market(seed, 0.9), now = Moment.epoch()
  for edit snapshot in snapshots {
    now += if rng.chance(0.1) { 1s * rng.below(13) } else { 1s * rng.below(2) }
    snapshot.time = now
  }

  snapshots
}

test "at 50%, the trades are the calls that the fold's own model was scored on" {
  (recorded, asked) = (recording_of(market(1, 0.6)), three_folds(1s, lookback: 2s, min_rows: 1))
  outcomes = outcomes_of(recorded.snapshots, asked)
  for index, made in trade_folds(recorded, outcomes, asked.timing(), every_call) {
    hits = made.count(trade => {
      rise = recorded.snapshots[trade.closing.book].bid - recorded.snapshots[trade.opening.book].bid
      (rise > 0) == (trade.signal.side == :buy)
    })

    expect made.size == 200 and outcomes[index].trained?.scored.hits == hits
  }
}

test "a skipped fold doesn't trade, and the others trade as they would have" {
  (recorded, asked) = (recording_of(market(1, 0.9)), three_folds(3s, lookback: 2s, min_rows: 1))
  var outcomes = outcomes_of(recorded.snapshots, asked)
  whole = run(recorded, outcomes, asked.timing(), every_call)
  outcomes[1].trained = none
  partial = run(recorded, outcomes, asked.timing(), every_call)
  expect partial.by_fold == [whole.by_fold[0], none, whole.by_fold[2]]
  expect (whole.all.count(), partial.all.count()) == (3 * 66, 2 * 66)
}

test "each trade closes before the next opens, across gaps and folds" {
  (snapshots, asked) = (uneven(each(0..8)), three_folds(4s, lookback: 2s, min_rows: 1, max_age: 1s))
  given = Terms { ..every_call, delay: each(0s, 2s, 4s - 1us) }
  made = trades_in(snapshots, asked, given)
  expect made.all(trades => trades.any(trade => trade.has_waited()))

  fills = made.flat_map(trades => trades.flat_map(trade => [trade.opening, trade.closing]))
  expect fills.map(fill => fill.time).is_sorted() and fills.map(fill => fill.book).is_sorted()
}

test "rewriting what follows a snapshot changes no signal up to it" {
  (original, asked) = (market(1, 0.9), three_folds(3s, lookback: 2s, min_rows: 1, max_age: 2s))
  shared = each(401, 450, 590, 601, 777)

  // After a gap, the prices and the imbalances are another market's.
  rewritten = original[..shared] + market(2, 0.1)[shared + 7..]
  given = Terms { ..every_call, threshold: 60 }
  [before, after] = [original, rewritten].map(snapshots => {
    trades_in(snapshots, asked, given).flat_map(trades => trades.map(trade => trade.signal))
  }) else panic("there are two recordings")

  expect before != after
  expect before.filter(signal => signal.index < shared)
    == after.filter(signal => signal.index < shared)
}
