import ./recording { Snapshot }
import ./samples { market, outcomes_of, recording_of, snapshot_at, three_folds }

fn FoldResult.unskipped(self) -> Trained { @trained else panic("the fold was skipped") }

test "a real signal is found in every fold" {
  for outcome in outcomes_of(market(1, 0.9), three_folds()) {
    expect outcome.training.up + outcome.training.down == 300
    expect outcome.testing.up + outcome.testing.down == 200
    trained = outcome.unskipped()
    expect trained.scored.rows == 200 and trained.scored.hit_rate() > 0.8
    expect trained.scored.log_loss() < trained.baseline.log_loss() - 0.1
    expect trained.fitted.weight(:imb1) is some(weight) and weight > 1.0
  }
}

test "nothing is found in noise" {
  var pooled = Scores {}
  for seed in 0..10 {
    for outcome in outcomes_of(market(seed, 0.5), three_folds()) {
      pooled.merge(outcome.unskipped().scored)
    }
  }

  expect pooled.hit_rate().is_near(0.5, 0.02)
  expect pooled.log_loss() > F64.ln(2.0)
}

test "the baseline forecasts the training rows' share of ups" {
  outcome = outcomes_of(market(1, 0.9), three_folds())[0]
  share = F64(outcome.training.up) / 300.0
  loss = -F64(outcome.testing.up) * share.ln() - F64(outcome.testing.down) * (1.0 - share).ln()
  expect outcome.unskipped().baseline.total_loss.is_near(loss, 1e-9)
}

test "rewriting the test period and all after it doesn't change a fold's model" {
  experiment = three_folds(each(1s, 1500ms, 7s, 30s))
  index = each(0..3)
  test_start = 400 + 200 * index

  original = market(1, 0.9)
  rewritten = original[..test_start] + market(2, 0.1)[test_start..]
    .map(snapshot => Snapshot { ..snapshot, bid: snapshot.bid + 900, ask: snapshot.ask + 950 })
  before = outcomes_of(original, experiment)[index].unskipped()
  after = outcomes_of(rewritten, experiment)[index].unskipped()
  expect after.fitted == before.fitted
  expect after.scored != before.scored
}

test "a gap that ends in the test period doesn't change a fold's model, whatever max_age is" {
  experiment = three_folds(7s, max_age: each(1s, 4s, 1m))

  // The recording stops 10 seconds before the first test period, and resumes at its start or later.
  snapshots = market(1, 0.9)
  before = outcomes_of(snapshots[..390] + snapshots[400..], experiment)[0]
  after = outcomes_of(snapshots[..390] + snapshots[each(401, 480)..], experiment)[0]
  expect after.training == before.training
  expect after.unskipped().fitted == before.unskipped().fitted
}

test "a fold is skipped if its training or its test rows lack a class" {
  // The price zigzags, except that it only rises from 300 to 695 seconds.
  snapshots = List.filled_by(1001, second => {
    snapshot_at(second, if 300 <= second < 696 { second } else { 100 + second % 2 })
  })

  outcomes = outcomes_of(snapshots, three_folds())
  expect outcomes[0].testing == ClassCounts { up: 200, down: 0 }
  expect outcomes[1].training == ClassCounts { up: 300, down: 0 }
  expect outcomes.map(outcome => outcome.trained is none) == [true, true, false]
}

test "exactly min_rows of a class is enough" {
  zigzag = List.filled_by(1001, second => snapshot_at(second, 100 + second % 2))
  expect outcomes_of(zigzag, three_folds(min_rows: 100)).all(outcome => outcome.trained is not none)
  expect outcomes_of(zigzag, three_folds(min_rows: 101)).all(outcome => outcome.trained is none)
}

test "a recording that's too short isn't run" {
  expect run(recording_of(market(1, 0.9)[..each(0, 1, 901)]), three_folds()) is none
}
