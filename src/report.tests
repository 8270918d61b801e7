import ./folds { Fold, Layout }
import ./model
import ./profits { Profit }
import ./recording { Snapshot }
import ./run_settings { Settings }
import ./samples { recording_of, snapshot_at }

// The price zigzags for 40 seconds, and imb1 calls every move. Then it only rises.
fn zigzag() -> Recording {
  recording_of(List.filled_by(61, second => {
    snapshot = snapshot_at(second, if second < 40 { 100 + second % 2 } else { 60 + second })
    Snapshot { ..snapshot, imbalances: [if second % 2 == 0 { 0.5 } else { -0.5 }; 4] }
  }))
}

fn report_for(chosen: [Feature], min_rows: Int) -> Text {
  layout = Layout { horizon: 1s, training: 18s, testing: 20s, count: 2 }
  asked = Experiment { chosen, lookback: 5s, layout, min_rows, max_age: 1m }
  describe_results(experiment.run(zigzag(), asked) else panic("the folds fit"), asked)
}

// The weight w solves w = 18 / (1 + e^w), so it's 2.051, and the forecasts are 11.4% and 88.6%.
test "a report with a trained fold and a skipped one" {
  expected = """
    Predicting the mid-price 1s ahead, from spread, imb1
    2 folds, each with 18s of training and 20s of testing
    The recording has 60 rows with a move, and 0 without, which aren't used

    Fold 1
      train  1970-01-01T00:00:01.000Z to 1970-01-01T00:00:19.000Z  9 up, 9 down
      test   1970-01-01T00:00:20.000Z to 1970-01-01T00:00:40.000Z  10 up, 10 down
      forecast up  11.4%   88.6%
      went up       0.0%  100.0%
      test rows       10      10

    Fold 2
      train  1970-01-01T00:00:21.000Z to 1970-01-01T00:00:39.000Z  9 up, 9 down
      test   1970-01-01T00:00:40.000Z to 1970-01-01T00:01:00.000Z  20 up, 0 down
      skipped: train and test each need 5 up and 5 down (min_rows)

    Weights, in log-odds of up per standard deviation
      fold     bias    spread    imb1
      1      +0.000  constant  +2.051
      2     skipped

    Scores on the test rows
      fold  hit rate  baseline  log loss  baseline  calibration error
      1       100.0%     50.0%    0.1210    0.6931              11.4%
      2      skipped
      all     100.0%     50.0%    0.1210    0.6931              11.4%
    The model's log loss beat the baseline's in 1 of 1 trained fold.

    """
  expect report_for([:spread, :imb1], 5) == expected
}

test "a large count of rows that were left out for age has commas" {
  layout = Layout { horizon: 1s, training: 1s, testing: 1s, count: 1 }
  asked = Experiment { chosen: [:spread], lookback: 1s, layout, min_rows: 1, max_age: 90s }
  results = Results { fold_results: [], row_count: 0, flat_count: 0, stale_count: 1200 }
  expect heading(results, asked)
    .ends_with("used\nLeft out 1,200 rows where the book was more than 1m30s old (max_age)\n")
}

table Step | seconds: Int {
  short    | 1
  usual    | 3
  long     | 20
  outage   | 50
}

// The median of the steps that end less than `span` seconds after the first snapshot.
fn median_within(seconds: [Int], span: Int) -> Duration {
  early = seconds.filter(second => second - seconds[0] < span)
  steps = List.filled_by(early.size - 1, at => early[at + 1] - early[at]).sorted()
  1s * steps[(steps.size - 1) / 2]
}

test "the step that max_age=auto gives is the median of the span that it names" (
  first: List<Step>,
  later: Step,
) {
  var seconds: List<Int> = [7]
  for step in first + List.filled(70, later) {
    seconds.push(seconds[seconds.size - 1] + step.seconds)
  }

  recorded = recording_of(seconds.map(second => snapshot_at(second, 100)))
  asked = Settings {
    chosen: [:spread],
    horizon: 15s,
    training: 45s,
    folds: 1,
    max_age: none,
  }.experiment(recorded)

  results = Results { fold_results: [], row_count: 0, flat_count: 0, stale_count: 0 }
  line = "{heading(results, asked).lines()[2]}"

  (step, overall) = (asked.max_age / 10, median_within(seconds, Int.max_value()))
  usual = "ten times the usual {durations.format(step)} between snapshots"
  if step == overall {
    expect line.ends_with(usual)
  } else {
    expect step == median_within(seconds, 60)
    expect line.ends_with("{usual} in the first 1m ({durations.format(overall)} overall)")
  }
}

test "a model with nothing to go on doesn't beat the baseline" {
  expect report_for([:spread], 5).ends_with("in 0 of 1 trained fold.\n")
}

test "a win has to be as large as the last digit that's printed" {
  baseline = Scores { rows: 1, total_loss: 0.6931 }
  (loss, is_win) = each((0.69299, true), (0.69301, false))
  scored = Scores { rows: 1, total_loss: loss }
  expect beats_baseline(Trained { fitted: model.train([], []), scored, baseline }) == is_win
}

test "a large count of folds that beat the baseline has commas" {
  period = Period { start: Moment.epoch(), end: Moment.epoch() }
  (fold, counts) = (Fold { training: period, testing: period }, ClassCounts { up: 1, down: 1 })
  outcomes = List.filled_by(2500, index => {
    scored = Scores { rows: 1, total_loss: if index < 1582 { 0.6 } else { 0.8 } }
    baseline = Scores { rows: 1, total_loss: 0.7 }
    trained = Trained { fitted: model.train([], []), scored, baseline }
    FoldResult { fold, training: counts, testing: counts, trained }
  })

  expect scores_table(outcomes).ends_with("in 1,582 of 2,500 trained folds.\n")
}

test "a run with no trained fold has no scores" {
  text = report_for([:imb1], 10)
  expect text.count("skipped: ") == 2 and not text.contains("hit rate")
  expect text.ends_with(
    "Every fold was skipped. Try a longer horizon, longer windows or fewer folds.\n"
  )
}

const at_60 = Terms { threshold: 60, fee: 0, delay: 0s }

test "a figure that rounds to zero has no minus sign" {
  expect gain(each(0.0, -0.0, -0.000049, 0.000049)) == "+0.0000"
  expect gain(-0.000051) == "-0.0001"
}

test "large counts of trades have commas" {
  mean = Profit { move: 0.5, spread: 1.0, fee: 0.25, net: -0.75 }
  all = Tally { buys: 1500, sells: 1000, wins: 500, waits: 1200, mean, squares: 2499.0 }
  expected = """

    Paper trades, in basis points per trade (trade=60% fee=0bp delay=0s)
      fold   buys  sells    won     move  spread     fee      net  margin
      1     1,500  1,000  20.0%  +0.5000  1.0000  0.2500  -0.7500  0.0400
      all   1,500  1,000  20.0%  +0.5000  1.0000  0.2500  -0.7500  0.0400
    1,200 trades waited for a book (crossed, one-sided or past max_age)
    The trades lost money.

    """
  expect describe_trades(Ledger { by_fold: [all], all }, at_60) == expected
}

test "with no trades at all, the pooled row has only its counts too" {
  expected = """

    Paper trades, in basis points per trade (trade=60% fee=0bp delay=0s)
      fold     buys  sells  won  move  spread  fee  net  margin
      1     skipped
      2           0      0
      all         0      0
    There are too few trades to judge.

    """
  expect describe_trades(Ledger { by_fold: [none, Tally {}], all: Tally {} }, at_60) == expected
}

test "a run with no trained fold has no section on trades" {
  expect describe_trades(Ledger { by_fold: [none, none], all: Tally {} }, at_60) == ""
}
