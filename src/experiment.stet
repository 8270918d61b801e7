// Runs the walk-forward folds: trains a model on each one's past, and scores it on its future.
// foresight.stet proves that no model sees that future.
import parallel
import ./book_age { Timing }
import ./dataset { ClassCounts, Dataset, Row, count_classes, rows_during, rows_of }
import ./durations { Length }
import ./features { Feature }
import ./folds { Fold, Layout, Period }
import ./model { Forecast, Model }
import ./pace { UsualStep }
import ./recording { Recording }
import ./scores { Scores, scores_for }

pub type MinRows = Int where it >= 1

pub data Experiment {
  chosen: List<Feature>,
  lookback: Length,
  layout: Layout,
  min_rows: MinRows,
  max_age: Length,
  usual_step: UsualStep? = none,  // what max_age was worked out from, if it was auto
}

// The baseline ignores the book, and always forecasts the training rows' share of ups.
pub data Trained { fitted: Model, scored: Scores, baseline: Scores }

pub data FoldResult {
  fold: Fold,
  training: ClassCounts,
  testing: ClassCounts,
  trained: Trained?,  // none if the fold was skipped
}

pub data Results {
  fold_results: List<FoldResult>,
  row_count: Size,
  flat_count: Size,
  stale_count: Size,
}

// Every training row is earlier than every test row by more than the horizon, and its label was
// settled before any test row.
spec fn is_leak_free(training: [Row], testing: [Row], horizon: Duration) -> Bool {
  every past in training {
    every future in testing {
      future.time - past.time > horizon and past.label_time < future.time
    }
  }
}

spec fn has_both_classes(rows: [Row], min_rows: Int) -> Bool {
  rows.count(row => row.move == :up) >= min_rows
    and rows.count(row => row.move == :down) >= min_rows
}

// The model comes from the training rows alone, and the scores are that model's on the test rows.
spec fn Trained.comes_from(self, training: [Row], testing: [Row], chosen: [Feature]) -> Bool {
  identical(@fitted, model.train(training, chosen))
    and identical(
      @scored,
      scores_for(testing.map(row => (@fitted.forecast(row.features), row.move))),
    )
    and identical(@baseline, scores_for(testing.map(row => (usual_forecast(training), row.move))))
}

fn usual_forecast(training: [Row]) -> Forecast {
  counts = count_classes(training)
  Forecast { log_odds: (F64(counts.up) / F64(counts.down)).ln() }
}

fn train_and_score(training: [Row], testing: [Row], experiment: Experiment) -> Trained {
  proved require is_leak_free(training, testing, experiment.layout.horizon)
  proved require has_both_classes(training, experiment.min_rows)
  proved require has_both_classes(testing, experiment.min_rows)

  claim result.comes_from(training, testing, experiment.chosen)

  fitted = model.train(training, experiment.chosen)
  usual = usual_forecast(training)

  var scored = Scores {}, baseline = Scores {}
  for index, row in testing {
    invariant identical(
      scored,
      scores_for(testing[..index].map(done => (fitted.forecast(done.features), done.move))),
    )
    invariant identical(baseline, scores_for(testing[..index].map(done => (usual, done.move))))

    scored.add(fitted.forecast(row.features), row.move)
    baseline.add(usual, row.move)
  }

  Trained { fitted, scored, baseline }
}

spec fn is_count_of(counts: ClassCounts, rows: [Row]) -> Bool {
  counts.up == rows.count(row => row.move == :up)
    and counts.down == rows.count(row => row.move == :down)
}

// The rules for one fold, given all of the recording's rows.
spec fn FoldResult.keeps_rules(self, rows: [Row], experiment: Experiment) -> Bool {
  training = rows_during(rows, @fold.training)
  testing = rows_during(rows, @fold.testing)
  has_enough = has_both_classes(training, experiment.min_rows)
    and has_both_classes(testing, experiment.min_rows)

  is_leak_free(training, testing, experiment.layout.horizon)
    and is_count_of(@training, training)
    and is_count_of(@testing, testing)
    and match @trained {
      some(trained) => has_enough and trained.comes_from(training, testing, experiment.chosen)
      none => not has_enough
    }
}

fn run_fold(labeled: Dataset, fold: Fold, experiment: Experiment) -> FoldResult {
  proved require labeled.horizon == experiment.layout.horizon
  proved require fold.testing.start - fold.training.end >= labeled.horizon

  claim result.fold == fold
  claim result.keeps_rules(labeled.rows, experiment)

  training_rows = labeled.during(fold.training)
  testing_rows = labeled.during(fold.testing)
  training = count_classes(training_rows)
  testing = count_classes(testing_rows)
  if min(training.rarer(), testing.rarer()) < experiment.min_rows {
    return FoldResult { fold, training, testing, trained: none }
  }

  trained = train_and_score(training_rows, testing_rows, experiment)
  FoldResult { fold, training, testing, trained }
}

pub fn Experiment.timing(self) -> Timing {
  claim result.horizon == @layout.horizon
    and result.lookback == @lookback
    and result.max_age == @max_age

  Timing { horizon: @layout.horizon, lookback: @lookback, max_age: @max_age }
}

spec fn Experiment.rows(self, recorded: Recording) -> [Row] {
  rows_of(recorded.snapshots, recorded.snapshots.size, @timing())
}

// Returns none if the recording is too short for the folds.
pub fn run(recorded: Recording, experiment: Experiment) -> Results? {
  claim (result is not none)
    == (recorded.period() is some(period) and experiment.layout.fits(period))
  claim if result is some(results) { results.fold_results.size == experiment.layout.count }
  claim if result is some(results) {
    every outcome in results.fold_results {
      experiment.layout.describes(outcome.fold)
        and outcome.keeps_rules(experiment.rows(recorded), experiment)
    }
  }

  claim if result is some(results) {
    results.stale_count
      == dataset.count_stale(recorded.snapshots, recorded.snapshots.size, experiment.timing())
  }

  claim if result is some(results) and recorded.period() is some(period) {
    every outcome in results.fold_results {
      period.start <= outcome.fold.training.start and outcome.fold.testing.end <= period.end
    }
  }

  claim if result is some(results) {
    every outcome in results.fold_results {
      experiment.layout.includes(outcome.fold, recorded.period())
    }
  }

  // Test periods never overlap, and they come in time order.
  claim if result is some(results) {
    every later, after in results.fold_results {
      every before in results.fold_results[..later] {
        before.fold.testing.start < before.fold.testing.end <= after.fold.testing.start
      }
    }
  }

  // They leave no gap, from the first to the end of the recording.
  claim if result is some(results) and recorded.period() is some(period) {
    every index, outcome in results.fold_results {
      outcome.fold.testing.end
        == (results.fold_results.get(index + 1)?.fold.testing.start else period.end)
    }
  }

  planned = try folds.plan(try recorded.period(), experiment.layout)
  labeled = Dataset.new(recorded, experiment.timing())
  Results {
    fold_results: parallel.map(planned, fold => run_fold(labeled, fold, experiment)),
    row_count: labeled.rows.size,
    flat_count: labeled.flat_count,
    stale_count: labeled.stale_count,
  }
}
