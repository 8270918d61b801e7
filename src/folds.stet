// Lays out the walk-forward folds in time. Each fold is a training period, a gap of one horizon,
// and a test period:
//
//     fold 1   [ training ] gap [ test ]
//     fold 2           [ training ] gap [ test ]
//     fold 3                   [ training ] gap [ test ]
import ./durations { Length }

pub type FoldCount = Int where it >= 1

// A period includes its start, and doesn't include its end.
pub data Period { start: Moment, end: Moment }

pub fn Period.has(self, time: Moment) -> Bool { @start <= time < @end }

pub fn Period.length(self) -> Duration { @end - @start }

pub data Fold { training: Period, testing: Period }

pub data Layout { horizon: Length, training: Length, testing: Length, count: FoldCount }

// Whether the fold's periods, and the gap between them, have the lengths that were asked for.
pub spec fn Layout.describes(self, fold: Fold) -> Bool {
  fold.training.end - fold.training.start == @training
    and fold.testing.start - fold.training.end == @horizon
    and fold.testing.end - fold.testing.start == @testing
}

// Whether the first training period, its gap and all of the test periods fit in `recorded`.
pub fn Layout.fits(self, recorded: Period) -> Bool {
  claim result
    == (@training.micros() + @horizon.micros() + @count * @testing.micros()
      <= recorded.end.micros() - recorded.start.micros())

  spare = recorded.length() - @training - @horizon
  spare > 0s and @count <= spare / @testing
}

// Whether the fold has the layout's lengths, and its test period is within those that the layout
// has in a recording of this period.
pub spec fn Layout.includes(self, fold: Fold, recorded: Period?) -> Bool {
  recorded is some(period)
    and @fits(period)
    and @describes(fold)
    and fold.testing.start.micros() >= period.end.micros() - @count * @testing.micros()
    and fold.testing.end <= period.end
}

// Returns the fold whose test period begins at `start`.
fn Layout.fold_at(self, start: Moment) -> Fold {
  training_end = start - @horizon
  Fold {
    training: Period { start: training_end - @training, end: training_end },
    testing: Period { start, end: start + @testing },
  }
}

// Returns the folds, whose test periods run back to back up to the end of the recording. Returns
// none if the recording is too short for them.
pub fn plan(recorded: Period, layout: Layout) -> List<Fold>? {
  claim (result is not none) == layout.fits(recorded)
  claim if result is some(folds) { folds.size == layout.count }
  claim if result is some(folds) {
    every fold in folds {
      layout.describes(fold)
        and recorded.start <= fold.training.start
        and fold.testing.end <= recorded.end
    }
  }

  // Each test period is over before any later one begins.
  claim if result is some(folds) {
    every later in 0..folds.size {
      every earlier in 0..later { folds[earlier].testing.end <= folds[later].testing.start }
    }
  }

  // The test periods leave no gap, from the first to the end of the recording.
  claim if result is some(folds) {
    every index, fold in folds {
      fold.testing.end == (folds.get(index + 1)?.testing.start else recorded.end)
    }
  }

  // None begins more than `count` test periods before the end.
  claim if result is some(folds) {
    every fold in folds {
      fold.testing.start.micros() >= recorded.end.micros() - layout.count * layout.testing.micros()
    }
  }

  if not layout.fits(recorded) { return none }
  List.filled_by(
    layout.count,
    index => layout.fold_at(recorded.end - layout.testing * (layout.count - index)),
  )
}
