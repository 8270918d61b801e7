// What comes before the trades in the reports on trading_books.tests, so that a test can compare
// its whole output and still show little but the trades.

// The recordings that share their first 14 seconds share these too.
const shared_training = """
  Fold 1
    train  1970-01-01T00:00:00.000Z to 1970-01-01T00:00:12.000Z  7 up, 5 down
  """

const shared_weights = """
  Weights, in log-odds of up per standard deviation
    fold    bias    imb1
    1     +0.463  +1.589
  """

pub const outage_at_1s = """
  Predicting the mid-price 2s ahead, from imb1
  1 fold, each with 12s of training and 20s of testing
  The recording has 18 rows with a move, and 2 without, which aren't used
  Left out 2 rows where the book was more than 1s old (max_age)

  {shared_training}
    test   1970-01-01T00:00:14.000Z to 1970-01-01T00:00:34.000Z  1 up, 4 down
    forecast up  16.8%  54.2%   87.4%
    went up       0.0%   0.0%  100.0%
    test rows        2      2       1

  {shared_weights}

  Scores on the test rows
    fold  hit rate  baseline  log loss  baseline  calibration error
    1        60.0%     20.0%    0.4127    0.8082              30.9%
    all      60.0%     20.0%    0.4127    0.8082              30.9%
  The model's log loss beat the baseline's in 1 of 1 trained fold.
  """

pub const outage_at_500ms = """
  Predicting the mid-price 2s ahead, from imb1
  1 fold, each with 12s of training and 20s of testing
  The recording has 17 rows with a move, and 2 without, which aren't used
  Left out 3 rows where the book was more than 500ms old (max_age)

  {shared_training}
    test   1970-01-01T00:00:14.000Z to 1970-01-01T00:00:34.000Z  1 up, 3 down
    forecast up  16.8%  54.2%   87.4%
    went up       0.0%   0.0%  100.0%
    test rows        2      1       1

  {shared_weights}

  Scores on the test rows
    fold  hit rate  baseline  log loss  baseline  calibration error
    1        75.0%     25.0%    0.3206    0.7914              25.1%
    all      75.0%     25.0%    0.3206    0.7914              25.1%
  The model's log loss beat the baseline's in 1 of 1 trained fold.
  """

pub const shared_times = """
  Predicting the mid-price 2s ahead, from imb1
  1 fold, each with 12s of training and 10s of testing
  The recording has 22 rows with a move, and 2 without, which aren't used

  {shared_training}
    test   1970-01-01T00:00:14.000Z to 1970-01-01T00:00:24.000Z  4 up, 5 down
    forecast up  16.8%  54.2%  87.4%
    went up       0.0%  50.0%  50.0%
    test rows        1      4      4

  {shared_weights}

  Scores on the test rows
    fold  hit rate  baseline  log loss  baseline  calibration error
    1        55.6%     44.4%    0.8206    0.7259              20.4%
    all      55.6%     44.4%    0.8206    0.7259              20.4%
  The model's log loss beat the baseline's in 0 of 1 trained fold.
  """

pub const flickering = """
  Predicting the mid-price 2s ahead, from imb1
  1 fold, each with 12s of training and 16s of testing
  The recording has 25 rows with a move, and 2 without, which aren't used

  {shared_training}
    test   1970-01-01T00:00:14.000Z to 1970-01-01T00:00:30.000Z  3 up, 8 down
    forecast up  16.8%  54.2%   87.4%
    went up       0.0%  14.3%  100.0%
    test rows        2      7       2

  {shared_weights}

  Scores on the test rows
    fold  hit rate  baseline  log loss  baseline  calibration error
    1        45.5%     27.3%    0.5394    0.7837              30.7%
    all      45.5%     27.3%    0.5394    0.7837              30.7%
  The model's log loss beat the baseline's in 1 of 1 trained fold.
  """

pub const one_sided_ties = """
  Predicting the mid-price 2s ahead, from imb1
  1 fold, each with 12s of training and 10s of testing
  The recording has 21 rows with a move, and 2 without, which aren't used

  {shared_training}
    test   1970-01-01T00:00:14.000Z to 1970-01-01T00:00:24.000Z  3 up, 4 down
    forecast up  16.8%  54.2%   87.4%
    went up       0.0%  40.0%  100.0%
    test rows        1      5       1

  {shared_weights}

  Scores on the test rows
    fold  hit rate  baseline  log loss  baseline  calibration error
    1        57.1%     42.9%    0.5551    0.7313              14.3%
    all      57.1%     42.9%    0.5551    0.7313              14.3%
  The model's log loss beat the baseline's in 1 of 1 trained fold.
  """
