// What comes before the trades in the reports on trading_books.tests, so that a test can compare
// its whole output and still show little but the trades.

// The recordings that share their first 14 seconds share these too.
const shared_training = """
  Fold 1
    train  1970-01-01T00:00:00.000Z to 1970-01-01T00:00:12.000Z  7 up, 5 down
  """

const shared_weights = """
  Weights, in log-odds of up per standard deviation
    fold    bias    imb1
    1     +0.463  +1.589
  """

pub const outage_at_1s = """
  Predicting the mid-price 2s ahead, from imb1
  1 fold, each with 12s of training and 20s of testing
  The recording has 18 rows with a move, and 2 without, which aren't used
  Left out 2 rows where the book was more than 1s old (max_age)

  {shared_training}
    test   1970-01-01T00:00:14.000Z to 1970-01-01T00:00:34.000Z  1 up, 4 down
    forecast up  16.8%  54.2%   87.4%
    went up       0.0%   0.0%  100.0%
    test rows        2      2       1

  {shared_weights}

  Scores on the test rows
    fold  hit rate  baseline  log loss  baseline  calibration error
    1        60.0%     20.0%    0.4127    0.8082              30.9%
    all      60.0%     20.0%    0.4127    0.8082              30.9%
  The model's log loss beat the baseline's in 1 of 1 trained fold.
  """

pub const outage_at_500ms = """
  Predicting the mid-price 2s ahead, from imb1
  1 fold, each with 12s of training and 20s of testing
  The recording has 17 rows with a move, and 2 without, which aren't used
  Left out 3 rows where the book was more than 500ms old (max_age)

  {shared_training}
    test   1970-01-01T00:00:14.000Z to 1970-01-01T00:00:34.000Z  1 up, 3 down
    forecast up  16.8%  54.2%   87.4%
    went up       0.0%   0.0%  100.0%
    test rows        2      1       1

  {shared_weights}

  Scores on the test rows
    fold  hit rate  baseline  log loss  baseline  calibration error
    1        75.0%     25.0%    0.3206    0.7914              25.1%
    all      75.0%     25.0%    0.3206    0.7914              25.1%
  The model's log loss beat the baseline's in 1 of 1 trained fold.
  """

pub const shared_times = """
  Predicting the mid-price 2s ahead, from imb1
  1 fold, each with 12s of training and 10s of testing
  The recording has 22 rows with a move, and 2 without, which aren't used

  {shared_training}
    test   1970-01-01T00:00:14.000Z to 1970-01-01T00:00:24.000Z  4 up, 5 down
    forecast up  16.8%  54.2%  87.4%
    went up       0.0%  50.0%  50.0%
    test rows        1      4      4

  {shared_weights}

  Scores on the test rows
    fold  hit rate  baseline  log loss  baseline  calibration error
    1        55.6%     44.4%    0.8206    0.7259              20.4%
    all      55.6%     44.4%    0.8206    0.7259              20.4%
  The model's log loss beat the baseline's in 0 of 1 trained fold.
  """

pub const flickering = """
  Predicting the mid-price 2s ahead, from imb1
  1 fold, each with 12s of training and 16s of testing
  The recording has 25 rows with a move, and 2 without, which aren't used

  {shared_training}
    test   1970-01-01T00:00:14.000Z to 1970-01-01T00:00:30.000Z  3 up, 8 down
    forecast up  16.8%  54.2%   87.4%
    went up       0.0%  14.3%  100.0%
    test rows        2      7       2

  {shared_weights}

  Scores on the test rows
    fold  hit rate  baseline  log loss  baseline  calibration error
    1        45.5%     27.3%    0.5394    0.7837              30.7%
    all      45.5%     27.3%    0.5394    0.7837              30.7%
  The model's log loss beat the baseline's in 1 of 1 trained fold.
  """

pub const one_sided_ties = """
  Predicting the mid-price 2s ahead, from imb1
  1 fold, each with 12s of training and 10s of testing
  The recording has 21 rows with a move, and 2 without, which aren't used

  {shared_training}
    test   1970-01-01T00:00:14.000Z to 1970-01-01T00:00:24.000Z  3 up, 4 down
    forecast up  16.8%  54.2%   87.4%
    went up       0.0%  40.0%  100.0%
    test rows        1      5       1

  {shared_weights}

  Scores on the test rows
    fold  hit rate  baseline  log loss  baseline  calibration error
    1        57.1%     42.9%    0.5551    0.7313              14.3%
    all      57.1%     42.9%    0.5551    0.7313              14.3%
  The model's log loss beat the baseline's in 1 of 1 trained fold.
  """

pub const steady_summary =
  "25 snapshots over 24s, from 1970-01-01T00:00:00.000Z to 1970-01-01T00:00:24.000Z"

pub const steady = """
  Predicting the mid-price 2s ahead, from imb1
  1 fold, each with 12s of training and 10s of testing
  The recording has 21 rows with a move, and 2 without, which aren't used

  {shared_training}
    test   1970-01-01T00:00:14.000Z to 1970-01-01T00:00:24.000Z  4 up, 4 down
    forecast up  16.8%  54.2%  87.4%
    went up      50.0%  50.0%  50.0%
    test rows        2      2      4

  {shared_weights}

  Scores on the test rows
    fold  hit rate  baseline  log loss  baseline  calibration error
    1        50.0%     50.0%    0.9721    0.7072              28.1%
    all      50.0%     50.0%    0.9721    0.7072              28.1%
  The model's log loss beat the baseline's in 0 of 1 trained fold.
  """

pub const steady_at_1500ms = """
  Predicting the mid-price 1s500ms ahead, from imb1
  1 fold, each with 12s of training and 10s of testing
  The recording has 19 rows with a move, and 4 without, which aren't used

  Fold 1
    train  1970-01-01T00:00:00.500Z to 1970-01-01T00:00:12.500Z  6 up, 5 down
    test   1970-01-01T00:00:14.000Z to 1970-01-01T00:00:24.000Z  4 up, 3 down
    forecast up  26.1%   56.4%  82.6%
    went up      66.7%  100.0%  33.3%
    test rows        3       1      3

  Weights, in log-odds of up per standard deviation
    fold    bias    imb1
    1     +0.258  +1.236

  Scores on the test rows
    fold  hit rate  baseline  log loss  baseline  calibration error
    1        42.9%     57.1%    1.0348    0.6843              44.7%
    all      42.9%     57.1%    1.0348    0.6843              44.7%
  The model's log loss beat the baseline's in 0 of 1 trained fold.
  """

pub const four_folds = """
  Predicting the mid-price 2s ahead, from imb1
  4 folds, each with 14s of training and 7s of testing
  The recording has 37 rows with a move, and 7 without, which aren't used

  Fold 1
    train  1970-01-01T00:00:01.000Z to 1970-01-01T00:00:15.000Z  7 up, 4 down
    test   1970-01-01T00:00:17.000Z to 1970-01-01T00:00:24.000Z  3 up, 2 down
    forecast up  64.0%
    went up      60.0%
    test rows        5

  Fold 2
    train  1970-01-01T00:00:08.000Z to 1970-01-01T00:00:22.000Z  7 up, 3 down
    test   1970-01-01T00:00:24.000Z to 1970-01-01T00:00:31.000Z  3 up, 3 down
    forecast up  52.5%  67.1%   72.2%
    went up       0.0%   0.0%  100.0%
    test rows        2      1       3

  Fold 3
    train  1970-01-01T00:00:15.000Z to 1970-01-01T00:00:29.000Z  8 up, 4 down
    test   1970-01-01T00:00:31.000Z to 1970-01-01T00:00:38.000Z  2 up, 5 down
    forecast up  16.2%   40.7%  61.4%
    went up       0.0%  100.0%   0.0%
    test rows        2       2      3

  Fold 4
    train  1970-01-01T00:00:22.000Z to 1970-01-01T00:00:36.000Z  6 up, 7 down
    test   1970-01-01T00:00:38.000Z to 1970-01-01T00:00:45.000Z  5 up, 0 down
    skipped: train and test each need 1 up and 1 down (min_rows)

  Weights, in log-odds of up per standard deviation
    fold     bias    imb1
    1      +0.560  +0.074
    2      +0.871  +0.341
    3      +0.853  +1.174
    4     skipped

  Scores on the test rows
    fold  hit rate  baseline  log loss  baseline  calibration error
    1        60.0%     60.0%    0.6477    0.6758               4.0%
    2        50.0%     50.0%    0.5961    0.7803              42.6%
    3        28.6%     28.6%    0.7160    0.9006              47.9%
    4      skipped
    all      44.4%     44.4%    0.6571    0.7981              33.9%
  The model's log loss beat the baseline's in 3 of 3 trained folds.
  """

pub const one_minute_in_two_folds = """
  Predicting the mid-price 1s ahead, from imb1
  2 folds, each with 25s of training and 15s of testing
  The recording has 61 rows with a move, and 0 without, which aren't used

  Fold 1
    train  1970-01-01T00:00:05.000Z to 1970-01-01T00:00:30.000Z  12 up, 13 down
    test   1970-01-01T00:00:31.000Z to 1970-01-01T00:00:46.000Z  7 up, 8 down
    forecast up  14.6%  33.7%  68.3%   86.5%
    went up       0.0%  33.3%  50.0%  100.0%
    test rows        4      3      4       4

  Fold 2
    train  1970-01-01T00:00:20.000Z to 1970-01-01T00:00:45.000Z  14 up, 11 down
    test   1970-01-01T00:00:46.000Z to 1970-01-01T00:01:01.000Z  6 up, 9 down
    forecast up  16.2%  37.1%  55.5%  72.5%   89.0%
    went up       0.0%   0.0%  50.0%  75.0%  100.0%
    test rows        4      3      2      4       2

  Weights, in log-odds of up per standard deviation
    fold    bias    imb1
    1     -0.100  +1.130
    2     +0.341  +1.381

  Scores on the test rows
    fold  hit rate  baseline  log loss  baseline  calibration error
    1        80.0%     53.3%    0.4124    0.6913              12.5%
    2        86.7%     40.0%    0.3990    0.7245              14.6%
    all      83.3%     46.7%    0.4057    0.7079              13.5%
  The model's log loss beat the baseline's in 2 of 2 trained folds.
  """

pub const one_minute_in_one_fold = """
  Predicting the mid-price 1s ahead, from imb1
  1 fold, each with 25s of training and 29s of testing
  The recording has 61 rows with a move, and 0 without, which aren't used

  Fold 1
    train  1970-01-01T00:00:06.000Z to 1970-01-01T00:00:31.000Z  13 up, 12 down
    test   1970-01-01T00:00:32.000Z to 1970-01-01T00:01:01.000Z  12 up, 17 down
    forecast up  14.2%  36.0%  55.9%  74.1%   90.6%
    went up       0.0%  16.7%  50.0%  57.1%  100.0%
    test rows        8      6      2      7       6

  Weights, in log-odds of up per standard deviation
    fold    bias    imb1
    1     +0.124  +1.329

  Scores on the test rows
    fold  hit rate  baseline  log loss  baseline  calibration error
    1        82.8%     41.4%    0.4043    0.7008              14.4%
    all      82.8%     41.4%    0.4043    0.7008              14.4%
  The model's log loss beat the baseline's in 1 of 1 trained fold.
  """

pub const tied_after_waits = """
  Predicting the mid-price 2s ahead, from imb1
  1 fold, each with 12s of training and 10s of testing
  The recording has 19 rows with a move, and 0 without, which aren't used
  Left out 2 rows where the book was more than 1s old (max_age)

  {shared_training}
    test   1970-01-01T00:00:14.000Z to 1970-01-01T00:00:24.000Z  3 up, 2 down
    forecast up  54.2%   87.4%
    went up      50.0%  100.0%
    test rows        4       1

  {shared_weights}

  Scores on the test rows
    fold  hit rate  baseline  log loss  baseline  calibration error
    1        60.0%     60.0%    0.5842    0.6736               5.9%
    all      60.0%     60.0%    0.5842    0.6736               5.9%
  The model's log loss beat the baseline's in 1 of 1 trained fold.
  """

pub const short_outage_at_3s = """
  Predicting the mid-price 2s ahead, from imb1
  1 fold, each with 12s of training and 12s of testing
  The recording has 18 rows with a move, and 2 without, which aren't used
  Left out 1 row where the book was more than 3s old (max_age)

  {shared_training}
    test   1970-01-01T00:00:14.000Z to 1970-01-01T00:00:26.000Z  4 up, 1 down
    forecast up   16.8%  54.2%   87.4%
    went up      100.0%  66.7%  100.0%
    test rows         1      3       1

  {shared_weights}

  Scores on the test rows
    fold  hit rate  baseline  log loss  baseline  calibration error
    1        60.0%     80.0%    0.7851    0.6063              26.6%
    all      60.0%     80.0%    0.7851    0.6063              26.6%
  The model's log loss beat the baseline's in 0 of 1 trained fold.
  """

pub const short_outage_below_3s = """
  Predicting the mid-price 2s ahead, from imb1
  1 fold, each with 12s of training and 12s of testing
  The recording has 17 rows with a move, and 2 without, which aren't used
  Left out 2 rows where the book was more than 2s999ms999us old (max_age)

  {shared_training}
    test   1970-01-01T00:00:14.000Z to 1970-01-01T00:00:26.000Z  3 up, 1 down
    forecast up   16.8%  54.2%
    went up      100.0%  66.7%
    test rows         1      3

  {shared_weights}

  Scores on the test rows
    fold  hit rate  baseline  log loss  baseline  calibration error
    1        50.0%     75.0%    0.9478    0.6231              30.2%
    all      50.0%     75.0%    0.9478    0.6231              30.2%
  The model's log loss beat the baseline's in 0 of 1 trained fold.
  """
