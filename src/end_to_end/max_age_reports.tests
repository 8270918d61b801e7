// The whole output of each test in max_age.tests.

const all_skipped = "Every fold was skipped. Try a longer horizon, longer windows or fewer folds."

pub const night = """
  12 snapshots over 10h5m, from 1970-01-01T00:00:00.000Z to 1970-01-01T10:05:00.000Z

  Predicting the mid-price 3m ahead, from momentum
  1 fold, each with 7h30m of training and 2h30m of testing
  The recording has 5 rows with a move, and 0 without, which aren't used
  Left out 4 rows where the book was more than 1m old (max_age)

  Fold 1
    train  1970-01-01T00:02:00.000Z to 1970-01-01T07:32:00.000Z  2 up, 0 down
    test   1970-01-01T07:35:00.000Z to 1970-01-01T10:05:00.000Z  0 up, 1 down
    skipped: train and test each need 30 up and 30 down (min_rows)

  {all_skipped}


  """

const edge_fold = """
  Fold 1
    train  1970-01-01T00:00:00.000Z to 1970-01-01T00:01:00.000Z  2 up, 0 down
    test   1970-01-01T00:01:10.000Z to 1970-01-01T00:01:30.000Z  1 up, 1 down
    skipped: train and test each need 30 up and 30 down (min_rows)
  """

pub const edge = """
  8 snapshots over 1m30s, from 1970-01-01T00:00:00.000Z to 1970-01-01T00:01:30.000Z
  Left out 1 crossed or one-sided snapshot

  Predicting the mid-price 10s ahead, from spread
  1 fold, each with 1m of training and 20s of testing
  The recording has 6 rows with a move, and 1 without, which aren't used

  Fold 1
    train  1970-01-01T00:00:00.000Z to 1970-01-01T00:01:00.000Z  3 up, 0 down
    test   1970-01-01T00:01:10.000Z to 1970-01-01T00:01:30.000Z  1 up, 1 down
    skipped: train and test each need 30 up and 30 down (min_rows)

  {all_skipped}

  Predicting the mid-price 10s ahead, from spread
  1 fold, each with 1m of training and 20s of testing
  The recording has 5 rows with a move, and 1 without, which aren't used
  Left out 1 row where the book was more than 19s999ms old (max_age)

  {edge_fold}

  {all_skipped}

  Predicting the mid-price 10s ahead, from spread
  1 fold, each with 1m of training and 20s of testing
  The recording has 5 rows with a move, and 0 without, which aren't used
  Left out 2 rows where the book was more than 9s999ms old (max_age)

  {edge_fold}

  {all_skipped}

  Predicting the mid-price 50s ahead, from spread
  1 fold, each with 30s of training and 10s of testing
  The recording has 3 rows with a move, and 0 without, which aren't used

  Fold 1
    train  1970-01-01T00:00:00.000Z to 1970-01-01T00:00:30.000Z  3 up, 0 down
    test   1970-01-01T00:01:20.000Z to 1970-01-01T00:01:30.000Z  0 up, 0 down
    skipped: train and test each need 30 up and 30 down (min_rows)

  {all_skipped}


  """

pub const hours = """
  60 snapshots over 3m39s, from 1970-01-01T00:00:00.000Z to 1970-01-01T00:03:39.000Z

  Predicting the mid-price 3s ahead, from momentum
  1 fold, each with 2m30s of training and 1m of testing
  The recording has 39 rows with a move, and 10 without, which aren't used
  Left out 8 rows where the book was more than 1s old (max_age)

  Fold 1
    train  1970-01-01T00:00:06.000Z to 1970-01-01T00:02:36.000Z  6 up, 18 down
    test   1970-01-01T00:02:39.000Z to 1970-01-01T00:03:39.000Z  6 up, 4 down
    forecast up  18.6%  24.8%
    went up      33.3%  71.4%
    test rows        3      7

  Weights, in log-odds of up per standard deviation
    fold    bias  momentum
    1     -1.110    -0.210

  Scores on the test rows
    fold  hit rate  baseline  log loss  baseline  calibration error
    1        40.0%     40.0%    0.9475    0.9468              37.0%
    all      40.0%     40.0%    0.9475    0.9468              37.0%
  The model's log loss beat the baseline's in 0 of 1 trained fold.

  Predicting the mid-price 3s ahead, from momentum
  1 fold, each with 2m30s of training and 1m of testing
  The recording has 45 rows with a move, and 12 without, which aren't used

  Fold 1
    train  1970-01-01T00:00:06.000Z to 1970-01-01T00:02:36.000Z  9 up, 19 down
    test   1970-01-01T00:02:39.000Z to 1970-01-01T00:03:39.000Z  6 up, 6 down
    forecast up  27.6%  32.3%  84.9%
    went up      83.3%  25.0%   0.0%
    test rows        6      4      2

  Weights, in log-odds of up per standard deviation
    fold    bias  momentum
    1     -0.752    +0.712

  Scores on the test rows
    fold  hit rate  baseline  log loss  baseline  calibration error
    1        33.3%     50.0%    1.0681    0.7614              44.4%
    all      33.3%     50.0%    1.0681    0.7614              44.4%
  The model's log loss beat the baseline's in 0 of 1 trained fold.


  """
