// The whole output of the tests in auto_max_age.tests, by the name of the recording.

pub const two_minutes = """
  46 snapshots over 4h28m, from 2026-01-01T00:00:00.000Z to 2026-01-01T04:28:00.000Z

  Predicting the mid-price 4m ahead, from imb1
  1 fold, each with 3h50m of training and 28m of testing
  max_age=auto is 20m, ten times the usual 2m between snapshots
  The recording has 24 rows with a move, and 5 without, which aren't used
  Left out 15 rows where the book was more than 20m old (max_age)

  Fold 1
    train  2026-01-01T00:06:00.000Z to 2026-01-01T03:56:00.000Z  5 up, 4 down
    test   2026-01-01T04:00:00.000Z to 2026-01-01T04:28:00.000Z  7 up, 5 down
    forecast up  44.0%  56.7%  64.5%
    went up       0.0%  71.4%  50.0%
    test rows        1      7      4

  Weights, in log-odds of up per standard deviation
    fold    bias    imb1
    1     +0.226  +0.242

  Scores on the test rows
    fold  hit rate  baseline  log loss  baseline  calibration error
    1        66.7%     58.3%    0.6674    0.6808              17.1%
    all      66.7%     58.3%    0.6674    0.6808              17.1%
  The model's log loss beat the baseline's in 1 of 1 trained fold.


  """

pub const ten_a_second = """
  82 snapshots over 13s, from 2026-01-01T00:00:00.000Z to 2026-01-01T00:00:13.000Z

  Predicting the mid-price 1s500ms ahead, from imb1
  1 fold, each with 3s of training and 8s400ms of testing
  max_age=auto is 1s, ten times the usual 100ms between snapshots
  The recording has 55 rows with a move, and 5 without, which aren't used
  Left out 7 rows where the book was more than 1s old (max_age)

  Fold 1
    train  2026-01-01T00:00:00.100Z to 2026-01-01T00:00:03.100Z  17 up, 9 down
    test   2026-01-01T00:00:04.600Z to 2026-01-01T00:00:13.000Z  4 up, 10 down
    forecast up  65.7%  71.8%
    went up      30.0%  25.0%
    test rows       10      4

  Weights, in log-odds of up per standard deviation
    fold    bias    imb1
    1     +0.642  +0.204

  Scores on the test rows
    fold  hit rate  baseline  log loss  baseline  calibration error
    1        28.6%     28.6%    0.9298    0.8792              38.9%
    all      28.6%     28.6%    0.9298    0.8792              38.9%
  The model's log loss beat the baseline's in 0 of 1 trained fold.

  Paper trades, in basis points per trade (trade=50% fee=0bp delay=0s)
    fold  buys  sells    won     move  spread     fee      net   margin
    1        2      0  50.0%  -0.4966  1.0003  0.0000  -1.4969  13.0023
    all      2      0  50.0%  -0.4966  1.0003  0.0000  -1.4969  13.0023
  1 trade waited for a book (crossed, one-sided or past max_age)
  There are too few trades to judge.


  """

pub const uneven_steps = """
  44 snapshots over 2m3s, from 2026-01-01T00:00:00.000Z to 2026-01-01T00:02:03.000Z

  Predicting the mid-price 4s ahead, from imb1
  1 fold, each with 1m10s of training and 40s of testing
  max_age=auto is 20s, ten times the usual 2s between snapshots
  The recording has 29 rows with a move, and 12 without, which aren't used

  Fold 1
    train  2026-01-01T00:00:09.000Z to 2026-01-01T00:01:19.000Z  6 up, 11 down
    test   2026-01-01T00:01:23.000Z to 2026-01-01T00:02:03.000Z  4 up, 5 down
    forecast up  35.7%
    went up      44.4%
    test rows        9

  Weights, in log-odds of up per standard deviation
    fold    bias    imb1
    1     -0.606  -0.038

  Scores on the test rows
    fold  hit rate  baseline  log loss  baseline  calibration error
    1        55.6%     55.6%    0.7272    0.7047               8.7%
    all      55.6%     55.6%    0.7272    0.7047               8.7%
  The model's log loss beat the baseline's in 0 of 1 trained fold.


  """

pub const in_threes = """
  73 snapshots over 1m12s, from 2026-01-01T00:00:00.000Z to 2026-01-01T00:01:12.000Z

  Predicting the mid-price 3s ahead, from imb1
  1 fold, each with 42s of training and 24s of testing
  max_age=auto is 30s, ten times the usual 3s between snapshots
  The recording has 65 rows with a move, and 7 without, which aren't used

  Fold 1
    train  2026-01-01T00:00:03.000Z to 2026-01-01T00:00:45.000Z  12 up, 25 down
    test   2026-01-01T00:00:48.000Z to 2026-01-01T00:01:12.000Z  14 up, 9 down
    forecast up  27.9%  35.5%  42.8%
    went up      62.5%  63.6%  50.0%
    test rows        8     11      4

  Weights, in log-odds of up per standard deviation
    fold    bias    imb1
    1     -0.745  +0.253

  Scores on the test rows
    fold  hit rate  baseline  log loss  baseline  calibration error
    1        39.1%     39.1%    0.8130    0.8388              26.8%
    all      39.1%     39.1%    0.8130    0.8388              26.8%
  The model's log loss beat the baseline's in 1 of 1 trained fold.


  """

pub const half_crossed = """
  31 snapshots over 1m, from 2026-01-01T00:00:00.000Z to 2026-01-01T00:01:00.000Z
  Left out 30 crossed or one-sided snapshots

  Predicting the mid-price 2s ahead, from imb1
  1 fold, each with 34s of training and 22s of testing
  max_age=auto is 20s, ten times the usual 2s between snapshots
  The recording has 30 rows with a move, and 0 without, which aren't used

  Fold 1
    train  2026-01-01T00:00:02.000Z to 2026-01-01T00:00:36.000Z  5 up, 12 down
    test   2026-01-01T00:00:38.000Z to 2026-01-01T00:01:00.000Z  9 up, 2 down
    forecast up    4.5%  11.2%  21.3%   37.9%   44.2%   55.6%   75.9%
    went up      100.0%  50.0%   0.0%  100.0%  100.0%  100.0%  100.0%
    test rows         2      2      1       1       1       1       3

  Weights, in log-odds of up per standard deviation
    fold    bias    imb1
    1     -1.151  +1.240

  Scores on the test rows
    fold  hit rate  baseline  log loss  baseline  calibration error
    1        54.5%     18.2%    1.1073    1.0646              47.7%
    all      54.5%     18.2%    1.1073    1.0646              47.7%
  The model's log loss beat the baseline's in 0 of 1 trained fold.


  """

const short_outage_auto_run = """
  Predicting the mid-price 12s ahead, from imb1
  1 fold, each with 52s of training and 30s of testing
  max_age=auto is 10s, ten times the usual 1s between snapshots
  The recording has 60 rows with a move, and 7 without, which aren't used
  Left out 3 rows where the book was more than 10s old (max_age)

  Fold 1
    train  2026-01-01T00:00:00.000Z to 2026-01-01T00:00:52.000Z  9 up, 22 down
    test   2026-01-01T00:01:04.000Z to 2026-01-01T00:01:34.000Z  4 up, 14 down
    forecast up  24.5%  34.4%  41.8%
    went up      11.1%  33.3%  33.3%
    test rows        9      6      3

  Weights, in log-odds of up per standard deviation
    fold    bias    imb1
    1     -0.910  -0.281

  Scores on the test rows
    fold  hit rate  baseline  log loss  baseline  calibration error
    1        77.8%     77.8%    0.5048    0.5416               8.4%
    all      77.8%     77.8%    0.5048    0.5416               8.4%
  The model's log loss beat the baseline's in 1 of 1 trained fold.
  """

pub const short_outage = """
  82 snapshots over 1m34s, from 2026-01-01T00:00:00.000Z to 2026-01-01T00:01:34.000Z

  {short_outage_auto_run}

  {short_outage_auto_run}

  Predicting the mid-price 12s ahead, from imb1
  1 fold, each with 52s of training and 30s of testing
  The recording has 62 rows with a move, and 8 without, which aren't used

  Fold 1
    train  2026-01-01T00:00:00.000Z to 2026-01-01T00:00:52.000Z  9 up, 24 down
    test   2026-01-01T00:01:04.000Z to 2026-01-01T00:01:34.000Z  4 up, 14 down
    forecast up  18.6%  24.1%  34.6%  42.3%
    went up       0.0%  12.5%  40.0%  33.3%
    test rows        2      8      5      3

  Weights, in log-odds of up per standard deviation
    fold    bias    imb1
    1     -1.005  -0.328

  Scores on the test rows
    fold  hit rate  baseline  log loss  baseline  calibration error
    1        77.8%     77.8%    0.4947    0.5364              10.2%
    all      77.8%     77.8%    0.4947    0.5364              10.2%
  The model's log loss beat the baseline's in 1 of 1 trained fold.


  """

pub const early_burst = """
  83 snapshots over 1m30s, from 1970-01-01T00:00:00.000Z to 1970-01-01T00:01:30.000Z

  Predicting the mid-price 4s ahead, from imb1
  1 fold, each with 20s of training and 20s of testing
  max_age=auto is 2s, ten times the usual 200ms between snapshots in the first 24s (1s overall)
  The recording has 65 rows with a move, and 10 without, which aren't used
  Left out 4 rows where the book was more than 2s old (max_age)

  Fold 1
    train  1970-01-01T00:00:46.000Z to 1970-01-01T00:01:06.000Z  2 up, 6 down
    test   1970-01-01T00:01:10.000Z to 1970-01-01T00:01:30.000Z  14 up, 1 down
    forecast up   19.8%  40.5%
    went up      100.0%  90.0%
    test rows         5     10

  Weights, in log-odds of up per standard deviation
    fold    bias    imb1
    1     -1.144  -0.438

  Scores on the test rows
    fold  hit rate  baseline  log loss  baseline  calibration error
    1         6.7%      6.7%    1.1161    1.3131              59.7%
    all       6.7%      6.7%    1.1161    1.3131              59.7%
  The model's log loss beat the baseline's in 1 of 1 trained fold.

  Predicting the mid-price 4s ahead, from imb1
  1 fold, each with 40s of training and 20s of testing
  max_age=auto is 10s, ten times the usual 1s between snapshots
  The recording has 67 rows with a move, and 12 without, which aren't used

  Fold 1
    train  1970-01-01T00:00:26.000Z to 1970-01-01T00:01:06.000Z  14 up, 15 down
    test   1970-01-01T00:01:10.000Z to 1970-01-01T00:01:30.000Z  14 up, 1 down
    forecast up  35.2%   54.2%
    went up      90.0%  100.0%
    test rows       10       5

  Weights, in log-odds of up per standard deviation
    fold    bias    imb1
    1     -0.074  +0.360

  Scores on the test rows
    fold  hit rate  baseline  log loss  baseline  calibration error
    1        40.0%      6.7%    0.8600    0.7236              51.8%
    all      40.0%      6.7%    0.8600    0.7236              51.8%
  The model's log loss beat the baseline's in 0 of 1 trained fold.


  """
