// How a model's weights are shown.
import server/scenarios { CommandResult }
import ../main { header, run_on }

test "an imbalance that never varies is constant, though its sizes round differently"
    with scenarios {
  var text = "{header}"
  for second in 0..802 {
    text.add("{second * 1000},{if second % 2 == 0 { "100,101,3,1" } else { "101,102,0.3,0.1" }}\n")
  }

  printed = run_on([("steady.csv", text)], "features=imb1 horizon=1s").stdout
  expect printed.count("constant") == 5
  expect printed.contains("in 0 of 5 trained folds")
}

test "a weight that rounds to zero keeps its minus sign, and a trade's figure doesn't"
    with scenarios {
  book = """
    time_ms,bid_price_1,ask_price_1,bid_size_1,ask_size_1
    0,200.00,200.01,2,5
    1000,199.99,200.00,6,8
    2000,200.00,200.01,8,7
    3000,199.99,200.00,7,3
    4000,200.00,200.01,7,5
    5000,199.99,200.00,3,3
    6000,199.98,199.99,2,8
    7000,199.99,200.00,4,9
    8000,200.00,200.01,5,2
    9000,200.01,200.02,9,4
    10000,200.00,200.01,7,7
    11000,199.99,200.00,2,4
    12000,199.98,199.99,4,8
    13000,199.97,199.98,9,5
    14000,199.96,199.97,1,2
    15000,199.95,199.96,6,3
    16000,199.96,199.97,5,4
    17000,199.95,199.96,3,7
    18000,199.96,199.97,9,6
    19000,199.97,199.98,9,5
    20000,199.96,199.97,1,6

    """
  input = "features=imb1 horizon=1s lookback=1s train=13s test=6s folds=1 min_rows=1 trade=50%\n"
  ran = run_on([("book.csv", book)], input)
  expect ran.stdout.contains("-0.470  -0.000\n") and ran.stdout.contains("0.0%  +0.0000  0.5001")

  stdout = """
    21 snapshots over 20s, from 1970-01-01T00:00:00.000Z to 1970-01-01T00:00:20.000Z

    Predicting the mid-price 1s ahead, from imb1
    1 fold, each with 13s of training and 6s of testing
    The recording has 20 rows with a move, and 0 without, which aren't used

    Fold 1
      train  1970-01-01T00:00:00.000Z to 1970-01-01T00:00:13.000Z  5 up, 8 down
      test   1970-01-01T00:00:14.000Z to 1970-01-01T00:00:20.000Z  3 up, 3 down
      forecast up  38.5%
      went up      50.0%
      test rows        6

    Weights, in log-odds of up per standard deviation
      fold    bias    imb1
      1     -0.470  -0.000

    Scores on the test rows
      fold  hit rate  baseline  log loss  baseline  calibration error
      1        50.0%     50.0%    0.7205    0.7205              11.5%
      all      50.0%     50.0%    0.7205    0.7205              11.5%
    The model's log loss beat the baseline's in 0 of 1 trained fold.

    Paper trades, in basis points per trade (trade=50% fee=0bp delay=0s)
      fold  buys  sells   won     move  spread     fee      net  margin
      1        0      6  0.0%  +0.0000  0.5001  0.0000  -0.5001  0.4473
      all      0      6  0.0%  +0.0000  0.5001  0.0000  -0.5001  0.4473
    There are too few trades to judge.


    """
  expect ran == CommandResult { stdout }
}
