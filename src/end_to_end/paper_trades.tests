// The report's section on paper trades, and the settings that it follows.
import server/scenarios { CommandResult }
import ../main { refused, run_on, zigzag_files }
import ./trading_books as books { steady_line }
import ./trading_scores as scores

test "paper trades follow the scores" with scenarios {
  input = "{steady_line} min_rows=1 trade=60%\n"
  stdout = """
    {scores.steady_summary}

    {scores.steady}

    Paper trades, in basis points per trade (trade=60% fee=0bp delay=0s)
      fold  buys  sells    won     move  spread     fee      net  margin
      1        2      2  25.0%  +0.2501  0.9997  0.0000  -0.7496  2.4993
      all      2      2  25.0%  +0.2501  0.9997  0.0000  -0.7496  2.4993
    There are too few trades to judge.


    """
  expect run_on([("book.csv", books.steady)], input) == CommandResult { stdout }
}

test "a fee is charged on both fills, and a delay opens on a later book" with scenarios {
  input = """
    {steady_line} min_rows=1 trade=62.5% fee=0.25bp delay=1s
    delay=999ms
    trade=off

    """
  stdout = """
    {scores.steady_summary}

    {scores.steady}

    Paper trades, in basis points per trade (trade=62.5% fee=0.25bp delay=1s)
      fold  buys  sells    won     move  spread     fee      net  margin
      1        2      2  25.0%  +0.4999  0.9998  0.5000  -0.9999  1.2908
      all      2      2  25.0%  +0.4999  0.9998  0.5000  -0.9999  1.2908
    There are too few trades to judge.

    {scores.steady}

    Paper trades, in basis points per trade (trade=62.5% fee=0.25bp delay=999ms)
      fold  buys  sells    won     move  spread     fee      net  margin
      1        2      2  25.0%  +0.2501  0.9997  0.5000  -1.2496  2.4993
      all      2      2  25.0%  +0.2501  0.9997  0.5000  -1.2496  2.4993
    There are too few trades to judge.

    {scores.steady}


    """
  expect run_on([("book.csv", books.steady)], input) == CommandResult { stdout }
}

test "a fold may have no trades or one, or be skipped" with scenarios {
  input = "features=imb1 horizon=2s lookback=1s train=14s test=7s folds=4 min_rows=1 trade=70%\n"
  stdout = """
    46 snapshots over 45s, from 1970-01-01T00:00:00.000Z to 1970-01-01T00:00:45.000Z

    {scores.four_folds}

    Paper trades, in basis points per trade (trade=70% fee=0bp delay=0s)
      fold     buys  sells     won     move  spread     fee      net  margin
      1           0      0
      2           2      0  100.0%  +1.9987  0.9994  0.0000  +0.9994  0.0002
      3           0      1  100.0%  +1.9983  0.9992  0.0000  +0.9992       -
      4     skipped
      all         2      1  100.0%  +1.9986  0.9993  0.0000  +0.9993  0.0002
    There are too few trades to judge.


    """
  expect run_on([("book.csv", books.four_folds)], input) == CommandResult { stdout }
}

test "30 trades are judged, and 29 aren't" with scenarios {
  input = """
    features=imb1 horizon=1s lookback=1s train=25s test=15s folds=2 min_rows=1 trade=50%
    fee=0.5bp
    fee=2bp
    test=29s folds=1

    """
  stdout = """
    62 snapshots over 1m1s, from 1970-01-01T00:00:00.000Z to 1970-01-01T00:01:01.000Z

    {scores.one_minute_in_two_folds}

    Paper trades, in basis points per trade (trade=50% fee=0bp delay=0s)
      fold  buys  sells    won     move  spread     fee      net  margin
      1        8      7  80.0%  +1.7307  0.9985  0.0000  +0.7323  1.2397
      2        8      7  86.7%  +1.9318  0.9992  0.0000  +0.9326  1.0220
      all     16     14  83.3%  +1.8313  0.9988  0.0000  +0.8325  0.7902
    The trades made money.

    {scores.one_minute_in_two_folds}

    Paper trades, in basis points per trade (trade=50% fee=0.5bp delay=0s)
      fold  buys  sells    won     move  spread     fee      net  margin
      1        8      7  46.7%  +1.7307  0.9985  1.0000  -0.2677  1.2397
      2        8      7  33.3%  +1.9318  0.9992  1.0000  -0.0673  1.0220
      all     16     14  40.0%  +1.8313  0.9988  1.0000  -0.1675  0.7902
    The result could be luck.

    {scores.one_minute_in_two_folds}

    Paper trades, in basis points per trade (trade=50% fee=2bp delay=0s)
      fold  buys  sells   won     move  spread     fee      net  margin
      1        8      7  0.0%  +1.7307  0.9985  4.0001  -3.2678  1.2396
      2        8      7  0.0%  +1.9318  0.9992  3.9999  -3.0673  1.0219
      all     16     14  0.0%  +1.8313  0.9988  4.0000  -3.1675  0.7902
    The trades lost money.

    {scores.one_minute_in_one_fold}

    Paper trades, in basis points per trade (trade=50% fee=2bp delay=0s)
      fold  buys  sells   won     move  spread     fee      net  margin
      1       15     14  0.0%  +1.8255  0.9988  4.0000  -3.1733  0.8178
      all     15     14  0.0%  +1.8255  0.9988  4.0000  -3.1733  0.8178
    There are too few trades to judge.


    """
  expect run_on([("book.csv", books.one_minute)], input) == CommandResult { stdout }
}

test "a run with no trained fold has no trades, and trade needs its unit" with scenarios {
  input = "{steady_line} min_rows=30 trade=99% fee=1000bp\ntrade=0.6\n"
  stderr = "predict: trade has to be off, or from 50% to 99%, with at most two decimals\n"
  stdout = """
    {scores.steady_summary}

    Predicting the mid-price 2s ahead, from imb1
    1 fold, each with 12s of training and 10s of testing
    The recording has 21 rows with a move, and 2 without, which aren't used

    Fold 1
      train  1970-01-01T00:00:00.000Z to 1970-01-01T00:00:12.000Z  7 up, 5 down
      test   1970-01-01T00:00:14.000Z to 1970-01-01T00:00:24.000Z  4 up, 4 down
      skipped: train and test each need 30 up and 30 down (min_rows)

    Every fold was skipped. Try a longer horizon, longer windows or fewer folds.


    """
  expect run_on([("book.csv", books.steady)], input)
    == CommandResult { exit_code: 1, stdout, stderr }
}

test "a delay as long as the horizon is refused once trade is on" with scenarios {
  input = "{steady_line} min_rows=1 delay=2s\ntrade=60%\n"
  reason = "delay has to be shorter than horizon, unless trade is off"
  expect run_on([("book.csv", books.steady)], input)
    == refused("{scores.steady_summary}\n\n{scores.steady}", reason)
}

test "trade, fee and delay only add a last section to the report" with scenarios {
  plain = run_on(zigzag_files, "horizon=1s").stdout
  expect run_on(zigzag_files, "horizon=1s fee=5bp delay=1h").stdout == plain
  traded = run_on(zigzag_files, "horizon=1s trade=60% fee=5bp delay=500ms").stdout
  expect traded.starts_with("{plain}Paper trades") and traded.ends_with("lost money.\n\n")
}

test "rows and trades agree that a book of exactly max_age is good" with scenarios {
  input = """
    features=imb1 horizon=2s lookback=2s train=12s test=12s folds=1 min_rows=1 max_age=3s trade=60%
    max_age=2s999ms999us

    """
  stdout = """
    23 snapshots over 26s, from 1970-01-01T00:00:00.000Z to 1970-01-01T00:00:26.000Z

    {scores.short_outage_at_3s}

    Paper trades, in basis points per trade (trade=60% fee=0bp delay=0s)
      fold  buys  sells    won     move  spread     fee      net  margin
      1        1      1  50.0%  +0.9997  0.9998  0.0000  -0.0001  3.9992
      all      1      1  50.0%  +0.9997  0.9998  0.0000  -0.0001  3.9992
    There are too few trades to judge.

    {scores.short_outage_below_3s}

    Paper trades, in basis points per trade (trade=60% fee=0bp delay=0s)
      fold  buys  sells   won     move  spread     fee      net  margin
      1        0      1  0.0%  -0.9999  0.9999  0.0000  -1.9997       -
      all      0      1  0.0%  -0.9999  0.9999  0.0000  -1.9997       -
    There are too few trades to judge.


    """
  expect run_on([("book.csv", books.short_outage)], input) == CommandResult { stdout }
}
