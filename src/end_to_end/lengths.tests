// How a length of time may be written.
import server/scenarios { CommandResult }
import ../main { refused, run_on }
import ./trading_books as books { steady_line }
import ./trading_scores as scores

test "1.5s and 2000ns are good lengths, and +0 isn't" with scenarios {
  input = "{steady_line} min_rows=1 trade=60% horizon=1.5s delay=2000ns\ndelay=+0\n"
  stderr = "predict: delay has to be 0s or a length of time, such as 250ms or 2s\n"
  stdout = """
    {scores.steady_summary}

    {scores.steady_at_1500ms}

    Paper trades, in basis points per trade (trade=60% fee=0bp delay=2us)
      fold  buys  sells   won     move  spread     fee      net  margin
      1        2      2  0.0%  -0.2498  0.9997  0.0000  -1.2496  1.4995
      all      2      2  0.0%  -0.2498  0.9997  0.0000  -1.2496  1.4995
    There are too few trades to judge.


    """
  ran = run_on([("book.csv", books.steady)], input)
  expect ran.stdout.contains("Predicting the mid-price 1s500ms ahead")
  expect ran == CommandResult { exit_code: 1, stdout, stderr }
}

test "a horizon that isn't a whole number of microseconds is refused" with scenarios {
  reason = "horizon has to be a length of time above 0, such as 500ms, 10s, 5m, 2h or 7d"
  expect run_on([("book.csv", books.steady)], "features=imb1 folds=1 horizon=1500ns\n")
    == refused(scores.steady_summary, reason)
}

test "a length may be in ISO 8601 or in parts, but its units can't grow" with scenarios {
  input = """
    features=imb1 folds=1 min_rows=1 horizon=PT2S lookback=1000000000ns train=0.2m trade=60% delay=1.5us500ns
    horizon=500ms1s

    """
  printed = """
    {scores.steady_summary}

    {scores.steady}

    Paper trades, in basis points per trade (trade=60% fee=0bp delay=2us)
      fold  buys  sells    won     move  spread     fee      net  margin
      1        2      2  25.0%  +0.2501  0.9997  0.0000  -0.7496  2.4993
      all      2      2  25.0%  +0.2501  0.9997  0.0000  -0.7496  2.4993
    There are too few trades to judge.
    """
  reason = "horizon has to be a length of time above 0, such as 500ms, 10s, 5m, 2h or 7d"
  expect run_on([("book.csv", books.steady)], input) == refused(printed, reason)
}
