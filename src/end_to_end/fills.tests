// Which book a paper trade is filled on, and when it waits for one.
import server/scenarios { CommandResult }
import ../main { header, run_on }
import ./trading_books as books
import ./trading_scores as scores

test "a fill waits if its book is too old, and such trades are counted" with scenarios {
  input = """
    features=imb1 horizon=2s lookback=1s train=12s test=20s folds=1 min_rows=1 max_age=1s trade=60%
    max_age=500ms delay=750ms

    """
  stdout = """
    24 snapshots over 34s, from 1970-01-01T00:00:00.000Z to 1970-01-01T00:00:34.000Z

    {scores.outage_at_1s}

    Paper trades, in basis points per trade (trade=60% fee=0bp delay=0s)
      fold  buys  sells    won      move  spread     fee       net   margin
      1        2      2  75.0%  -10.7459  1.0011  0.0000  -11.7470  26.1713
      all      2      2  75.0%  -10.7459  1.0011  0.0000  -11.7470  26.1713
    1 trade waited for a book (crossed, one-sided or past max_age)
    There are too few trades to judge.

    {scores.outage_at_500ms}

    Paper trades, in basis points per trade (trade=60% fee=0bp delay=750ms)
      fold  buys  sells    won     move  spread     fee      net  margin
      1        2      2  25.0%  +1.0024  1.0024  0.0000  +0.0000  0.8206
      all      2      2  25.0%  +1.0024  1.0024  0.0000  +0.0000  0.8206
    4 trades waited for a book (crossed, one-sided or past max_age)
    There are too few trades to judge.


    """
  expect run_on([("book.csv", books.outage)], input) == CommandResult { stdout }
}

test "a fill takes the last snapshot that shares its time, and never a crossed one" with scenarios {
  input = "features=imb1 horizon=2s lookback=1s train=12s test=10s folds=1 min_rows=1 trade=60%\n"
  stdout = """
    26 snapshots over 24s, from 1970-01-01T00:00:00.000Z to 1970-01-01T00:00:24.000Z
    Left out 1 crossed or one-sided snapshot

    {scores.shared_times}

    Paper trades, in basis points per trade (trade=60% fee=0bp delay=0s)
      fold  buys  sells    won     move  spread     fee      net  margin
      1        2      1  33.3%  +1.8326  1.4995  0.0000  +0.3331  1.7631
      all      2      1  33.3%  +1.8326  1.4995  0.0000  +0.3331  1.7631
    1 trade waited for a book (crossed, one-sided or past max_age)
    There are too few trades to judge.


    """
  expect run_on([("book.csv", books.shared_times)], input) == CommandResult { stdout }
}

test "trades can't win on a side of the book that has emptied" with scenarios {
  // The thin side empties 100 ms after each signal, and returns five ticks further on.
  var text = "{header}", bid = 1000
  for round in 0..200 {
    (start, is_up) = (round * 10_000, round % 3 == 0)
    text.add("{start},{bid},{bid + 1},{if is_up { "9,1" } else { "1,9" }}\n")
    text.add("{start + 100},{if is_up { "{bid},,9," } else { ",{bid + 1},,9" }}\n")
    bid += if is_up { 5 } else { -5 }
    text.add("{start + 2000},{bid},{bid + 1},5,5\n")
  }

  input = "features=imb1 horizon=5s train=10m test=1002s folds=1 min_rows=9 trade=60% delay=1s"
  printed = run_on([("book.csv", text)], input).stdout
  all = printed.lines().last_where(line => line.starts_with("  all")) else panic("it's missing")
  expect all.words().list().first_items(5).join(" ") == "all 34 66 0.0% +0.0000"
  expect printed.contains("\n100 trades waited for a book (crossed, one-sided or past max_age)\n")
  expect printed.ends_with("The trades lost money.\n\n")
}

test "a fill waits while the book is crossed or one-sided" with scenarios {
  input = """
    features=imb1 horizon=2s lookback=1s train=12s folds=1 min_rows=1 trade=60% test=16s delay=500ms
    delay=0s

    """
  stdout = """
    29 snapshots over 30s, from 1970-01-01T00:00:00.000Z to 1970-01-01T00:00:30.000Z
    Left out 8 crossed or one-sided snapshots

    {scores.flickering}

    Paper trades, in basis points per trade (trade=60% fee=0bp delay=500ms)
      fold  buys  sells    won     move  spread     fee      net  margin
      1        3      2  40.0%  +2.1991  1.3992  0.0000  +0.7999  2.8551
      all      3      2  40.0%  +2.1991  1.3992  0.0000  +0.7999  2.8551
    4 trades waited for a book (crossed, one-sided or past max_age)
    There are too few trades to judge.

    {scores.flickering}

    Paper trades, in basis points per trade (trade=60% fee=0bp delay=0s)
      fold  buys  sells     won     move  spread     fee      net  margin
      1        3      2  100.0%  +5.7991  1.1999  0.0000  +4.5993  1.1995
      all      3      2  100.0%  +5.7991  1.1999  0.0000  +4.5993  1.1995
    2 trades waited for a book (crossed, one-sided or past max_age)
    There are too few trades to judge.


    """
  expect run_on([("book.csv", books.flickering)], input) == CommandResult { stdout }
}

test "a one-sided last line makes a fill wait, unless no kept snapshot follows" with scenarios {
  input = "features=imb1 horizon=2s lookback=1s train=12s folds=1 min_rows=1 trade=60% test=10s\n"
  stdout = """
    25 snapshots over 24s, from 1970-01-01T00:00:00.000Z to 1970-01-01T00:00:24.000Z
    Left out 3 crossed or one-sided snapshots

    {scores.one_sided_ties}

    Paper trades, in basis points per trade (trade=60% fee=0bp delay=0s)
      fold  buys  sells    won     move  spread     fee      net  margin
      1        1      1  50.0%  +1.9993  0.9997  0.0000  +0.9997  1.9993
      all      1      1  50.0%  +1.9993  0.9997  0.0000  +0.9997  1.9993
    1 trade waited for a book (crossed, one-sided or past max_age)
    There are too few trades to judge.


    """
  expect run_on([("book.csv", books.one_sided_ties)], input) == CommandResult { stdout }
}

test "a fill waits on if the last line of the next kept snapshot's time is crossed or one-sided"
    with scenarios {
  input = "{books.steady_line} min_rows=1 max_age=1s trade=60% delay=500ms\n"
  stdout = """
    23 snapshots over 24s, from 1970-01-01T00:00:00.000Z to 1970-01-01T00:00:24.000Z
    Left out 3 crossed or one-sided snapshots

    {scores.tied_after_waits}

    Paper trades, in basis points per trade (trade=60% fee=0bp delay=500ms)
      fold  buys  sells    won     move  spread     fee      net   margin
      1        1      1  50.0%  +6.4972  0.9994  0.0000  +5.4978  14.9927
      all      1      1  50.0%  +6.4972  0.9994  0.0000  +5.4978  14.9927
    2 trades waited for a book (crossed, one-sided or past max_age)
    There are too few trades to judge.


    """
  expect run_on([("book.csv", books.tied_after_waits)], input) == CommandResult { stdout }
}
