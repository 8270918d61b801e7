// The rows that a length for max_age leaves out.
import server/scenarios { CommandResult }
import ../main { lines_on_max_age, price_file, run_on }
import ./max_age_reports as reports

test "no label or lookback is read from a book that was left overnight" with scenarios {
  night = price_file([
    (0, 100),
    (60, 101),
    (120, 102),
    (180, 101),
    (240, 103),
    (300, 104),
    (36_000, 120),
    (36_060, 121),
    (36_120, 119),
    (36_180, 118),
    (36_240, 121),
    (36_300, 117),
  ])
  ran = run_on([("night.csv", night)], "features=momentum horizon=3m lookback=2m folds=1\n")
  expect lines_on_max_age(ran) == ["Left out 4 rows where the book was more than 1m old (max_age)"]
  expect ran == CommandResult { stdout: reports.night }
}

test "a book may be exactly max_age old, and a crossed one doesn't freshen it" with scenarios {
  edge = """
    time_ms,bid_price_1,ask_price_1
    0,100,101
    10000,101,102
    20000,102,103
    25000,105,104
    50000,101,102
    60000,103,104
    70000,104,105
    80000,102,103
    90000,105,106

    """
  input = """
    features=spread horizon=10s lookback=10s folds=1 max_age=20s
    max_age=19s999ms
    max_age=9s999ms
    horizon=50s lookback=50s

    """
  ran = run_on([("edge.csv", edge)], input)
  expect lines_on_max_age(ran) == [
    "Left out 1 row where the book was more than 19s999ms old (max_age)",
    "Left out 2 rows where the book was more than 9s999ms old (max_age)",
  ]
  expect ran == CommandResult { stdout: reports.edge }
}

test "rows beside a gap are neither trained on nor scored, until max_age is raised" with scenarios {
  // The market is open for the first 20 seconds of each 100.
  bids = [
    1000, 1000, 1001, 1002, 1002, 1000, 1002, 1001, 999, 998,
    996, 997, 999, 998, 1000, 1000, 998, 998, 997, 995,
    1034, 1036, 1037, 1036, 1038, 1037, 1035, 1034, 1034, 1034,
    1036, 1035, 1034, 1032, 1030, 1029, 1028, 1027, 1026, 1027,
    1068, 1067, 1067, 1066, 1065, 1064, 1066, 1067, 1065, 1066,
    1068, 1067, 1066, 1067, 1065, 1066, 1067, 1067, 1067, 1065,
  ]
  hours = price_file(List.filled_by(60, index => (index / 20 * 100 + index % 20, bids[index])))
  input = """
    features=momentum horizon=3s lookback=2s train=2m30s test=1m folds=1 min_rows=3 max_age=1s
    max_age=1d

    """
  ran = run_on([("hours.csv", hours)], input)
  expect lines_on_max_age(ran) == ["Left out 8 rows where the book was more than 1s old (max_age)"]
  expect ran == CommandResult { stdout: reports.hours }
}
