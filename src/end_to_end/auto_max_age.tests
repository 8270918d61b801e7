// The length that max_age=auto chooses, and what the report says of it.
import server/scenarios { CommandResult }
import ../main { header, lines_on_max_age, price_file, refused, run_on, zigzag, zigzag_files }
import ./auto_max_age_books as books
import ./auto_max_age_reports as reports

test "max_age=auto is longer for a slow recorder, and still leaves out a gap" with scenarios {
  input =
    "features=imb1 folds=1 min_rows=2 horizon=4m lookback=30m train=3h50m test=28m max_age=auto\n"
  ran = run_on([("book.csv", books.two_minutes)], input)
  expect lines_on_max_age(ran) == [
    "max_age=auto is 20m, ten times the usual 2m between snapshots",
    "Left out 15 rows where the book was more than 20m old (max_age)",
  ]
  expect ran == CommandResult { stdout: reports.two_minutes }
}

test "max_age=auto is shorter for a fast recorder, and applies to trades too" with scenarios {
  input = "features=imb1 folds=1 min_rows=2 horizon=1s500ms lookback=200ms train=3s test=8s400ms max_age=auto trade=50%\n"
  ran = run_on([("book.csv", books.ten_a_second)], input)
  expect lines_on_max_age(ran) == [
    "max_age=auto is 1s, ten times the usual 100ms between snapshots",
    "Left out 7 rows where the book was more than 1s old (max_age)",
    "1 trade waited for a book (crossed, one-sided or past max_age)",
  ]
  expect ran == CommandResult { stdout: reports.ten_a_second }
}

test "max_age=auto follows the median step" with scenarios {
  input = "features=imb1 folds=1 min_rows=2 horizon=4s train=1m10s test=40s max_age=auto\n"
  ran = run_on([("book.csv", books.uneven_steps)], input)
  expect lines_on_max_age(ran) == ["max_age=auto is 20s, ten times the usual 2s between snapshots"]
  expect ran == CommandResult { stdout: reports.uneven_steps }
}

test "max_age=auto doesn't count steps of zero" with scenarios {
  input = "features=imb1 folds=1 min_rows=2 horizon=3s train=42s test=24s max_age=auto\n"
  ran = run_on([("book.csv", books.in_threes)], input)
  expect lines_on_max_age(ran) == ["max_age=auto is 30s, ten times the usual 3s between snapshots"]
  expect ran == CommandResult { stdout: reports.in_threes }
}

test "max_age=auto counts steps between kept snapshots" with scenarios {
  input = "features=imb1 folds=1 min_rows=2 horizon=2s train=34s test=22s max_age=auto\n"
  ran = run_on([("book.csv", books.half_crossed)], input)
  expect lines_on_max_age(ran) == ["max_age=auto is 20s, ten times the usual 2s between snapshots"]
  expect ran == CommandResult { stdout: reports.half_crossed }
}

test "max_age=auto stays for later lines, until it's changed" with scenarios {
  input = "features=imb1 folds=1 min_rows=2 horizon=12s lookback=1s train=52s test=30s max_age=auto\nmin_rows=1\nmax_age=1m\n"
  ran = run_on([("book.csv", books.short_outage)], input)
  expect lines_on_max_age(ran) == [
    "max_age=auto is 10s, ten times the usual 1s between snapshots",
    "Left out 3 rows where the book was more than 10s old (max_age)",
    "max_age=auto is 10s, ten times the usual 1s between snapshots",
    "Left out 3 rows where the book was more than 10s old (max_age)",
  ]
  expect ran == CommandResult { stdout: reports.short_outage }
}

test "max_age=auto says when its step is the first stretch's, and gives both" with scenarios {
  input = """
    features=imb1 folds=1 min_rows=1 horizon=4s lookback=2s train=20s test=20s max_age=auto
    train=40s

    """
  ran = run_on([("book.csv", books.early_burst)], input)
  expect lines_on_max_age(ran) == [
    "max_age=auto is 2s, ten times the usual 200ms between snapshots in the first 24s (1s overall)",
    "Left out 4 rows where the book was more than 2s old (max_age)",
    "max_age=auto is 10s, ten times the usual 1s between snapshots",
  ]
  expect ran == CommandResult { stdout: reports.early_burst }
}

test "max_age=auto says what it chose, even if every fold is skipped" with scenarios {
  line = "max_age=auto is 10s, ten times the usual 1s between snapshots\n"
  printed = run_on(zigzag_files, "max_age=auto\n").stdout
  expect printed.contains(" of testing\n{line}The recording has")
  expect printed.contains("Every fold was skipped")
  expect printed.replace(line, "") == run_on(zigzag_files, "max_age=10s\n").stdout
}

test "with max_age=auto, the test period's pace doesn't change the model" with scenarios {
  // Training has a gap of 6 seconds, which the whole recording's 2s would leave out rows for.
  past = zigzag(0, 40) + zigzag(45, 100).trim_prefix(header)
  (step_ms, count) = each((1000, 100), (200, 500))
  future = List.filled_by(count + 1, at => "{100_000 + at * step_ms},{100 + at % 2},103,1,1\n")
  files: [(Str, [u8])] = [("book.csv", past + future.join(""))]

  settings = "features=imb1 horizon=3s lookback=2s train=97s test=100s folds=1 min_rows=5"
  printed = run_on(files, "{settings} max_age=auto").stdout
  expect printed.contains("of 1 trained fold")
  span = if step_ms == 200 { " in the first 1m40s (200ms overall)" } else { "" }
  line = "max_age=auto is 10s, ten times the usual 1s between snapshots{span}\n"
  expect printed.replace(line, "") == run_on(files, "{settings} max_age=10s").stdout
}

test "max_age=auto reports what its printed length does, with one more line" with scenarios {
  (book, lengths) = each(
    (books.two_minutes, "horizon=4m lookback=30m train=3h50m test=28m"),
    (books.ten_a_second, "horizon=1s500ms lookback=200ms train=3s test=8s400ms"),
    (books.short_outage, "horizon=12s lookback=1s train=52s test=30s"),
  )
  files: [(Str, [u8])] = [("book.csv", book)]
  settings = "features=imb1 folds=1 min_rows=1 trade=50% {lengths}"
  printed = run_on(files, "{settings} max_age=auto").stdout
  line = printed.lines().first_where(text => text.starts_with("max_age=auto is "))
    else panic("the line is missing")
  length = line.trim_prefix("max_age=auto is ").cut(',').0
  expect printed.contains("Left out") and printed.contains("Paper trades")
  expect printed.replace("{line}\n", "") == run_on(files, "{settings} max_age={length}").stdout
}

test "max_age=auto is refused if the recording begins with one snapshot and a long gap"
    with scenarios {
  book = price_file([(0, 100)] + List.filled_by(21, at => (100 + at, 100 + at % 2)))
  input = "horizon=1s lookback=2s train=90s test=20s folds=1 max_age=auto\n"
  summary = "22 snapshots over 2m, from 1970-01-01T00:00:00.000Z to 1970-01-01T00:02:00.000Z"
  reason = "max_age=auto needs snapshots at two times in the recording's first train + horizon, so give max_age a length"
  expect run_on([("book.csv", book)], input) == refused(summary, reason)
}
