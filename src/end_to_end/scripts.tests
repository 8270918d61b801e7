// Lines of settings from a pipe: what they run, the help, and how a script ends.
import server/scenarios { start_command }
import ../main { refused, run_on, with_files, zigzag_files, zigzag_summary }
import ./trading_books

test "each line is a run, which keeps the settings of the one before" with scenarios {
  ran = run_on(zigzag_files, "horizon=1s features=imb1\nfolds=2\nquit\nfolds=3\n")
  expect ran.exit_code == 0 and ran.stderr == "" and ran.stdout.starts_with("{zigzag_summary}\n")
  expect ran.stdout.count("Predicting the mid-price 1s ahead, from imb1\n") == 2
  expect ran.stdout.contains("5 folds, each with 5m of training and 1m40s of testing\n")
  expect ran.stdout.contains("in 5 of 5 trained folds.\n")
  expect ran.stdout.ends_with("in 2 of 2 trained folds.\n\n")
}

test "an empty line runs the current settings" with scenarios {
  expect run_on(zigzag_files, "horizon=1s\n\n") == run_on(zigzag_files, "horizon=1s\nhorizon=1s\n")
}

test "help lists only the features that the recording has" with scenarios {
  page = run_on(zigzag_files, "help").stdout
  expect page.contains("min_rows") and page.contains("imb1") and not page.contains("imb3")
}

test "the help's settings end with max_age, trade, fee and delay" with scenarios {
  (settings, _) = run_on(zigzag_files, "help").stdout.cut_text("This recording has")
  names = settings.trim().lines().map(line => "{line.trim().cut(' ').0}")
  expect names.last_items(4).join(" ") == "max_age trade fee delay"
}

test "the help says that max_age may be auto" with scenarios {
  expect run_on(zigzag_files, "help").stdout.contains("a lookback before it, or auto\n")
}

test "max_age has to be auto or a length" with scenarios {
  others = each("", "features=imb1 horizon=2s folds=1 ")
  reason = "max_age has to be a length of time above 0, such as 500ms, 10s, 5m, 2h or 7d"
  expect run_on(zigzag_files, "{others}max_age={each("automatic", "Auto", "off")}\n")
    == refused(zigzag_summary, reason)
}

test "a refused line stops a script with 1" with scenarios {
  reason = "train + horizon + folds * test has to fit in the recording, which covers 13m21s"
  expect run_on(zigzag_files, "{each("train=1d", "train=10m test=1m")}\nfolds=1\n")
    == refused(zigzag_summary, reason)
}

test "a script can't open the menu" with scenarios {
  ran = run_on(zigzag_files, "pick")
  expect ran.exit_code == 1
  expect ran.stderr == "predict: there's no menu here, so write features=NAME,NAME\n"
}

test "a reader that goes away ends the tool with 141" with scenarios {
  with_files(zigzag_files, () => {
    process = start_command("all.csv")
    process.close_output()
    expect process.wait_for_exit(1m) == 141
  })
}

test "the settings before help aren't applied, and pick ends a script" with scenarios {
  input = """
    features=imb1 min_rows=1 help
    horizon=2s test=5s folds=2
    pick
    folds=1

    """
  printed = """
    25 snapshots over 24s, from 1970-01-01T00:00:00.000Z to 1970-01-01T00:00:24.000Z

    Each line is a run. Its NAME=VALUE words change these settings:
      features  the features to use, with commas between them
      horizon   how far ahead to predict, such as 500ms, 10s or 5m
      lookback  the window for flow and momentum
      train     the length of each training period, such as 7d, or auto
      test      the length of each test period, or auto
      folds     the number of walk-forward folds
      min_rows  the fewest ups, and downs, that a fold needs to train and to test
      max_age   how old the book may be, a horizon after a row and a lookback before it, or auto
      trade     the least forecast to paper-trade, from 50% to 99%, or off
      fee       the fee on each fill's price, from 0bp to 1000bp, where 1bp is 0.01%
      delay     how long after its snapshot a trade opens, such as 0s or 250ms

    This recording has these features:
      spread    best ask minus best bid
      imb1      imbalance of bid and ask sizes at the best level
      momentum  return of the mid-price during the lookback

    A line that ends with one of these words isn't run:
      pick  choose the features from a list
      help  show this page
      quit  leave

    Predicting the mid-price 2s ahead, from spread, imb1, momentum
    2 folds, each with 12s of training and 5s of testing
    The recording has 21 rows with a move, and 2 without, which aren't used

    Fold 1
      train  1970-01-01T00:00:00.000Z to 1970-01-01T00:00:12.000Z  7 up, 5 down
      test   1970-01-01T00:00:14.000Z to 1970-01-01T00:00:19.000Z  3 up, 1 down
      skipped: train and test each need 30 up and 30 down (min_rows)

    Fold 2
      train  1970-01-01T00:00:05.000Z to 1970-01-01T00:00:17.000Z  7 up, 4 down
      test   1970-01-01T00:00:19.000Z to 1970-01-01T00:00:24.000Z  1 up, 3 down
      skipped: train and test each need 30 up and 30 down (min_rows)

    Every fold was skipped. Try a longer horizon, longer windows or fewer folds.
    """
  expect run_on([("book.csv", trading_books.steady)], input)
    == refused(printed, "there's no menu here, so write features=NAME,NAME")
}
