// Lines of settings from a pipe: what they run, the help, and how a script ends.
import server/scenarios { start_command }
import ../main { refused, run_on, with_files, zigzag_files, zigzag_summary }

test "each line is a run, which keeps the settings of the one before" with scenarios {
  ran = run_on(zigzag_files, "horizon=1s features=imb1\nfolds=2\nquit\nfolds=3\n")
  expect ran.exit_code == 0 and ran.stderr == "" and ran.stdout.starts_with("{zigzag_summary}\n")
  expect ran.stdout.count("Predicting the mid-price 1s ahead, from imb1\n") == 2
  expect ran.stdout.contains("5 folds, each with 5m of training and 1m40s of testing\n")
  expect ran.stdout.contains("in 5 of 5 trained folds.\n")
  expect ran.stdout.ends_with("in 2 of 2 trained folds.\n\n")
}

test "an empty line runs the current settings" with scenarios {
  expect run_on(zigzag_files, "horizon=1s\n\n") == run_on(zigzag_files, "horizon=1s\nhorizon=1s\n")
}

test "help lists only the features that the recording has" with scenarios {
  page = run_on(zigzag_files, "help").stdout
  expect page.contains("min_rows") and page.contains("imb1") and not page.contains("imb3")
}

test "the help's settings end with max_age, trade, fee and delay" with scenarios {
  (settings, _) = run_on(zigzag_files, "help").stdout.cut_text("This recording has")
  names = settings.trim().lines().map(line => "{line.trim().cut(' ').0}")
  expect names.last_items(4).join(" ") == "max_age trade fee delay"
}

test "the help says that max_age may be auto" with scenarios {
  expect run_on(zigzag_files, "help").stdout.contains("a lookback before it, or auto\n")
}

test "max_age has to be auto or a length" with scenarios {
  others = each("", "features=imb1 horizon=2s folds=1 ")
  reason = "max_age has to be a length of time above 0, such as 500ms, 10s, 5m, 2h or 7d"
  expect run_on(zigzag_files, "{others}max_age={each("automatic", "Auto", "off")}\n")
    == refused(zigzag_summary, reason)
}

test "a refused line stops a script with 1" with scenarios {
  reason = "train + horizon + folds * test has to fit in the recording, which covers 13m21s"
  expect run_on(zigzag_files, "{each("train=1d", "train=10m test=1m")}\nfolds=1\n")
    == refused(zigzag_summary, reason)
}

test "a script can't open the menu" with scenarios {
  ran = run_on(zigzag_files, "pick")
  expect ran.exit_code == 1
  expect ran.stderr == "predict: there's no menu here, so write features=NAME,NAME\n"
}

test "a reader that goes away ends the tool with 141" with scenarios {
  with_files(zigzag_files, () => {
    process = start_command("all.csv")
    process.close_output()
    expect process.wait_for_exit(1m) == 141
  })
}
