// These tests run the real main on a simulated machine.
import extra/tui
import server/scenarios { CommandResult, HostProcess, becomes_true, run_command, start_command }

const header = "time_ms,bid_price_1,ask_price_1,bid_size_1,ask_size_1\n"

// The price zigzags each second, and the larger side of the book calls every move.
fn zigzag(start: Int, end: Int) -> Text {
  var text = "{header}"
  for second in start..end {
    text.add("{second * 1000},{if second % 2 == 0 { "100,101,3,1" } else { "101,102,1,3" }}\n")
  }

  text
}

fn with_tool(scene: fn()) {
  files: [(Str, [u8])] = [
    ("all.csv", zigzag(0, 802)),
    ("early.csv", zigzag(0, 300)),
    ("late.csv", zigzag(300, 802)),
    ("damaged.csv", "{header}0,100,101,1,1\n\n1000,100,oops,1,1\n"),
    ("crossed.csv", "{header}0,101,100,1,1\n"),
    ("crossed_late.csv", "{header}9,101,100,1,1\n"),
    ("backward.csv", "{header}5,100,101,1,1\n9,101,100,1,1\n7,100,101,1,1\n"),
  ]

  scenarios.run(main, autostart: false, files: files, scene)
}

// Runs the tool with this input, on files that are given by name and text.
fn run_on(files: [(Str, [u8])], input: Str = "") -> CommandResult {
  var ran = CommandResult {}
  scenarios.run(main, autostart: false, files: files, () => {
    ran = run_command(files.map(file => "{file.0}").join(" "), input: input)
  })

  ran
}

const summary =
  "802 snapshots over 13m21s, from 1970-01-01T00:00:00.000Z to 1970-01-01T00:13:21.000Z\n"

test "each line is a run, which keeps the settings of the one before" with scenarios {
  with_tool(() => {
    ran = run_command("all.csv", input: "horizon=1s features=imb1\nfolds=2\nquit\nfolds=3\n")
    expect ran.exit_code == 0 and ran.stderr == "" and ran.stdout.starts_with(summary)
    expect ran.stdout.count("Predicting the mid-price 1s ahead, from imb1\n") == 2
    expect ran.stdout.contains("5 folds, each with 5m of training and 1m40s of testing\n")
    expect ran.stdout.contains("in 5 of 5 trained folds.\n")
    expect ran.stdout.ends_with("in 2 of 2 trained folds.\n\n")
  })
}

test "an empty line runs the current settings" with scenarios {
  with_tool(() => {
    expect run_command("all.csv", input: "horizon=1s\n\n")
      == run_command("all.csv", input: "horizon=1s\nhorizon=1s\n")
  })
}

test "a recording gives the same results in one file or in two" with scenarios {
  with_tool(() => {
    expect run_command("early.csv late.csv", input: "horizon=3s")
      == run_command("all.csv", input: "horizon=3s")
  })
}

test "an imbalance that never varies is constant, though its sizes round differently"
    with scenarios {
  var text = "{header}"
  for second in 0..802 {
    text.add("{second * 1000},{if second % 2 == 0 { "100,101,3,1" } else { "101,102,0.3,0.1" }}\n")
  }

  files: [(Str, [u8])] = [("steady.csv", text)]
  scenarios.run(main, autostart: false, files: files, () => {
    printed = run_command("steady.csv", input: "features=imb1 horizon=1s").stdout
    expect printed.count("constant") == 5
    expect printed.contains("in 0 of 5 trained folds")
  })
}

const prices = "time_ms,bid_price_1,ask_price_1"

// Takes a second and a bid for each snapshot.
fn price_file(points: [(Int, Int)]) -> Text {
  "{prices}\n" + points.map(((second, bid)) => "{second * 1000},{bid},{bid + 1}\n").join("")
}

test "no label or lookback is read from a book that was left overnight" with scenarios {
  night = price_file([
    (0, 100),
    (60, 101),
    (120, 102),
    (180, 101),
    (240, 103),
    (300, 104),
    (36_000, 120),
    (36_060, 121),
    (36_120, 119),
    (36_180, 118),
    (36_240, 121),
    (36_300, 117),
  ])
  stdout = """
    12 snapshots over 10h5m, from 1970-01-01T00:00:00.000Z to 1970-01-01T10:05:00.000Z

    Predicting the mid-price 3m ahead, from momentum
    1 fold, each with 7h30m of training and 2h30m of testing
    The recording has 5 rows with a move, and 0 without, which aren't used
    Left out 4 rows where the book was more than 1m old (max_age)

    Fold 1
      train  1970-01-01T00:02:00.000Z to 1970-01-01T07:32:00.000Z  2 up, 0 down
      test   1970-01-01T07:35:00.000Z to 1970-01-01T10:05:00.000Z  0 up, 1 down
      skipped: train and test each need 30 up and 30 down (min_rows)

    Every fold was skipped. Try a longer horizon, longer windows or fewer folds.


    """
  expect run_on([("night.csv", night)], "features=momentum horizon=3m lookback=2m folds=1\n")
    == CommandResult { stdout }
}

test "a book may be exactly max_age old, and a crossed one doesn't freshen it" with scenarios {
  edge = """
    time_ms,bid_price_1,ask_price_1
    0,100,101
    10000,101,102
    20000,102,103
    25000,105,104
    50000,101,102
    60000,103,104
    70000,104,105
    80000,102,103
    90000,105,106

    """
  input = """
    features=spread horizon=10s lookback=10s folds=1 max_age=20s
    max_age=19s999ms
    max_age=9s999ms
    horizon=50s lookback=50s

    """
  stdout = """
    8 snapshots over 1m30s, from 1970-01-01T00:00:00.000Z to 1970-01-01T00:01:30.000Z
    Left out 1 crossed or one-sided snapshot

    Predicting the mid-price 10s ahead, from spread
    1 fold, each with 1m of training and 20s of testing
    The recording has 6 rows with a move, and 1 without, which aren't used

    Fold 1
      train  1970-01-01T00:00:00.000Z to 1970-01-01T00:01:00.000Z  3 up, 0 down
      test   1970-01-01T00:01:10.000Z to 1970-01-01T00:01:30.000Z  1 up, 1 down
      skipped: train and test each need 30 up and 30 down (min_rows)

    Every fold was skipped. Try a longer horizon, longer windows or fewer folds.

    Predicting the mid-price 10s ahead, from spread
    1 fold, each with 1m of training and 20s of testing
    The recording has 5 rows with a move, and 1 without, which aren't used
    Left out 1 row where the book was more than 19s999ms old (max_age)

    Fold 1
      train  1970-01-01T00:00:00.000Z to 1970-01-01T00:01:00.000Z  2 up, 0 down
      test   1970-01-01T00:01:10.000Z to 1970-01-01T00:01:30.000Z  1 up, 1 down
      skipped: train and test each need 30 up and 30 down (min_rows)

    Every fold was skipped. Try a longer horizon, longer windows or fewer folds.

    Predicting the mid-price 10s ahead, from spread
    1 fold, each with 1m of training and 20s of testing
    The recording has 5 rows with a move, and 0 without, which aren't used
    Left out 2 rows where the book was more than 9s999ms old (max_age)

    Fold 1
      train  1970-01-01T00:00:00.000Z to 1970-01-01T00:01:00.000Z  2 up, 0 down
      test   1970-01-01T00:01:10.000Z to 1970-01-01T00:01:30.000Z  1 up, 1 down
      skipped: train and test each need 30 up and 30 down (min_rows)

    Every fold was skipped. Try a longer horizon, longer windows or fewer folds.

    Predicting the mid-price 50s ahead, from spread
    1 fold, each with 30s of training and 10s of testing
    The recording has 3 rows with a move, and 0 without, which aren't used

    Fold 1
      train  1970-01-01T00:00:00.000Z to 1970-01-01T00:00:30.000Z  3 up, 0 down
      test   1970-01-01T00:01:20.000Z to 1970-01-01T00:01:30.000Z  0 up, 0 down
      skipped: train and test each need 30 up and 30 down (min_rows)

    Every fold was skipped. Try a longer horizon, longer windows or fewer folds.


    """
  expect run_on([("edge.csv", edge)], input) == CommandResult { stdout }
}

test "rows beside a gap are neither trained on nor scored, until max_age is raised" with scenarios {
  // The market is open for the first 20 seconds of each 100.
  bids = [
    1000, 1000, 1001, 1002, 1002, 1000, 1002, 1001, 999, 998,
    996, 997, 999, 998, 1000, 1000, 998, 998, 997, 995,
    1034, 1036, 1037, 1036, 1038, 1037, 1035, 1034, 1034, 1034,
    1036, 1035, 1034, 1032, 1030, 1029, 1028, 1027, 1026, 1027,
    1068, 1067, 1067, 1066, 1065, 1064, 1066, 1067, 1065, 1066,
    1068, 1067, 1066, 1067, 1065, 1066, 1067, 1067, 1067, 1065,
  ]
  hours = price_file(List.filled_by(60, index => (index / 20 * 100 + index % 20, bids[index])))
  input = """
    features=momentum horizon=3s lookback=2s train=2m30s test=1m folds=1 min_rows=3 max_age=1s
    max_age=1d

    """
  stdout = """
    60 snapshots over 3m39s, from 1970-01-01T00:00:00.000Z to 1970-01-01T00:03:39.000Z

    Predicting the mid-price 3s ahead, from momentum
    1 fold, each with 2m30s of training and 1m of testing
    The recording has 39 rows with a move, and 10 without, which aren't used
    Left out 8 rows where the book was more than 1s old (max_age)

    Fold 1
      train  1970-01-01T00:00:06.000Z to 1970-01-01T00:02:36.000Z  6 up, 18 down
      test   1970-01-01T00:02:39.000Z to 1970-01-01T00:03:39.000Z  6 up, 4 down
      forecast up  18.6%  24.8%
      went up      33.3%  71.4%
      test rows        3      7

    Weights, in log-odds of up per standard deviation
      fold    bias  momentum
      1     -1.110    -0.210

    Scores on the test rows
      fold  hit rate  baseline  log loss  baseline  calibration error
      1        40.0%     40.0%    0.9475    0.9468              37.0%
      all      40.0%     40.0%    0.9475    0.9468              37.0%
    The model's log loss beat the baseline's in 0 of 1 trained fold.

    Predicting the mid-price 3s ahead, from momentum
    1 fold, each with 2m30s of training and 1m of testing
    The recording has 45 rows with a move, and 12 without, which aren't used

    Fold 1
      train  1970-01-01T00:00:06.000Z to 1970-01-01T00:02:36.000Z  9 up, 19 down
      test   1970-01-01T00:02:39.000Z to 1970-01-01T00:03:39.000Z  6 up, 6 down
      forecast up  27.6%  32.3%  84.9%
      went up      83.3%  25.0%   0.0%
      test rows        6      4      2

    Weights, in log-odds of up per standard deviation
      fold    bias  momentum
      1     -0.752    +0.712

    Scores on the test rows
      fold  hit rate  baseline  log loss  baseline  calibration error
      1        33.3%     50.0%    1.0681    0.7614              44.4%
      all      33.3%     50.0%    1.0681    0.7614              44.4%
    The model's log loss beat the baseline's in 0 of 1 trained fold.


    """
  expect run_on([("hours.csv", hours)], input) == CommandResult { stdout }
}

test "trade, fee and delay only add a last section to the report" with scenarios {
  with_tool(() => {
    plain = run_command("all.csv", input: "horizon=1s").stdout
    expect run_command("all.csv", input: "horizon=1s fee=5bp delay=1h").stdout == plain
    traded = run_command("all.csv", input: "horizon=1s trade=60% fee=5bp delay=500ms").stdout
    expect traded.starts_with("{plain}Paper trades") and traded.ends_with("lost money.\n\n")
  })
}

test "crossed snapshots are counted" with scenarios {
  with_tool(() => {
    expect run_command("crossed.csv all.csv").stdout
      == "{summary}Left out 1 crossed or one-sided snapshot\n\n"
  })
}

test "help lists only the features that the recording has" with scenarios {
  with_tool(() => {
    page = run_command("all.csv", input: "help").stdout
    expect page.contains("min_rows") and page.contains("imb1") and not page.contains("imb3")
  })
}

test "a feature that only the newest file has isn't offered" with scenarios {
  older = price_file([(0, 100), (1, 101)])
  newer = """
    time_ms,bid_price_1,ask_price_1,bid_size_1,ask_size_1,buy_volume,sell_volume
    2000,100,101,3,1,5,0
    3000,101,102,1,3,0,5

    """
  stdout = """
    4 snapshots over 3s, from 1970-01-01T00:00:00.000Z to 1970-01-01T00:00:03.000Z

    Predicting the mid-price 1s ahead, from spread, momentum
    1 fold, each with 1s500ms of training and 500ms of testing
    The recording has 3 rows with a move, and 0 without, which aren't used

    Fold 1
      train  1970-01-01T00:00:00.000Z to 1970-01-01T00:00:01.500Z  1 up, 1 down
      test   1970-01-01T00:00:02.500Z to 1970-01-01T00:00:03.000Z  0 up, 0 down
      skipped: train and test each need 30 up and 30 down (min_rows)

    Every fold was skipped. Try a longer horizon, longer windows or fewer folds.


    """
  expect run_on([("old.csv", older), ("new.csv", newer)], "horizon=1s folds=1\n")
    == CommandResult { stdout }
}

test "the help's settings end with max_age, trade, fee and delay" with scenarios {
  with_tool(() => {
    (settings, _) = run_command("all.csv", input: "help").stdout.cut_text("This recording has")
    names = settings.trim().lines().map(line => "{line.trim().cut(' ').0}")
    expect names.last_items(4).join(" ") == "max_age trade fee delay"
  })
}

test "max_age can't be auto" with scenarios {
  with_tool(() => {
    reason = "max_age has to be a length of time above 0, such as 500ms, 10s, 5m, 2h or 7d"
    expect run_command("all.csv", input: "max_age=auto\n")
      == CommandResult { exit_code: 1, stdout: "{summary}\n", stderr: "predict: {reason}\n" }
  })
}

test "a refused line stops a script with 1" with scenarios {
  with_tool(() => {
    reason = "train + horizon + folds * test has to fit in the recording, which covers 13m21s"
    expect run_command("all.csv", input: "{each("train=1d", "train=10m test=1m")}\nfolds=1\n")
      == CommandResult { exit_code: 1, stdout: "{summary}\n", stderr: "predict: {reason}\n" }
  })
}

fn expect_unusable(arguments: Str, reason: Str) {
  expect run_command(arguments) == CommandResult { exit_code: 2, stderr: "predict: {reason}\n" }
}

test "a recording that can't be used ends the tool with 2" with scenarios {
  with_tool(() => {
    expect_unusable("missing.csv", "missing.csv: no such file or folder")
    expect_unusable("crossed.csv", "every snapshot is crossed or one-sided")
    expect_unusable(
      "late.csv early.csv",
      "early.csv: line 2: this snapshot is earlier than the one before it",
    )
    expect_unusable(
      "damaged.csv",
      "damaged.csv: line 4: ask_price_1 has to be a number from 0 to 4 billion, with at most 9 decimal places",
    )
    expect run_command("").exit_code == 2
  })
}

test "a file whose levels count from 0 is refused" with scenarios {
  zero = """
    time_ms,bid_price_0,ask_price_0,bid_price_1,ask_price_1
    0,100,101,99,102
    1000,101,102,100,103

    """
  reason = "the header has a column named bid_price_0, but levels count from 1"
  expect run_on([("zero.csv", zero)])
    == CommandResult { exit_code: 2, stderr: "predict: zero.csv: {reason}\n" }
}

test "two stray quotes refuse the recording" with scenarios {
  quotes = """
    time_ms,bid_price_1,ask_price_1,note
    0,100,101,
    1000,101,102,"
    2000,102,103,
    3000,103,104,"
    4000,100,101,

    """
  reason = "line 3: a quote isn't closed by the end of its line"
  expect run_on([("quotes.csv", quotes)])
    == CommandResult { exit_code: 2, stderr: "predict: quotes.csv: {reason}\n" }
}

test "quoted cells within a line are read, and so is a last line with no ending" with scenarios {
  notes = """
    time_ms,bid_price_1,ask_price_1,note,trade_0
    0,100,101,"open, ""thin\"\"",7
    1000,101,102,"",8
    2000,102,103,"last",9
    """
  stdout = "3 snapshots over 2s, from 1970-01-01T00:00:00.000Z to 1970-01-01T00:00:02.000Z\n\n"
  expect run_on([("notes.csv", notes)]) == CommandResult { stdout }
}

test "time can't go backward after a crossed snapshot, in one file or in two" with scenarios {
  with_tool(() => {
    reason = "this snapshot is earlier than the one before it"
    expect_unusable("backward.csv", "backward.csv: line 4: {reason}")
    expect_unusable("crossed_late.csv all.csv", "all.csv: line 2: {reason}")
  })
}

test "a reader that goes away ends the tool with 141" with scenarios {
  with_tool(() => {
    process = start_command("all.csv")
    process.close_output()
    expect process.wait_for_exit(1m) == 141
  })
}

test "a script can't open the menu" with scenarios {
  with_tool(() => {
    ran = run_command("all.csv", input: "pick")
    expect ran.exit_code == 1
    expect ran.stderr == "predict: there's no menu here, so write features=NAME,NAME\n"
  })
}

fn screen(tool: HostProcess) -> Text {
  var pane = tui.Pane.new(170, 200, 0)
  _ = pane.push(tool.terminal_output().bytes)
  pane.frame(0).text().trim()
}

// Types the keys, and waits for the screen to show the text.
fn press(tool: HostProcess, keys: Str, expected: Str) {
  tool.type_text(keys)
  expect becomes_true(1s, () => screen(tool).contains(expected))
}

// Types the keys, and waits for the prompt to offer this line.
fn press_for_prompt(tool: HostProcess, keys: Str, line: Str) {
  tool.type_text(keys)
  expect becomes_true(1s, () => screen(tool).ends_with("> {line}"))
}

fn start_at_menu() -> HostProcess {
  tool = start_command("all.csv", has_terminal: true)
  tool.resize(170, 200)
  press(tool, "", "[x] momentum")
  tool
}

const down = "\u{1b}[B"
const control_c = "\u{3}"
const line_end = "max_age=1m trade=off fee=0bp delay=0s"
const defaults = "horizon=10s lookback=30s train=auto test=auto folds=5 min_rows=30 {line_end}"

test "features are picked from a list, and each run's line is offered for the next" with scenarios {
  with_tool(() => {
    tool = start_at_menu()
    press_for_prompt(tool, " \r", "features=imb1,momentum {defaults}")

    rest = "lookback=30s train=auto test=auto folds=5 min_rows=30 {line_end}"
    press_for_prompt(tool, "horizon=1s\r", "features=imb1,momentum horizon=1s {rest}")
    expect screen(tool).contains("in 5 of 5 trained folds")

    press(tool, "horizon=3s pick\r", "[x] momentum")
    press_for_prompt(tool, "{down}{down} \r", "features=imb1 horizon=3s {rest}")

    // This rubs out the line's end, with its two spaces and the 0 before it, and types 00 in their
    // place.
    press(tool, "{"\u{7f}".repeat(line_end.size + 3)}00\r", "each need 300 up and 300 down")

    tool.type_text("quit\r")
    expect tool.wait_for_exit(1s) == 0
  })
}

test "a refused line stays to be mended, even after help, until Ctrl-C" with scenarios {
  with_tool(() => {
    tool = start_at_menu()
    line = "features=spread,imb1,momentum {defaults}"
    press_for_prompt(tool, "\r", line)
    press(tool, "horizon=1s folds=0\r", "folds has to be a whole number")
    press(tool, "help\r", "Each line is a run")
    press_for_prompt(tool, "", "{line} horizon=1s folds=0")
    press_for_prompt(tool, control_c, line)

    tool.type_text("\u{15}\u{4}")  // Ctrl-U clears the line, and then Ctrl-D ends the input.
    expect tool.wait_for_exit(1s) == 0
  })
}

test "the menu needs a feature, and Ctrl-C leaves it" with scenarios {
  with_tool(() => {
    tool = start_at_menu()
    press(tool, " {down} {down} \r", "Pick at least one feature.")
    tool.type_text(control_c)
    expect tool.wait_for_exit(1s) == 130
  })
}

test "Esc in the menu keeps the features as they were" with scenarios {
  with_tool(() => {
    press_for_prompt(start_at_menu(), " \u{1b}", "features=spread,imb1,momentum {defaults}")
  })
}

test "a dumb terminal gets plain lines, and carries on after a refusal" with scenarios {
  with_tool(() => {
    tool = start_command("TERM=dumb all.csv", has_terminal: true)
    press(tool, "", "Type settings such as")
    press(tool, "folds=0\r", "folds has to be a whole number")
    press(tool, "horizon=1s\r", "in 5 of 5 trained folds")
    tool.type_text("quit\r")
    expect tool.wait_for_exit(1s) == 0
  })
}

test "on a dumb terminal, a line that's refused for asking for the menu changes nothing"
    with scenarios {
  with_tool(() => {
    tool = start_command("TERM=dumb all.csv", has_terminal: true)
    press(tool, "horizon=1s pick\r", "there's no menu here")
    press(tool, "\r", "Predicting the mid-price")
    expect screen(tool).contains("Predicting the mid-price 10s ahead")
  })
}

test "a line that's refused for its delay changes nothing" with scenarios {
  with_tool(() => {
    tool = start_command("TERM=dumb all.csv", has_terminal: true)
    press(tool, "horizon=1s trade=60% delay=1s\r", "delay has to be shorter than horizon")
    press(tool, "\r", "Predicting the mid-price 10s ahead")
  })
}
