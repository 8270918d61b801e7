// These tests run the real main on a simulated machine.
import server/scenarios { CommandResult, run_command, start_command }

const header = "time_ms,bid_price_1,ask_price_1,bid_size_1,ask_size_1\n"

// The price zigzags each second, and the larger side of the book calls every move.
fn zigzag(start: Int, end: Int) -> Text {
  var text = "{header}"
  for second in start..end {
    text.add("{second * 1000},{if second % 2 == 0 { "100,101,3,1" } else { "101,102,1,3" }}\n")
  }

  text
}

fn with_tool(scene: fn()) {
  files: [(Str, [u8])] = [
    ("all.csv", zigzag(0, 802)),
    ("early.csv", zigzag(0, 300)),
    ("late.csv", zigzag(300, 802)),
    ("damaged.csv", "{header}0,100,101,1,1\n\n1000,100,oops,1,1\n"),
    ("crossed.csv", "{header}0,101,100,1,1\n"),
  ]

  scenarios.run(main, autostart: false, files: files, scene)
}

const summary =
  "802 snapshots over 13m21s, from 1970-01-01T00:00:00.000Z to 1970-01-01T00:13:21.000Z\n"

test "each line is a run, which keeps the settings of the one before" with scenarios {
  with_tool(() => {
    ran = run_command("all.csv", input: "horizon=1s features=imb1\nfolds=2\nquit\nfolds=3\n")
    expect ran.exit_code == 0 and ran.stderr == "" and ran.stdout.starts_with(summary)
    expect ran.stdout.count("Predicting the mid-price 1s ahead, from imb1\n") == 2
    expect ran.stdout.contains("5 folds, each with 5m of training and 1m40s of testing\n")
    expect ran.stdout.contains("in 5 of 5 trained folds.\n")
    expect ran.stdout.ends_with("in 2 of 2 trained folds.\n\n")
  })
}

test "a recording gives the same results in one file or in two" with scenarios {
  with_tool(() => {
    expect run_command("early.csv late.csv", input: "horizon=3s")
      == run_command("all.csv", input: "horizon=3s")
  })
}

test "crossed snapshots are counted" with scenarios {
  with_tool(() => {
    expect run_command("crossed.csv all.csv").stdout
      == "{summary}Left out 1 crossed or one-sided snapshot\n\n"
  })
}

test "help lists only the features that the recording has" with scenarios {
  with_tool(() => {
    page = run_command("all.csv", input: "help").stdout
    expect page.contains("min_rows") and page.contains("imb1") and not page.contains("imb3")
  })
}

test "a refused line stops a script with 1" with scenarios {
  with_tool(() => {
    reason = "train + horizon + folds * test has to fit in the recording, which covers 13m21s"
    expect run_command("all.csv", input: "{each("train=1d", "train=10m test=1m")}\nfolds=1\n")
      == CommandResult { exit_code: 1, stdout: "{summary}\n", stderr: "predict: {reason}\n" }
  })
}

fn expect_unusable(arguments: Str, reason: Str) {
  expect run_command(arguments) == CommandResult { exit_code: 2, stderr: "predict: {reason}\n" }
}

test "a recording that can't be used ends the tool with 2" with scenarios {
  with_tool(() => {
    expect_unusable("missing.csv", "missing.csv: no such file or folder")
    expect_unusable("crossed.csv", "every snapshot is crossed or one-sided")
    expect_unusable(
      "late.csv early.csv",
      "early.csv: line 2: this snapshot is earlier than the one before it",
    )
    expect_unusable(
      "damaged.csv",
      "damaged.csv: line 4: ask_price_1 has to be a number from 0 to 4 billion, with at most 9 decimal places",
    )
    expect run_command("").exit_code == 2
  })
}

test "a reader that goes away ends the tool with 141" with scenarios {
  with_tool(() => {
    process = start_command("all.csv")
    process.close_output()
    expect process.wait_for_exit(1m) == 141
  })
}
