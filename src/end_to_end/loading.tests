// Which files make a recording, and which end the tool.
import server/scenarios { CommandResult, run_command }
import ../main {
  header, price_file, run_on, whole_zigzag, with_files, zigzag, zigzag_files, zigzag_summary,
}

const crossed = "{header}0,101,100,1,1\n"
const out_of_order = "this snapshot is earlier than the one before it"

fn unusable(reason: Str) -> CommandResult {
  CommandResult { exit_code: 2, stderr: "predict: {reason}\n" }
}

test "a recording gives the same results in one file or in two" with scenarios {
  expect run_on([("early.csv", zigzag(0, 300)), ("late.csv", zigzag(300, 802))], "horizon=3s")
    == run_on(zigzag_files, "horizon=3s")
}

test "crossed snapshots are counted" with scenarios {
  expect run_on([("crossed.csv", crossed), ("all.csv", whole_zigzag)]).stdout
    == "{zigzag_summary}\nLeft out 1 crossed or one-sided snapshot\n\n"
}

test "a feature that only the newest file has isn't offered" with scenarios {
  older = price_file([(0, 100), (1, 101)])
  newer = """
    time_ms,bid_price_1,ask_price_1,bid_size_1,ask_size_1,buy_volume,sell_volume
    2000,100,101,3,1,5,0
    3000,101,102,1,3,0,5

    """
  stdout = """
    4 snapshots over 3s, from 1970-01-01T00:00:00.000Z to 1970-01-01T00:00:03.000Z

    Predicting the mid-price 1s ahead, from spread, momentum
    1 fold, each with 1s500ms of training and 500ms of testing
    The recording has 3 rows with a move, and 0 without, which aren't used

    Fold 1
      train  1970-01-01T00:00:00.000Z to 1970-01-01T00:00:01.500Z  1 up, 1 down
      test   1970-01-01T00:00:02.500Z to 1970-01-01T00:00:03.000Z  0 up, 0 down
      skipped: train and test each need 30 up and 30 down (min_rows)

    Every fold was skipped. Try a longer horizon, longer windows or fewer folds.


    """
  ran = run_on([("old.csv", older), ("new.csv", newer)], "horizon=1s folds=1\n")
  expect ran.stdout.contains("ahead, from spread, momentum\n")
  expect ran == CommandResult { stdout }
}

test "a recording that can't be used ends the tool with 2" with scenarios {
  with_files([], () => {
    expect run_command("missing.csv") == unusable("missing.csv: no such file or folder")
    expect run_command("").exit_code == 2
  })

  expect run_on([("crossed.csv", crossed)]) == unusable("every snapshot is crossed or one-sided")
  expect run_on([("late.csv", zigzag(300, 802)), ("early.csv", zigzag(0, 300))])
    == unusable("early.csv: line 2: {out_of_order}")

  reason = "ask_price_1 has to be a number from 0 to 4 billion, with at most 9 decimal places"
  expect run_on([("damaged.csv", "{header}0,100,101,1,1\n\n1000,100,oops,1,1\n")])
    == unusable("damaged.csv: line 4: {reason}")
}

test "a file whose levels count from 0 is refused" with scenarios {
  zero = """
    time_ms,bid_price_0,ask_price_0,bid_price_1,ask_price_1
    0,100,101,99,102
    1000,101,102,100,103

    """
  reason = "the header has a column named bid_price_0, but levels count from 1"
  expect run_on([("zero.csv", zero)]) == unusable("zero.csv: {reason}")
}

test "two stray quotes refuse the recording" with scenarios {
  quotes = """
    time_ms,bid_price_1,ask_price_1,note
    0,100,101,
    1000,101,102,"
    2000,102,103,
    3000,103,104,"
    4000,100,101,

    """
  reason = "line 3: a quote isn't closed by the end of its line"
  expect run_on([("quotes.csv", quotes)]) == unusable("quotes.csv: {reason}")
}

test "quoted cells within a line are read, and so is a last line with no ending" with scenarios {
  notes = """
    time_ms,bid_price_1,ask_price_1,note,trade_0
    0,100,101,"open, ""thin\"\"",7
    1000,101,102,"",8
    2000,102,103,"last",9
    """
  stdout = "3 snapshots over 2s, from 1970-01-01T00:00:00.000Z to 1970-01-01T00:00:02.000Z\n\n"
  expect run_on([("notes.csv", notes)]) == CommandResult { stdout }
}

test "time can't go backward after a crossed snapshot, in one file or in two" with scenarios {
  expect run_on([("backward.csv", "{header}5,100,101,1,1\n9,101,100,1,1\n7,100,101,1,1\n")])
    == unusable("backward.csv: line 4: {out_of_order}")
  expect run_on([("crossed.csv", "{header}9,101,100,1,1\n"), ("all.csv", whole_zigzag)])
    == unusable("all.csv: line 2: {out_of_order}")
}

test "a second symbol refuses the recording, even in a snapshot that's left out" with scenarios {
  two = """
    time_ms,bid_price_1,ask_price_1,symbol
    0,100,101,BTCUSD
    1000,101,102,BTCUSD
    2000,50,,ETHUSD
    3000,102,103,BTCUSD

    """
  reason = `symbol is "ETHUSD", but an earlier snapshot's is "BTCUSD"`
  expect run_on([("two.csv", two)]) == unusable("two.csv: line 4: {reason}")
}

test "a second symbol refuses the recording, even two files later" with scenarios {
  mon = """
    symbol,time_ms,bid_price_1,ask_price_1
    ESH7,0,100,101
    ESH7,1000,101,102

    """
  tue = """
    time_ms,bid_price_1,ask_price_1
    2000,102,103

    """
  wed = """
    time_ms,bid_price_1,ask_price_1,Symbol
    3000,101,102,
    4000,110,111,ESM7

    """
  reason = `symbol is "ESM7", but an earlier snapshot's is "ESH7"`
  expect run_on([("mon.csv", mon), ("tue.csv", tue), ("wed.csv", wed)])
    == unusable("wed.csv: line 3: {reason}")
}

test "a symbol may be quoted, have spaces around it, or be missing" with scenarios {
  mon = """
    symbol,time_ms,bid_price_1,ask_price_1
    ,0,100,101
    ESH7,1000,101,102

    """
  tue = """
    time_ms,bid_price_1,ask_price_1
    2000,102,103

    """
  wed = """
    time_ms,bid_price_1,ask_price_1,Symbol
    3000,101,102, ESH7 
    4000,100,101,"ESH7"
    5000,101,102,

    """
  stdout = "6 snapshots over 5s, from 1970-01-01T00:00:00.000Z to 1970-01-01T00:00:05.000Z\n\n"
  expect run_on([("mon.csv", mon), ("tue.csv", tue), ("wed.csv", wed)]) == CommandResult { stdout }
}
