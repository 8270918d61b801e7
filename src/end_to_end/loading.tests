// Which files make a recording, and which end the tool.
import server/scenarios { CommandResult, run_command }
import ../main {
  header, price_file, run_on, whole_zigzag, with_files, zigzag, zigzag_files, zigzag_summary,
}

const crossed = "{header}0,101,100,1,1\n"
const out_of_order = "this snapshot is earlier than the one before it"

fn unusable(reason: Str) -> CommandResult {
  CommandResult { exit_code: 2, stderr: "predict: {reason}\n" }
}

test "a recording gives the same results in one file or in two" with scenarios {
  expect run_on([("early.csv", zigzag(0, 300)), ("late.csv", zigzag(300, 802))], "horizon=3s")
    == run_on(zigzag_files, "horizon=3s")
}

test "crossed snapshots are counted" with scenarios {
  expect run_on([("crossed.csv", crossed), ("all.csv", whole_zigzag)]).stdout
    == "{zigzag_summary}\nLeft out 1 crossed or one-sided snapshot\n\n"
}

test "a feature that only the newest file has isn't offered" with scenarios {
  older = price_file([(0, 100), (1, 101)])
  newer = """
    time_ms,bid_price_1,ask_price_1,bid_size_1,ask_size_1,buy_volume,sell_volume
    2000,100,101,3,1,5,0
    3000,101,102,1,3,0,5

    """
  stdout = """
    4 snapshots over 3s, from 1970-01-01T00:00:00.000Z to 1970-01-01T00:00:03.000Z

    Predicting the mid-price 1s ahead, from spread, momentum
    1 fold, each with 1s500ms of training and 500ms of testing
    The recording has 3 rows with a move, and 0 without, which aren't used

    Fold 1
      train  1970-01-01T00:00:00.000Z to 1970-01-01T00:00:01.500Z  1 up, 1 down
      test   1970-01-01T00:00:02.500Z to 1970-01-01T00:00:03.000Z  0 up, 0 down
      skipped: train and test each need 30 up and 30 down (min_rows)

    Every fold was skipped. Try a longer horizon, longer windows or fewer folds.


    """
  ran = run_on([("old.csv", older), ("new.csv", newer)], "horizon=1s folds=1\n")
  expect ran.stdout.contains("ahead, from spread, momentum\n")
  expect ran == CommandResult { stdout }
}

test "a recording that can't be used ends the tool with 2" with scenarios {
  with_files([], () => {
    expect run_command("missing.csv") == unusable("missing.csv: no such file or folder")
    expect run_command("").exit_code == 2
  })

  expect run_on([("crossed.csv", crossed)]) == unusable("every snapshot is crossed or one-sided")
  expect run_on([("late.csv", zigzag(300, 802)), ("early.csv", zigzag(0, 300))])
    == unusable("early.csv: line 2: {out_of_order}")

  reason = "ask_price_1 has to be a number from 0 to 4 billion, with at most 9 decimal places"
  expect run_on([("damaged.csv", "{header}0,100,101,1,1\n\n1000,100,oops,1,1\n")])
    == unusable("damaged.csv: line 4: {reason}")
}

test "a file whose levels count from 0 is refused" with scenarios {
  zero = """
    time_ms,bid_price_0,ask_price_0,bid_price_1,ask_price_1
    0,100,101,99,102
    1000,101,102,100,103

    """
  reason = "the header has a column named bid_price_0, but levels count from 1"
  expect run_on([("zero.csv", zero)]) == unusable("zero.csv: {reason}")
}

test "two stray quotes refuse the recording" with scenarios {
  quotes = """
    time_ms,bid_price_1,ask_price_1,note
    0,100,101,
    1000,101,102,"
    2000,102,103,
    3000,103,104,"
    4000,100,101,

    """
  reason = "line 3: a quote isn't closed by the end of its line"
  expect run_on([("quotes.csv", quotes)]) == unusable("quotes.csv: {reason}")
}

test "quoted cells within a line are read, and so is a last line with no ending" with scenarios {
  notes = """
    time_ms,bid_price_1,ask_price_1,note,trade_0
    0,100,101,"open, ""thin\"\"",7
    1000,101,102,"",8
    2000,102,103,"last",9
    """
  stdout = "3 snapshots over 2s, from 1970-01-01T00:00:00.000Z to 1970-01-01T00:00:02.000Z\n\n"
  expect run_on([("notes.csv", notes)]) == CommandResult { stdout }
}

test "time can't go backward after a crossed snapshot, in one file or in two" with scenarios {
  expect run_on([("backward.csv", "{header}5,100,101,1,1\n9,101,100,1,1\n7,100,101,1,1\n")])
    == unusable("backward.csv: line 4: {out_of_order}")
  expect run_on([("crossed.csv", "{header}9,101,100,1,1\n"), ("all.csv", whole_zigzag)])
    == unusable("all.csv: line 2: {out_of_order}")
}

test "a second symbol refuses the recording, even in a snapshot that's left out" with scenarios {
  two = """
    time_ms,bid_price_1,ask_price_1,symbol
    0,100,101,BTCUSD
    1000,101,102,BTCUSD
    2000,50,,ETHUSD
    3000,102,103,BTCUSD

    """
  reason = `symbol is "ETHUSD", but an earlier snapshot's is "BTCUSD"`
  expect run_on([("two.csv", two)]) == unusable("two.csv: line 4: {reason}")
}

test "a second symbol refuses the recording, even two files later" with scenarios {
  mon = """
    symbol,time_ms,bid_price_1,ask_price_1
    ESH7,0,100,101
    ESH7,1000,101,102

    """
  tue = """
    time_ms,bid_price_1,ask_price_1
    2000,102,103

    """
  wed = """
    time_ms,bid_price_1,ask_price_1,Symbol
    3000,101,102,
    4000,110,111,ESM7

    """
  reason = `symbol is "ESM7", but an earlier snapshot's is "ESH7"`
  expect run_on([("mon.csv", mon), ("tue.csv", tue), ("wed.csv", wed)])
    == unusable("wed.csv: line 3: {reason}")
}

test "a second symbol is the reason that's given, though its file is out of order too"
    with scenarios {
  es = "time_ms,bid_price_1,ask_price_1,symbol\n0,100,101,ES\n1000,101,102,ES\n"
  nq = "time_ms,bid_price_1,ask_price_1,symbol\n0,200,201,NQ\n1000,201,202,NQ\n"
  reason = `symbol is "NQ", but an earlier snapshot's is "ES"`
  expect run_on([("es.csv", es), ("nq.csv", nq)]) == unusable("nq.csv: line 2: {reason}")
}

test "a symbol may be quoted, have spaces around it, or be missing" with scenarios {
  mon = """
    symbol,time_ms,bid_price_1,ask_price_1
    ,0,100,101
    ESH7,1000,101,102

    """
  tue = """
    time_ms,bid_price_1,ask_price_1
    2000,102,103

    """
  wed = """
    time_ms,bid_price_1,ask_price_1,Symbol
    3000,101,102, ESH7 
    4000,100,101,"ESH7"
    5000,101,102,

    """
  stdout = "6 snapshots over 5s, from 1970-01-01T00:00:00.000Z to 1970-01-01T00:00:05.000Z\n\n"
  expect run_on([("mon.csv", mon), ("tue.csv", tue), ("wed.csv", wed)]) == CommandResult { stdout }
}

test "files may differ in their columns, their kind of time and their line endings" with scenarios {
  first = """
    Time,note,ask_price_1,bid_price_1,bid_size_1,ask_size_1,bid_size_2,ask_size_2,bid_size_3,ask_size_3,buy_volume,sell_volume
    2026-01-01T01:00:00+01:00,x,100.01,100.00,5,1,6,8,9,4,5,0
    2026-01-01T01:00:01+01:00,x,100.00,99.99,6,7,8,9,4,2,4,1
    2026-01-01T01:00:02+01:00,x,99.99,99.98,7,7,5,3,3,2,1,4
    2026-01-01T01:00:03+01:00,x,100.00,99.99,3,4,1,4,1,3,1,2
    2026-01-01T01:00:04+01:00,x,99.99,99.98,9,4,4,7,3,5,,2
    2026-01-01T01:00:05+01:00,x,99.98,99.97,5,5,2,1,6,6,,2
    2026-01-01T01:00:06+01:00,x,100.00,99.99,8,8,6,8,3,3,,2
    2026-01-01T01:00:07+01:00,x,100.01,100.02,6,9,7,7,1,6,3,4
    2026-01-01T01:00:08+01:00,x,100.03,100.02,1,2,3,4,4,8,2,4
    2026-01-01T01:00:09+01:00,x,100.01,100.00,8,5,2,1,6,7,,1
    2026-01-01T01:00:10+01:00,x,100.03,100.02,3,9,6,2,5,5,5,2
    2026-01-01T01:00:11+01:00,x,100.02,100.01,3,3,5,1,8,2,4,4
    2026-01-01T01:00:12+01:00,x,100.01,100.00,4,8,6,7,5,3,,5
    2026-01-01T01:00:13+01:00,x,99.99,99.98,6,3,4,7,3,2,1,3
    2026-01-01T01:00:14+01:00,x,100.00,99.99,7,8,5,3,3,9,3,3
    2026-01-01T01:00:15+01:00,x,99.98,99.97,8,8,5,7,5,3,,3
    2026-01-01T01:00:16+01:00,x,99.99,99.98,8,2,6,8,3,5,4,4
    2026-01-01T01:00:17+01:00,x,99.97,99.96,2,5,6,6,1,9,5,5
    2026-01-01T01:00:18+01:00,x,99.95,99.94,5,3,5,1,6,8,4,2
    2026-01-01T01:00:19+01:00,x,99.97,99.98,8,6,5,6,9,5,5,2

    """
  second = """
    time_us,bid_price_1,ask_price_1,bid_size_1,ask_size_1,bid_size_2,ask_size_2,bid_size_3,ask_size_3,buy_volume,sell_volume
    1767225620000000,99.98,99.99,6,6,3,6,8,9,1,4
    1767225621000000,99.99,100.00,6,2,8,7,5,3,4,4
    1767225622000000,100.01,100.02,5,1,9,4,5,3,4,3
    1767225623000000,100.02,100.03,4,8,3,4,1,3,,1
    1767225624000000,100.01,100.02,8,1,4,7,9,8,2,3
    1767225625000000,100.02,100.03,4,1,4,6,6,7,2,3
    1767225626000000,100.04,100.05,1,2,9,5,5,9,4,2
    1767225627000000,100.06,100.07,6,7,3,9,7,6,3,1
    1767225628000000,100.04,100.05,8,2,4,6,3,1,3,0
    1767225629000000,100.05,100.06,6,7,7,4,7,8,2,3
    1767225630000000,100.05,100.04,7,5,3,8,5,5,3,0
    1767225631000000,100.01,100.02,8,8,5,1,3,2,5,4
    1767225632000000,100.00,100.01,5,7,1,1,3,8,4,4
    1767225633000000,99.98,99.99,1,5,4,3,8,5,2,3
    1767225634000000,99.96,99.97,9,3,2,5,1,5,4,5
    1767225635000000,99.94,99.95,9,6,1,6,8,3,,0
    1767225636000000,99.96,99.97,2,1,9,7,4,7,4,4
    1767225637000000,99.94,99.95,7,4,8,5,7,8,,2
    1767225638000000,99.92,99.93,5,3,8,3,5,8,5,4
    1767225639000000,99.90,99.91,9,9,3,1,7,2,5,1
    1767225640000000,99.91,99.92,2,7,1,2,6,7,5,3

    """
  input = "horizon=1s lookback=3s train=25s test=14s folds=1 min_rows=1\n"
  stdout = """
    38 snapshots over 40s, from 2026-01-01T00:00:00.000Z to 2026-01-01T00:00:40.000Z
    Left out 3 crossed or one-sided snapshots

    Predicting the mid-price 1s ahead, from spread, imb1, imb3, flow, momentum
    1 fold, each with 25s of training and 14s of testing
    The recording has 34 rows with a move, and 3 without, which aren't used

    Fold 1
      train  2026-01-01T00:00:00.000Z to 2026-01-01T00:00:25.000Z  9 up, 12 down
      test   2026-01-01T00:00:26.000Z to 2026-01-01T00:00:40.000Z  4 up, 8 down
      forecast up  12.1%  23.6%  39.5%  47.6%  55.4%
      went up       0.0%  50.0%  50.0%  33.3%  33.3%
      test rows        2      2      2      3      3

    Weights, in log-odds of up per standard deviation
      fold    bias    spread    imb1    imb3    flow  momentum
      1     -0.369  constant  +0.522  +0.609  -0.544    +0.093

    Scores on the test rows
      fold  hit rate  baseline  log loss  baseline  calibration error
      1        58.3%     66.7%    0.6268    0.6555              17.3%
      all      58.3%     66.7%    0.6268    0.6555              17.3%
    The model's log loss beat the baseline's in 1 of 1 trained fold.


    """
  expect run_on([("a.csv", first), ("b.csv", second.replace("\n", "\r\n"))], input)
    == CommandResult { stdout }
}
