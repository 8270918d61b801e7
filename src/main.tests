// The tests in end_to_end/ run the real main on a simulated machine, with a file for each subject.
// This is what they share.
import server/scenarios { CommandResult, run_command, start_command }
import ./end_to_end/trading_books

// Plays the scene on a machine that has the tool, and files that are given by name and text.
pub fn with_files(files: [(Str, [u8])], scene: fn()) {
  scenarios.run(main, autostart: false, files: files, scene)
}

// The usual scene, which names each of the files and runs the tool to its end.
pub fn run_on(files: [(Str, [u8])], input: Str = "") -> CommandResult {
  var ran = CommandResult {}
  with_files(files, () => {
    ran = run_command(files.map(file => "{file.0}").join(" "), input: input)
  })

  ran
}

pub const header = "time_ms,bid_price_1,ask_price_1,bid_size_1,ask_size_1\n"

// Takes a second and a bid for each snapshot.
pub fn price_file(points: [(Int, Int)]) -> Text {
  "time_ms,bid_price_1,ask_price_1\n"
    + points.map(((second, bid)) => "{second * 1000},{bid},{bid + 1}\n").join("")
}

// The price zigzags each second, and the larger side of the book calls every move.
pub fn zigzag(start: Int, end: Int) -> Text {
  var text = "{header}"
  for second in start..end {
    text.add("{second * 1000},{if second % 2 == 0 { "100,101,3,1" } else { "101,102,1,3" }}\n")
  }

  text
}

// The recording for a test that needs no particular one.
pub const whole_zigzag = zigzag(0, 802)
pub const zigzag_files: [(Str, [u8])] = [("all.csv", whole_zigzag)]

pub const zigzag_summary =
  "802 snapshots over 13m21s, from 1970-01-01T00:00:00.000Z to 1970-01-01T00:13:21.000Z"

// How a script ends if a line is refused, after it printed this and a blank line.
pub fn refused(printed: Str, reason: Str) -> CommandResult {
  CommandResult { exit_code: 1, stdout: "{printed}\n\n", stderr: "predict: {reason}\n" }
}

// Returns the lines of the output that mention max_age.
pub fn lines_on_max_age(ran: CommandResult) -> List<Text> {
  ran.stdout.lines().filter(line => line.contains("max_age")).map(line => "{line}")
}

fn with_tool(scene: fn()) { with_files(zigzag_files, scene) }

const summary = "{zigzag_summary}\n"

const steady_summary =
  "25 snapshots over 24s, from 1970-01-01T00:00:00.000Z to 1970-01-01T00:00:24.000Z\n\n"

const steady_line = "features=imb1 horizon=2s lookback=1s train=12s test=10s folds=1"
const steady_scores = """
  Predicting the mid-price 2s ahead, from imb1
  1 fold, each with 12s of training and 10s of testing
  The recording has 21 rows with a move, and 2 without, which aren't used

  Fold 1
    train  1970-01-01T00:00:00.000Z to 1970-01-01T00:00:12.000Z  7 up, 5 down
    test   1970-01-01T00:00:14.000Z to 1970-01-01T00:00:24.000Z  4 up, 4 down
    forecast up  16.8%  54.2%  87.4%
    went up      50.0%  50.0%  50.0%
    test rows        2      2      4

  Weights, in log-odds of up per standard deviation
    fold    bias    imb1
    1     +0.463  +1.589

  Scores on the test rows
    fold  hit rate  baseline  log loss  baseline  calibration error
    1        50.0%     50.0%    0.9721    0.7072              28.1%
    all      50.0%     50.0%    0.9721    0.7072              28.1%
  The model's log loss beat the baseline's in 0 of 1 trained fold.


  """

test "paper trades follow the scores" with scenarios {
  input = "{steady_line} min_rows=1 trade=60%\n"
  stdout = """
    {steady_summary}{steady_scores}Paper trades, in basis points per trade (trade=60% fee=0bp delay=0s)
      fold  buys  sells    won     move  spread     fee      net  margin
      1        2      2  25.0%  +0.2501  0.9997  0.0000  -0.7496  2.4993
      all      2      2  25.0%  +0.2501  0.9997  0.0000  -0.7496  2.4993
    There are too few trades to judge.


    """
  expect run_on([("book.csv", trading_books.steady)], input) == CommandResult { stdout }
}

test "a fee is charged on both fills, and a delay opens on a later book" with scenarios {
  input = """
    {steady_line} min_rows=1 trade=62.5% fee=0.25bp delay=1s
    delay=999ms
    trade=off

    """
  stdout = """
    {steady_summary}{steady_scores}Paper trades, in basis points per trade (trade=62.5% fee=0.25bp delay=1s)
      fold  buys  sells    won     move  spread     fee      net  margin
      1        2      2  25.0%  +0.4999  0.9998  0.5000  -0.9999  1.2908
      all      2      2  25.0%  +0.4999  0.9998  0.5000  -0.9999  1.2908
    There are too few trades to judge.

    {steady_scores}Paper trades, in basis points per trade (trade=62.5% fee=0.25bp delay=999ms)
      fold  buys  sells    won     move  spread     fee      net  margin
      1        2      2  25.0%  +0.2501  0.9997  0.5000  -1.2496  2.4993
      all      2      2  25.0%  +0.2501  0.9997  0.5000  -1.2496  2.4993
    There are too few trades to judge.

    {steady_scores}
    """
  expect run_on([("book.csv", trading_books.steady)], input) == CommandResult { stdout }
}

test "a fold may have no trades or one, or be skipped" with scenarios {
  input = "features=imb1 horizon=2s lookback=1s train=14s test=7s folds=4 min_rows=1 trade=70%\n"
  stdout = """
    46 snapshots over 45s, from 1970-01-01T00:00:00.000Z to 1970-01-01T00:00:45.000Z

    Predicting the mid-price 2s ahead, from imb1
    4 folds, each with 14s of training and 7s of testing
    The recording has 37 rows with a move, and 7 without, which aren't used

    Fold 1
      train  1970-01-01T00:00:01.000Z to 1970-01-01T00:00:15.000Z  7 up, 4 down
      test   1970-01-01T00:00:17.000Z to 1970-01-01T00:00:24.000Z  3 up, 2 down
      forecast up  64.0%
      went up      60.0%
      test rows        5

    Fold 2
      train  1970-01-01T00:00:08.000Z to 1970-01-01T00:00:22.000Z  7 up, 3 down
      test   1970-01-01T00:00:24.000Z to 1970-01-01T00:00:31.000Z  3 up, 3 down
      forecast up  52.5%  67.1%   72.2%
      went up       0.0%   0.0%  100.0%
      test rows        2      1       3

    Fold 3
      train  1970-01-01T00:00:15.000Z to 1970-01-01T00:00:29.000Z  8 up, 4 down
      test   1970-01-01T00:00:31.000Z to 1970-01-01T00:00:38.000Z  2 up, 5 down
      forecast up  16.2%   40.7%  61.4%
      went up       0.0%  100.0%   0.0%
      test rows        2       2      3

    Fold 4
      train  1970-01-01T00:00:22.000Z to 1970-01-01T00:00:36.000Z  6 up, 7 down
      test   1970-01-01T00:00:38.000Z to 1970-01-01T00:00:45.000Z  5 up, 0 down
      skipped: train and test each need 1 up and 1 down (min_rows)

    Weights, in log-odds of up per standard deviation
      fold     bias    imb1
      1      +0.560  +0.074
      2      +0.871  +0.341
      3      +0.853  +1.174
      4     skipped

    Scores on the test rows
      fold  hit rate  baseline  log loss  baseline  calibration error
      1        60.0%     60.0%    0.6477    0.6758               4.0%
      2        50.0%     50.0%    0.5961    0.7803              42.6%
      3        28.6%     28.6%    0.7160    0.9006              47.9%
      4      skipped
      all      44.4%     44.4%    0.6571    0.7981              33.9%
    The model's log loss beat the baseline's in 3 of 3 trained folds.

    Paper trades, in basis points per trade (trade=70% fee=0bp delay=0s)
      fold     buys  sells     won     move  spread     fee      net  margin
      1           0      0
      2           2      0  100.0%  +1.9987  0.9994  0.0000  +0.9994  0.0002
      3           0      1  100.0%  +1.9983  0.9992  0.0000  +0.9992       -
      4     skipped
      all         2      1  100.0%  +1.9986  0.9993  0.0000  +0.9993  0.0002
    There are too few trades to judge.


    """
  expect run_on([("book.csv", trading_books.four_folds)], input) == CommandResult { stdout }
}

test "30 trades are judged, and 29 aren't" with scenarios {
  input = """
    features=imb1 horizon=1s lookback=1s train=25s test=15s folds=2 min_rows=1 trade=50%
    fee=0.5bp
    fee=2bp
    test=29s folds=1

    """
  two_folds = """
    Predicting the mid-price 1s ahead, from imb1
    2 folds, each with 25s of training and 15s of testing
    The recording has 61 rows with a move, and 0 without, which aren't used

    Fold 1
      train  1970-01-01T00:00:05.000Z to 1970-01-01T00:00:30.000Z  12 up, 13 down
      test   1970-01-01T00:00:31.000Z to 1970-01-01T00:00:46.000Z  7 up, 8 down
      forecast up  14.6%  33.7%  68.3%   86.5%
      went up       0.0%  33.3%  50.0%  100.0%
      test rows        4      3      4       4

    Fold 2
      train  1970-01-01T00:00:20.000Z to 1970-01-01T00:00:45.000Z  14 up, 11 down
      test   1970-01-01T00:00:46.000Z to 1970-01-01T00:01:01.000Z  6 up, 9 down
      forecast up  16.2%  37.1%  55.5%  72.5%   89.0%
      went up       0.0%   0.0%  50.0%  75.0%  100.0%
      test rows        4      3      2      4       2

    Weights, in log-odds of up per standard deviation
      fold    bias    imb1
      1     -0.100  +1.130
      2     +0.341  +1.381

    Scores on the test rows
      fold  hit rate  baseline  log loss  baseline  calibration error
      1        80.0%     53.3%    0.4124    0.6913              12.5%
      2        86.7%     40.0%    0.3990    0.7245              14.6%
      all      83.3%     46.7%    0.4057    0.7079              13.5%
    The model's log loss beat the baseline's in 2 of 2 trained folds.


    """
  stdout = """
    62 snapshots over 1m1s, from 1970-01-01T00:00:00.000Z to 1970-01-01T00:01:01.000Z

    {two_folds}Paper trades, in basis points per trade (trade=50% fee=0bp delay=0s)
      fold  buys  sells    won     move  spread     fee      net  margin
      1        8      7  80.0%  +1.7307  0.9985  0.0000  +0.7323  1.2397
      2        8      7  86.7%  +1.9318  0.9992  0.0000  +0.9326  1.0220
      all     16     14  83.3%  +1.8313  0.9988  0.0000  +0.8325  0.7902
    The trades made money.

    {two_folds}Paper trades, in basis points per trade (trade=50% fee=0.5bp delay=0s)
      fold  buys  sells    won     move  spread     fee      net  margin
      1        8      7  46.7%  +1.7307  0.9985  1.0000  -0.2677  1.2397
      2        8      7  33.3%  +1.9318  0.9992  1.0000  -0.0673  1.0220
      all     16     14  40.0%  +1.8313  0.9988  1.0000  -0.1675  0.7902
    The result could be luck.

    {two_folds}Paper trades, in basis points per trade (trade=50% fee=2bp delay=0s)
      fold  buys  sells   won     move  spread     fee      net  margin
      1        8      7  0.0%  +1.7307  0.9985  4.0001  -3.2678  1.2396
      2        8      7  0.0%  +1.9318  0.9992  3.9999  -3.0673  1.0219
      all     16     14  0.0%  +1.8313  0.9988  4.0000  -3.1675  0.7902
    The trades lost money.

    Predicting the mid-price 1s ahead, from imb1
    1 fold, each with 25s of training and 29s of testing
    The recording has 61 rows with a move, and 0 without, which aren't used

    Fold 1
      train  1970-01-01T00:00:06.000Z to 1970-01-01T00:00:31.000Z  13 up, 12 down
      test   1970-01-01T00:00:32.000Z to 1970-01-01T00:01:01.000Z  12 up, 17 down
      forecast up  14.2%  36.0%  55.9%  74.1%   90.6%
      went up       0.0%  16.7%  50.0%  57.1%  100.0%
      test rows        8      6      2      7       6

    Weights, in log-odds of up per standard deviation
      fold    bias    imb1
      1     +0.124  +1.329

    Scores on the test rows
      fold  hit rate  baseline  log loss  baseline  calibration error
      1        82.8%     41.4%    0.4043    0.7008              14.4%
      all      82.8%     41.4%    0.4043    0.7008              14.4%
    The model's log loss beat the baseline's in 1 of 1 trained fold.

    Paper trades, in basis points per trade (trade=50% fee=2bp delay=0s)
      fold  buys  sells   won     move  spread     fee      net  margin
      1       15     14  0.0%  +1.8255  0.9988  4.0000  -3.1733  0.8178
      all     15     14  0.0%  +1.8255  0.9988  4.0000  -3.1733  0.8178
    There are too few trades to judge.


    """
  expect run_on([("book.csv", trading_books.one_minute)], input) == CommandResult { stdout }
}

test "a run with no trained fold has no trades, and trade needs its unit" with scenarios {
  input = "{steady_line} min_rows=30 trade=99% fee=1000bp\ntrade=0.6\n"
  stderr = "predict: trade has to be off, or from 50% to 99%, with at most two decimals\n"
  stdout = """
    {steady_summary}Predicting the mid-price 2s ahead, from imb1
    1 fold, each with 12s of training and 10s of testing
    The recording has 21 rows with a move, and 2 without, which aren't used

    Fold 1
      train  1970-01-01T00:00:00.000Z to 1970-01-01T00:00:12.000Z  7 up, 5 down
      test   1970-01-01T00:00:14.000Z to 1970-01-01T00:00:24.000Z  4 up, 4 down
      skipped: train and test each need 30 up and 30 down (min_rows)

    Every fold was skipped. Try a longer horizon, longer windows or fewer folds.


    """
  expect run_on([("book.csv", trading_books.steady)], input)
    == CommandResult { exit_code: 1, stdout, stderr }
}

test "a delay as long as the horizon is refused once trade is on" with scenarios {
  input = "{steady_line} min_rows=1 delay=2s\ntrade=60%\n"
  stderr = "predict: delay has to be shorter than horizon, unless trade is off\n"
  stdout = "{steady_summary}{steady_scores}"
  expect run_on([("book.csv", trading_books.steady)], input)
    == CommandResult { exit_code: 1, stdout, stderr }
}

test "1.5s and 2000ns are good lengths, and +0 isn't" with scenarios {
  input = "{steady_line} min_rows=1 trade=60% horizon=1.5s delay=2000ns\ndelay=+0\n"
  stderr = "predict: delay has to be 0s or a length of time, such as 250ms or 2s\n"
  stdout = """
    {steady_summary}Predicting the mid-price 1s500ms ahead, from imb1
    1 fold, each with 12s of training and 10s of testing
    The recording has 19 rows with a move, and 4 without, which aren't used

    Fold 1
      train  1970-01-01T00:00:00.500Z to 1970-01-01T00:00:12.500Z  6 up, 5 down
      test   1970-01-01T00:00:14.000Z to 1970-01-01T00:00:24.000Z  4 up, 3 down
      forecast up  26.1%   56.4%  82.6%
      went up      66.7%  100.0%  33.3%
      test rows        3       1      3

    Weights, in log-odds of up per standard deviation
      fold    bias    imb1
      1     +0.258  +1.236

    Scores on the test rows
      fold  hit rate  baseline  log loss  baseline  calibration error
      1        42.9%     57.1%    1.0348    0.6843              44.7%
      all      42.9%     57.1%    1.0348    0.6843              44.7%
    The model's log loss beat the baseline's in 0 of 1 trained fold.

    Paper trades, in basis points per trade (trade=60% fee=0bp delay=2us)
      fold  buys  sells   won     move  spread     fee      net  margin
      1        2      2  0.0%  -0.2498  0.9997  0.0000  -1.2496  1.4995
      all      2      2  0.0%  -0.2498  0.9997  0.0000  -1.2496  1.4995
    There are too few trades to judge.


    """
  expect run_on([("book.csv", trading_books.steady)], input)
    == CommandResult { exit_code: 1, stdout, stderr }
}

test "a horizon that isn't a whole number of microseconds is refused" with scenarios {
  reason = "horizon has to be a length of time above 0, such as 500ms, 10s, 5m, 2h or 7d"
  expect run_on([("book.csv", trading_books.steady)], "features=imb1 folds=1 horizon=1500ns\n")
    == CommandResult { exit_code: 1, stdout: steady_summary, stderr: "predict: {reason}\n" }
}

test "trade, fee and delay only add a last section to the report" with scenarios {
  with_tool(() => {
    plain = run_command("all.csv", input: "horizon=1s").stdout
    expect run_command("all.csv", input: "horizon=1s fee=5bp delay=1h").stdout == plain
    traded = run_command("all.csv", input: "horizon=1s trade=60% fee=5bp delay=500ms").stdout
    expect traded.starts_with("{plain}Paper trades") and traded.ends_with("lost money.\n\n")
  })
}
