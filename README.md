# Order Book Move Predictor

This tool tells you whether the shape of an order book predicts where its mid-price goes next. You
give it your recorded snapshots. It splits them into walk-forward folds, each of which trains a small
logistic model on one period and tests it on a later one. It reports each fold's hit rate, log loss,
calibration and weights. It can also paper-trade the forecasts, to see whether they pay.

## Running it

These commands build the tool, make up three days of snapshots, and run two folds on them:

    stet build -o tmp/predict
    python3 examples/make_sample.py 3 > tmp/sample.csv
    echo 'features=imb10,flow folds=2' | tmp/predict tmp/sample.csv

Each line from the pipe is a run. To try one change after another, start the tool without a pipe:

    tmp/predict tmp/sample.csv

Pick features from the list with Space and Enter. The prompt then offers a line of settings:

    > features=imb10,flow horizon=10s lookback=30s train=auto test=auto folds=5 min_rows=30 max_age=1m trade=off fee=0bp delay=0s

Edit it, or add a word such as `folds=2` at its end, and press Enter. After each run the line comes
back for another change. End it with `pick` for the list again, or with `help` or `quit`.

## What a recording has to hold

Name one or more CSV files, oldest first. Each has a header, and then one snapshot to a line, in time
order. The smallest kind looks like this:

    time_ms,bid_price_1,ask_price_1
    1767225600000,100.00,100.01
    1767225601000,100.01,100.02

| Columns | Contents |
|-|-|
| `time`, `time_ms` or `time_us` | A time such as `2026-03-01T09:30:00.250Z`, or whole milliseconds or microseconds since 1970 |
| `bid_price_1`, `ask_price_1` | The best prices, up to 4 billion, with at most 9 decimal places |
| `bid_size_1`, `ask_size_1`, and so on to `_10` | Optional: the size at each level |
| `buy_volume`, `sell_volume` | Optional: how much takers bought and sold since the snapshot before |
| `symbol` | Optional: the instrument, compared exactly apart from surrounding spaces. An empty cell names none |

Other columns are ignored, and a feature is offered only if every file has its columns. Levels count
from 1, so a file with `bid_price_0`, `ask_price_0`, `bid_size_0` or `ask_size_0` is refused before
any of its rows is read. The message names the first such column, in lower case.

A snapshot is *crossed* if its bid is above its ask, and *one-sided* if either is empty or 0. Those
are left out and counted, and their volumes go to the next snapshot that's *kept*. A snapshot whose
bid equals its ask is kept.

An empty size or volume is 0, and neither may be above 1e30. Any other bad cell, or a time that goes
backward, refuses the whole recording, and the message gives the file and the line. A cell may be
quoted, but one that runs past the end of its line refuses the recording too, even in the header or
in a column that's ignored.

A recording has to be of one instrument, or the jumps from one to another pass for moves. It's
refused at the first snapshot whose `symbol` differs from an earlier one's, in any of its files, even
if either is left out.

## Reading the report

The report gives each fold's periods and calibration. For the first run above, it ends like this:

    Weights, in log-odds of up per standard deviation
      fold    bias   imb10    flow
      1     -0.004  +0.361  +0.104
      2     -0.006  +0.360  +0.103

    Scores on the test rows
      fold  hit rate  baseline  log loss  baseline  calibration error
      1        57.5%     50.2%    0.6752    0.6931               0.7%
      2        57.8%     51.0%    0.6750    0.6931               0.7%
      all      57.7%     50.6%    0.6751    0.6931               0.7%
    The model's log loss beat the baseline's in 2 of 2 trained folds.

A kept snapshot makes a *row*, which is *up* or *down* by the mid-price one horizon later. Those
where it's the same are counted but aren't used, so the scores say which way the price goes if it
moves. Snapshots in the recording's last horizon have no label, and are neither rows nor counted.

A weight says how strongly a feature points up, or down if it's negative. The hit rate is the share
of test rows whose direction the model called. The log loss also judges how sure it was, and lower is
better. The baseline ignores the book, and always forecasts the training rows' share of ups.
Calibration sorts the forecasts into ten bins, and compares each bin's mean forecast with how often
the price went up.

A fold with too few ups or downs is reported as skipped. The last fold has fewer rows than the
others, because the recording's last horizon has no labels, and it's skipped if `test` is no longer
than `horizon`. (If the two are equal, snapshots that share the period's very first moment have
labels, and can be enough for a low `min_rows`.)

## Settings

| Setting | Meaning |
|-|-|
| `features` | `spread`; `imb1`, `imb3`, `imb5` and `imb10`, the imbalance of bid and ask sizes over that many levels; `flow`, the imbalance of buys and sells; `momentum`, the mid-price's return |
| `horizon` | How far ahead to predict. A length has a unit: `500ms`, `10s`, `5m` (minutes), `2h`, `7d`. In every setting, it has to be a whole number of microseconds |
| `lookback` | The window for `flow` and `momentum` |
| `train`, `test` | The length of each fold's periods. `auto` sizes them to about fill the recording |
| `folds` | The number of folds. Their test periods run back to back, up to the recording's end |
| `min_rows` | A fold is skipped unless its training rows and its test rows each have this many ups and this many downs |
| `max_age` | A snapshot makes no row if the book is more than this old one horizon after it, or one lookback before it. A length, or `auto` to follow the recorder's pace |
| `trade` | The least forecast that's paper-traded, from `50%` to `99%` with at most two decimals, or `off` |
| `fee` | What each fill is charged on its price, from `0bp` to `1000bp` with at most two decimals |
| `delay` | How long after its snapshot a trade opens: a length, or `0s`. While `trade` is on, it has to be shorter than `horizon` |

A line is refused if its periods don't fit in the recording, or it asks for more folds than there are
snapshots.

### Gaps and `max_age`

The book at a moment is the last kept snapshot up to then, and its age is the time since that
snapshot. So `max_age`, which is `1m` by default, leaves out the rows that would be read across a
night or an outage, and the report counts them. Raise it if an old book is still the true one: for a
recorder that writes less often than once a minute, or only when a quiet book changes. Keep it
shorter than the real gaps.

`max_age=auto` is ten times the usual time between snapshots, which is the median step from one kept
snapshot to the next, unrounded. Steps of zero don't count, and of two middle steps it takes the
shorter. The run uses that one length for its rows and its trades, and the report gives it:

    max_age=auto is 20m, ten times the usual 2m between snapshots

`auto` mustn't let the future into a fold. So it's checked against the recording's *first stretch*,
the snapshots less than `train` + `horizon` after the first, which come before every test period. If
the two medians would leave different snapshots out of training, or have trading pass over different
ones, the run takes the first stretch's median. The report then gives that stretch's length and both
medians:

    max_age=auto is 1s, ten times the usual 100ms between snapshots in the first 7d5m (2m overall)

A first stretch with no step sets no limit, and if the whole recording's length disagrees with that,
the line is refused.

### Keeping a log

Whenever the output isn't a terminal, as with `| tee log` or `> log`, there's no list and no prompt to
edit, since they could garble the screen. The tool reads plain lines instead, as it does on a dumb
terminal. Type just the settings to change, and choose features with `features=`.

## Paper trading

A hit rate doesn't say whether forecasts pay. Set `trade`, and the report gains a last section:

    echo 'features=imb10,flow folds=2 trade=50%' | tmp/predict tmp/sample.csv

    Paper trades, in basis points per trade (trade=50% fee=0bp delay=0s)
      fold   buys  sells    won     move  spread     fee      net  margin
      1     2,613  2,565  22.4%  +0.0029  0.0120  0.0000  -0.0091  0.0005
      2     2,462  2,716  22.9%  +0.0034  0.0121  0.0000  -0.0087  0.0005
      all   5,075  5,281  22.6%  +0.0031  0.0120  0.0000  -0.0089  0.0004
    The trades lost money.

These are the models that hit 57.7% above, and the spread costs about four times what they gain.

Each trained fold trades one unit with its own model. It goes through its test period's kept
snapshots, even those that made no row. It buys if the forecast of up is at least `trade`, or else
sells if the forecast of down is. It passes over a snapshot that's less than a horizon after the one
that began the last trade, whose horizon ends after the test period does, or whose book one lookback
before is more than `max_age` old.

A trade opens `delay` after its snapshot, and closes one horizon after that snapshot. Each fill buys
at the ask, or sells at the bid, of the book at that moment. If that book is more than `max_age` old,
or the last snapshot up to then is crossed or one-sided, the fill waits for the next kept snapshot,
whatever that costs, and the report counts such trades. Of snapshots that share a time, the last line
counts, so a fill waits on if that line is crossed or one-sided too. If no kept snapshot follows, it
takes the last kept one, without waiting.

| Column | Meaning |
|-|-|
| `won` | The share of trades whose net is above zero. Breaking even isn't winning |
| `move` | The mid-price's change in the trade's favor |
| `spread` | Half of each fill's spread, added |
| `fee` | The fee on both fills |
| `net` | The move, less the spread and the fee |
| `margin` | Two standard errors of the mean net |

Each trade is measured in basis points (0.01%) of its opening book's mid-price, and then they're
averaged. With 30 trades or more in `all`, the last line says that they made or lost money if the net
is further from zero than the margin, and otherwise that the result could be luck.

## Limits

The tool can miss these faults in a recording:
- **One wild quote can hide a real signal,** since nothing is clipped. A single spread that's
  thousands of times the usual one swamps that feature's scaling in each fold that trains on it, and
  the log loss of a fold that tests on it. The report gives no warning, so clean such lines out first.
- **A mix of instruments can go unnoticed.** Only `symbol` is checked, so the tool accepts a mix that's
  told apart by another column, or by none.
- **A last line with no line ending is read as it stands,** even if a crash cut it. So a last cell that
  was cut from 103 is 10.

The scores can look better than they are:
- **Rows less than a horizon apart share their future,** so they're less evidence than their number
  suggests.
- **A skipped fold is missing from `all`,** both in the scores and in the trades. It doesn't trade even
  if it was skipped for its test rows, which you couldn't have known in advance. So `all` says nothing
  of a period in which the price only fell.
- **Trying many settings finds luck.** The margin allows for one try. Try enough features, horizons and
  thresholds on one recording, and some will "make money" by chance. Check those on a newer recording.

Real orders may do worse than paper trades:
- **Fills ignore the book's sizes.** Each gets the best price however little was offered there, and
  never moves the market.
- **On a steady recorder, a `delay` shorter than its step looks free.** The trade opens on the same
  book as it would with no delay, since the recording doesn't show what happened in between. So with a
  snapshot each second, `delay=999ms` gives the figures of `delay=0s`.

`max_age=auto` doesn't suit every recording:
- **It's too short for a recorder that writes in bursts.** Most of its steps are inside a burst, so the
  ordinary pauses between bursts look like outages. Give a length that's longer than those.
- **It picks one length for the whole run,** so give a length if your recorder changed its pace partway.
- **Later snapshots can change its length.** That never changes a model or a decision to trade. But it
  can change which test rows are scored, and whether an earlier trade's fill waits, and so what that
  trade made.

The whole recording is held in memory. On four cores, 90 days at one snapshot a second (7.8 million
rows, 820 MB) load in 6 seconds. A five-fold run then takes 6 seconds, and the program uses about
1 GB. Paper trading adds 1 to 3 seconds, and `max_age=auto` adds up to 2.

## What's proved

These rules are proved for every recording and every setting, of each run that finishes. The proofs
begin with the snapshots and settings that have been read, and end with the results that the report
is given. They say which data each number comes from, and not that its formula is right. Of the paper
trades' figures, they cover only the counts of buys and sells.

The main promise is that nothing sees the future. It covers the models and the decisions to trade, and
src/foresight.stet states it:
- **Training never sees the future.** Change any snapshots from the start of a fold's test period
  on, even ones that are left out. If the fold has the same periods and is still trained, its
  scaling and weights are exactly the same, even with `max_age=auto`. (The periods are laid out from
  the recording's end, so a longer recording moves them.)
- **The decision to trade never sees the future.** Change any snapshots after a given one, even ones
  that share its time or are left out. If its fold has the same periods and is still trained, that
  changes neither whether it begins a trade, nor which way, even with `max_age=auto`.

These rules about snapshots and rows are proved too:
- Snapshots that name different symbols are never in one run. One is refused for its symbol if an
  earlier one, kept or left out, named another, and only then.
- Any other snapshot is refused as out of order if, to the microsecond, it's earlier than one before
  it, kept or left out, and only then.
- The buy and sell volumes of a crossed or one-sided snapshot go to the next that's kept, and never
  to an earlier one.
- A row's features come from its own snapshot and those before it. Whether it's up or down comes
  from its mid-price and that of the last kept snapshot within the horizon.
- A snapshot makes no row if the book is more than `max_age` old one horizon after it, or one
  lookback before it. No other is left out for age, and each is counted once, unless it's in the
  recording's last horizon.

So are these, about folds:
- In each fold, every training row is earlier than every test row by more than the horizon, and the
  snapshot that labels it is earlier than every test row.
- There are as many folds as you asked for. Their test periods never overlap, and they run back to
  back, in time order, up to the last kept snapshot.
- A fold's model, with its scaling, is what training gives on the rows of its training period alone.
  Its scores are that model's, on each row of its test period once. The baseline is scored on the
  same rows, and its forecast comes from the training rows alone.
- A fold is skipped if its training rows or its test rows have fewer than `min_rows` ups, or fewer
  than `min_rows` downs, and only then.

So are these, about paper trades:
- A trained fold passes over just the snapshots that "Paper trading" lists, and decides on each of
  the others by its own model's forecast. A skipped fold doesn't trade.
- Every trade that's begun is opened and closed, on the books that "Paper trading" describes. It's
  counted once, as a buy or a sell, in its fold and in `all`.
- No trade is filled while the book is crossed or one-sided, unless no kept snapshot follows.
- Two trades are never open at once, even across folds, and however long a fill waits.
- `trade`, `fee` and `delay` change no model and no score.

So are these, about settings:
- `max_age=auto` is ten times the median step of either the whole recording or its first `train` +
  `horizon`, and sets up the same run as typing that length does. The `overall` step is the whole
  recording's median.
- The results that a line gets are those of a run with the settings that were read from it.
- Once a line's settings are read and its windows are sized, it's refused only if its folds don't fit
  in the recording, there are more folds than snapshots, `max_age=auto` finds no length, or `trade`
  is on and `delay` isn't shorter than `horizon`. A line with such a `delay` is never run.
- A line that's refused, or that asks for help, changes no setting.
- The list and the prompt are opened only if the output is a terminal.

## What's only tested

- Reading the files is only tested. That includes the `symbol` column, that no line of a file is
  lost, and which features are offered.
- So is reading the settings, which includes spotting a bad one and the size of an `auto` window.
- So are the features' formulas, and that momentum starts from the book one lookback before.
- So are the arithmetic of scaling, training and scoring, the scores in `all`, and the count of rows
  without a move.
- Of paper trading, only tests cover comparing a forecast with `trade`, what each trade made, the
  trades' averages, margin and verdict, and the count of those that waited.
- Of `max_age=auto`, only tests cover when it takes the whole recording's median, when it finds no
  length, and that its report differs from the printed length's by just one line.
- The printed report and the prompt are only tested, and so is that the screen matches the log under
  `tee`.

test/reference.py checks the counts, weights, scores, trades and `max_age=auto` against a separate,
plain version, on recordings with gaps, shared times and crossed books.

Each cell's range is checked as the program runs, and so are the guards against overflow and bad
indexes.
