# Notes

## Rules that must always hold
1. In every fold, every training row is earlier than every test row by at least the horizon, so no
   training label looks into the test period.
2. Test periods never overlap, and they come in time order.
3. A fold's scaling and weights come from its training rows only.
4. A fold with too few ups or too few downs is reported as skipped, and is never trained.
5. A row's features never use a later snapshot, and its label never looks past the horizon.
6. A damaged recording or a mistyped setting is refused with the reason, and never guessed at.
7. No row's label, and no start of its lookback, is read from a book more than `max_age` old, and no
   other row is left out for age.
8. No snapshot from a fold's test period on can change that fold's model, whatever `max_age` is.
9. Every line of a recording that holds a snapshot is kept, counted as left out, or refuses the
   recording.
10. In a trained fold with given periods, no later snapshot changes whether a snapshot begins a
    trade, or which way.
11. Every trade that's begun is closed and counted.
12. Two trades are never open at once, even across folds.
13. `trade`, `fee` and `delay` change no model and no score.
14. Apart from the line that says what was chosen, a run with `max_age=auto` reports exactly what a
    run with the printed length does.
15. While the book is crossed or one-sided, no trade is filled, unless no kept snapshot follows.
16. Snapshots that name different symbols are never in one run.
17. The screen shows a report as a log of the output has it, however slowly the pipe is read.

## Other rules that a user would notice
- The next move is the mid-price one horizon later, against the mid-price now. Rows where it's the
  same are left out and counted, so the scores say "if it moves, which way?".
- The training rows and the test rows each need `min_rows` ups and `min_rows` downs.
- A training row is more than the horizon before every test row, since at exactly one horizon its
  label would read the test period's first snapshot.
- The test periods run to the recording's end, so the last fold has fewer rows. If `test` equals
  `horizon`, it has only those at its very first moment. So it's skipped, unless snapshots that share
  that time make enough ups and downs.
- A recording has the format that README.md gives. Its last line needs no line ending.
- Of `time`, `time_ms` and `time_us`, the first that a file has is used, and the others are ignored.
- Times are cut to the microsecond, so finer times that go backward within one count as a tie.
- A crossed book, or one whose best bid or ask is empty or 0, is left out and counted. Its trades go
  to the next snapshot that's kept. A book whose bid equals its ask is kept.
- An empty size or volume is 0, and neither may be above 1e30. Any other bad cell, or a time that goes
  backward, refuses the whole recording, with the file and line. Snapshots that are left out have to
  be in time order too.
- A second symbol refuses the recording with the file, the line and both symbols, even if that
  snapshot is out of order too.
- Snapshots may share a time, and then a later line is a later one.
- Column names ignore case and surrounding spaces, and a column that's used may be there only once.
  That includes `symbol`.
- Each file has to be valid CSV in UTF-8, even in columns that aren't used, and has to have a snapshot.
- A leap second is read as the second after it, so snapshots on both sides may be out of order.
- Levels are read up to the first that's missing. A header with a level 0 is refused before any of
  its rows is read, and the message names the first such column, in lower case.
- For a row, the book's age matters only one horizon after its snapshot and one lookback before it,
  whichever features are chosen. So a gap that lies wholly between those moments leaves the row in.
- A snapshot that's left out for age isn't counted as a row without a move. It still serves as the
  book, and gives its trades, for other rows, and the folds' periods don't depend on `max_age`.
- `max_age=auto` is ten times the median step between kept snapshots, unrounded. Steps of zero don't
  count, and of two middle steps it takes the shorter. A run has one length, for rows and trades.
- That median is the whole recording's, unless its length and the opening's disagree on whether a
  snapshot is left out of training for age, or passed over by trading for age. Then it's the opening's.
- The opening is the snapshots less than `train` + `horizon` after the first. It doesn't run up to
  the first test period, since a longer recording would move that, and change a fold that stays put.
- The two lengths are compared on every snapshot from the first training period to the last, and
  from the first test period to the last horizon, even if it has no move, its fold is skipped or
  `trade` is off. So `features`, `min_rows` and `trade` never change the length.
- An opening with no step sets no limit. If the whole recording's length disagrees with that, the
  line is refused, naming `max_age`.
- The `auto` length stops at about 36,000 years, which no book's age can pass.
- Snapshots in the recording's last horizon have no label, and are neither rows nor counted.
- In the recording's first lookback, flow and momentum use as much of the past as there is, and only
  the book's age a horizon later matters.
- A test row's label may look past the end of its test period.
- Each training period has the same length, and may include the test periods of earlier folds.
- If both windows are `auto`, a training period is three test periods long. An `auto` window is
  rounded down by less than a twentieth.
- Windows that don't fit in the recording are refused, and so are more folds than snapshots.
- Training adds half of each squared weight, other than the bias, to the total log loss.
- A feature that never varies in a fold's training rows isn't used there, and shows as `constant`.
  That includes an imbalance or a flow whose standard deviation is 1e-9 or less, which is rounding.
- A forecast of exactly 50% counts as a call of up.
- A fold beats the baseline only if its log loss is lower by 0.0001 or more.
- A count in the report has commas. A fold's number has none, and nor has `min_rows`, which is shown
  as it's typed.
- `trade` and `fee` are written as digits, with at most two after a point, and then the unit. So
  `60.000%`, `+60%` and `6e1%` are refused.
- A length needs a unit, even for 0, `+0` or `-0`. Its parts have to add up to a whole number of
  microseconds, so `2000ns` and `1.5us500ns` are good, and `1.5us` is refused like any bad length.
- `delay` is compared with `horizon` only when a line is run with `trade` on, so not at `pick`.
- A forecast is compared with `trade` unrounded. At `trade=50%`, a forecast of exactly 50% buys.
- In the recording's first lookback there's no earlier book to be too old, so a snapshot may trade.
- A fill that waits takes the very next kept snapshot that rule 15 allows, even if others share its
  time, and even if it's after the test period. If both fills wait for the same one, the trade pays
  its spread.
- A crossed or one-sided snapshot holds up only fills. Labels, features and the decision to trade
  still read the last kept snapshot.
- A trade counts once as having waited, even if both of its fills did.
- One trade may close at the same moment, and on the same book, as the next opens. Both pay in full.
- Whether a trade won is worked out exactly, from the prices and the fee.
- An empty line runs the current settings. With no input at all, the tool only describes the recording.
- The settings on a line are applied if it ends with `pick`, but not if it ends with `help`. Where
  there's no menu, because the input or the output isn't a terminal or it's a dumb one, `pick` is
  refused.
- Plain lines that are typed at a terminal go on after a refusal, even if the output is piped.
  Then the hint on what to type comes first, and it and the refusals go to standard error, so a log
  doesn't have them. A line that's typed while a report is still arriving shows up in the midst of it.
- At the prompt, Ctrl-C drops the line's edits. In the menu or during a run, it ends the tool.
- A refused line ends a piped script with exit code 1. An unusable recording ends the tool with 2.
