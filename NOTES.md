# Notes

## Rules that must always hold
1. In every fold, every training row is earlier than every test row by more than the horizon, so no
   training label looks into the test period.
2. Test periods never overlap, and they come in time order.
3. A fold's scaling and weights come from its training rows only, and no snapshot from its test period
   on can change them, whatever `max_age` is.
4. A fold with too few ups or too few downs is reported as skipped, and is never trained.
5. A row's features never use a later snapshot, and its label never looks past the horizon.
6. No row's label, and no start of its lookback, is read from a book more than `max_age` old, and no
   other row is left out for age.
7. A damaged recording or a mistyped setting is refused with the reason, and never guessed at. Every
   line that holds a snapshot is kept, counted as left out, or refuses the recording.
8. Snapshots that name different symbols are never in one run.
9. In a trained fold with given periods, no later snapshot changes whether a snapshot begins a trade,
   or which way.
10. Every trade that's begun is closed and counted, and two are never open at once, even across folds.
11. While the book is crossed or one-sided, no trade is filled, unless no kept snapshot follows.
12. `trade`, `fee` and `delay` change no model and no score.
13. Apart from the line that says what was chosen, a run with `max_age=auto` reports exactly what a
    run with the printed length does.
14. The screen shows a report as a log of the output has it, however slowly the pipe is read.

## Other rules that a user would notice
These are the ones that neither SPEC.md nor README.md gives.

### Recordings
- Each file has to be valid CSV in UTF-8, even in columns that aren't used, and has to have a snapshot.
- Column names ignore case and surrounding spaces, and a column that's used may be there only once.
  That includes `symbol`.
- Of `time`, `time_ms` and `time_us`, the first that a file has is used, and the others are ignored.
- Levels are read up to the first that's missing.
- Times are cut to the microsecond, so finer times that go backward within one count as a tie. Of
  snapshots that share a time, a later line is a later one.
- A leap second is read as the second after it, so snapshots on both sides may be out of order.
- The refusal for a second symbol gives the file, the line and both symbols.

### Rows and folds
- A row's two books have to be young enough whichever features are chosen, and a gap that lies wholly
  between them leaves the row in.
- A snapshot that's left out for age isn't counted as a row without a move. It still serves as the
  book, and gives its volumes, for other rows, and the folds' periods don't depend on `max_age`.
- In the recording's first lookback, flow and momentum use as much of the past as there is. There's no
  earlier book to be too old, either for a row or for a trade.
- A test row's label may look past the end of its test period.
- Each training period has the same length, and may include the test periods of earlier folds.
- If both windows are `auto`, a training period is three test periods long. An `auto` window is
  rounded down by less than a twentieth.
- `max_age=auto` compares its two lengths on every snapshot from the first training period to the last,
  and from the first test period to the last horizon, even if it has no move, its fold is skipped or
  `trade` is off. So `features`, `min_rows` and `trade` never change the length.
- That length stops at about 36,000 years, which no book's age can pass.

### Models and the report
- Training adds half of each squared weight, other than the bias, to the total log loss.
- A feature that never varies in a fold's training rows isn't used there, and shows as `constant`.
  That includes an imbalance or a flow whose standard deviation is 1e-9 or less, which is rounding.
- A forecast of exactly 50% counts as a call of up.
- A fold beats the baseline only if its log loss is lower by 0.0001 or more.
- A count in the report has commas. A fold's number has none, and nor has `min_rows`, which is shown
  as it's typed.
- A negative weight that rounds to zero is `-0.000`, but a trade's figure never has a minus on zero.

### Paper trades
- A forecast is compared with `trade` unrounded, and whether a trade won is worked out exactly.
- A fill that waits takes the very next kept snapshot that rule 11 allows, even if others share its
  time, and even if it's after the test period. If both fills wait for the same one, the trade pays
  its spread.
- A trade counts once as having waited, even if both of its fills did.
- One trade may close at the same moment, and on the same book, as the next opens. Both pay in full.

### Lines of settings
- `trade` and `fee` are written as digits, with at most two after a point, and then the unit. So
  `60.000%`, `+60%` and `6e1%` are refused.
- A length needs its unit even for 0, `+0` or `-0`. Only the sum of its parts has to be a whole number
  of microseconds, so `2000ns` and `1.5us500ns` are good, and `1.5us` is refused like any bad length.
- An empty line runs the current settings. With no input at all, the tool only describes the recording.
- The settings on a line are applied if it ends with `pick`, without comparing `delay` with `horizon`.
  Where there's no menu, because the input or the output isn't a terminal or it's a dumb one, `pick` is
  refused.
- Plain lines that are typed at a terminal go on after a refusal, even if the output is piped.
  Then the hint on what to type comes first, and it and the refusals go to standard error, so a log
  doesn't have them. A line that's typed while a report is still arriving shows up in the midst of it.
- At the prompt, Ctrl-C drops the line's edits. In the menu or during a run, it ends the tool.
- A refused line ends a piped script with exit code 1. An unusable recording ends the tool with 2.
