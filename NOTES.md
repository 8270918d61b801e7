# Notes

## Open questions about the spec
- **What is "the next move"?** Here it's the mid-price one horizon later, against the mid-price now.
  The other reading is the first change of the mid-price within the horizon.
- **What about rows where the mid-price doesn't move?** The spec speaks of two classes, so these
  rows are left out and counted. The scores therefore say "if it moves, which way?".
- **Which rows count for "too few of either class"?** Here the training rows and the test rows each
  need `min_rows` ups and `min_rows` downs.
- **Is a gap of exactly one horizon enough?** The spec allows it, but that row's label would read the
  test period's first snapshot, which the spec forbids. So the gap is always more than the horizon.
- **What does a recording look like?** The spec gives no format. README.md describes the one chosen.

## Rules that must always hold
1. In every fold, every training row is earlier than every test row by at least the horizon, so no
   training label looks into the test period.
2. Test periods never overlap, and they come in time order.
3. A fold's scaling and weights come from its training rows only.
4. A fold with too few ups or too few downs is reported as skipped, and is never trained.
5. A row's features never use a later snapshot, and its label never looks past the horizon.
6. A damaged recording or a mistyped setting is refused with the reason, and never guessed at.

## Other rules that a user would notice
- A crossed book, or one whose best bid or ask is empty or 0, is left out and counted. Its trades go
  to the next snapshot that's kept. A book whose bid equals its ask is kept.
- An empty size or volume is 0, and neither may be above 1e30. Any other bad cell, or a time that goes
  backward, refuses the whole recording, with the file and line. Snapshots that are left out have to
  be in time order too.
- Times are cut to the microsecond. Snapshots may share a time, and then a later line is a later one.
- Column names ignore case and surrounding spaces, and a column that's used may be there only once.
  Of `time`, `time_ms` and `time_us`, the first in that order is used.
- Levels are read up to the first that's missing.
- The book at any moment is the last snapshot up to then, however old. So a label never reaches across
  a gap in the recording, but the first momentum after a gap does.
- Snapshots in the recording's last horizon have no label, and aren't used.
- In the recording's first lookback, flow and momentum use as much of the past as there is.
- A test row's label may look past the end of its test period.
- Each training period has the same length, and may include the test periods of earlier folds.
- If both windows are `auto`, a training period is three test periods long. An `auto` window is
  rounded down by less than a twentieth.
- Windows that don't fit in the recording are refused, and so are more folds than snapshots.
- Training adds half of each squared weight, other than the bias, to the total log loss.
- A feature that never varies in a fold's training rows isn't used there, and shows as `constant`.
  That includes an imbalance or a flow whose standard deviation is 1e-9 or less, which is rounding.
- A forecast of exactly 50% counts as a call of up.
- A fold beats the baseline only if its log loss is lower by 0.0001 or more.
- An empty line runs the current settings. With no input at all, the tool only describes the recording.
- At the prompt, Ctrl-C drops the line's edits. In the menu or during a run, it ends the tool.
- A refused line ends a piped script with exit code 1. An unusable recording ends the tool with 2.
