# Notes

## Open questions about the spec
- **What is "the next move"?** Here it's the mid-price one horizon later, against the mid-price now.
  The other reading is the first change of the mid-price within the horizon.
- **What about rows where the mid-price doesn't move?** The spec speaks of two classes, so these
  rows are left out and counted. The scores therefore say "if it moves, which way?".
- **Which rows count for "too few of either class"?** Here the training rows and the test rows each
  need `min_rows` ups and `min_rows` downs.
- **Is a gap of exactly one horizon enough?** The spec allows it, but that row's label would read the
  test period's first snapshot, which the spec forbids. So the gap is always more than the horizon.
- **What does a recording look like?** The spec gives no format. README.md describes the one chosen.

## Rules that must always hold
1. In every fold, every training row is earlier than every test row by at least the horizon, so no
   training label looks into the test period.
2. Test periods never overlap, and they come in time order.
3. A fold's scaling and weights come from its training rows only.
4. A fold with too few ups or too few downs is reported as skipped, and is never trained.
5. A row's features never use a later snapshot, and its label never looks past the horizon.
6. A damaged recording or a mistyped setting is refused with the reason, and never guessed at.
