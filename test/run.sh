#!/bin/sh
# Runs the built program on three days of made-up snapshots, and checks that it finds their signal.
set -eu

python3 "$(dirname "$0")/../examples/make_sample.py" 3 > sample.csv

expect_text() {
  grep -qF -- "$1" out || { echo "expected '$1', but got: $(cat out)"; exit 1; }
}

echo | "$PROGRAM" sample.csv > out
expect_text '259,200 snapshots'
expect_text 'from spread, imb1, imb3, imb5, imb10, flow, momentum'
expect_text 'in 5 of 5 trained folds'

# No snapshot follows another within half a second, so no price has moved by then.
echo 'horizon=500ms' | "$PROGRAM" sample.csv > out
expect_text 'Every fold was skipped'

# The forecasts are right more often than not, but the spread costs more than they gain.
echo 'features=imb10,flow folds=2 trade=50%' | "$PROGRAM" sample.csv > out
expect_text 'in 2 of 2 trained folds'
expect_text 'The trades lost money.'
