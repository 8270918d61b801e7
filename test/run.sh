#!/bin/sh
# Runs the built program on three days of made-up snapshots, and checks that it finds their signal.
set -eu

python3 "$(dirname "$0")/../examples/make_sample.py" 3 > sample.csv

expect_text() {
  grep -qF -- "$1" out || { echo "expected '$1', but got: $(cat out)"; exit 1; }
}

echo | "$PROGRAM" sample.csv > out
expect_text '259,200 snapshots'
expect_text 'from spread, imb1, imb3, imb5, imb10, flow, momentum'
expect_text 'in 5 of 5 trained folds'

# No snapshot follows another within half a second, so no price has moved by then.
echo 'horizon=500ms' | "$PROGRAM" sample.csv > out
expect_text 'Every fold was skipped'

# The forecasts are right more often than not, but the spread costs more than they gain.
echo 'features=imb10,flow folds=2 trade=50%' | "$PROGRAM" sample.csv > out
expect_text 'in 2 of 2 trained folds'
expect_text 'The trades lost money.'

# A recorder that began with 15 minutes at 100 ms, and then went on for 30 days at 2m.
{
  echo time_ms,bid_price_1,ask_price_1
  { seq 0 100 899900; seq 900000 120000 2592900000; } | sed 's/$/,100,101/'
} > slowed.csv
echo 'horizon=5m lookback=10m train=7d test=1d folds=2 max_age=auto' | "$PROGRAM" slowed.csv > out
expect_text 'is 1s, ten times the usual 100ms between snapshots in the first 7d5m (2m overall)'
