#!/bin/sh
# Runs the built program, $PROGRAM, on 90 days of snapshots, one a second. Making the file takes a
# few minutes and 820 MB.
set -eu

folder=$(mktemp -d)
trap 'rm -r "$folder"' EXIT
python3 "$(dirname "$0")/../examples/make_sample.py" 90 > "$folder/sample.csv"

# The last run trades every second of 89 days.
"$PROGRAM" "$folder/sample.csv" > "$folder/out" <<END

max_age=auto
folds=50 train=30d horizon=1m max_age=1m
folds=1 train=1h test=89d horizon=1s trade=50%
END
grep -F '7,776,000 snapshots' "$folder/out"
grep -F 'in 5 of 5 trained folds' "$folder/out"
grep -F 'max_age=auto is 10s, ten times the usual 1s between snapshots' "$folder/out"
grep -F 'in 50 of 50 trained folds' "$folder/out"
awk '$1 == "all" { gsub(",", ""); trades = $2 + $3 } END { exit trades != 89 * 86400 }' "$folder/out"
grep -F 'The trades lost money.' "$folder/out"
