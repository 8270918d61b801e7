#!/bin/sh
# Runs the built program, $PROGRAM, on 90 days of snapshots, one a second. Making the file takes a
# few minutes and 820 MB.
set -eu

folder=$(mktemp -d)
trap 'rm -r "$folder"' EXIT
python3 "$(dirname "$0")/../examples/make_sample.py" 90 > "$folder/sample.csv"

printf '\nfolds=50 train=30d horizon=1m\n' | "$PROGRAM" "$folder/sample.csv" > "$folder/out"
grep -F '7,776,000 snapshots' "$folder/out"
grep -F 'in 5 of 5 trained folds' "$folder/out"
grep -F 'in 50 of 50 trained folds' "$folder/out"
