"""Prints a made-up recording with one snapshot a second: make_sample.py DAYS > sample.csv

A hidden pressure tilts the book's sizes, the trades and the next move of the price, so imbalance
and trade flow really do predict a little. So does the spread, since a raised ask soon drops back.
"""
import random
import sys

LEVELS = 10
START_MS = 1_767_225_600_000  # the start of 2026


def rows(count):
    rng = random.Random(1)
    bid_cents, pressure = 1_000_000, 0.0
    for second in range(count):
        pressure = 0.9 * pressure + 0.1 * rng.uniform(-1, 1)
        ask_cents = bid_cents + (1 if rng.random() < 0.8 else 2)
        cells = [START_MS + 1000 * second, bid_cents / 100, ask_cents / 100]
        for _ in range(LEVELS + 1):  # The last pair is the volumes.
            cells.append(int(200 * (1 + pressure) * rng.random()))
            cells.append(int(200 * (1 - pressure) * rng.random()))
        yield cells
        if rng.random() < 0.3:
            bid_cents += 1 if rng.random() < 0.5 + pressure else -1


sizes = [f"{side}_size_{level}" for level in range(1, LEVELS + 1) for side in ("bid", "ask")]
print(",".join(["time_ms", "bid_price_1", "ask_price_1", *sizes, "buy_volume", "sell_volume"]))
for cells in rows(int(float(sys.argv[1]) * 86_400)):
    print(",".join(map(str, cells)))
