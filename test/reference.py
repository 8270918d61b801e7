#!/usr/bin/env python3
"""Checks the built program's counts, weights, scores and trades against a slow, plain version."""
import csv
import math
import os
import random
import statistics
import subprocess
import sys
from fractions import Fraction

HORIZON, LOOKBACK, TRAIN, TEST, FOLDS = 5_000, 20_000, 600_000, 240_000, 2  # times are in ms
TRADE, FEE, DELAY = 0.575, Fraction("0.01") / 10_000, 2_250
SETTINGS = "horizon=5s lookback=20s train=10m test=4m folds=2 trade=57.5% fee=0.01bp delay=2250ms"


def make_recording(steps_at):
    """Returns the sample as CSV and as records, with uneven gaps, repeated times and bad books."""
    maker = os.path.join(os.path.dirname(__file__), "..", "examples", "make_sample.py")
    lines = subprocess.check_output([sys.executable, maker, "0.02"], text=True).splitlines()
    rng, now = random.Random(2), 0
    for index in range(1, len(lines)):
        now += rng.choice(steps_at(now))
        _, bid, ask, rest = lines[index].split(",", 3)
        if rng.random() < 0.1:
            bid, ask = rng.choice([(ask, bid), ("", ask), (bid, ""), ("0", ask)])
        lines[index] = f"{now},{bid},{ask},{rest}"
    rows = csv.DictReader(lines)
    return "\n".join(lines), [{name: float(cell or 0) for name, cell in row.items()} for row in rows]


def with_mid(books):
    """Leaves out crossed and one-sided books, and gives their volumes to the next one."""
    kept, bought, sold = [], 0, 0
    for book in books:
        bought, sold = bought + book["buy_volume"], sold + book["sell_volume"]
        if 0 < book["bid_price_1"] <= book["ask_price_1"]:
            kept.append({**book, "buy_volume": bought, "sell_volume": sold})
            bought, sold = 0, 0
    return kept


def mid(book):
    return (round(book["bid_price_1"] * 100) + round(book["ask_price_1"] * 100)) / 2


def lean(buying, selling):
    return (buying - selling) / (buying + selling) if buying + selling else 0


def features(past):
    book = past[-1]
    recent = [old for old in past if old["time_ms"] > book["time_ms"] - LOOKBACK]
    start = past[max(len(past) - len(recent) - 1, 0)]
    size = lambda side, depth: sum(book[f"{side}_size_{n}"] for n in range(1, depth + 1))
    return [
        book["ask_price_1"] - book["bid_price_1"],
        *(lean(size("bid", depth), size("ask", depth)) for depth in (1, 3, 5, 10)),
        lean(sum(old["buy_volume"] for old in recent), sum(old["sell_volume"] for old in recent)),
        mid(book) / mid(start) - 1,
    ]


def is_old(books, max_age, moment):
    ages = [moment - other["time_ms"] for other in books if other["time_ms"] <= moment]
    return bool(ages) and min(ages) > max_age


def is_stale(books, max_age, book):
    """Whether the book is too old a horizon after this snapshot, or a lookback before it."""
    return any(is_old(books, max_age, book["time_ms"] + shift) for shift in (HORIZON, -LOOKBACK))


def median_step(books):
    steps = [after["time_ms"] - before["time_ms"] for before, after in zip(books, books[1:])]
    return statistics.median_low(step for step in steps if step > 0)


def usual_step(books):
    """The whole recording's, unless it judges training or trading otherwise than the first stretch's."""
    end = books[-1]["time_ms"]
    first_test = end - FOLDS * TEST
    between = lambda start, stop: [book for book in books if start <= book["time_ms"] < stop]
    training = between(first_test - HORIZON - TRAIN, end - TEST - HORIZON)
    trading = between(first_test, end - HORIZON + 1)
    verdicts = lambda step: (
        [is_stale(books, 10 * step, book) for book in training],
        [is_old(books, 10 * step, book["time_ms"] - LOOKBACK) for book in trading],
    )
    overall = median_step(books)
    early = median_step(between(0, books[0]["time_ms"] + TRAIN + HORIZON))
    return overall if verdicts(overall) == verdicts(early) else early


def length(ms):
    parts = (ms // 60_000, "m"), (ms // 1000 % 60, "s"), (ms % 1000, "ms")
    return "".join(f"{int(count)}{unit}" for count, unit in parts if count)


def rows_between(books, max_age, start, end):
    rows = []
    for index, book in enumerate(books):
        due = book["time_ms"] + HORIZON
        if start <= book["time_ms"] < end and due <= books[-1]["time_ms"]:
            later = [other for other in books if other["time_ms"] <= due][-1]
            if mid(later) != mid(book) and not is_stale(books, max_age, book):
                rows.append((features(books[: index + 1]), mid(later) > mid(book)))
    return rows


def chance(weights, inputs):
    return 1 / (1 + math.exp(-sum(w * x for w, x in zip(weights, inputs))))


def fit(rows):
    """Plain gradient descent."""
    weights = [0.0] * 8
    for _ in range(600):
        errors = [(chance(weights, inputs) - up, inputs) for inputs, up in rows]
        for at in range(8):
            slope = sum(error * inputs[at] for error, inputs in errors) + (weights[at] if at else 0)
            weights[at] -= 2 * slope / len(rows)
    return weights


def hit_rate(forecasts):
    return f"{sum((p >= 0.5) == up for p, up in forecasts) / len(forecasts):.1%}"


def log_loss(forecasts):
    return f"{-sum(math.log(p if up else 1 - p) for p, up in forecasts) / len(forecasts):.4f}"


def bins(forecasts):
    """Returns the mean chance, the share of ups and the size of each bin that isn't empty."""
    groups = [[(p, up) for p, up in forecasts if int(p * 10) == tenth] for tenth in range(10)]
    return [
        (sum(p for p, _ in group) / len(group), sum(up for _, up in group) / len(group), len(group))
        for group in groups
        if group
    ]


def score_line(label, model, baseline):
    error = sum(abs(said - seen) * size for said, seen, size in bins(model)) / len(model)
    hits = f"{hit_rate(model)} {hit_rate(baseline)}"
    return f"{label} {hits} {log_loss(model)} {log_loss(baseline)} {error:.1%}"


def fill(recorded, books, max_age, due):
    """Returns the exact bid and ask that a fill gets, and whether it waited."""
    last_line = lambda moment: [line for line in recorded if line["time_ms"] <= moment][-1]
    book, moment = [other for other in books if other["time_ms"] <= due][-1], due
    for later in (other for other in books if other["time_ms"] > due):
        if with_mid([last_line(moment)]) and not is_old(books, max_age, moment):
            break
        book, moment = later, later["time_ms"]
    return Fraction(str(book["bid_price_1"])), Fraction(str(book["ask_price_1"])), moment > due


def trade(recorded, books, max_age, began, is_buy):
    bid, ask, opened_late = fill(recorded, books, max_age, began + DELAY)
    later_bid, later_ask, closed_late = fill(recorded, books, max_age, began + HORIZON)
    paid, got = (ask, later_bid) if is_buy else (later_ask, bid)
    amounts = {
        "move": (later_bid + later_ask - bid - ask) / (2 if is_buy else -2),
        "spread": (ask - bid) / 2 + (later_ask - later_bid) / 2,
        "fee": FEE * (paid + got),
        "net": got * (1 - FEE) - paid * (1 + FEE),
    }
    points = {name: 10_000 * amount / ((bid + ask) / 2) for name, amount in amounts.items()}
    return {**points, "is_buy": is_buy, "waited": opened_late or closed_late}


def trades_between(recorded, books, max_age, start, end, forecast):
    trades, last = [], -math.inf
    for index, book in enumerate(books):
        now = book["time_ms"]
        if now < start or now - last < HORIZON or now + HORIZON > end:
            continue
        up = forecast(features(books[: index + 1]))
        if max(up, 1 - up) >= TRADE and not is_old(books, max_age, now - LOOKBACK):
            trades.append(trade(recorded, books, max_age, now, up >= TRADE))
            last = now
    return trades


def trade_line(label, trades):
    mean = lambda name: float(statistics.mean(each[name] for each in trades))
    buys, nets = sum(each["is_buy"] for each in trades), [each["net"] for each in trades]
    won = sum(net > 0 for net in nets) / len(nets)
    margin = 2 * statistics.stdev(nets) / math.sqrt(len(nets))
    figures = f"{mean('move'):+.4f} {mean('spread'):.4f} {mean('fee'):.4f} {mean('net'):+.4f}"
    return f"{label} {buys} {len(trades) - buys} {won:.1%} {figures} {margin:.4f}"


def expected_lines(recorded, max_age):
    books = with_mid(recorded)
    if max_age is None:
        step = usual_step(books)
        max_age = 10 * step
        usual = f"ten times the usual {length(step)} between snapshots"
        if step != median_step(books):
            usual += f" in the first {length(TRAIN + HORIZON)} ({length(median_step(books))} overall)"
        yield f"max_age=auto is {length(max_age)}, {usual}"
    yield f"Left out {len(recorded) - len(books)} crossed or one-sided snapshots"
    labeled = [book for book in books if book["time_ms"] + HORIZON <= books[-1]["time_ms"]]
    stale = sum(is_stale(books, max_age, book) for book in labeled)
    moved = len(rows_between(books, max_age, 0, math.inf))
    flat = len(labeled) - stale - moved
    yield f"has {moved:,} rows with a move, and {flat:,} without, which aren't used"
    yield f"Left out {stale:,} rows where the book was more than {length(max_age)} old (max_age)"

    all_model, all_baseline, all_trades = [], [], []
    for fold in range(1, FOLDS + 1):
        start = books[-1]["time_ms"] - (FOLDS - fold + 1) * TEST
        training = rows_between(books, max_age, start - HORIZON - TRAIN, start - HORIZON)
        testing = rows_between(books, max_age, start, start + TEST)
        for rows in (training, testing):
            yield f"{sum(up for _, up in rows)} up, {sum(not up for _, up in rows)} down"

        columns = list(zip(*(raw for raw, _ in training)))
        means = [sum(column) / len(column) for column in columns]
        deviations = [math.dist(c, [m] * len(c)) / math.sqrt(len(c)) for c, m in zip(columns, means)]
        scale = lambda raw: [1] + [(x - m) / d for x, m, d in zip(raw, means, deviations)]
        weights = fit([(scale(raw), up) for raw, up in training])
        yield f"{fold} " + " ".join(f"{weight:+.3f}" for weight in weights)

        model = [(chance(weights, scale(raw)), up) for raw, up in testing]
        baseline = [(sum(up for _, up in training) / len(training), up) for _, up in testing]
        yield "forecast up " + " ".join(f"{said:.1%}" for said, _, _ in bins(model))
        yield "went up " + " ".join(f"{seen:.1%}" for _, seen, _ in bins(model))
        yield score_line(fold, model, baseline)
        all_model += model
        all_baseline += baseline

        forecast = lambda raw: chance(weights, scale(raw))
        trades = trades_between(recorded, books, max_age, start, start + TEST, forecast)
        yield trade_line(fold, trades)
        all_trades += trades
    yield score_line("all", all_model, all_baseline)
    yield trade_line("all", all_trades)
    waits = sum(each["waited"] for each in all_trades)
    yield f"{waits} trades waited for a book (crossed, one-sided or past max_age)"


def check(steps_at, max_age):
    """Takes the steps that may follow each time, and a max_age that's None for auto."""
    text, books = make_recording(steps_at)
    with open("uneven.csv", "w") as file:
        file.write(text)
    settings = f"{SETTINGS} " + (f"max_age={length(max_age)}" if max_age else "max_age=auto min_rows=1")
    command = [os.environ["PROGRAM"], "uneven.csv"]
    report = subprocess.check_output(command, input=settings, text=True)
    printed = [" " + " ".join(line.split()) for line in report.splitlines()]
    for expected in expected_lines(books, max_age):
        if not any(line.endswith(" " + expected) for line in printed):
            sys.exit(f"expected a line that ends with: {expected}\n{report}")


check(lambda now: [0, 250, 1000, 1000, 2500], 2_000)
check(lambda now: [0, 100, 250, 250, 250, 400, 4000], None)

# The recorder speeds up after its first stretch, so the whole recording's median can't be used.
check(lambda now: [0, 300, 300, 300, 4000] if now < 610_000 else [150] * 6 + [4000], None)
