import ./recording { Snapshot }
import ./samples { recording_of, snapshot_at }

// Returns the trade that the first snapshot begins, with a horizon of 10s and a max_age of 2s.
fn first_trade(seconds: [Int], delay: Delay = 0s) -> Trade {
  recorded = recording_of(seconds.map(second => snapshot_at(second, 100)))
  signal = Signal { index: 0, time: recorded.snapshots[0].time, side: :buy }
  Trade.new(recorded, signal, Timing { horizon: 10s, lookback: 1s, max_age: 2s }, delay)
}

fn on_time(second: Int, book: Size) -> Fill {
  Fill { time: Moment.from_seconds(second), book, has_waited: false }
}

fn late(second: Int, book: Size) -> Fill { Fill { ..on_time(second, book), has_waited: true } }

test "a trade opens after the delay, and closes a horizon after its snapshot" {
  trade = first_trade([0, 2, 4, 9, 11], delay: 3s)
  expect trade.opening == on_time(3, 1) and trade.closing == on_time(10, 3)
  expect not trade.has_waited()
}

test "of snapshots that share a time, the last is the book, even with no delay" {
  trade = first_trade([0, 0, 10, 10])
  expect trade.opening == on_time(0, 1) and trade.closing == on_time(10, 3)
}

test "a book may be exactly max_age old" {
  expect first_trade([0, 10], delay: 2s).opening == on_time(2, 0)
  expect first_trade([0, 10], delay: 2s + 1us).opening == late(10, 1)
}

test "a fill waits for the very next snapshot, however long that takes" {
  trade = first_trade([0, 7, 9000, 9000])
  expect trade.opening == on_time(0, 0) and trade.closing == late(9000, 2)
  expect trade.has_waited()
}

test "a trade that opens late still closes a horizon after its snapshot" {
  trade = first_trade([0, 9, 12], delay: 3s)
  expect trade.opening == late(9, 1) and trade.closing == on_time(10, 1)
  expect trade.has_waited()
}

test "both fills may wait for the same snapshot" {
  trade = first_trade([0, 50], delay: 3s)
  expect trade.opening == late(50, 1) and trade.closing == late(50, 1)
}

type Step = Int where 0 <= it <= 3
type Quote = good | crossed | one_sided

// Returns a snapshot for each step of seconds. Its bid says which one it is.
fn lines_of(steps: [(Step, Quote)]) -> List<Snapshot> {
  var second = 0, lines = List<Snapshot>()
  for index, (step, quote) in steps {
    second += step
    line = snapshot_at(second, 100 + index)
    lines.push(match quote {
      :good => line
      :crossed => Snapshot { ..line, ask: 1 }
      :one_sided => Snapshot { ..line, ask: 0 }
    })
  }

  lines
}

// Follows the rules a line at a time, and returns the fill's time and its snapshot.
fn plain_fill(lines: [Snapshot], due: Moment, max_age: Length) -> (Moment, Snapshot) {
  kept = lines.filter(line => line.ask > line.bid)
  var now = due, book = kept.find_last_where(line => line.time <= due) else panic("it's too early")
  while book + 1 < kept.size {
    last = lines.last_where(line => line.time <= now) else panic("it's too early")
    if kept.has(last) and now - last.time <= max_age { break }
    book += 1
    now = kept[book].time
  }

  (now, kept[book])
}

test "at any moment, a fill gets the first price that's on offer" (steps: List<(Step, Quote)>) {
  lines = lines_of(steps)
  recorded = recording_of(lines)
  period = recorded.period() else return
  for halves in 0..=period.length() / 500ms {
    due = period.start + 500ms * halves
    filled = fill(recorded, due, 2s)
    expect (filled.time, recorded.snapshots[filled.book]) == plain_fill(lines, due, 2s)
    expect filled.has_waited == (filled.time > due)
  }
}

fn fill_at(second: Int, steps: [(Step, Quote)]) -> Fill {
  fill(recording_of(lines_of(steps)), Moment.from_seconds(second), 1m)
}

test "a fill waits past a kept snapshot if the last line of its time is crossed or one-sided" {
  start: List<(Step, Quote)> = [(0, :good), (1, :one_sided), (1, :good), (0, :crossed)]
  expect fill_at(1, start + [(3, :good), (0, :good)]) == late(5, 2)
  expect fill_at(1, start + [(0, :good)]) == late(2, 1)
}

test "if no kept snapshot follows, a fill takes the last" {
  steps: List<(Step, Quote)> = [(0, :good), (1, :crossed), (1, :good), (0, :good), (0, :crossed)]
  expect fill_at(1, steps) == late(2, 2) and fill_at(2, steps) == on_time(2, 2)
}
