import ./samples { recording_of, snapshot_at }

// Returns snapshots that are these steps apart.
fn spaced(steps: [Duration]) -> List<Snapshot> {
  var snapshots: List<Snapshot> = [snapshot_at(0, 100)], now = Moment.epoch()
  for step in steps {
    now += step
    snapshots.push(Snapshot { ..snapshots[0], time: now })
  }

  snapshots
}

test "the usual step is the median, unrounded" {
  expect median_step(spaced([3h, 1ms, 2s + 1us, 9s, 500ms])) == 2s + 1us
  expect median_step(spaced([7us])) == 7us
}

test "of two middle steps, it's the shorter" {
  expect median_step(spaced([3s, 1s])) == 1s
  expect median_step(spaced([4s, 2s, 1s, 3s])) == 2s
}

test "steps of zero don't count" {
  expect median_step(spaced([0s, 0s, 3s, 0s, 5s, 0s, 4s, 0s])) == 4s
  expect median_step(spaced([0s, 0s])[..each(0..=3)]) is none
}

test "fewer than half of the steps are shorter, and at most half are longer" (drawn: List<u8>) {
  steps = drawn.map(seconds => 1s * Int(seconds))
  counted = steps.filter(step => step > 0s)
  median = median_step(spaced(steps))
  expect (median is none) == counted.is_empty()
  if median is some(usual) {
    expect 2 * counted.count(step => step < usual) < counted.size
    expect 2 * counted.count(step => step > usual) <= counted.size
  }
}

fn steady(count: Int, step: Duration) -> List<Duration> { List.filled(count, step) }

// The one fold tests on the last 100 seconds, and trains on the 97 that end 3 seconds before them.
fn usual_for(steps: [Duration], lookback: Length = 2s) -> Length? {
  layout = Layout { horizon: 3s, training: 97s, testing: 100s, count: 1 }
  usual_step(recording_of(spaced(steps)), layout, lookback)?.taken
}

test "the test period's pace counts, if that changes no model and no trade" {
  expect usual_for(steady(100, 1s) + steady(500, 200ms)) == 200ms
  expect usual_for(steady(20, 5s) + steady(25, 4s)) == 4s
  expect usual_for(steady(100, 1s) + steady(50, 2s)) == 1s
}

test "a faster test period can't take a row out of training" {
  // The book is 3 seconds old a horizon into the gap. That's within 10s and 3s, but not within 2s.
  past = steady(50, 1s) + [5s] + steady(45, 1s)
  expect usual_for(past + steady(500, 200ms), lookback: 1h) == 1s
  expect usual_for(past + steady(400, 300ms), lookback: 1h) == 300ms
}

test "a slower test period can't bring a row into training" {
  // One lookback before the gap's end, the book is 94 seconds old. That's over 1s, but not 100s.
  past = [100ms, 100ms, 100ms, 96s, 3700ms]
  expect usual_for(past + steady(10, 10s)) == 100ms
}

test "a later pace can't change whether an earlier snapshot trades" {
  // One lookback before the gap's end, the book is 3 seconds old.
  past = steady(110, 1s) + [5s]
  expect usual_for(past + steady(425, 200ms)) == 1s
}

test "a book of exactly the shorter length is good by both" {
  // The oldest book that's read, a lookback before a later snapshot, is 200ms younger than the gap.
  (gap, usual) = each((2200ms, 200ms), (2200ms + 1us, 1s))
  expect usual_for(steady(110, 1s) + [gap] + steady(439, 200ms)) == usual
}

test "a gap that no training row or trade reads doesn't matter" {
  // One gap is before the training period, and the other ends in the recording's last horizon.
  steps = steady(50, 1s) + [5s] + steady(145, 1s) + steady(475, 200ms) + [5s]
  expect usual_for(steps) == 200ms
}

test "the first stretch doesn't grow with the recording" {
  // The first 100 seconds have a step of 1s, though most steps before the test period are 200ms.
  steps = steady(100, 1s) + steady(1000, 200ms) + [5s] + steady(each(500, 750), 200ms)
  expect usual_for(steps) == 1s
}

test "the first stretch ends at train + horizon, to the microsecond" {
  // The third step ends just before 100 seconds, and the fourth at 100. With a step more or fewer
  // than three, the median isn't 2s.
  expect usual_for([1s, 2s, 97s - 1us, 1us] + steady(500, 200ms)) == 2s
}

test "a first stretch with no step sets no limit" {
  expect usual_for([200s]) == 200s
  expect usual_for([0s, 100s] + steady(10, 10s)) == 10s
  expect usual_for([100s] + steady(100, 1s)) is none
}

test "a length that's too long for a Duration is no limit" {
  expect max_age_for(24h * 365 * 4000) == no_limit
}
