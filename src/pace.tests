import ./samples { snapshot_at }

// Returns snapshots that are these steps apart.
fn spaced(steps: [Duration]) -> List<Snapshot> {
  var snapshots: List<Snapshot> = [snapshot_at(0, 100)], now = Moment.epoch()
  for step in steps {
    now += step
    snapshots.push(Snapshot { ..snapshots[0], time: now })
  }

  snapshots
}

test "the usual step is the median, unrounded" {
  expect median_step(spaced([3h, 1ms, 2s + 1us, 9s, 500ms])) == 2s + 1us
  expect median_step(spaced([7us])) == 7us
}

test "of two middle steps, it's the shorter" {
  expect median_step(spaced([3s, 1s])) == 1s
  expect median_step(spaced([4s, 2s, 1s, 3s])) == 2s
}

test "steps of zero don't count" {
  expect median_step(spaced([0s, 0s, 3s, 0s, 5s, 0s, 4s, 0s])) == 4s
  expect median_step(spaced([0s, 0s])[..each(0..=3)]) is none
}

test "fewer than half of the steps are shorter, and at most half are longer" (drawn: List<u8>) {
  steps = drawn.map(seconds => 1s * Int(seconds))
  counted = steps.filter(step => step > 0s)
  median = median_step(spaced(steps))
  expect (median is none) == counted.is_empty()
  if median is some(usual) {
    expect 2 * counted.count(step => step < usual) < counted.size
    expect 2 * counted.count(step => step > usual) <= counted.size
  }
}
