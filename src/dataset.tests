import ./samples { recording_of, snapshot_at }

// Takes a second and a bid for each snapshot.
fn recording_at(points: [(Int, Int)]) -> Recording {
  recording_of(points.map(((second, bid)) => snapshot_at(second, bid)))
}

fn dataset_of(points: [(Int, Int)], horizon: Length) -> Dataset {
  Dataset.new(recording_at(points), Timing { horizon, lookback: 1s, max_age: 1m })
}

fn Dataset.labels(self) -> List<(Int, Move)> { @rows.map(row => (row.time.seconds(), row.move)) }

test "a label compares the mid-price with the one a horizon later" {
  labeled = dataset_of([(0, 100), (1, 105), (2, 101), (3, 105), (4, 99), (5, 200)], 2s)
  expect labeled.labels() == [(0, :up), (2, :down), (3, :up)]
  expect labeled.flat_count == 1
}

test "a label doesn't reach across a gap in the recording" {
  labeled = dataset_of([(0, 100), (1, 99), (1000, 200)], 5s)
  expect labeled.labels() == [(0, :down)]
  expect labeled.flat_count == 1
}

test "of snapshots that share a time, the last one sets the label" {
  expect dataset_of([(0, 100), (1, 101), (1, 99)], 1s).labels() == [(0, :down)]
}

test "a recording that's empty or shorter than the horizon has no rows" {
  expect dataset_of([], 1s).rows.is_empty()
  expect dataset_of([(0, 100), (1, 101)], 2s).rows.is_empty()
}

test "a period has the rows from its start up to its end" {
  labeled = dataset_of([(0, 1), (1, 2), (1, 3), (2, 4), (3, 5), (4, 6)], 1s)
  expect labeled.bounds(Period { start: Moment.from_seconds(1), end: Moment.from_seconds(3) })
    == (1, 4)
}

type Small = Int where 0 <= it <= 3
type Pause = Int where 0 <= it <= 8
type Seconds = Int where 1 <= it <= 6

test "rows match a search of the future and the past" (
  steps: List<(Pause, Small)>,
  horizon: Seconds,
  lookback: Seconds,
  max_age: Seconds,
) {
  var points = List<(Int, Int)>(), last_second = 0
  for (pause, price) in steps {
    last_second += pause
    points.push((last_second, 100 + price))
  }

  var expected = List<(Int, Move)>(), momenta = List<F64>(), flat_count = 0, stale_count = 0
  for (second, bid) in points.filter(point => point.0 + horizon <= last_second) {
    (later_second, later_bid) =
      points.last_where(point => point.0 <= second + horizon) else panic("the point itself matches")
    (start_second, start_bid) =
      points.last_where(point => point.0 <= second - lookback) else points[0]
    if second + horizon - later_second > max_age or second - lookback - start_second > max_age {
      stale_count += 1
    } else if later_bid == bid {
      flat_count += 1
    } else {
      expected.push((second, if later_bid > bid { :up } else { :down }))
      momenta.push(F64(bid - start_bid) / (F64(start_bid) + 0.5))
    }
  }

  timing = Timing { horizon: horizon * 1s, lookback: lookback * 1s, max_age: max_age * 1s }
  labeled = Dataset.new(recording_at(points), timing)
  expect labeled.labels() == expected
  expect labeled.rows.map(row => row.features.get(:momentum)) == momenta
  expect labeled.flat_count == flat_count and labeled.stale_count == stale_count
}
