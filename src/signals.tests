import ./recording { Snapshot }
import ./samples { recording_of, row_with, snapshot_at }

// Forecasts up at 66% if imb1 is 1, down at 66% if it's -1, and exactly 50% if it's 0.
fn follower() -> Model {
  model.train([row_with(:up, imb1: 1.0), row_with(:down, imb1: -1.0)], [:imb1])
}

// Trades with a horizon of 3s, a lookback of 2s and a max_age of 4s.
fn strategy_for(start: Int, end: Int, threshold: Threshold = 60) -> Strategy {
  Strategy {
    fitted: follower(),
    period: Period { start: Moment.from_seconds(start), end: Moment.from_seconds(end) },
    timing: Timing { horizon: 3s, lookback: 2s, max_age: 4s },
    threshold,
  }
}

// Takes a second and an imbalance for each snapshot. The price never moves, so none makes a row.
fn leaning(points: [(Int, Int)]) -> Recording {
  recording_of(points.map(((second, lean)) => {
    Snapshot { ..snapshot_at(second, 100), imbalances: [F64(lean); 4] }
  }))
}

// Returns the position and the side of each signal.
fn scanned(points: [(Int, Int)], strategy: Strategy) -> List<(Int, Side)> {
  var scanner = Scanner.new(strategy.timing.lookback)
  scanner.scan(leaning(points), strategy).map(signal => (Int(signal.index), signal.side))
}

fn forecast_of(chance: F64) -> Forecast { Forecast { log_odds: (chance / (1.0 - chance)).ln() } }

test "a forecast is traded if either way is at least the threshold" {
  expect side_for(forecast_of(0.62501), 62.5) == :buy
  expect side_for(forecast_of(each(0.62499, 0.5, 0.37501)), 62.5) is none
  expect side_for(forecast_of(0.37499), 62.5) == :sell
  expect side_for(Forecast { log_odds: 1e9 }, 99) == :buy
  expect side_for(Forecast { log_odds: -1e9 }, 99) == :sell
}

test "at 50%, every forecast is traded, and an even chance buys" {
  expect side_for(Forecast { log_odds: 0.0 }, 50) == :buy
  expect side_for(Forecast { log_odds: -1e-9 }, 50) == :sell
}

test "the next trade may begin exactly a horizon after the last" {
  points = [(0, 1), (0, -1), (2, -1), (3, -1), (6, 0), (7, 1)]
  expect scanned(points, strategy_for(0, 20)) == [(0, :buy), (3, :sell), (5, :buy)]
}

test "a trade begins in the period, and its horizon may end exactly with it" {
  points = [(4, 1), (5, -1), (8, 1), (11, 1)]
  expect scanned(points, strategy_for(5, 11)) == [(1, :sell), (2, :buy)]
  expect scanned(points, strategy_for(5, 10)) == [(1, :sell)]
}

test "a snapshot is passed over if the book a lookback before it is more than max_age old" {
  expect scanned([(0, 0), (6, 1)], strategy_for(0, 20)) == [(1, :buy)]
  expect scanned([(0, 0), (7, 1), (8, 1), (9, -1)], strategy_for(0, 20)) == [(3, :sell)]
}

test "a gap after a snapshot doesn't stop it from trading" {
  expect scanned([(0, 1), (500, 0)], strategy_for(0, 500)) == [(0, :buy)]
}

type Pause = Int where 0 <= it <= 8
type Lean = Int where -1 <= it <= 1

test "periods that are scanned in turn match a search of the past" (
  steps: List<(Pause, Lean)>,
  periods: List<(Pause, Pause)>,
) {
  var points = List<(Int, Int)>()
  for (pause, lean) in steps { points.push(((points.last()?.0 else 0) + pause, lean)) }

  var scanner = Scanner.new(2s), end = 0
  for (gap, length) in periods {
    start = end + gap
    end = start + 2 * length

    var expected = List<Signal>(), free_from = start
    for index, (second, lean) in points {
      earlier = points.last_where(point => point.0 <= second - 2)
      is_stale = earlier is some((then, _)) and second - 2 - then > 4
      if second < free_from or second + 3 > end or is_stale or lean == 0 { continue }
      side: Side = if lean > 0 { :buy } else { :sell }
      expected.push(Signal { index, time: Moment.from_seconds(second), side })
      free_from = second + 3
    }

    expect scanner.scan(leaning(points), strategy_for(start, end)) == expected
  }
}
