import ./samples { snapshot_at }

test "a feature is available if the recording has its columns" {
  expect available(Coverage { levels: 10, has_volumes: true }) == Feature.all
  expect available(Coverage { levels: 4, has_volumes: false }) == [:spread, :imb1, :imb3, :momentum]
}

test "each imbalance feature reads its own depth" {
  imbalances = [1.0, 3.0, 5.0, 10.0]
  expect recording.depths.map(depth => F64(depth)) == imbalances

  var history = History.new(1s)
  vector = history.observe(Snapshot { ..snapshot_at(0, 100), ask: 100.25, imbalances })
  expect vector.get(:spread) == 0.25
  for feature in Feature.all {
    if feature.levels > 0 { expect vector.get(feature) == F64(feature.levels) }
  }
}

fn volumes_at(second: Int, bid: Int, bought: F64, sold: F64) -> Snapshot {
  Snapshot { ..snapshot_at(second, bid), volumes: Volumes { bought, sold } }
}

test "a huge volume leaves no trace once it's out of the window" {
  var history = History.new(2s)
  _ = history.observe(volumes_at(0, 100, 1e30, 0.0))
  expect history.observe(volumes_at(1, 100, 3.0, 0.0)).get(:flow) == 1.0
  expect history.observe(volumes_at(2, 100, 0.0, 1.0)).get(:flow) == 0.5
  expect history.observe(volumes_at(9, 100, 0.0, 0.0)).get(:flow) == 0.0
}

type Small = Int where 0 <= it <= 4
data Step { seconds: Small, price: Small, bought: Small, sold: Small }

test "flow and momentum match a search of the past" (steps: List<Step>, extra_seconds: Small) {
  lookback = Duration.from_seconds(1 + extra_seconds)
  var history = History.new(lookback), past = List<Snapshot>(), second = 0
  for step in steps {
    second += step.seconds
    now = volumes_at(second, 100 + step.price, F64(step.bought), F64(step.sold))
    past.push(now)
    vector = history.observe(now)

    recent = past.filter(snapshot => snapshot.time > now.time - lookback)
    bought = recent.sum(snapshot => snapshot.volumes.bought)
    sold = recent.sum(snapshot => snapshot.volumes.sold)
    flow = if bought == sold { 0.0 } else { (bought - sold) / (bought + sold) }
    expect vector.get(:flow) == flow

    start = past.last_where(snapshot => snapshot.time <= now.time - lookback) else past[0]
    momentum = (F64(now.bid) + 0.5) / (F64(start.bid) + 0.5) - 1.0
    expect vector.get(:momentum).is_near(momentum, 1e-12)
  }
}
