import ./features { History }
import ./samples { read_files, row_with }

test "a feature is measured in standard deviations from the fitted rows' mean" {
  scale = Scaling.fit([row_with(:up, spread: 1.0), row_with(:up, spread: 5.0)], [:spread])
  expect scale.apply(row_with(:up, spread: 3.0).features).get(:spread) == 0.0
  expect scale.apply(row_with(:up, spread: 9.0).features).get(:spread) == 3.0
}

test "a feature that's constant or wasn't chosen is always 0" {
  rows = List.filled_by(1000, index => row_with(:up, spread: 0.1, flow: F64(index)))
  scale = Scaling.fit(rows, [:spread])
  expect scale.apply(row_with(:up, spread: 7.0, flow: 7.0).features) == FeatureVector {}
  expect not scale.is_used(:spread) and not scale.is_used(:flow)
}

type Lots = Int where 1 <= it <= 200
type Digit = Int where 1 <= it <= 9

// A market whose bids and buys are always in the same proportion to its asks and sells. Its sizes
// are whole numbers of lots, and a lot is written as 1, 0.1, 0.01 and so on.
data Market { bid_lots: Lots, ask_lots: Lots, lot_digits: Digit }

// Returns a line of CSV. An `extra` of 1 adds a lot to the best bid and the buys, and a billionth
// to the ask price, which is the least that moves every feature.
fn Market.line(self, second: Int, multiple: Digit, extra: Int) -> Text {
  (bid, ask) = (@bid_lots * multiple, @ask_lots * multiple)
  var lots: List<Int> = [bid + extra, ask, bid + 1, ask, bid - 1, ask]
  for _ in 4..=10 { lots.extend([bid, ask]) }
  lots.extend([bid + extra, ask])
  sizes = lots.map(count => "{count}e{1 - @lot_digits}").join(",")
  "{second * 1000},3999999998,3999999999.00000000{extra},{sizes}\n"
}

test "a feature is used if it varies on paper, and only then" (
  market: Market,
  multiples: List<Digit>,
  does_vary: Bool,
) {
  levels = List.filled_by(10, index => "bid_size_{index + 1},ask_size_{index + 1}").join(",")
  var file = "time_ms,bid_price_1,ask_price_1,{levels},buy_volume,sell_volume\n"
  file.add(market.line(0, 1, 0))
  for index, multiple in multiples { file.add(market.line(1 + index, multiple, 0)) }
  file.add(market.line(1 + multiples.size, 1, if does_vary { 1 } else { 0 }))

  var history = History.new(3s), rows = List<Row>()
  for snapshot in read_files([file]).snapshots {
    rows.push(Row { ..row_with(:up), features: history.observe(snapshot) })
  }

  scale = Scaling.fit(rows, Feature.all)
  for feature in Feature.all { expect scale.is_used(feature) == does_vary }
}
