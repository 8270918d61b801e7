import ./recording { Price }
import ./samples { snapshot_at }

fn book(bid: Price, ask: Price) -> Snapshot { Snapshot { ..snapshot_at(0, 1), bid, ask } }

test "a buy pays the opening ask and gets the closing bid, and a sell the reverse" {
  (opening, closing) = (book(99, 101), book(103, 107))
  expect Profit.new(:buy, opening, closing, 25)
    == Profit { move: 500.0, spread: 300.0, fee: 51.0, net: 149.0 }
  expect Profit.new(:sell, opening, closing, 25)
    == Profit { move: -500.0, spread: 300.0, fee: 51.5, net: -851.5 }
}

test "exactly breaking even nets 0, and a billionth more is above it" {
  // The fee is 1bp of 9,999 and of 10,001, which is the whole gain of 2.
  (low, high) = (book(9998.7, 9999), book(10_001, 10_001.3))
  expect Profit.new(:buy, low, high, 1).net == 0.0
  expect Profit.new(:sell, high, low, 1).net == 0.0
  expect Profit.new(:buy, low, book(10_001.000000001, 10_001.3), 1).net > 0.0
  expect Profit.new(:buy, book(0.1, 0.3), book(0.3, 0.7), 0).net == 0.0
}

test "the most extreme prices and fee are measured" {
  (least, most) = (book(0.000000001, 0.000000001), book(4_000_000_000, 4_000_000_000))
  expect Profit.new(:sell, most, most, 1000).net.is_near(-2000.0, 1e-9)
  expect Profit.new(:sell, most, least, 1000).net.is_near(9000.0, 1e-9)
  expect Profit.new(:buy, least, most, 1000).net.is_near(3.6e22, 1e9)

  wide = book(0.000000001, 4_000_000_000)
  expect Profit.new(:buy, wide, wide, 0).spread.is_near(20_000.0, 1e-9)
}

fn tally_of(nets: [F64]) -> Tally {
  var tally = Tally {}
  for net in nets { tally.add(:buy, Profit { net }, has_waited: false) }
  tally
}

test "a tally counts each side, the wins and the waits, and averages each figure" {
  var tally = Tally {}
  tally.add(:buy, Profit { move: 9.0, spread: 1.0, fee: 2.0, net: 6.0 }, has_waited: false)
  tally.add(:sell, Profit { move: 3.0, spread: 1.0, fee: 2.0, net: 0.0 }, has_waited: true)
  tally.add(:sell, Profit { move: 3.0, spread: 4.0, fee: 2.0, net: -3.0 }, has_waited: true)
  expect (tally.buys, tally.sells, tally.wins, tally.waits) == (1, 2, 1, 2)
  expect tally.mean == Profit { move: 5.0, spread: 2.0, fee: 2.0, net: 1.0 }
}

test "the margin is two standard errors, from the sample standard deviation" {
  expect tally_of([]).margin() is none and tally_of([5.0]).margin() is none
  expect tally_of([1.0, 4.0]).margin() == 3.0
  expect tally_of([1e9 + 1.0, 1e9 + 4.0]).margin() == 3.0
  expect tally_of(List.filled(1000, 0.1)).margin() == 0.0
}

test "it takes 30 trades to judge" {
  expect tally_of(List.filled(each(0, 1, 29), 1.0)).verdict() == :too_few
  expect tally_of(List.filled(30, 1e-9)).verdict() == :made_money
  expect tally_of(List.filled(30, -1e-9)).verdict() == :lost_money
  expect tally_of(List.filled(30, 0.0)).verdict() == :luck
}

test "a net has to be beyond the margin, and not just at it" {
  (net, verdict): (F64, Verdict) =
    each((2.00001, :made_money), (2.0, :luck), (-2.0, :luck), (-2.00001, :lost_money))
  tally = Tally { buys: 15, sells: 15, mean: Profit { net }, squares: 29.0 * 30.0 }
  expect tally.margin() == 2.0 and tally.verdict() == verdict
}
