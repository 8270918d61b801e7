// Measures what trades made or lost, in basis points of each one's opening mid-price.
import ./recording { Snapshot }
import ./signals { Side }
import ./terms { Fee }

// `net` is `move` less `spread` and `fee`.
pub data Profit { move: F64 = 0.0, spread: F64 = 0.0, fee: F64 = 0.0, net: F64 = 0.0 }
pub Profit is vector

// A fee's units are hundredths of a basis point.
const fee_units_in_whole = 1_000_000

// The amounts are exact until they're divided, so a trade that breaks even has a net of exactly 0.
pub fn Profit.new(side: Side, opening: Snapshot, closing: Snapshot, rate: Fee) -> Profit {
  rise = closing.doubled_mid() - opening.doubled_mid()
  (doubled_move, prices) = match side {
    :buy => (rise, opening.ask + closing.bid)
    :sell => (-rise, opening.bid + closing.ask)
  }

  // Each amount is doubled, as the mid-price is, and then multiplied by `fee_units_in_whole`.
  spreads = (opening.ask - opening.bid) + (closing.ask - closing.bid)
  move = i128(doubled_move) * fee_units_in_whole
  spread = i128(spreads.units) * fee_units_in_whole
  fee = i128(prices.units) * 2 * rate.units
  basis_point = F64(opening.doubled_mid()) * F64(fee_units_in_whole / 10_000)
  Profit { move: F64(move), spread: F64(spread), fee: F64(fee), net: F64(move - spread - fee) }
    / basis_point
}

pub data Tally {
  buys: Int = 0,
  sells: Int = 0,
  wins: Int = 0,
  waits: Int = 0,
  mean: Profit = Profit {},
  squares: F64 = 0.0,  // the sum of the nets' squared deviations from their mean
}

pub fn Tally.count(self) -> Int { @buys + @sells }

pub fn Tally.add(edit self, side: Side, profit: Profit, has_waited: Bool) {
  match side {
    :buy => @buys += 1
    :sell => @sells += 1
  }

  if profit.net > 0.0 { @wins += 1 }
  if has_waited { @waits += 1 }

  // This is Welford's method, which gives equal nets a margin of exactly 0.
  deviation = profit - @mean
  @mean += deviation / F64(@count())
  @squares += deviation.net * (profit.net - @mean.net)
}

pub fn Tally.share_won(self) -> F64 { F64(@wins) / F64(@count()) }

// Returns two standard errors of the mean net, or none for fewer than two trades.
pub fn Tally.margin(self) -> F64? {
  if @count() < 2 { return none }
  variance = @squares / F64(@count() - 1)
  2.0 * (variance / F64(@count())).sqrt()
}

pub table Verdict | sentence: Str {
  too_few         | "There are too few trades to judge."
  made_money      | "The trades made money."
  lost_money      | "The trades lost money."
  luck            | "The result could be luck."
}

const fewest_to_judge = 30

pub fn Tally.verdict(self) -> Verdict {
  if @count() < fewest_to_judge { return :too_few }
  margin = @margin() else panic("two trades have a margin")
  if @mean.net > margin { :made_money } else if @mean.net < -margin { :lost_money } else { :luck }
}
