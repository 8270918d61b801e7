// Scores forecasts against the moves that followed.
import ./dataset { Move }
import ./model { Forecast }

pub const bin_count = 10

// The forecasts whose chance of up fell in one tenth of the range from 0 to 1.
pub data Bin { rows: Int = 0, ups: Int = 0, total_chance: F64 = 0.0 }

pub fn Bin.mean_chance(self) -> F64 { @total_chance / F64(@rows) }

pub fn Bin.share_up(self) -> F64 { F64(@ups) / F64(@rows) }

pub data Scores {
  rows: Int = 0,
  hits: Int = 0,
  total_loss: F64 = 0.0,
  bins: [Bin; bin_count] = [Bin {}; bin_count],
}

// `add` as a function of values, since a claim can't make a call that edits.
fn added(tally: Scores, forecast: Forecast, move: Move) -> Scores? {
  var next = tally
  next.add(forecast, move)
  next
}

// The scores of these forecasts and no others. It's none only if `add` panics.
pub spec fn scores_for(forecasts: [(Forecast, Move)]) -> Scores? {
  claim if result is some(tally) {
    tally.rows == forecasts.size
      and tally.hits
        == forecasts.count(((forecast, move)) => (forecast.log_odds >= 0.0) == (move == :up))
  }

  (forecast, move) = forecasts.last() else return Scores {}
  added(try scores_for(forecasts[..forecasts.size - 1]), forecast, move)
}

pub fn Scores.add(edit self, forecast: Forecast, move: Move) {
  @rows += 1
  if forecast.call() == move { @hits += 1 }
  @total_loss += forecast.log_loss(move)

  chance = forecast.chance_of_up()
  tenths =
    (chance * F64(bin_count)).floor().to_int(0, bin_count) else panic("a chance is from 0 to 1")
  edit bin = @bins[min(tenths, bin_count - 1)]  // A chance of exactly 1 belongs in the last bin.
  bin.rows += 1
  if move == :up { bin.ups += 1 }
  bin.total_chance += chance
}

// Adds another fold's forecasts to these.
pub fn Scores.merge(edit self, other: Scores) {
  @rows += other.rows
  @hits += other.hits
  @total_loss += other.total_loss
  for index, edit bin in @bins {
    bin.rows += other.bins[index].rows
    bin.ups += other.bins[index].ups
    bin.total_chance += other.bins[index].total_chance
  }
}

pub fn Scores.hit_rate(self) -> F64 { F64(@hits) / F64(@rows) }

pub fn Scores.log_loss(self) -> F64 { @total_loss / F64(@rows) }

// Returns the gap between a bin's mean chance and its share of ups, averaged over the rows.
pub fn Scores.calibration_error(self) -> F64 {
  @bins.sum(bin => (bin.total_chance - F64(bin.ups)).abs()) / F64(@rows)
}
