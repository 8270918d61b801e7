// Decides which snapshots begin a trade, and which way. It reads the snapshots and not the rows,
// since whether a snapshot becomes a row depends on its future.
import ./dataset { Timing }
import ./features { History }
import ./folds { Length, Period }
import ./model { Forecast, Model }
import ./recording { Recording }
import ./terms { Threshold }

pub type Side = buy | sell

// A snapshot that begins a trade, with its position among the kept snapshots.
pub data Signal { index: Size, time: Moment, side: Side }

// How one fold trades during its test period.
pub data Strategy { fitted: Model, period: Period, timing: Timing, threshold: Threshold }

// Returns none if the forecast isn't sure enough either way.
fn side_for(forecast: Forecast, threshold: Threshold) -> Side? {
  least = F64(threshold.units) / 10_000.0
  if forecast.chance_of_up() >= least { return :buy }
  if forecast.chance_of_down() >= least { :sell } else { none }
}

// Whether a trade that's begun now would follow the last one, and be due to close within the
// period.
fn Strategy.has_room(self, now: Moment, last: Signal?) -> Bool {
  if last is some(signal) and now - signal.time < @timing.horizon { return false }
  now >= @period.start and @period.end - now >= @timing.horizon
}

// Whether the book one lookback before `now` is more than max_age old.
fn has_stale_lookback(recorded: Recording, now: Moment, timing: Timing) -> Bool {
  passed = recorded.snapshots.partition_point(other => now - other.time >= timing.lookback)
  recorded.snapshots[..passed].last() is some(book)
    and (now - book.time) - timing.lookback > timing.max_age
}

// Goes through a recording once, for all of its folds. It starts at the first snapshot, as the
// dataset does, so that a snapshot has exactly the features of its row.
pub type Scanner { history: History, seen: Size }

pub fn Scanner.new(lookback: Length) -> Scanner {
  Scanner { history: History.new(lookback), seen: 0 }
}

// Returns the signals of the strategy's period, which has to be after any that was scanned before.
pub fn Scanner.scan(edit self, recorded: Recording, strategy: Strategy) -> List<Signal> {
  var found = List<Signal>()
  while recorded.snapshots.get(@seen) is some(now) and now.time < strategy.period.end {
    vector = @history.observe(now)
    if strategy.has_room(now.time, found.last())
        and side_for(strategy.fitted.forecast(vector), strategy.threshold) is some(side)
        and not has_stale_lookback(recorded, now.time, strategy.timing) {
      found.push(Signal { index: @seen, time: now.time, side })
    }

    @seen += 1
  }

  found
}
