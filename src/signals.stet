// Decides which snapshots begin a trade, and which way. It reads the snapshots and not the rows,
// since whether a snapshot becomes a row depends on its future.
part proofs/signals

import ./book_age { Timing }
import ./durations { Length }
import ./features { History }
import ./folds { Period }
import ./model { Forecast, Model }
import ./recording { Recording, Snapshot }
import ./terms { Threshold }

pub type Side = buy | sell

// A snapshot that begins a trade, with its position among the kept snapshots.
pub data Signal { index: Size, time: Moment, side: Side }

// How one fold trades during its test period.
pub data Strategy { fitted: Model, period: Period, timing: Timing, threshold: Threshold }

// The side that the last snapshot of `past` trades on, given the signals before it.
spec fn side_at(past: [Snapshot], earlier: [Signal], strategy: Strategy) -> Side? {
  now = (try past.last()).time.micros()
  horizon = strategy.timing.horizon.micros()
  if now < strategy.period.start.micros() or now + horizon > strategy.period.end.micros() {
    return none
  }

  if earlier.last() is some(last) and now < last.time.micros() + horizon { return none }
  age = book_age.age_at(past, now - strategy.timing.lookback.micros()) else 0
  if age > strategy.timing.max_age.micros() { return none }
  vector = (try features.replay(past, strategy.timing.lookback)).1
  side_for(strategy.fitted.forecast(vector), strategy.threshold)
}

// The signals of these snapshots. Each is decided by the snapshots up to it.
pub spec fn signals_of(past: [Snapshot], strategy: Strategy) -> [Signal] {
  claim every signal in result { signal.index < past.size }

  now = past.last() else return []
  earlier = signals_of(past[..past.size - 1], strategy)
  side = side_at(past, earlier, strategy) else return earlier
  earlier + [Signal { index: past.size - 1, time: now.time, side }]
}

// Returns none if the forecast isn't sure enough either way.
fn side_for(forecast: Forecast, threshold: Threshold) -> Side? {
  least = F64(threshold.units) / 10_000.0
  if forecast.chance_of_up() >= least { return :buy }
  if forecast.chance_of_down() >= least { :sell } else { none }
}

// Whether a trade that's begun now would follow the last one, and be due to close within the
// period.
fn Strategy.has_room(self, now: Moment, last: Signal?) -> Bool {
  if last is some(signal) and now - signal.time < @timing.horizon { return false }
  now >= @period.start and @period.end - now >= @timing.horizon
}

fn has_stale_lookback(recorded: Recording, now: Moment, timing: Timing) -> Bool {
  timing.rejects_signal(now, book_age.book_time_at(recorded, timing.lookback_start(now)))
}

// Goes through a recording once, for all of its folds. It starts at the first snapshot, as the
// dataset does, so that a snapshot has exactly the features of its row.
pub type Scanner { history: History, seen: Size }

// Whether it has been shown a run of these snapshots from their start, all earlier than `moment`.
pub spec fn Scanner.is_before(
  self,
  snapshots: [Snapshot],
  lookback: Length,
  moment: Moment,
) -> Bool {
  @seen <= snapshots.size
    and (@seen == 0 or snapshots[@seen - 1].time < moment)
    and features.replay(snapshots[..@seen], lookback) is some(replayed)
    and identical(replayed.0, @history)
}

pub fn Scanner.new(lookback: Length) -> Scanner {
  Scanner { history: History.new(lookback), seen: 0 }
}

// Returns the signals of the strategy's period.
pub fn Scanner.scan(edit self, recorded: Recording, strategy: Strategy) -> List<Signal> {
  spec snapshots = recorded.snapshots
  spec lookback = strategy.timing.lookback
  proved require @is_before(snapshots, lookback, strategy.period.start)
  proved require strategy.period.start <= strategy.period.end

  claim result == signals_of(snapshots, strategy)
  claim @is_before(snapshots, lookback, strategy.period.end)

  // Each trade's horizon lies within the period, and is over when the next one begins.
  claim every signal in result {
    strategy.period.start <= signal.time
      and strategy.period.end - signal.time >= strategy.timing.horizon
  }

  claim every later, after in result {
    every before in result[..later] { after.time - before.time >= strategy.timing.horizon }
  }

  proof none_before_period(snapshots[..@seen], strategy)
  var found = List<Signal>()
  while recorded.snapshots.get(@seen) is some(now) and now.time < strategy.period.end {
    invariant @is_before(snapshots, lookback, strategy.period.end)
    invariant found == signals_of(snapshots[..@seen], strategy)
    invariant every signal in found {
      strategy.period.start <= signal.time
        and strategy.period.end - signal.time >= strategy.timing.horizon
    }

    invariant every later, after in found {
      every before in found[..later] { after.time - before.time >= strategy.timing.horizon }
    }

    vector = @history.observe(now)
    prove identical(features.replay(snapshots[..@seen + 1], lookback), (@history, vector))
    if strategy.has_room(now.time, found.last())
        and side_for(strategy.fitted.forecast(vector), strategy.threshold) is some(side)
        and not has_stale_lookback(recorded, now.time, strategy.timing) {
      found.push(Signal { index: @seen, time: now.time, side })
    }

    @seen += 1
  }

  proof none_after_period(snapshots, @seen, strategy)
  found
}
