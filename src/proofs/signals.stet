part of signals

pub proof fn none_before_period(past: [Snapshot], strategy: Strategy) {
  require every snapshot in past { snapshot.time < strategy.period.start }

  claim signals_of(past, strategy).is_empty()

  if not past.is_empty() { none_before_period(past[..past.size - 1], strategy) }
}

proof fn none_after_period(past: [Snapshot], count: Int, strategy: Strategy) {
  require 0 <= count <= past.size
  require every index in count..past.size { past[index].time >= strategy.period.end }

  claim signals_of(past, strategy) == signals_of(past[..count], strategy)

  if count < past.size { none_after_period(past[..past.size - 1], count, strategy) }
}

// The signals of the first `count` snapshots.
pub spec fn among_first(found: [Signal], count: Int) -> [Signal] {
  found.filter(signal => signal.index < count)
}

// The signals of the first `count` snapshots depend on no later one.
pub proof fn signals_ignore_later(past: [Snapshot], count: Int, strategy: Strategy) {
  require 0 <= count <= past.size

  claim among_first(signals_of(past, strategy), count) == signals_of(past[..count], strategy)

  if count < past.size { signals_ignore_later(past[..past.size - 1], count, strategy) }
}

// The signals are the same under another max_age, if that passes over the same snapshots.
pub proof fn signals_ignore_limit(
  snapshots: [Snapshot],
  count: Int,
  strategy: Strategy,
  limit: Length,
) {
  spec timing = strategy.timing

  require recording.is_in_order(snapshots), 0 <= count <= snapshots.size
  require every now in snapshots {
    age = book_age.age_at(snapshots, now.time.micros() - timing.lookback.micros()) else 0
    if now.time >= strategy.period.start and strategy.period.end - now.time >= timing.horizon {
      (age > timing.max_age.micros()) == (age > limit.micros())
    }
  }

  decreases count

  spec other = Strategy { ..strategy, timing: Timing { ..timing, max_age: limit } }
  claim signals_of(snapshots[..count], strategy) == signals_of(snapshots[..count], other)

  if count > 0 { signals_ignore_limit(snapshots, count - 1, strategy, limit) }
}
