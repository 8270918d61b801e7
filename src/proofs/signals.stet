part of signals

pub proof fn none_before_period(past: [Snapshot], strategy: Strategy) {
  require every snapshot in past { snapshot.time < strategy.period.start }

  claim signals_of(past, strategy).is_empty()

  if not past.is_empty() { none_before_period(past[..past.size - 1], strategy) }
}

proof fn none_after_period(past: [Snapshot], count: Int, strategy: Strategy) {
  require 0 <= count <= past.size
  require every index in count..past.size { past[index].time >= strategy.period.end }

  claim signals_of(past, strategy) == signals_of(past[..count], strategy)

  if count < past.size { none_after_period(past[..past.size - 1], count, strategy) }
}

// The signals of the first `count` snapshots.
pub spec fn among_first(found: [Signal], count: Int) -> [Signal] {
  found.filter(signal => signal.index < count)
}

// The signals of the first `count` snapshots depend on no later one.
pub proof fn signals_ignore_later(past: [Snapshot], count: Int, strategy: Strategy) {
  require 0 <= count <= past.size

  claim among_first(signals_of(past, strategy), count) == signals_of(past[..count], strategy)

  if count < past.size { signals_ignore_later(past[..past.size - 1], count, strategy) }
}
