part of trades

// A fill that's due no later than another comes no later, however long either waits.
proof fn fills_keep_order(
  recorded: Recording,
  one: Fill,
  next: Fill,
  due: Int,
  next_due: Int,
  max_age: Length,
) {
  require one.is_for(recorded, due, max_age), next.is_for(recorded, next_due, max_age)
  require due <= next_due

  claim one.precedes(next)

  recording.mid_returns_by_kept_snapshot(recorded.added, due, next_due)
  if recorded.snapshots.last_where(book => book.time.micros() <= next_due) is some(book) {
    recording.mid_returns_by_kept_snapshot(recorded.added, book.time.micros(), next_due)
  }
}

// However long a trade waits to close, it does so before one that's begun a horizon later opens.
pub proof fn closes_first(
  recorded: Recording,
  one: Trade,
  next: Trade,
  timing: Timing,
  delay: Delay,
) {
  require one.is_filled(recorded, timing, delay), next.is_filled(recorded, timing, delay)
  require next.signal.time - one.signal.time >= timing.horizon

  claim one.closing.precedes(next.opening)

  closes = one.signal.time.micros() + timing.horizon.micros()
  opens = next.signal.time.micros() + delay.micros()
  fills_keep_order(recorded, one.closing, next.opening, closes, opens, timing.max_age)
}
