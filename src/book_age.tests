import ./samples { recording_of, snapshot_at }

test "a book is good until it's more than max_age old, to the microsecond" {
  book = Moment.from_seconds(10)
  expect not is_too_old(book, 12_000_000, 2s) and is_too_old(book, 12_000_001, 2s)
  expect not is_too_old(none, 12_000_001, 2s)
}

test "the longest lookback starts before the earliest book" {
  earliest = Moment.checked_from_micros(-(1 << 59)) else panic("it's in range")
  recorded = recording_of([Snapshot { ..snapshot_at(0, 100), time: earliest }])
  timing = Timing { horizon: 1s, lookback: Duration.from_seconds(Int.max_value()), max_age: 1s }
  expect book_time_at(recorded, timing.lookback_start(Moment.epoch())) is none
}
