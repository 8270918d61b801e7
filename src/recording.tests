import ./samples { recording_of, snapshot_at }

expect imbalance(3.0, 1.0) == 0.5
expect imbalance(0.0, 2.0) == -1.0
expect imbalance(0.0, 0.0) == 0.0

test "snapshots may share a time, but can't go back in time" {
  var recorded = recording_of([snapshot_at(5, 100), snapshot_at(5, 101)])
  expect recorded.add(snapshot_at(4, 100), "") fails :out_of_order
  expect recorded.snapshots.size == 2
}

test "a snapshot that's left out counts for the time order" {
  var recorded = recording_of([snapshot_at(5, 100), Snapshot { ..snapshot_at(9, 100), ask: 99 }])
  expect recorded.add(
    Snapshot { ..snapshot_at(7, 100), ask: each(101, 99) },
    "",
  ) fails :out_of_order
  recorded.add(snapshot_at(9, 100), "")
  expect recorded.snapshots.size == 2 and recorded.left_out == 1
}

test "another symbol is the reason that's given, even if its snapshot is out of order" {
  var recorded = Recording.new()
  recorded.add(snapshot_at(5, 100), "ES")
  expect recorded.add(snapshot_at(each(4, 6), 100), "NQ") fails :other_symbol("NQ", "ES")
}

test "a mid-price is exact" {
  wide = Snapshot { ..snapshot_at(0, 1), bid: 0.1, ask: 0.7 }
  narrow = Snapshot { ..snapshot_at(0, 1), bid: 0.3, ask: 0.5 }
  expect wide.doubled_mid() == narrow.doubled_mid()
}

test "a crossed or one-sided book is left out, and its volumes go to the next snapshot" {
  volumes = Volumes { bought: 2.0, sold: 1.0 }
  recorded = recording_of([
    Snapshot { ..snapshot_at(0, 100), ask: 99, volumes },
    Snapshot { ..snapshot_at(1, 100), bid: 0, volumes },
    Snapshot { ..snapshot_at(2, 100), ask: 0, volumes },
    Snapshot { ..snapshot_at(3, 100), ask: 100, volumes },
    Snapshot { ..snapshot_at(4, 100), volumes },
  ])

  expect recorded.left_out == 3
  expect recorded.snapshots.map(snapshot => snapshot.volumes) == [volumes * 4, volumes]
  expect recorded.period() == Period { start: Moment.from_seconds(3), end: Moment.from_seconds(4) }
}
