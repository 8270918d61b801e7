part of recording

pub spec fn earlier_than(snapshots: [Snapshot], moment: Moment) -> [Snapshot] {
  snapshots.filter(snapshot => snapshot.time < moment)
}

// What's kept before a moment, with its volumes, depends only on what was added before it.
pub proof fn keeping_ignores_later(added: [Snapshot], moment: Moment) {
  require is_in_order(added)

  claim identical(earlier_than(kept_from(added), moment), kept_from(earlier_than(added, moment)))

  if added.last() is some(last) {
    before = added[..added.size - 1]
    keeping_ignores_later(before, moment)
    if last.time < moment { prove identical(earlier_than(before, moment), before) }
  }
}

// In time order, the snapshots before a moment are those at the start.
pub proof fn earlier_come_first(snapshots: [Snapshot], moment: Moment) {
  require is_in_order(snapshots)

  spec count = earlier_than(snapshots, moment).size
  claim count <= snapshots.size and identical(earlier_than(snapshots, moment), snapshots[..count])
  claim every index, snapshot in snapshots { (index < count) == (snapshot.time < moment) }

  if snapshots.last() is some(last) {
    before = snapshots[..snapshots.size - 1]
    earlier_come_first(before, moment)
  }
}

// What's kept of the first `count` snapshots depends on no later one.
pub proof fn kept_come_first(added: [Snapshot], count: Int) {
  require 0 <= count <= added.size

  spec kept = kept_from(added[..count])
  claim kept.size <= kept_from(added).size and identical(kept_from(added)[..kept.size], kept)

  if count < added.size { kept_come_first(added[..added.size - 1], count) }
}

// Once the first `count` snapshots have reached a moment, no later one is before it.
pub proof fn earlier_are_among_first(added: [Snapshot], count: Int, moment: Moment) {
  require is_in_order(added), 0 < count <= added.size, added[count - 1].time >= moment

  claim identical(earlier_than(added, moment), earlier_than(added[..count], moment))

  if count < added.size {
    earlier_are_among_first(added[..added.size - 1], count, moment)
  }
}

pub proof fn kept_are_no_later(added: [Snapshot], moment: Moment) {
  require every snapshot in added { snapshot.time < moment }

  claim every kept in kept_from(added) { kept.time < moment }

  if not added.is_empty() { kept_are_no_later(added[..added.size - 1], moment) }
}

// A book that has no mid-price gets one back only by a snapshot that's kept.
pub proof fn mid_returns_by_kept_snapshot(added: [Snapshot], earlier: Int, later: Int) {
  require is_in_order(added), earlier <= later

  claim if lacks_mid_at(added, earlier) and not lacks_mid_at(added, later) {
    any kept in kept_from(added) { earlier < kept.time.micros() <= later }
  }

  if not added.is_empty() {
    mid_returns_by_kept_snapshot(added[..added.size - 1], earlier, later)
  }
}
