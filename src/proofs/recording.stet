part of recording

pub spec fn earlier_than(snapshots: [Snapshot], moment: Moment) -> [Snapshot] {
  snapshots.filter(snapshot => snapshot.time < moment)
}

// What's kept before a moment, with its trades, depends only on what was added before it.
pub proof fn keeping_ignores_later(added: [Snapshot], moment: Moment) {
  require is_in_order(added)

  claim identical(earlier_than(kept_from(added), moment), kept_from(earlier_than(added, moment)))

  if added.last() is some(last) {
    before = added[..added.size - 1]
    keeping_ignores_later(before, moment)
    if last.time < moment { prove identical(earlier_than(before, moment), before) }
  }
}

// In time order, the snapshots before a moment are those at the start.
pub proof fn earlier_come_first(snapshots: [Snapshot], moment: Moment) {
  require is_in_order(snapshots)

  spec count = earlier_than(snapshots, moment).size
  claim count <= snapshots.size and identical(earlier_than(snapshots, moment), snapshots[..count])
  claim every index, snapshot in snapshots { (index < count) == (snapshot.time < moment) }

  if snapshots.last() is some(last) {
    before = snapshots[..snapshots.size - 1]
    earlier_come_first(before, moment)
  }
}
