// Snapshots and recordings for the tests of several modules.
import ./recording { Price, Recording, Snapshot, Volumes }

// Returns a balanced book with no trades and a spread of 1.
pub fn snapshot_at(second: Int, bid: Int) -> Snapshot {
  Snapshot {
    time: Moment.from_seconds(second),
    bid: Price(bid),
    ask: Price(bid + 1),
    imbalances: [0.0; 4],
    traded: Volumes {},
  }
}

pub fn recording_of(snapshots: [Snapshot]) -> Recording {
  var recorded = Recording.new()
  for snapshot in snapshots { recorded.add(snapshot) }
  recorded
}
