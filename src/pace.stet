// Works out max_age=auto from the recorder's usual time between snapshots.
import ./folds { Length }
import ./recording { Snapshot }

// Returns the median time from one snapshot to the next, and the shorter of two middle ones. Steps
// of zero don't count, so it's none if all of the snapshots share a time.
fn median_step(snapshots: [Snapshot]) -> Length? {
  var steps = List<Length>()
  for index in 1..snapshots.size {
    if Length.of(snapshots[index].time - snapshots[index - 1].time) is some(step) {
      steps.push(step)
    }
  }

  if steps.is_empty() { return none }
  steps.sort_by_int(step => step.micros())
  steps[(steps.size - 1) / 2]
}
