// Snapshots, recordings, rows and runs, as values, for the tests of several modules.
import random
import ./dataset { Move, Row }
import ./durations { Length }
import ./experiment { Experiment, FoldResult, MinRows }
import ./features { Feature, FeatureVector }
import ./folds { Layout }
import ./recording { Price, Recording, Snapshot, Volumes }
import ./recording_csv { FileReader }

// Returns a balanced book with no volume and a spread of 1.
pub fn snapshot_at(second: Int, bid: Int) -> Snapshot {
  Snapshot {
    time: Moment.from_seconds(second),
    bid: Price(bid),
    ask: Price(bid + 1),
    imbalances: [0.0; 4],
    volumes: Volumes {},
  }
}

// Returns a snapshot for each second from 0 to 1,000. The price follows the sign of the best
// level's imbalance with this chance, and everything else is noise.
pub fn market(seed: Int, obedience: F64) -> List<Snapshot> {
  var rng = random.new(seed), bid = 5000, snapshots = List<Snapshot>()
  for second in 0..=1000 {
    imbalances = [rng.float() - 0.5, rng.float(), rng.float(), rng.float()]
    volumes = Volumes { bought: rng.float(), sold: rng.float() }
    snapshots.push(Snapshot { ..snapshot_at(second, bid), imbalances, volumes })
    bid += if (imbalances[0] > 0.0) == rng.chance(obedience) { 1 } else { -1 }
  }

  snapshots
}

pub fn recording_of(snapshots: [Snapshot]) -> Recording {
  var recorded = Recording.new()
  for snapshot in snapshots { recorded.add(snapshot, "") }
  recorded
}

pub fn read_files(files: [Str]) -> Recording {
  var recorded = Recording.new()
  for file in files {
    var reader = FileReader.new()
    for line in file.split('\n') { reader.add_line(concat([line, "\n"]), edit recorded) }
    reader.finish()
  }

  recorded
}

// Returns a row whose other features are 0.
pub fn row_with(move: Move, spread: F64 = 0.0, imb1: F64 = 0.0, flow: F64 = 0.0) -> Row {
  vector = FeatureVector.of(feature => match feature {
    :spread => spread
    :imb1 => imb1
    :flow => flow
    else => 0.0
  })

  Row { time: Moment.epoch(), features: vector, move, label_time: Moment.epoch() }
}

// The test periods are the recording's last three of 200 seconds. In a `market`, they begin at 400,
// 600 and 800 seconds.
pub fn three_folds(
  horizon: Length = 1s,
  lookback: Length = 5s,
  min_rows: MinRows = 10,
  max_age: Length = 1m,
) -> Experiment {
  layout = Layout { horizon, training: 300s, testing: 200s, count: 3 }
  Experiment { chosen: Feature.all, lookback, layout, min_rows, max_age }
}

pub fn outcomes_of(snapshots: [Snapshot], asked: Experiment) -> List<FoldResult> {
  (experiment.run(recording_of(snapshots), asked) else panic("the folds fit")).fold_results
}
