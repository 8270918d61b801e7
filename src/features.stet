// The features that a model can use, and how each is worked out from the snapshots so far.
import ./durations { Length }
import ./recording { Coverage, Snapshot, Volumes, imbalance }

pub table Feature | levels: Int | needs_volumes: Bool | description: Str {
  spread          | 0           | false               | "best ask minus best bid"
  imb1            | 1           | false               | "imbalance of bid and ask sizes at the best level"
  imb3            | 3           | false               | "imbalance over the best 3 levels"
  imb5            | 5           | false               | "imbalance over the best 5 levels"
  imb10           | 10          | false               | "imbalance over the best 10 levels"
  flow            | 0           | true                | "imbalance of buys and sells during the lookback"
  momentum        | 0           | false               | "return of the mid-price during the lookback"
}

// The most that rounding alone can make a feature's standard deviation. An imbalance comes from
// sums of floats, whose errors grow with a long lookback. The others come from exact prices.
pub fn Feature.noise(self) -> F64 {
  match self {
    :spread | :momentum => 0.0
    :imb1 | :imb3 | :imb5 | :imb10 | :flow => 1e-9
  }
}

pub fn names(listed: [Feature]) -> List<Text> { listed.map(feature => "{feature.name}") }

// Returns the features that a recording has the columns for.
pub fn available(coverage: Coverage) -> List<Feature> {
  Feature.all.filter(feature => {
    feature.levels <= coverage.levels and (coverage.has_volumes or not feature.needs_volumes)
  })
}

pub const feature_count = Feature.all.size

// One number for each feature, in the table's order.
pub data FeatureVector { values: [F64; feature_count] = [0.0; feature_count] }
pub FeatureVector is vector

pub fn FeatureVector.of(value: fn(Feature) -> F64) -> FeatureVector {
  var vector = FeatureVector {}
  for feature in Feature.all { vector.values[Int(feature)] = value(feature) }
  vector
}

pub fn FeatureVector.get(self, feature: Feature) -> F64 { @values[Int(feature)] }

pub fn FeatureVector.times(self, other: FeatureVector) -> FeatureVector {
  var product = FeatureVector {}
  for index in 0..feature_count { product.values[index] = @values[index] * other.values[index] }
  product
}

pub fn FeatureVector.dot(self, other: FeatureVector) -> F64 {
  var total = 0.0
  for index in 0..feature_count { total += @values[index] * other.values[index] }
  total
}

data Entry { time: Moment, doubled_mid: Int, volumes: Volumes }

// The snapshots of the last lookback window. It's given them one at a time, so a feature can't see
// a later one.
//
// The queue is two stacks, which lets it total the volumes without ever subtracting. A running
// total would keep the rounding error of a huge volume long after it had left the window.
pub type History {
  lookback: Length,
  older: List<Entry>,  // newest first, and each `volumes` includes the entries before it
  newer: List<Entry>,  // oldest first
  newer_volumes: Volumes,
  start_mid: Int?,  // doubled, as of the window's start, or else the recording's
}

pub fn History.new(lookback: Length) -> History {
  History { lookback, older: [], newer: [], newer_volumes: Volumes {}, start_mid: none }
}

// Adds the next snapshot, and returns its features.
pub fn History.observe(edit self, snapshot: Snapshot) -> FeatureVector {
  doubled_mid = snapshot.doubled_mid()
  @newer.push(Entry { time: snapshot.time, doubled_mid, volumes: snapshot.volumes })
  @newer_volumes += snapshot.volumes
  @drop_expired(snapshot.time)

  start_mid = @start_mid else doubled_mid
  @start_mid = start_mid
  volumes = @newer_volumes + (@older.last()?.volumes else Volumes {})
  FeatureVector.of(feature => match feature {
    :spread => F64(snapshot.ask - snapshot.bid)
    :imb1 => snapshot.imbalances[0]
    :imb3 => snapshot.imbalances[1]
    :imb5 => snapshot.imbalances[2]
    :imb10 => snapshot.imbalances[3]
    :flow => imbalance(volumes.bought, volumes.sold)
    :momentum => F64(doubled_mid - start_mid) / F64(start_mid)
  })
}

// `observe` as a function of values, since a claim can't make a call that edits.
fn observed(history: History, snapshot: Snapshot) -> (History, FeatureVector)? {
  var next = copy history
  vector = next.observe(snapshot)
  (next, vector)
}

// What a new History becomes when it's shown just these snapshots, and the features of the last.
// It's none only if `observe` panics.
pub spec fn replay(past: [Snapshot], lookback: Length) -> (History, FeatureVector)? {
  last = past.last() else return (History.new(lookback), FeatureVector {})
  observed((try replay(past[..past.size - 1], lookback)).0, last)
}

fn History.drop_expired(edit self, now: Moment) {
  loop {
    if @older.is_empty() { @refill_older() }
    oldest = @older.last() else panic("the newest entry is always within the lookback")
    if now - oldest.time < @lookback { return }
    @start_mid = oldest.doubled_mid
    _ = @older.pop()
  }
}

fn History.refill_older(edit self) {
  var volumes = Volumes {}
  while @newer.pop() is some(entry) {
    volumes += entry.volumes
    @older.push(Entry { ..entry, volumes })
  }

  @newer_volumes = Volumes {}
}
