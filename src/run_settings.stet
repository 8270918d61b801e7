// The settings of a run, as one line of NAME=VALUE words that the user edits.
import ./durations { Length }
import ./experiment { Experiment, MinRows }
import ./features { Feature }
import ./folds { FoldCount, Layout }
import ./pace { UsualStep }
import ./recording { Recording }
import ./terms { Delay, Fee, Terms, Threshold, TwoPlaces }

pub data Settings {
  chosen: List<Feature>,
  horizon: Length = 10s,
  lookback: Length = 30s,
  training: Length? = none,  // none is "auto"
  testing: Length? = none,
  folds: FoldCount = 5,
  min_rows: MinRows = 30,
  max_age: Length? = 1m,         // none is "auto"
  threshold: Threshold? = none,  // none is "off"
  fee: Fee = 0,
  delay: Delay = 0s,
}

pub table Key | description: Str {
  features    | "the features to use, with commas between them"
  horizon     | "how far ahead to predict, such as 500ms, 10s or 5m"
  lookback    | "the window for flow and momentum"
  train       | "the length of each training period, such as 7d, or auto"
  test        | "the length of each test period, or auto"
  folds       | "the number of walk-forward folds"
  min_rows    | "the fewest ups, and downs, that a fold needs to train and to test"
  max_age     | "how old the book may be, a horizon after a row and a lookback before it, or auto"
  trade       | "the least forecast to paper-trade, from 50% to 99%, or off"
  fee         | "the fee on each fill's price, from 0bp to 1000bp, where 1bp is 0.01%"
  delay       | "how long after its snapshot a trade opens, such as 0s or 250ms"
}

// Why a line can't be run, in words for the user.
pub data Refusal { message: Text }

fn refusal(message: Str) -> Refusal { Refusal { message } }

fn auto_text(setting: Length?) -> Text {
  if setting is some(length) { durations.format(length) } else { "auto" }
}

fn Settings.value(self, key: Key) -> Text {
  match key {
    :features => features.names(@chosen).join(",")
    :horizon => durations.format(@horizon)
    :lookback => durations.format(@lookback)
    :train => auto_text(@training)
    :test => auto_text(@testing)
    :folds => "{@folds}"
    :min_rows => "{@min_rows}"
    :max_age => auto_text(@max_age)
    :trade => @threshold.map(threshold => terms.format_threshold(threshold)) else "off"
    :fee => terms.format_fee(@fee)
    :delay => durations.format(@delay)
  }
}

// Returns the line that sets every one of these settings.
pub fn Settings.line(self) -> Text { Key.all.map(key => "{key.name}={@value(key)}").join(" ") }

fn parse_features(text: Str, available: [Feature]) -> List<Feature> {
  names = text.split(',').list()
  for name in names {
    if not available.any(feature => feature.name == name) {
      choices = features.names(available).join(", ")
      fail refusal("this recording has no feature \"{name}\". It has {choices}")
    }
  }

  available.filter(feature => names.has(feature.name))
}

fn parse_length(key: Key, text: Str) -> Length {
  if durations.parse(text) is some(length) and length > 0s { return length }
  fail refusal("{key.name} has to be a length of time above 0, such as 500ms, 10s, 5m, 2h or 7d")
}

fn parse_length_or_auto(key: Key, text: Str) -> Length? {
  if text == "auto" { none } else { parse_length(key, text) }
}

fn parse_count(key: Key, text: Str) -> Int {
  if text.to_int() is some(count) and count >= 1 { return count }
  fail refusal("{key.name} has to be a whole number, 1 or more")
}

// Reads digits, with at most two after a point, and then the unit. `read` alone would also take a
// sign, an exponent and any number of zeros.
fn parse_amount(text: Str, unit: Str) -> TwoPlaces? {
  number = try text.strip_suffix(unit)
  if not number.bytes.all(byte => byte.is_digit() or byte == '.') { return none }
  if number.cut('.').1 is some(decimals) and decimals.size > 2 { return none }
  TwoPlaces.read(number)
}

fn parse_threshold(text: Str) -> Threshold? {
  if text == "off" { return none }
  if parse_amount(text, "%") is some(amount) and Threshold.of(amount) is some(threshold) {
    return threshold
  }

  fail refusal("trade has to be off, or from 50% to 99%, with at most two decimals")
}

fn parse_fee(text: Str) -> Fee {
  if parse_amount(text, "bp") is some(amount) and Fee.of(amount) is some(fee) { return fee }
  fail refusal("fee has to be from 0bp to 1000bp, with at most two decimals")
}

fn parse_delay(text: Str) -> Delay {
  if durations.parse(text) is some(length) { return length }
  fail refusal("delay has to be 0s or a length of time, such as 250ms or 2s")
}

// Returns these settings with each word applied in turn, so the last word for a setting wins.
pub fn Settings.changed_by(self, words: [Str], available: [Feature]) -> Settings {
  var changed = copy self
  for word in words {
    (name, some(text)) =
      word.cut('=') else fail refusal("\"{word}\" isn't NAME=VALUE. Type help to see the settings")
    key = Key.from_name(name)
      else fail refusal("there's no setting \"{name}\". Type help to see the settings")

    match key {
      :features => changed.chosen = parse_features(text, available)
      :horizon => changed.horizon = parse_length(key, text)
      :lookback => changed.lookback = parse_length(key, text)
      :train => changed.training = parse_length_or_auto(key, text)
      :test => changed.testing = parse_length_or_auto(key, text)
      :folds => changed.folds = parse_count(key, text)
      :min_rows => changed.min_rows = parse_count(key, text)
      :max_age => changed.max_age = parse_length_or_auto(key, text)
      :trade => changed.threshold = parse_threshold(text)
      :fee => changed.fee = parse_fee(text)
      :delay => changed.delay = parse_delay(text)
    }
  }

  changed
}

// When both windows are auto, a training period is as long as this many test periods.
const auto_training_ratio = 3

// Sizes any auto window so that the folds about fill `span`. Returns none if that leaves no room.
fn Settings.layout(self, span: Duration) -> Layout? {
  claim if @training is not none and @testing is not none { result is not none }

  room = span - @horizon
  (training, testing): (Duration, Duration) = match (@training, @testing) {
    (some(training), some(testing)) => (training, testing)
    (some(training), none) => (training, durations.tidy((room - training) / @folds))
    (none, some(testing)) => (durations.tidy(room - testing * @folds), testing)
    (none, none) => {
      share = durations.tidy(room / (@folds + auto_training_ratio))
      (share * auto_training_ratio, share)
    }
  }

  Layout {
    horizon: @horizon,
    training: try Length.of(training),
    testing: try Length.of(testing),
    count: @folds,
  }
}

pub fn too_short(recorded: Recording) -> Refusal {
  span = durations.format(recorded.span())
  refusal("train + horizon + folds * test has to fit in the recording, which covers {span}")
}

// If the folds don't fit, a length for max_age wouldn't help, so that's the reason to give.
fn no_usual_step(recorded: Recording, layout: Layout) -> Refusal {
  if not (recorded.period() is some(period) and layout.fits(period)) { return too_short(recorded) }
  refusal(
    "max_age=auto needs snapshots at two times in the recording's first train + horizon, so give max_age a length"
  )
}

pub fn Settings.experiment(self, recorded: Recording) -> Experiment {
  claim if succeeds {
    result.chosen == @chosen
      and result.lookback == @lookback
      and result.min_rows == @min_rows
      and result.layout.horizon == @horizon
      and result.layout.count == @folds
      and (@training is none or @training == result.layout.training)
      and (@testing is none or @testing == result.layout.testing)
  }

  claim if succeeds {
    match @max_age {
      some(length) => result.max_age == length and result.usual_step is none
      none => pace.usual_step(recorded, result.layout, @lookback) is some(step)
        and result.usual_step == step
        and result.max_age == step.taken * 10
    }
  }

  // Whether the windows fit is for the run to see.
  claim succeeds
    == (@folds <= recorded.snapshots.size
      and @layout(recorded.span()) is some(sized)
      and (@max_age is not none or pace.usual_step(recorded, sized, @lookback) is not none))

  if @folds > recorded.snapshots.size { fail refusal("there are more folds than snapshots") }
  layout = @layout(recorded.span()) else fail too_short(recorded)
  (max_age, usual_step): (Length, UsualStep?) = match @max_age {
    some(length) => (length, none)
    none => {
      step = pace.usual_step(recorded, layout, @lookback) else fail no_usual_step(recorded, layout)
      (pace.max_age_for(step.taken), step)
    }
  }

  Experiment {
    chosen: @chosen,
    lookback: @lookback,
    layout,
    min_rows: @min_rows,
    max_age,
    usual_step,
  }
}

// Returns none if trading is off.
pub fn Settings.trading_terms(self) -> Terms? {
  claim fails == (@threshold is not none and @delay >= @horizon)
  claim if succeeds {
    match result {
      some(given) => @threshold == given.threshold and @fee == given.fee and @delay == given.delay
      none => @threshold is none
    }
  }

  threshold = try @threshold
  if @delay >= @horizon {
    fail refusal("delay has to be shorter than horizon, unless trade is off")
  }

  Terms { threshold, fee: @fee, delay: @delay }
}

// A run's models and scores come from its experiment, which trade, fee and delay don't change.
pub proof fn trading_changes_no_experiment(one: Settings, other: Settings, recorded: Recording) {
  require other
    == Settings { ..one, threshold: other.threshold, fee: other.fee, delay: other.delay }

  claim if one.experiment(recorded) returns before {
    if other.experiment(recorded) returns after { before == after }
  }
}

// A run with max_age=auto is a run with the length that it prints, except that it has a usual step.
pub proof fn auto_is_its_length(settings: Settings, recorded: Recording, length: Length) {
  require settings.max_age is none

  claim if settings.experiment(recorded) returns auto and auto.max_age == length {
    if Settings { ..settings, max_age: length }.experiment(recorded) returns typed {
      typed == Experiment { ..auto, usual_step: none }
    }
  }
}
