import ./samples { recording_of, snapshot_at }

const on_offer: List<Feature> = [:spread, :imb1, :flow]

fn typed(line: Str) -> Settings {
  Settings { chosen: on_offer }.changed_by(line.words().list(), on_offer)
}

fn reason(line: Str) -> Text {
  _ = typed(line) catch e { return e.message }
  "accepted"
}

test "words change only their own settings, and the last one wins" {
  expect typed("folds=2 features=flow,spread,flow train=1.5h folds=8 lookback=2m").line()
    == "features=spread,flow horizon=10s lookback=2m train=1h30m test=auto folds=8 min_rows=30 max_age=1m trade=off fee=0bp delay=0s"
  expect typed("train=1d train=auto") == typed("")
  expect typed("max_age=auto").line().contains(" max_age=auto ")
  expect typed("max_age=auto max_age=1m") == typed("")
}

test "the line for any settings reads back as those settings" (drawn: Settings) {
  // A run always has a feature, and lists its features in the table's order.
  chosen = Feature.all.filter(feature => feature == :spread or drawn.chosen.has(feature))
  original = Settings { ..drawn, chosen }
  expect typed("").changed_by(original.line().words().list(), Feature.all) == original
}

test "a mistyped word is refused with the reason" {
  expect reason("horizon") == "\"horizon\" isn't NAME=VALUE. Type help to see the settings"
  expect reason("fold=3") == "there's no setting \"fold\". Type help to see the settings"
  expect reason("features=imb5")
    == "this recording has no feature \"imb5\". It has spread, imb1, flow"
  expect reason("features=").starts_with("this recording has no feature")
}

test "a length has to have a unit, and be above 0" {
  key = each("horizon", "lookback", "train", "test", "max_age")
  expect reason("{key}={each("", "10", "0s", "-5s", "1ns", "soon")}").starts_with("{key} has to be")
}

test "a count has to be 1 or more" {
  key = each("folds", "min_rows")
  expect reason("{key}={each("", "0", "-1", "2.5", "99999999999999999999")}")
    == "{key} has to be a whole number, 1 or more"
}

test "trade, fee and delay come last on the line, without trailing zeros" {
  (line, printed) = each(
    ("trade=50% fee=1000bp delay=1.5s", "trade=50% fee=1000bp delay=1s500ms"),
    ("trade=99.00% fee=0.00bp delay=0ms", "trade=99% fee=0bp delay=0s"),
    ("trade=62.50% fee=.25bp", "trade=62.5% fee=0.25bp delay=0s"),
    ("trade=60.01% fee=10bp trade=off", "trade=off fee=10bp delay=0s"),
  )
  expect typed(line).line().ends_with("max_age=1m {printed}")
}

test "trade has to be off, or a percentage in range with two decimals at most" {
  text = each([
    "", "on", "%", ".%", "60", "0.6", "60bp", "60%%", "49.99%", "99.01%",
    "60.001%", "60.000%", "+60%", "6e1%", "60.0.%", "99999999999999999999%",
  ])
  expect reason("trade={text}")
    == "trade has to be off, or from 50% to 99%, with at most two decimals"
}

test "a fee has to be basis points in range, with two decimals at most" {
  text = each("", "off", "bp", "0", "1%", "1bps", "-1bp", "-0bp", "1000.01bp", "0.125bp", "1e-2bp")
  expect reason("fee={text}") == "fee has to be from 0bp to 1000bp, with at most two decimals"
}

test "a delay has to have a unit, and can't be negative" {
  expect reason("delay={each("", "0", "5", "-1s", "-1ns", "off", "auto")}")
    == "delay has to be 0s or a length of time, such as 250ms or 2s"
}

test "no setting guesses at a length" {
  key = each("horizon", "lookback", "train", "test", "max_age", "delay")
  text = each([
    "+0",
    "-0",
    "500ns",
    "1500ns",
    "1.5us",
    "1.5µs",
    "1s1ns",
    "PT0.0000015S",
    "0.1ns",
    "-0.1ns",
    "1.0000000001s",
    "1.{"0".repeat(50)}1s",
  ])
  expect reason("{key}={text}").starts_with("{key} has to be")
}

test "a whole number of microseconds is good, however it's written" {
  (text, length) = each(
    ("1.5s", 1500ms),
    ("2000ns", 2us),
    ("-0s", 0s),
    ("+.5h1.min", 31m),
    ("1.5us500ns", 2us),
    ("1.0005µs999.5ns", 2us),
    ("0.00000001h", 36us),
    ("P1DT1H1.5M", 25h + 90s),
    ("1000y2weeks", 24h * 365_014),
    ("1.{"0".repeat(50)}s", 1s),
  )
  expect typed("delay={text}").delay == length
}

// The ways to write a unit around a number. `bare` has none.
table Unit | before: Str | after: Str | nanoseconds: Int {
  bare     | ""          | ""         | 0
  nano     | ""          | "ns"       | 1
  micro    | ""          | "us"       | 1000
  milli    | ""          | "msec"     | 1_000_000
  second   | ""          | "s"        | 1_000_000_000
  minute   | "PT"        | "M"        | 60_000_000_000
  day      | ""          | "d"        | 86_400_000_000_000
}

type Places = Int where 0 <= it <= 16

test "a length is taken exactly as it's written, or else refused" (
  digits: u16,
  places: Places,
  has_plus: Bool,
) {
  (unit, scale) = (each(Unit.all), 10.pow(places))
  point = if places == 0 { "" } else { ".{(Int(digits) % scale).zero_pad(places)}" }
  text = "{if has_plus { "+" } else { "" }}{unit.before}{Int(digits) / scale}{point}{unit.after}"
  (scaled, microsecond) = (i128(digits) * unit.nanoseconds, i128(scale) * 1000)
  is_whole = unit != :bare and scaled % microsecond == 0

  for key in [Key.horizon, :lookback, :train, :test, :max_age, :delay] {
    if is_whole and (digits > 0 or key == :delay) {
      exact = durations.format(1us * Int(scaled / microsecond))
      expect typed("{key.name}={text}").value(key) == exact
    } else {
      expect reason("{key.name}={text}").starts_with("{key.name} has to be")
    }
  }
}

fn windows(line: Str) -> (Duration, Duration)? {
  layout = try typed(line).layout(810s)
  (layout.training, layout.testing)
}

test "auto windows fill the recording" {
  expect windows("") == (300s, 100s)
  expect windows("train=50s") == (50s, 150s)
  expect windows("test=20s") == (700s, 20s)
  expect windows("train=1s test=2s") == (1s, 2s)
  expect windows(each("train=800s", "test=160s", "horizon=1h")) is none
}

test "auto windows always fit" (seconds: u32, count: u8, given: Length, is_training: Bool?) {
  settings = Settings {
    chosen: on_offer,
    folds: 1 + Int(count),
    training: if is_training == true { given } else { none },
    testing: if is_training == false { given } else { none },
  }

  period = folds.Period { start: Moment.epoch(), end: Moment.from_seconds(seconds) }
  if settings.layout(period.length()) is some(layout) {
    expect folds.plan(period, layout) is not none
  }
}

test "an auto window is rounded down by less than a twentieth" (length: Length) {
  lost = length - durations.tidy(length)
  expect lost >= 0s and lost * 20 < length
}

test "there can't be more folds than snapshots" {
  recorded = recording_of([snapshot_at(0, 100), snapshot_at(9000, 100)])
  expect typed("folds=2").experiment(recorded).layout.count == 2
  expect typed("folds={each(3, Int.max_value())}").experiment(recorded) fails Refusal {
    message: "there are more folds than snapshots",
  }
}

test "max_age=auto is refused if it would have to come from the test period alone" {
  recorded =
    recording_of([snapshot_at(0, 100)] + List.filled_by(101, at => snapshot_at(100 + at, 100)))
  expect typed("max_age=auto folds=1 train=90s test=100s").experiment(recorded) fails Refusal {
    message: "max_age=auto needs snapshots at two times in the recording's first train + horizon, so give max_age a length",
  }
}

test "with max_age=auto, a recording of one moment is too short" {
  recorded = recording_of(List.filled(each(1, 3), snapshot_at(0, 100)))
  expect typed("max_age=auto folds=1 {each("", "train=1s test=1s")}")
    .experiment(recorded) fails Refusal {
      message: "train + horizon + folds * test has to fit in the recording, which covers 0s",
    }
}

test "delay has to be shorter than horizon, but only while trade is on" {
  expect typed("trade=60% fee=2bp delay=9s999ms999us").trading_terms()
    == Terms { threshold: 60, fee: 2, delay: 10s - 1us }
  expect typed("delay=1h").trading_terms() is none
  expect typed("trade=60% delay={each("10s", "1h")}").trading_terms() fails Refusal {
    message: "delay has to be shorter than horizon, unless trade is off",
  }
}
