// Lengths of time, which are read, written and rounded the way that a person would type them.
import big { Nat }
import time

pub type Length = Duration where it > 0s

table Unit | length: Duration {
  d        | 24h
  h        | 1h
  m        | 1m
  s        | 1s
  ms       | 1ms
  us       | 1us
}

const numerals = ascii_set("0123456789.")

// The signs, and the letters that only separate the parts of an ISO 8601 length such as P1DT2H.
const marks = ascii_set("+-PT")

// Returns none for an unknown unit, or an empty one.
fn nanoseconds_in(unit: Str) -> u64? {
  thousand = try time.parse_duration("1000{unit.trim_chars(marks).lower_ascii()}")
  u64.of(thousand.micros())
}

// Returns none if it's negative, has no unit or isn't a whole number of microseconds.
pub fn parse(text: Str) -> Duration? {
  claim if result is some(length) { length >= 0s }

  // The library checks the form, but it rounds down and takes a bare 0. So the parts are added up
  // again, with more decimal places than any of them has.
  if (try time.parse_duration(text)) < 0s { return none }
  places = text.size
  var total = Nat.zero(), rest = text.trim_chars(marks)
  while not rest.is_empty() {
    unit_start = rest.bytes.skip(0, numerals)
    unit_end = unit_start + (rest[unit_start..].bytes.find_in(numerals) else rest.size - unit_start)
    (whole, fraction) = rest[..unit_start].cut('.')
    digits = "{whole}{(fraction else "").pad_end(places, '0')}"
    number = try Nat.parse_decimal(digits, digits.size)
    total = total.add(number.mul(Nat.from_u64(try nanoseconds_in(rest[unit_start..unit_end]))))
    rest = rest[unit_end..]
  }

  micros = try total.div_rem(Nat.from_u64(10).pow(places + 3))
  if not micros.remainder.is_zero() { return none }
  Duration.checked_from_micros(try Int.of(try micros.quotient.to_u64()))
}

// Returns text such as 7d or 1h30m, where the standard library would write 168h0m0s or 1h30m0s.
pub fn format(length: Duration) -> Text {
  require length >= 0s

  var text = "", left = length
  for unit in Unit.all {
    count = left / unit.length
    if count > 0 { text.add("{count}{unit.name}") }
    left -= unit.length * count
  }

  if text.is_empty() { "0s" } else { text }
}

// Rounds down to the largest unit that costs less than a twentieth of the length.
pub fn tidy(length: Duration) -> Duration {
  unit = Unit.all.first_where(unit => unit.length * 20 <= length) else return length
  length.round_down(unit.length)
}

expect format(168h) == "7d"
expect format(90m + 250ms) == "1h30m250ms"
expect format(0s) == "0s"
expect tidy(30h + 59m) == 30h
expect tidy(19h + 59m + 59s) == 19h + 59m
expect tidy(7us) == 7us
