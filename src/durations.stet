// Lengths of time, which are read, written and rounded the way that a person would type them.
import big { Nat }
import time

pub type Length = Duration where it > 0s

table Unit | length: Duration {
  d        | 24h
  h        | 1h
  m        | 1m
  s        | 1s
  ms       | 1ms
  us       | 1us
}

const numerals = ascii_set("0123456789.")

// The signs, and the letters that only separate the parts of an ISO 8601 length such as P1DT2H.
const marks = ascii_set("+-PT")

// A number and its unit as they're written, such as the 1.5h of 1.5h30m.
data Part { whole: Str, fraction: Str, unit: Str }

// Splits a length whose form the library has accepted.
fn parts_of(text: Str) -> List<Part> {
  var parts = List<Part>(), rest = text.trim_chars(marks)
  while not rest.is_empty() {
    unit_start = rest.bytes.skip(0, numerals)
    unit_end = unit_start + (rest[unit_start..].bytes.find_in(numerals) else rest.size - unit_start)
    (whole, fraction) = rest[..unit_start].cut('.')
    unit = rest[unit_start..unit_end].trim_chars(marks)
    parts.push(Part { whole, fraction: fraction else "", unit })
    rest = rest[unit_end..]
  }

  parts
}

// Returns none for an unknown unit, or an empty one. The library knows the units' names, but counts
// in microseconds, and a thousand of a unit has as many of those as one has nanoseconds.
fn nanoseconds_in(unit: Str) -> u64? {
  thousand = try time.parse_duration("1000{unit.lower_ascii()}")
  u64.of(thousand.micros())
}

// Returns its nanoseconds, with the decimal point moved `places` to the right.
fn Part.scaled_nanoseconds(self, places: Size) -> Nat? {
  require @fraction.size <= places

  digits = "{@whole}{@fraction.pad_end(places, '0')}"
  number = try Nat.parse_decimal(digits, digits.size)
  number.mul(Nat.from_u64(try nanoseconds_in(@unit)))
}

// Returns none if a part has no unit, or they don't add up to a whole number of microseconds.
fn exact_sum(parts: [Part]) -> Duration? {
  places = parts.map(part => part.fraction.size).max() else 0
  var total = Nat.zero()
  for part in parts { total = total.add(try part.scaled_nanoseconds(places)) }

  scaled_microsecond = Nat.from_u64(10).pow(places + 3)
  micros = try total.div_rem(scaled_microsecond)
  if not micros.remainder.is_zero() { return none }
  Duration.checked_from_micros(try Int.of(try micros.quotient.to_u64()))
}

// Returns none if it's negative, has no unit or isn't a whole number of microseconds.
pub fn parse(text: Str) -> Duration? {
  claim if result is some(length) { length >= 0s }

  // The library checks the form, but it rounds down and takes a bare 0. So its length isn't used.
  if (try time.parse_duration(text)) < 0s { return none }
  exact_sum(parts_of(text))
}

// Returns text such as 7d or 1h30m, where the standard library would write 168h0m0s or 1h30m0s.
pub fn format(length: Duration) -> Text {
  require length >= 0s

  var text = "", left = length
  for unit in Unit.all {
    count = left / unit.length
    if count > 0 { text.add("{count}{unit.name}") }
    left -= unit.length * count
  }

  if text.is_empty() { "0s" } else { text }
}

// Rounds down to the largest unit that costs less than a twentieth of the length.
pub fn tidy(length: Duration) -> Duration {
  unit = Unit.all.first_where(unit => unit.length * 20 <= length) else return length
  length.round_down(unit.length)
}

expect format(168h) == "7d"
expect format(90m + 250ms) == "1h30m250ms"
expect format(0s) == "0s"
expect tidy(30h + 59m) == 30h
expect tidy(19h + 59m + 59s) == 19h + 59m
expect tidy(7us) == 7us
