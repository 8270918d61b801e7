// Writes and rounds lengths of time the way that a person would type them.

table Unit | length: Duration {
  d        | 24h
  h        | 1h
  m        | 1m
  s        | 1s
  ms       | 1ms
  us       | 1us
}

// Returns text such as 7d or 1h30m, where the standard library would write 168h0m0s or 1h30m0s.
pub fn format(length: Duration) -> Text {
  require length >= 0s

  var text = "", left = length
  for unit in Unit.all {
    count = left / unit.length
    if count > 0 { text.add("{count}{unit.name}") }
    left -= unit.length * count
  }

  if text.is_empty() { "0s" } else { text }
}

// Rounds down to the largest unit that costs less than a twentieth of the length.
pub fn tidy(length: Duration) -> Duration {
  unit = Unit.all.first_where(unit => unit.length * 20 <= length) else return length
  length.round_down(unit.length)
}

expect format(168h) == "7d"
expect format(90m + 250ms) == "1h30m250ms"
expect format(0s) == "0s"
expect tidy(30h + 59m) == 30h
expect tidy(19h + 59m + 59s) == 19h + 59m
expect tidy(7us) == 7us
