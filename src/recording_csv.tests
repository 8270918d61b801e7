import ./features
import ./samples { read_files }

fn refusal(file: Str) -> Text {
  _ = read_files([file]) catch Problem(problem) { return problem.message(2) }
  "accepted"
}

const full_file = """
  note,Time,bid_price_1,ask_price_1,bid_size_1,ask_size_1,bid_size_2,ask_size_2,bid_size_3,ask_size_3,buy_volume,sell_volume
  "a, b",1970-01-01T01:00:02.5+01:00, 99.5 ,100,3,1,1,5,,6,2.5,
  """

test "columns are found by name, and imbalance adds up the levels" {
  recorded = read_files([full_file])
  expect recorded.coverage == Coverage { levels: 3, has_volumes: true }
  expect recorded.snapshots == [
    Snapshot {
      time: Moment.from_ms(2500),
      bid: 99.5,
      ask: 100,
      imbalances: [0.5, -0.5, 0.0, 0.0],
      volumes: Volumes { bought: 2.5, sold: 0.0 },
    },
  ]
}

test "several files make one recording, which covers what they all have" {
  later = "time_us,bid_price_1,ask_price_1\r\n3000001,1,2\r\n"
  recorded = read_files([full_file, later])
  expect recorded.snapshots.map(snapshot => snapshot.time.micros()) == [2_500_000, 3_000_001]
  expect recorded.coverage == Coverage { levels: 0, has_volumes: false }
  expect read_files([later, full_file]) fails :misfit(:out_of_order)
}

type Levels = Int where 0 <= it <= 11

test "a feature is offered if every file has its columns, and only then" (
  first: (Levels, Bool),
  rest: List<(Levels, Bool)>,
) {
  var files = List<Text>(), expected = copy features.Feature.all[..]
  for (levels, has_volumes) in [first] + rest {
    var names: List<Text> = ["time_ms", "bid_price_1", "ask_price_1"]
    for level in 1..=levels { names += ["bid_size_{level}", "ask_size_{level}"] }
    if has_volumes { names += ["buy_volume", "sell_volume"] }
    files.push("{names.join(",")}\n{names.map(_ => "1").join(",")}")

    expected.retain(feature => match feature.name.strip_prefix("imb") {
      some(depth) => names.has("bid_size_{depth}")
      none => feature != :flow or names.has("buy_volume")
    })
  }

  expect features.available(read_files(files.map(file => file[..])).coverage) == expected
}

const header = "time_ms,bid_price_1,ask_price_1,bid_size_1,ask_size_1\n"

test "a header that lacks something is refused" {
  expect refusal("") == "the file has no snapshots"
  expect refusal(header) == "the file has no snapshots"
  expect refusal("a\n1") == "the header has no column named time, time_ms or time_us"
  expect refusal("time_ms,bid_price_1\n1,1") == "the header has no column named ask_price_1"
  expect refusal("time_ms,bid_price_1,ask_price_1,buy_volume\n1,1,2,3")
    == "the header has no column named sell_volume"
}

test "a column that's used can't be there twice, however it's spelled" {
  names = "{header.trim()},buy_volume,sell_volume,symbol"
  name = names.split(',').list()[each(0..8)]
  twin = each("{name}", name.upper_ascii(), " {name}")
  expect refusal("{names},{twin}\n1,1,2,1,1,1,1,ES,7")
    == "the header has more than one column named {name}"
}

test "a column that isn't used may be there twice" {
  name = each("note", "bid_price_2", "bid_size_3", "time_us", "trade_0")
  expect read_files(["{name},{header.trim()},{name}\nx,1,1,2,3,1,y"]).snapshots
    == read_files(["{header}1,1,2,3,1"]).snapshots
}

// Each kind of column, with its cells for the best level and the second.
table Kind  | best: Int | second: Int {
  bid_price | 100       | 99
  ask_price | 101       | 102
  bid_size  | 3         | 1
  ask_size  | 1         | 7
}

test "the best level is read as the best, or else the file is refused" (
  from_zero: List<Kind>,
  shift: u8,
  is_shouted: Bool,
) {
  var names: List<Text> = ["time_ms"], cells: List<Text> = ["0"], misnumbered = List<Text>()
  for index in 0..4 {
    kind = Kind.all[(index + Int(shift)) % 4]
    first = if from_zero.has(kind) { 0 } else { 1 }
    best = "{kind.name}_{first}"
    if first == 0 { misnumbered.push(best) }
    names += [if is_shouted { " {best.upper_ascii()} " } else { best }, "{kind.name}_{first + 1}"]
    cells += ["{kind.best}", "{kind.second}"]
  }

  file = "{names.join(",")}\n{cells.join(",")}"
  if misnumbered.first() is some(name) {
    expect refusal(file) == "the header has a column named {name}, but levels count from 1"
  } else {
    book = read_files([file]).snapshots[0]
    expect book.bid == 100 and book.ask == 101 and book.imbalances[0] == 0.5
  }
}

test "a level 0 is the reason that's given, whatever else the file lacks" {
  names = each("ask_size_0,bid_price_0", "{header.trim()},ask_size_0")
  expect refusal("{names}{each("", "\n1", "\n1,2", "\n\"")}")
    == "the header has a column named ask_size_0, but levels count from 1"
}

test "an empty best price is a one-sided book, and not a mistake" {
  recorded = read_files(["{header}1,{each(",2", "1,", ",")},1,1"])
  expect recorded.snapshots.is_empty() and recorded.left_out == 1
}

test "a cell that isn't a number in range is refused" {
  price = each("x", "-1", "nan", "5e9", "1.0000000001")
  expect refusal("{header}1,{price},2,1,1").starts_with("line 2: bid_price_1 has to be a number")

  size = each("x", "-1", "nan", "inf", "1e31")
  expect refusal("{header}1,1,2,1,{size}") == "line 2: ask_size_1 has to be a number from 0 to 1e30"

  moment = each("", "1.5", "9000000000000000000")
  expect refusal("{header}{moment},1,2,1,1").starts_with("line 2: time_ms has to be a whole number")
}

test "a row that was cut short is refused" {
  expect read_files(["{header}1,1,2,1"]) fails :not_csv(:wrong_cell_count)
  expect read_files(["{header}1,1,2,1,\"1"]) fails :not_csv(:unclosed_quote)
}

// What may be in a column that's ignored.
table Note | cell: Str    | runs_on: Bool {
  empty    | ""           | false
  plain    | "a"          | false
  quoted   | `"a, ""b"""` | false
  stray    | `"`          | true
  opened   | `"a,""`      | true
}

data Line { note: Note, is_crossed: Bool, is_after_blank: Bool }

test "each line is kept, left out, or refuses the file" (heading: Note, lines: List<Line>) {
  var file = "time_ms,bid_price_1,ask_price_1,{heading.cell}"
  var first_bad: Int? = if heading.runs_on { 1 } else { none }
  for index, line in lines {
    if line.is_after_blank { file.add("\n") }
    file.add("\n{index},2,{if line.is_crossed { 1 } else { 3 }},{line.note.cell}")
    if line.note.runs_on and first_bad is none { first_bad = 1 + file.count("\n") }
  }

  var recorded = Recording.new(), reader = FileReader.new()
  for line in file.lines() {
    reader.add_line(line, edit recorded) catch Problem(problem) {
      number = first_bad else panic("a sound file was refused")
      expect reader.explain(problem) == "line {number}: a quote isn't closed by the end of its line"
      return
    }
  }

  expect first_bad is none
  expect recorded.snapshots.size == lines.count(line => not line.is_crossed)
  expect recorded.left_out == lines.count(line => line.is_crossed)
}

// What may be in the symbol column, and the symbol that it names.
table Ticker | cell: Str | symbol: Str {
  bare       | "ES"      | "ES"
  padded     | `" ES "`  | "ES"
  empty      | ""        | ""
  blank      | " "       | ""
  lower      | "es"      | "es"
  longer     | "ES H7"   | "ES H7"
}

data Quote { ticker: Ticker, is_crossed: Bool }
data QuoteFile { has_column: Bool, quotes: List<Quote> }

test "a recording is refused at the first line with a second symbol, and only there" (
  files: List<QuoteFile>,
) {
  var recorded = Recording.new(), named = List<Text>()
  for file in files {
    var reader = FileReader.new()
    column = if file.has_column { "Symbol" } else { "ticker" }
    reader.add_line("time_ms,bid_price_1,ask_price_1,{column}", edit recorded)
    for index, quote in file.quotes {
      if file.has_column and quote.ticker.symbol != "" { named.push_unique(quote.ticker.symbol) }
      line = "0,2,{if quote.is_crossed { 1 } else { 3 }},{quote.ticker.cell}"
      reader.add_line(line, edit recorded) catch Problem(problem) {
        [first, second] = named else panic("a recording of one instrument was refused")
        expect reader.explain(problem)
          == "line {index + 2}: symbol is \"{second}\", but an earlier snapshot's is \"{first}\""
        return
      }

      expect named.size <= 1
    }
  }
}

test "a damaged file is read or refused, without a panic" (position: u16, new_byte: u8?) {
  var bytes = copy full_file.bytes
  index = Int(position) % bytes.size
  if new_byte is some(byte) { bytes[index] = byte } else { bytes.truncate(index) }
  expect not refusal(bytes.utf8_lossy()).is_empty()
}
