// Reads CSV files of snapshots into a Recording, a line at a time. README.md gives the columns.
import csv
import time
import ./recording { Coverage, Misfit, Price, Recording, Snapshot, Volumes, depths, imbalance }

// Far above any real size, and low enough that sums of sizes can't overflow.
const max_amount = 1e30

pub type Problem =
  | not_csv(csv.ErrorKind)
  | no_rows
  | no_time_column
  | missing_column(Text)
  | repeated_column(Text)
  | level_zero(column: Text)
  | bad_cell(column: Text, expected: Text)
  | misfit(Misfit)

// `line` is the one that was being read.
fn Problem.message(self, line: Int) -> Text {
  match self {
    :not_csv(:unclosed_quote) => "line {line}: a quote isn't closed by the end of its line"
    :not_csv(kind) => "line {line}: {kind.message()}"
    :no_rows => "the file has no snapshots"
    :no_time_column => "the header has no column named time, time_ms or time_us"
    :missing_column(name) => "the header has no column named {name}"
    :repeated_column(name) => "the header has more than one column named {name}"
    :level_zero(name) => "the header has a column named {name}, but levels count from 1"
    :bad_cell(column, expected) => "line {line}: {column} has to be {expected}"
    :misfit(:other_symbol(found, earlier)) => {
      "line {line}: symbol is \"{found}\", but an earlier snapshot's is \"{earlier}\""
    }
    :misfit(:out_of_order) => "line {line}: this snapshot is earlier than the one before it"
  }
}

// Each case is named for the column that has its kind of time.
table TimeFormat | expected: Str {
  time           | "a time with a zone, such as 2026-03-01T09:30:00.250Z"
  time_ms        | "a whole number of milliseconds since 1970"
  time_us        | "a whole number of microseconds since 1970"
}

fn TimeFormat.parse(self, cell: Str) -> Moment? {
  match self {
    :time => time.parse(cell)
    :time_ms => Moment.checked_from_ms(try cell.to_int())
    :time_us => Moment.checked_from_micros(try cell.to_int())
  }
}

data Column { name: Text, position: Size }

fn is_named(header: Str, name: Str) -> Bool { header.trim().equals_no_case_ascii(name) }

fn find_column(names: [Text], name: Str) -> Column? {
  Column { name, position: try names.find_where(header => is_named(header, name)) }
}

fn required_column(names: [Text], name: Str) -> Column {
  if names.count(header => is_named(header, name)) > 1 { fail Problem.repeated_column(name) }
  find_column(names, name) else fail Problem.missing_column(name)
}

fn optional_column(names: [Text], name: Str) -> Column? {
  if find_column(names, name) is none { none } else { required_column(names, name) }
}

// Returns both columns, or none if the file has neither. One without the other is a mistake.
fn find_pair(names: [Text], first: Str, second: Str) -> (Column, Column)? {
  if find_column(names, first) is none and find_column(names, second) is none { return none }
  (required_column(names, first), required_column(names, second))
}

const level_zero_names: List<Text> = ["bid_price_0", "ask_price_0", "bid_size_0", "ask_size_0"]

// If these columns were ignored like any other, the second level would be taken for the best.
fn refuse_level_zero(names: [Text]) {
  for header in names {
    for name in level_zero_names {
      if is_named(header, name) { fail Problem.level_zero(name) }
    }
  }
}

// An empty cell is an empty side of the book, and reads as 0.
fn Column.price(self, row: [Text]) -> Price {
  cell = row[@position].trim()
  if cell.is_empty() { return 0 }
  recording.parse_price(cell)
    else fail Problem.bad_cell(@name, "a number from 0 to 4 billion, with at most 9 decimal places")
}

// An empty cell is an empty level or no volume, and reads as 0.
fn Column.amount(self, row: [Text]) -> F64 {
  cell = row[@position].trim()
  if cell.is_empty() { return 0.0 }
  if cell.to_float() is some(amount) and 0.0 <= amount <= max_amount { return amount }
  fail Problem.bad_cell(@name, "a number from 0 to 1e30")
}

data Columns {
  time: Column,
  time_format: TimeFormat,
  bid: Column,
  ask: Column,
  levels: List<(Column, Column)>,  // the bid size and the ask size, best level first
  volumes: (Column, Column)?,      // the buy volume and the sell volume
  symbol: Column?,
}

fn Columns.find(names: [Text]) -> Columns {
  time_format = TimeFormat.all.first_where(format => find_column(names, format.name) is not none)
    else fail Problem.no_time_column

  var levels = List<(Column, Column)>()
  while levels.size < depths[depths.size - 1] {
    level = levels.size + 1
    levels.push(find_pair(names, "bid_size_{level}", "ask_size_{level}") else break)
  }

  Columns {
    time: required_column(names, time_format.name),
    time_format,
    bid: required_column(names, "bid_price_1"),
    ask: required_column(names, "ask_price_1"),
    levels,
    volumes: find_pair(names, "buy_volume", "sell_volume"),
    symbol: optional_column(names, "symbol"),
  }
}

fn Columns.coverage(self) -> Coverage {
  Coverage { levels: @levels.size, has_volumes: @volumes is not none }
}

// A depth that the file doesn't reach is left at 0, and its coverage keeps that from being used.
fn Columns.imbalances(self, row: [Text]) -> [F64; 4] {
  var imbalances = [0.0; 4], bids = 0.0, asks = 0.0
  for index, (bid_size, ask_size) in @levels {
    bids += bid_size.amount(row)
    asks += ask_size.amount(row)
    if depths.find(index + 1) is some(slot) { imbalances[slot] = imbalance(bids, asks) }
  }

  imbalances
}

fn Columns.snapshot(self, row: [Text]) -> Snapshot {
  Snapshot {
    time: @time_format.parse(row[@time.position].trim())
      else fail Problem.bad_cell(@time.name, @time_format.expected),
    bid: @bid.price(row),
    ask: @ask.price(row),
    imbalances: @imbalances(row),
    volumes: match @volumes {
      some((buys, sells)) => Volumes { bought: buys.amount(row), sold: sells.amount(row) }
      none => Volumes {}
    },
  }
}

// Reads one file. Give it each line, and then call `finish`.
pub type FileReader {
  rows: csv.LineReader,
  columns: Columns?,  // none until the first row after the header
}

pub fn FileReader.new() -> FileReader {
  // Only a column that's used mustn't be repeated, and `required_column` sees to that.
  options = csv.Options { header_rules: csv.HeaderRules { duplicate_names: :first } }
  FileReader { rows: csv.named_line_reader_with(options), columns: none }
}

pub fn FileReader.add_line(edit self, line: [u8], edit into: Recording) {
  match @rows.add_line(line) {
    // CSV lets a quoted cell run on, but then two stray quotes would swallow the lines between.
    :need_input if @rows.is_mid_row() => fail Problem.not_csv(:unclosed_quote)
    :need_input => if @columns is none { refuse_level_zero(@rows.names) }
    :invalid(kind) => fail Problem.not_csv(kind)
    :row => @add_row(edit into)
  }
}

pub fn FileReader.finish(self) {
  if @columns is none { fail Problem.no_rows }
}

// Words a problem that `add_line` or `finish` just failed with.
pub fn FileReader.explain(self, problem: Problem) -> Text { problem.message(@rows.line) }

fn FileReader.add_row(edit self, edit into: Recording) {
  if @columns is none {
    found = Columns.find(@rows.names)
    into.limit_to(found.coverage())
    @columns = found
  }

  columns = @columns else panic("the columns were just found")
  snapshot = columns.snapshot(@rows.row)
  symbol = if columns.symbol is some(column) { @rows.row[column.position].trim() } else { "" }
  into.add(snapshot, symbol) catch misfit { fail Problem.misfit(misfit) }
}
