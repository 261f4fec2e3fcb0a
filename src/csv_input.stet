// Reads links and declarations from CSV.
import csv
import time
import ./changes { Change, LinkChange }
import ./dates { Period }
import ./names { NewName }
import ./partial_rows { Row }
import ./rollup { Milligrams, Quantity }
import ./substances { Substance }
import ./declarations { Kind, NewDeclaration }

pub data BadRow { line: Int, message: Text }

// A quantity of 0 ends the use, and an empty date is open.
data LinkRow {
  assembly: NewName,
  component: NewName,
  quantity: Count,
  from: time.Date?,
  through: time.Date?,
}

type Count = Int where it >= 0

data DeclarationRow {
  part: NewName,
  substance: NewName,
  milligrams: Milligrams,
  from: time.Date?,
  through: time.Date?,
}

LinkRow is csv.Csv
DeclarationRow is csv.Csv

pub fn links(text: Str) -> List<Change> {
  var found = List<Change>(), periods = Map<(Text, Text), List<Period>>()
  each_row<LinkRow>(text, [], (row, line) => {
    period = period_of(row.from, row.through, line)

    // Such rows might be meant to add up, and letting the later one win would then count too
    // little.
    edit earlier = periods.get_or_insert((row.assembly, row.component), [])
    if not add_apart(edit earlier, period) {
      message = "an earlier row has {row.component} in {row.assembly} on some of the same days"
      fail BadRow { line, message }
    }

    found.push(:link(LinkChange {
      assembly: row.assembly,
      component: row.component,
      period,
      quantity: Quantity.of(row.quantity),
    }))
  })

  found
}

fn period_of(from: time.Date?, through: time.Date?, line: Int) -> Period {
  Period.between(from, through) else fail BadRow { line, message: "through is before from" }
}

pub fn declarations(text: Str, kind: Kind = :whole) -> List<Change> {
  match kind {
    :whole => whole_declarations(text)
    :partial => partial_declarations(text)
  }
}

const date_columns: [Str] = ["from", "through"]

// A part's rows with the same dates are one declaration, wherever they are in the file.
fn whole_declarations(text: Str) -> List<Change> {
  var groups = Map<(Text, Period), NewDeclaration>(), periods = Map<Text, List<Period>>()
  each_row<DeclarationRow>(text, date_columns, (row, line) => {
    period = period_of(row.from, row.through, line)
    edit declaration = groups.get_or_insert((row.part, period), NewDeclaration())

    // On the days that they share, one whole declaration would wipe out the other.
    if declaration.is_empty() and not add_apart(edit periods.get_or_insert(row.part, []), period) {
      message = "an earlier row has {row.part} on some of the same days, but with other dates"
      fail BadRow { line, message }
    }

    declaration.add(row.substance, row.milligrams) catch twice {
      fail given_twice(twice.first_spelling, row.part, line)
    }
  })

  var found = List<Change>()
  for (part, period), declaration in take groups {
    found.push(:revise(part, :whole(period, declaration.finish())))
  }

  found
}

// All of a part's rows are one revision, whatever their dates.
fn partial_declarations(text: Str) -> List<Change> {
  var by_part = Map<Text, List<Row>>(), periods = Map<(Text, Substance), List<Period>>()
  each_row<DeclarationRow>(text, date_columns, (row, line) => {
    period = period_of(row.from, row.through, line)
    edit rows = by_part.get_or_insert(row.part, [])
    if not add_apart(edit periods.get_or_insert((row.part, Substance(row.substance)), []), period) {
      fail clash(row, period, rows, line)
    }

    rows.push(Row { period, spelling: row.substance, milligrams: row.milligrams })
  })

  var found = List<Change>()
  for part, rows in take by_part { found.push(:revise(part, :partial(rows))) }
  found
}

// The error for a partial row that shares a day and a substance with one of its part's `earlier`.
fn clash(row: DeclarationRow, period: Period, earlier: [Row], line: Int) -> BadRow {
  substance = Substance(row.substance)
  twin =
    earlier.first_where(other => other.period == period and substance.has_spelling(other.spelling))
  if twin is some(first) { return given_twice(first.spelling, row.part, line) }

  message = "an earlier row has {row.substance} in {row.part} on some of the same days"
  BadRow { line, message }
}

fn given_twice(first_spelling: Str, part: Str, line: Int) -> BadRow {
  BadRow { line, message: "an earlier row has {first_spelling} in {part}" }
}

// Adds a period to some that are in order. Returns false if it shares a day with one of them.
fn add_apart(edit periods: List<Period>, period: Period) -> Bool {
  at = periods.partition_point(other => other.last < period.first)
  if periods.get(at) is some(next) and next.overlaps(period) { return false }
  periods.insert(at, period)
  true
}

// Passes each row on with its line number. The file has all of the `optional` columns, or none.
fn each_row<T: csv.Csv + Owned>(text: Str, optional: [Str], visit: fn(T, Int) fails BadRow) {
  header_rules = csv.HeaderRules { duplicate_names: :first }
  var reader =
    csv.named_line_reader_with(csv.Options { header_rules, max_row_bytes: Size.max_items() })
  var is_header_checked = false
  for at, line in text.lines() {
    outcome = reader.add_line(line)
    if outcome is :invalid(kind) { fail malformed(reader, kind) }
    if reader.is_mid_row() and opens_with_lone_quote(line) {
      message = "a lone quote, such as a ditto mark, would make the next lines part of its cell"
      fail BadRow { line: at + 1, message }
    }

    if not is_header_checked and not reader.names.is_empty() {
      check_columns<T>(reader.names, optional)
      is_header_checked = true
    }

    if outcome is not :row { continue }
    row = reader.decode<T>(csv.RecordOptions { allow_missing: optional }) catch e {
      fail BadRow { line: e.line, message: "{e.column} {e.message}" }
    }

    visit(row, reader.line)
  }

  if reader.end() is :invalid(kind) { fail malformed(reader, kind) }
  check_columns<T>(reader.names, optional)  // An empty file has none.
}

// Given a line that ends inside a quoted cell, whether that cell opens on it, with a quote that was
// probably meant to be a cell by itself.
fn opens_with_lone_quote(line: [u8]) -> Bool {
  // The cell's own quotes are doubled, so the last one that has no partner opens it.
  var rest = line
  while rest.find_last('"') is some(at) {
    if at == 0 or rest[at - 1] != '"' { return line.get(at + 1) is none | some(',') }
    rest = rest[..at - 1]
  }

  false
}

// Every column has to be there, since a misspelled date column would otherwise put its rows in
// effect forever. Only the columns that are ignored can share a name.
fn check_columns<T: csv.Csv>(names: [Text], optional: [Str]) {
  has_optional = optional.any(column => names.has(column))
  for column in csv.column_names<T>() {
    if optional.has(column) and not has_optional { continue }
    match names.count(name => name == column) {
      0 => fail BadRow { line: 1, message: "there's no column named {column}" }
      1 => {}
      else => fail BadRow { line: 1, message: "two columns are named {column}" }
    }
  }

  // Where the date columns are left out, any other column might be one of them by another name.
  if optional.is_empty() or has_optional { return }
  other = names.first_where(name => not csv.column_names<T>().has(name)) else return
  advice = "Remove it, or have columns named {optional.join(" and ")}"
  fail BadRow { line: 1, message: "the column \"{other}\" might hold dates. {advice}" }
}

fn malformed(reader: csv.LineReader, kind: csv.ErrorKind) -> BadRow {
  BadRow { line: reader.error_line(), message: "{kind.message()}" }
}
