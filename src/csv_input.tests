import ./samples { Digit, SampleRow, declare, lead, link }

const link_header = "assembly,component,quantity,from,through\n"
const declaration_header = "part,substance,milligrams\n"

test "links have open or closed dates, and a quantity of 0 ends one" {
  expect links(
    link_header + "car,\"door, left\",1,,\ncar,bolt,4,,1970-01-01\ncar,bolt,0,1970-01-02,\n"
  )
    == [
      link("car", "door, left", 1),
      link("car", "bolt", 4, Period { last: 0 }),
      link("car", "bolt", none, Period { first: 1 }),
    ]
}

test "a part's rows make one declaration" {
  expect declarations(declaration_header + "bolt,lead,3\npin,lead,0\nbolt,zinc,4\n")
    == [declare("bolt", Map.of_pairs([("lead", 3), ("zinc", 4)])), lead("pin", 0)]
}

test "a bad link is refused with its line" {
  row = each(
    "a,b,1,1970-01-05,",
    "a,c,-1,,",
    "a,c,,,",
    "a,,1,,",
    "a,c,1",
    "a,c,1,1970-02-30,",
    "a,c,1,1970-01-02,1970-01-01",
  )
  expect links(link_header + "a,b,1,,1970-01-05\n{row}\n") fails BadRow { line: 3, .. }
}

test "a row that overlaps any earlier one for its link is refused" {
  rows = "a,b,1,,1970-01-05\na,b,2,1970-02-01,\nb,a,1,,\na,b,3,1970-01-05,1970-01-06\n"
  expect links(link_header + rows) fails BadRow { line: 5, .. }
}

test "columns can come in any order, among others, as a spreadsheet saves them" {
  text = each(
    "\u{feff}milligrams,substance,part\r\n3,lead,bolt\r\n",
    "\u{feff}milligrams,through,supplier,substance,part,from\r\n3,,Acme,lead,bolt,\r\n",
  )
  expect declarations(text) == [lead("bolt", 3)]
}

test "without date columns, the first other column is refused, even with no name or no rows" {
  (header, other) = each(
    ("supplier,part,substance,milligrams,note", "supplier"),
    ("part,substance,milligrams,", ""),
  )
  _ = declarations(header) catch row {
    expect row.line == 1 and row.message.starts_with("the column \"{other}\" might hold dates")
    return
  }

  panic("the header is refused")
}

test "a blank or repeated amount is refused, and not taken for 0" {
  row = each("pin,lead,", "pin,,", "pin,lead,0.4", "bolt,lead,3")
  expect declarations(declaration_header + "bolt,lead,3\n{row}\n") fails BadRow { line: 3, .. }
}

test "a missing column is refused" {
  expect links("assembly,component,quantity,from,until\n") fails BadRow {
    line: 1,
    message: "there's no column named through",
  }

  expect declarations("") fails BadRow { line: 1, .. }
}

test "other columns are ignored even if two have one name, but a needed one can't be there twice" {
  expect links("assembly,name,component,name,quantity,from,through\n7,car,9,door,4,,\n")
    == [link("7", "9", 4)]
  expect declarations("part,substance,milligrams,milligrams\nbolt,lead,3,900\n") fails BadRow {
    line: 1,
    ..,
  }
}

test "a quoted cell can have several lines, but a file that ends inside one is refused" {
  text = "part,substance,milligrams,from,through,note\nbolt,lead,3,,,\"see\npin,lead,4,,,"
  expect declarations(text + "\"") == [lead("bolt", 3)]
  expect declarations(text) fails BadRow { line: 2, .. }
}

table Mark | written: Str {
  letter   | "a"
  space    | " "
  comma    | ","
  quote    | "\"\""
  line_end | "\n"
}

// What someone might type in a column that's ignored.
type Note = blank | ditto | quoted(List<Mark>)

fn Note.cell(self) -> Text {
  match self {
    :blank => ""
    :ditto => "\""
    :quoted(marks) => "\"{marks.map(mark => Text(mark.written)).join("")}\""
  }
}

fn Note.may_be_ditto(self) -> Bool {
  self is :ditto
    or (self is :quoted(marks) and marks.has(:line_end) and marks[0] is :comma | :line_end)
}

// Each row has a note at both ends, and so does the header.
test "every row is loaded, or else the first note that may be a ditto mark is refused" (
  headings: (Note, Note),
  notes: List<(Note, Note)>,
  is_links: Bool,
  has_crs: Bool,
) {
  columns = if is_links { "assembly,component,quantity" } else { "part,substance,milligrams" }
  var text = "", wanted = List<Change>(), refused_line: Int? = none, is_line_known = true
  for at, (first, last) in [headings] + notes {
    cells = if at == 0 { "{columns},from,through" } else { "p{at},lead,1,," }

    // A quote on the same line closes this ditto mark, so the error may be for a later line.
    if refused_line is none and first is :ditto and last is :quoted(_) { is_line_known = false }

    for (note, rest) in [(first, ",{cells},"), (last, "\n")] {
      if refused_line is none and note.may_be_ditto() { refused_line = text.count("\n") + 1 }
      text.add(note.cell() + rest)
    }

    if at > 0 {
      wanted.push(if is_links { link("p{at}", "lead", 1) } else { lead("p{at}", 1) })
    }
  }

  if has_crs { text = text.replace("\n", "\r\n") }
  found = (if is_links { links(text) } else { declarations(text) }) catch row {
    expect refused_line is some(line)
      and (row.line == line or (row.line > line and not is_line_known))
    return
  }

  expect found == wanted and refused_line is none
}

const dated_header = "part,substance,milligrams,from,through\n"

test "a part's rows with the same dates make one declaration" {
  rows = "bolt,lead,3,,1970-01-01\nbolt,lead,0,1970-01-02,\npin,lead,1,,\nbolt,zinc,4,,1970-01-01\n"
  expect declarations(dated_header + rows) == [
    declare("bolt", Map.of_pairs([("lead", 3), ("zinc", 4)]), Period { last: 0 }),
    lead("bolt", 0, Period { first: 1 }),
    lead("pin", 1),
  ]
}

test "declarations have both date columns once, or neither" {
  (columns, message) = each(
    ("from", "there's no column named through"),
    ("through", "there's no column named from"),
    ("from,through,from", "two columns are named from"),
    ("through,from,through", "two columns are named through"),
  )
  _ = declarations("part,substance,milligrams,{columns}\n") catch row {
    expect row == BadRow { line: 1, message }
    return
  }

  panic("the header is refused")
}

type OtherHeading = Text where it != "from" and it != "through"
type Heading = from | through | other(OtherHeading)

fn Heading.written(self) -> Text {
  match self {
    :from => "from"
    :through => "through"
    :other(text) => "\"{text.replace("\"", "\"\"")}\""
  }
}

test "a row is never loaded without its dates, whatever they're headed and wherever they are" (
  first: Heading,
  last: Heading,
  position: Digit,
  kind: Kind,
) {
  var headings: List<Text> = ["part", "substance", "milligrams"]
  var cells: List<Text> = ["bolt", "lead", "0"]
  for (heading, date) in [(last, "1970-01-02"), (first, "1970-01-02")] {
    headings.insert(position % 4, heading.written())
    cells.insert(position % 4, date)
  }

  text = "{headings.join(",")}\n{cells.join(",")}\n"
  if (first, last) is (:from, :through) | (:through, :from) {
    expect declarations(text, kind)
      == declarations(dated_header + "bolt,lead,0,1970-01-02,1970-01-02", kind)
  } else {
    expect declarations(text, kind) fails BadRow { .. }
  }
}

test "a declaration's bad dates are refused with their line" {
  dates = each("1970-01-02,1970-01-01", "1970-02-30,", ",soon")
  expect declarations(dated_header + "bolt,lead,3,{dates}\n") fails BadRow { line: 2, .. }
}

test "a partial row's error says whether it has the dates of an earlier one, or only some days" {
  earlier = "bolt,zinc,1,,1970-01-05\nbolt,Lead,3,,1970-01-05\nbolt,lead,4,1970-01-06,\n"
  text = dated_header + earlier + "bolt,LEAD,5,,"
  expect declarations(text + "1970-01-05", :partial) fails BadRow {
    line: 5,
    message: "an earlier row has Lead in bolt",
  }

  expect declarations(text + "1970-01-04", :partial) fails BadRow {
    line: 5,
    message: "an earlier row has LEAD in bolt on some of the same days",
  }
}

test "a row is refused just when it clashes with an earlier one" (
  rows: List<SampleRow>,
  kind: Kind,
) {
  var text: Text = dated_header, accepted = List<SampleRow>()
  for row in rows {
    if accepted.any(other => row.clashes_with(other, kind)) {
      expect declarations(text + row.line(), kind) fails BadRow { .. }
      continue
    }

    text.add(row.line())
    accepted.push(row)
    found = declarations(text, kind)
    match kind {
      :whole => expect found.size == Set.of(accepted.map(each => (each.part(), each.days()))).size
      :partial => expect accepted.size
        == found.sum(change => if change is :revise(_, :partial(kept)) { kept.size } else { 0 })
    }
  }
}
