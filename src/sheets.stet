// A CSV file with a row of headings, as a spreadsheet saves it.
import csv
import unicode
import ./encodings { Encoding }
import ./terms

// Something that a person has to mend in a file.
pub data Problem { row: Size? = none, message: Text }

// `number` is the one that a spreadsheet shows beside the row. There's a cell for each heading.
pub data Row { number: Size, cells: List<Text> }

pub type Sheet {
  pub readonly headings: List<Text>,
  pub readonly rows: List<Row>,  // Blank rows are left out, and cells are trimmed.
  text: Text,
  separator: csv.Separator,
  encoding: Encoding,
}

pub fn parse(bytes: [u8]) -> Sheet {
  (text, encoding) = encodings.decode(bytes)
    else fail Problem { message: "it isn't CSV in UTF-8 or Windows-1252" }
  separator = csv.guess_separator(text)
  (headings, rows) = read_rows(text, separator) catch e { fail Problem { message: "{e}" } }
  Sheet { headings, rows, text, separator, encoding }
}

fn read_rows(text: Str, separator: csv.Separator) -> (List<Text>, List<Row>) {
  var reader = csv.named_reader(text, separator), rows = List<Row>()
  while reader.next() {
    cells = trimmed(reader.row)
    if cells.any(cell => not cell.is_empty()) {
      rows.push(Row { number: reader.row_number, cells })
    }
  }

  (trimmed(reader.names), rows)
}

fn trimmed(cells: [Text]) -> List<Text> { cells.map(cell => copy unicode.trim(cell)) }

// Any other unit stays in the key, so that a column of inches isn't read as millimetres.
fn heading_key(heading: Str) -> Text {
  var key = terms.fold(heading).replace(".", "")
  for unit in ["mm", "°", "grad"] { key = key.replace("({unit})", "").replace("[{unit}]", "") }
  key
}

// Finds the column that has one of these headings. It fails if two do, and doesn't guess.
pub fn Sheet.find_column(self, names: [Str]) -> Size? {
  var found: Size? = none
  for at, heading in @headings {
    if not names.any(name => heading_key(name) == heading_key(heading)) { continue }
    if found is some(first) {
      fail Problem {
        message: "the headings \"{@headings[first]}\" and \"{heading}\" mean the same",
      }
    }

    found = at
  }

  found
}

pub fn Sheet.required_column(self, names: [Str]) -> Size {
  @find_column(names)
    else fail Problem { message: "no column has the heading \"{names.join("\" or \"")}\"" }
}

pub data BadRows { problems: List<Problem> }

// Goes on past a bad row, so that a person can mend them all at once.
pub fn Sheet.each_row(self, visit: fn(Row) fails Problem) {
  var problems = List<Problem>()
  for row in @rows {
    visit(row) catch problem { problems.push(Problem { ..problem, row: row.number }) }
  }

  if not problems.is_empty() { fail BadRows { problems } }
}

pub data Change { row: Size, column: Size, value: Text }

// Returns the file with these cells changed, and every other byte as it was.
pub fn Sheet.with_changes(self, changes: [Change]) -> List<u8> {
  edits = changes.map(change => csv.Change.set(change.row, change.column, change.value))
  changed = csv.with_changes(@text, csv.Writer.for_programs(@separator), edits) catch _ {
    panic("this text has been read before, and changes are to its own rows")
  }

  @encoding.encode(changed)
}
