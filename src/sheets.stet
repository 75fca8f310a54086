// A CSV file with a row of headings, as a spreadsheet saves it.
import csv
import unicode
import ./encodings { Encoding }
import ./known_headings { Headings }
import ./problems { Problem, Problems }

// `number` is the one that a spreadsheet shows beside the row. There's a cell for each heading.
pub data Row { number: Size, cells: List<Text> }

pub type Sheet {
  pub readonly headings: List<Text>,
  pub readonly rows: List<Row>,  // Blank rows are left out, and cells are trimmed.
  text: Text,
  separator: csv.Separator,
  encoding: Encoding,
}

// `landmark` has the headings of a column that the file needs, which shows what its separator is.
pub fn parse(bytes: [u8], landmark: Headings = Headings([])) -> Sheet {
  (text, encoding) = encodings.decode(bytes)
    else fail Problem { message: "it isn't CSV in UTF-8 or Windows-1252" }
  separator = find_separator(text, landmark)
  (headings, rows) = read_rows(text, separator) catch e { fail Problem { message: "{e}" } }
  Sheet { headings, rows, text, separator, encoding }
}

// A guess alone can be misled by a heading such as "n, f, ap, ae".
fn find_separator(text: Str, landmark: Headings) -> csv.Separator {
  guess = csv.guess_separator(text)
  candidates: List<csv.Separator> = [guess, ';', '\t', ',']
  for separator in candidates {
    reader = csv.named_reader(text, separator) catch _ { continue }
    if reader.names.any(heading => landmark.has(heading)) { return separator }
  }

  guess
}

fn read_rows(text: Str, separator: csv.Separator) -> (List<Text>, List<Row>) {
  var reader = csv.named_reader(text, separator), rows = List<Row>()
  while reader.next() {
    cells = trimmed(reader.row)
    if cells.any(cell => not cell.is_empty()) {
      rows.push(Row { number: reader.row_number, cells })
    }
  }

  (trimmed(reader.names), rows)
}

fn trimmed(cells: [Text]) -> List<Text> { cells.map(cell => copy unicode.trim(cell)) }

// Finds the column that has one of these headings. It fails if two do, and doesn't guess.
pub fn Sheet.find_column(self, known: Headings) -> Size? {
  var found: Size? = none
  for at, heading in @headings {
    if not known.has(heading) { continue }
    if found is some(first) {
      fail Problem {
        message: "the headings \"{@headings[first]}\" and \"{heading}\" mean the same",
      }
    }

    found = at
  }

  found
}

pub fn Sheet.required_column(self, known: Headings) -> Size {
  @find_column(known) else fail Problem {
    message: "no column has the heading \"{known.spellings.join("\" or \"")}\"",
  }
}

// Goes on past a bad row, and fails with the problems of them all.
pub fn Sheet.map_rows<T>(self, read_row: fn(Row) -> T fails Problem) -> List<T> {
  var values = List<T>(), found = List<Problem>()
  for row in @rows {
    value = read_row(row) catch problem {
      found.push(Problem { ..problem, place: :row(row.number) })
      continue
    }

    values.push(value)
  }

  if not found.is_empty() { fail Problems { found } }
  values
}

pub fn Sheet.each_row(self, visit: fn(Row) fails Problem) { _ = @map_rows(row => visit(row)) }

// The rows of a file that has this sheet's encoding, separator and headings.
pub fn Sheet.rows_in(self, bytes: [u8]) -> List<Row>? {
  text = try @encoding.decode(bytes)
  (headings, rows) = read_rows(text, @separator) catch _ { return none }
  if headings == @headings { rows } else { none }
}

// Takes this sheet's rows with some cells changed. Returns the file with those cells, and every
// other byte as it was.
pub fn Sheet.with_rows(self, rows: [Row]) -> List<u8> {
  claim @rows_in(result) is some(written) and written == rows

  var edits = List<csv.Change>()
  for at, row in rows {
    for column, cell in row.cells {
      if cell != @rows[at].cells[column] { edits.push(:set(row.number, column, cell)) }
    }
  }

  changed = csv.with_changes(@text, csv.Writer.for_programs(@separator), edits) catch _ {
    panic("this text has been read before, and changes are to its own rows")
  }

  // `csv.with_changes` has no claims, so its work is checked.
  bytes = @encoding.encode(changed)
  if @rows_in(bytes) is some(written) and written == rows { return bytes }
  panic("a changed sheet reads back with just its changes")
}
