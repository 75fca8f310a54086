test "rows have a spreadsheet's numbers, whatever separates the cells" {
  sheet =
    parse("\u{feff}T; Name\r\n\r\n;\r\n1;\"a\nb\"\r\n2; c \r\n".replace(";", each(";", ",", "\t")))
  expect sheet.headings == ["T", "Name"]
  expect sheet.rows
    == [Row { number: 4, cells: ["1", "a\nb"] }, Row { number: 5, cells: ["2", "c"] }]
}

test "a heading may be spelled freely, but not have another unit" {
  sheet = parse("T-Nr.;AUSSPANNLAENGE [mm];Diameter (inch)\n")
  expect sheet.find_column(Headings(["T Nr"])) == 0
    and sheet.find_column(Headings(["reach", "Ausspannlänge"])) == 1
  expect sheet.required_column(Headings(["diameter", "D"])) fails Problem {
    message: `no column has the heading "diameter" or "D"`,
    ..,
  }
}

expect parse("Eckenradius 1_2\n").find_column(Headings(["Eckenradius 12"])) == 0
expect parse("DIN;D (in);D in cm;D mm/min;L/D\n").find_column(Headings(["D", "L"])) is none

expect parse("T;Werkzeug\n").find_column(Headings(["Werkzeug", "T"])) fails Problem {
  message: `the headings "T" and "Werkzeug" mean the same`,
  ..,
}

test "a decimal comma that splits a cell is refused" {
  expect parse("T,D\n1,10\n2,8,5\n") fails Problem { .. }
}

fn with_last_number(bytes: [u8], number: Str) -> List<u8> {
  sheet = parse(bytes)
  var rows = copy sheet.rows
  rows[rows.size - 1].cells[0] = number
  sheet.with_rows(rows)
}

test "a change leaves the other bytes alone" {
  expect with_last_number("\u{feff}T;x\r\n1;\"a\nb\"\r\n\r\n\"2\"; =ä ", "345")
    == "\u{feff}T;x\r\n1;\"a\nb\"\r\n\r\n\"345\"; =ä ".bytes
  expect with_last_number(concat(["T;x\n\n\n2;", [0xe4, 0x80]]), "345")
    == concat(["T;x\n\n\n345;", [0xe4, 0x80]])
}

test "a file with other headings, or a short row, doesn't read back" {
  sheet = parse("T;x\n1;a\n")
  expect sheet.rows_in("T;x\n2;b\n") == [Row { number: 2, cells: ["2", "b"] }]
  expect sheet.rows_in(each("T;y\n1;a\n", "T,x\n1,a\n", "T;x\n1\n")) is none
}

expect parse([0xff, 0xfe, 'T', 0]) fails Problem {
  message: "it isn't CSV in UTF-8 or Windows-1252",
  ..,
}
