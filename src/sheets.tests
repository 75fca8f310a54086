test "rows have a spreadsheet's numbers, whatever separates the cells" {
  sheet =
    parse("\u{feff}T; Name\r\n\r\n;\r\n1;\"a\nb\"\r\n2; c \r\n".replace(";", each(";", ",", "\t")))
  expect sheet.headings == ["T", "Name"]
  expect sheet.rows
    == [Row { number: 4, cells: ["1", "a\nb"] }, Row { number: 5, cells: ["2", "c"] }]
}

test "a heading may be spelled freely, but not have another unit" {
  sheet = parse("T-Nr.;AUSSPANNLAENGE [mm];Diameter (inch)\n")
  expect sheet.find_column(["T Nr"]) == 0 and sheet.find_column(["reach", "Ausspannlänge"]) == 1
  expect sheet.required_column(["diameter", "D"]) fails Problem {
    message: `no column has the heading "diameter" or "D"`,
    ..,
  }
}

expect parse("T;Werkzeug\n").find_column(["Werkzeug", "T"]) fails Problem {
  message: `the headings "T" and "Werkzeug" mean the same`,
  ..,
}

test "a decimal comma that splits a cell is refused" {
  expect parse("T,D\n1,10\n2,8,5\n") fails Problem { .. }
}

test "a change leaves the other bytes alone" {
  change = Change { row: 4, column: 0, value: "345" }
  expect parse("\u{feff}T;x\r\n1;\"a\nb\"\r\n\r\n\"2\"; =ä ").with_changes([change])
    == "\u{feff}T;x\r\n1;\"a\nb\"\r\n\r\n\"345\"; =ä ".bytes
  expect parse(concat(["T;x\n\n\n2;", [0xe4, 0x80]])).with_changes([change])
    == concat(["T;x\n\n\n345;", [0xe4, 0x80]])
}
