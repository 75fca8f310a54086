import ./tolerances { Tolerances }

const headings = "T;Name;Typ;D;Halter;reach;L;Kühlung\n"

// The lists are those of the machines M1, M2 and so on.
fn report_of(lists: [Str], steps: Str = "") -> Text {
  var workshop = Workshop()
  for at, rows in lists { workshop.add_list("M{at + 1}.csv", headings + rows) }
  workshop.add_job("jobs/a.csv", "machine;tool;note\n{steps}")
  write(workshop, library.unite(workshop.tools(), workshop.use_counts(), Tolerances {}))
}

fn lines_under(title: Str, report: Str) -> List<Text> {
  found = report.split_text("\n\n").first_where(part => part.starts_with(title))
    else panic("there's no such section")
  found.lines()[2..].map(line => copy line)
}

test "a number and a description that meant different tools" {
  report = report_of(["12;Fräser;SF;10;ER;35;;", "12;FRAESER;SF;6,5;ER;30;;"], "M2;12;")
  outcomes: List<Text> = [
    "  M1 T12 (SF Ø10, ER, reach 35) is now T1",
    "  M2 T12 (SF Ø6,5, ER, reach 30) stays T12",
  ]
  expect lines_under("Conflicts: one number", report) == ["T12:"] + outcomes
  expect lines_under("Conflicts: one description", report) == [`"Fräser":`] + outcomes
  expect lines_under("Renumbered tools", report) == [outcomes[0].trim()]
}

test "tools that merge lose no description and no setting" {
  report = report_of([
    "1;a;Bohrer;10;ER;35;;Luft", "1;a;Bohrer;10;ER;35;;", "2;b;Bohrer;10;ER;35;;\"Öl\nviel\"",
    "3;;Bohrer;10;ER;35;;",
  ])
  expect lines_under("Conflicts: different", report)
    == [`T1 is called "a", but was also:`, `  "b" (M3 T2)`]
  expect lines_under("Settings", report)
    == ["M1 T1 (now T1): Kühlung = Luft", "M3 T2 (now T1): Kühlung = Öl viel"]
  expect lines_under("Conflicts: one number", report) == ["None."]
  expect lines_under("Conflicts: one description", report) == ["None."]
}

test "blank descriptions don't conflict" {
  report = report_of(["1;;SF;10;ER;35;;\n2;;SF;12;ER;35;;"])
  expect lines_under("Conflicts: one description", report) == ["None."]
}

test "descriptions with different numbers aren't one description" {
  report = report_of(["1;R1_5;SF;10;ER;35;;\n2;R15;SF;12;ER;35;;"])
  expect lines_under("Conflicts: one description", report) == ["None."]
}

test "a tool that differs from its assembly is named, with how it differs" {
  report = report_of(["1;;SF;10;ER;35;;", "2;;SF;10,002;ER;36,5;;", "3;;SF;10;ER;36,5;;"])
  expect lines_under("Tools that differ", report) == [
    "M1 T1 (now T1): reach 35, library 36,5",
    "M2 T2 (now T1): diameter 10,002, library 10",
    "Measure each of these again when you set it up as the library says.",
  ]
}

test "tools that are within tolerance and weren't merged are named" {
  report = report_of(["1;;SF;10;ER;30;;", "2;;SF;10;ER;32;;", "3;;SF;10;ER;34;;"])
  expect lines_under("Equivalent tools", report) is ["M3 T3 (now T3) and M2 T2 (now T1)", _]
}

test "each tool that only a description keeps apart is named, even if they share a partner" {
  report = report_of(["1;R3;SF;10;ER;30;;\n2;R4;SF;10;ER;30;;", "3;;SF;10,005;ER;32;;"])
  expect lines_under("Tools that only their descriptions", report)
    is [`M1 T1 "R3" (now T1) and M2 T3 "" (now T3)`, `M1 T2 "R4" (now T2) and M2 T3 "" (now T3)`, _]

  expect lines_under("Equivalent tools", report) == ["None."]
}

test "a partner's diameter may be larger or smaller by the whole tolerance" {
  (first, second) = each(("10", "10,005"), ("10,005", "10"))
  report = report_of(["1;R3;SF;{first};ER;30;;", "2;R5;SF;{second};ER;30;;"])
  expect lines_under("Tools that only their descriptions", report)
    is [`M1 T1 "R3" (now T1) and M2 T2 "R5" (now T2)`, _]
}

test "descriptions aren't blamed for tools that merged, or that something else keeps apart" {
  (first, second) = each(
    ("1;R3;SF;10;ER;30;;", "1;r-3;SF;10;ER;30;;"),
    ("1;R3;Bohrer;10;ER;30;;", "1;R5;Bohrer;10;ER;30;;"),
    ("1;R3;SF;10;ER;30;;\n2;R5;SF;10;ER;30;;", ""),
    ("1;R3;SF;10;ER;30;;", "1;R5;Senker;10;ER;30;;"),
    ("1;R3;SF;10;ER;30;;", "1;R5;SF;12;ER;30;;"),
    ("1;R3;SF;10;ER;30;;", "1;R5;SF;10;Weldon;30;;"),
    ("1;R3;SF;10;ER;30;;", "1;R5;SF;10;ER;33;;"),
  )

  expect lines_under("Tools that only their descriptions", report_of([first, second])) == ["None."]
}

test "an old number in a remark is pointed out" {
  report = report_of(
    ["1;;SF;10;ER;30;;", "1;;SF;12;ER;30;;"],
    "M1;1;T1\nM1;1;\nM1;1;\nM2;T1;ST1 T10 1\nM2;1;erst (T1), dann T1\n;;T1 reinigen",
  )

  expect lines_under("Remarks", report)
    == ["jobs/a.csv, row 6: M2 T1 is now T2", "jobs/a.csv, row 7: M2 T1 is now T2"]
}

// M1 keeps T1, and M2's T1 becomes T2. The row that's passed is row 5.
fn stale_remarks_in(row: Str) -> List<Text> {
  report = report_of(["1;;SF;10;ER;30;;", "1;;SF;12;ER;30;;"], "M1;1;\n".repeat(3) + row)
  lines_under("Remarks", report)
}

test "an old number is pointed out in other spellings, and for a machine that its row names" {
  row = each("M2;1;t1", "M2;1;T 1 prüfen", "M2;1;T1M6", "M2;-;T1 einmessen", "M1;1;sonst M2 T1")
  expect stale_remarks_in(row) == ["jobs/a.csv, row 5: M2 T1 is now T2"]
}

test "a remark's number is pointed out wherever it stands, just if that tool was renumbered" {
  (number, before) = (each(1, 11), each("", "erst ", "(", "T9/", "N10", "M6 "))
  remark = "{before}{each("T", "t", "T ", "T0", "T-", "T=")}{number}{each("", ".", " neu", "M6")}"
  for (row, may_mean_m2) in [
    ("M2;1;", true),
    ("m 2;-;", true),
    ("M1;1;auf M-2: ", true),
    ("Werkbank;;M2: ", true),
    ("M1;1;", false),
    ("Werkbank;;", false),
  ] {
    expect stale_remarks_in(row + remark)
      == [if number == 1 and may_mean_m2 { "jobs/a.csv, row 5: M2 T1 is now T2" } else { "None." }]
  }
}

// Two of these are the same if their numbers are, and 0 is a blank.
const wordings: List<(Text, Int)> = [("", 0), ("-", 0), ("ä 1_5", 1), ("AE1 5", 1), ("ä 15", 2)]

test "a cutter is named just if assemblies share it under different descriptions" {
  // Each drill has a machine and a number of its own, so those in one holder are one assembly.
  drills = [
    (each(wordings), 5, "ER"),
    (each(wordings), 5, each("ER", "Weldon")),
    (each(wordings), each(5, 6), each("ER", "Futter")),
  ]

  lists = List.filled_by(3, at => {
    ((description, _), diameter, holder) = drills[at]
    "{at + 1};{description};Bohrer;{diameter};{holder};35;;"
  })

  var holders = Set<Text>(), meanings = Map<Int, (Text, List<Text>)>()
  for at, ((description, meaning), diameter, holder) in drills {
    if diameter != 5 { continue }
    holders.add(holder)
    if meaning != 0 {
      meanings.get_or_insert(meaning, (description, [])).1.push("M{at + 1} T{at + 1}")
    }
  }

  report = report_of(lists.map(list => list[..]))
  lines = lines_under("Conflicts: different descriptions for one cutter", report)
  if holders.size < 2 or meanings.size < 2 {
    expect lines == ["None."]
  } else {
    expect lines[0].starts_with("C1 (Bohrer Ø5) is shared by T1, T")
    expect lines[1..]
      == meanings.map((_, (spelling, names)) => "  \"{spelling}\" ({names.join(", ")})")
  }
}

test "each such cutter is named, even if one machine has all of its tools" {
  report = report_of([
    "1;a;Bohrer;6;ER;35;;\n2;b;Bohrer;6;ER;35;;\n3;c;Bohrer;5;ER;35;;\n4;d;Bohrer;5;ER;50;;",
  ])

  expect lines_under("Conflicts: different descriptions for one cutter", report) == [
    "C1 (Bohrer Ø5) is shared by T3, T4:",
    `  "c" (M1 T3)`,
    `  "d" (M1 T4)`,
    "C2 (Bohrer Ø6) is shared by T1, T2:",
    `  "a" (M1 T1)`,
    `  "b" (M1 T2)`,
  ]
}
