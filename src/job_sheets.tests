import ./encodings { Encoding }
import ./problems { Problems }

const headings = "T;Typ;D;Halter;reach;L\n"

fn two_machines() -> Machines {
  Map.of_pairs([
    ("dmu50", Machine.read("DMU50", headings + "1;Bohrer;5;ER16;40;\n12;Bohrer;6;ER16;40;")),
    ("fp4", Machine.read("FP4", headings + "12;Bohrer;5;ER16;40;")),
  ])
}

// The DMU's two tools swap their numbers.
fn remap_bytes(sheet: [u8]) -> List<u8> {
  new_numbers: Map<ToolId, ToolNumber> = Map.of_pairs([
    (ToolId { machine: "DMU50", number: 1 }, 12),
    (ToolId { machine: "DMU50", number: 12 }, 1),
    (ToolId { machine: "FP4", number: 12 }, 12),
  ])

  parse(sheet, two_machines()).remapped(new_numbers)
}

fn remap(sheet: Str) -> Text { remap_bytes(sheet).utf8_lossy() }

test "each step is remapped once, by its own machine's list" {
  expect remap("Nr;Werkzeug;Maschine\n12;T12;dmu 50\n1;1;DMU50\n3;T012;FP4\n")
    == "Nr;Werkzeug;Maschine\n12;T1;dmu 50\n1;12;DMU50\n3;T012;FP4\n"
}

table Line  | before: Str               | after: Str {
  moved     | "DMU50;12;T12"            | "DMU50;1;T12"
  kept      | "FP4; 12 ;=1+1"           | "FP4; 12 ;=1+1"
  quoted    | "DMU50;\"T1\";\"a;\"\"\"" | "DMU50;\"T12\";\"a;\"\"\""
  two_lines | "DMU50;1;\"a\n\nb\""      | "DMU50;12;\"a\n\nb\""
  by_hand   | "Werkbank;-;entgraten"    | "Werkbank;-;entgraten"
  remark    | ";;prüfen"                | ";;prüfen"
  no_cells  | ";;"                      | ";;"
  blank     | ""                        | ""
}

test "nothing changes but the tool numbers" (lines: List<Line>, is_windows: Bool) {
  (mark, ending) = if is_windows { ("\u{feff}", "\r\n") } else { ("", "\n") }
  top = "{mark}machine;tool;note{ending}"
  expect remap(top + lines.map(line => line.before).join(ending))
    == top + lines.map(line => line.after).join(ending)
}

test "a sheet keeps its separator, its line endings and its encoding" (
  lines: List<Line>,
  encoding: Encoding,
  has_last_ending: Bool,
) {
  (separator, ending) = (each(";", ",", "\t"), each("\n", "\r\n"))
  last = if has_last_ending { ending } else { "" }
  [before, after] = [lines.map(line => line.before), lines.map(line => line.after)].map(rows => {
    text = "{ending}machine;tool;Maß{ending}{rows.join(ending)}{last}"
    encoding.encode(text.replace(";", separator))
  }) else panic("there are two")

  expect remap_bytes(before) == after
}

test "a sheet with semicolons may have more commas than those" {
  expect remap("Maschine;T;n, f, ap, ae\nDMU50;12;900, 80, 2, 5\n")
    == "Maschine;T;n, f, ap, ae\nDMU50;1;900, 80, 2, 5\n"
}

type Few = Int where 0 <= it <= 6

test "no marks inside its cells change where a sheet is split" (
  in_heading: Few,
  in_rows: List<Few>,
) {
  (separator, mark) = (each(";", ",", "\t"), each(";", ",", "\t", "|"))
  quote = if mark == separator or each(true, false) { "\"" } else { "" }
  [before, after] = ["12", "1"].map(number => {
    var text = "machine#tool#{quote}{"a{mark}".repeat(in_heading)}a{quote}\n"
    for marks in in_rows {
      text.add("DMU50#{number}#{quote}{"b{mark}".repeat(marks)}b{quote}\n")
    }

    text.replace("#", separator)
  }) else panic("there are two")

  expect remap(before) == after
}

expect remap("machine;tool\rDMU50;1\r") fails Problem {
  message: "a CR isn't followed by an LF, on line 1 (a line has to end in LF or CRLF)",
  ..,
}

test "a step whose tool can't be found is refused" {
  expect remap("machine;tool\nFP4;1\nFP5;12\n;12\nFP4;T12 T1\n") fails Problems {
    found: [
      Problem { place: some(:row(2)), message: "T1 isn't in the list of FP4" },
      Problem { place: some(:row(3)), message: `there's no list for the machine "FP5"` },
      Problem { place: some(:row(4)), message: `there's no list for the machine ""` },
      Problem { place: some(:row(5)), message: `"T12 T1" isn't a tool number` },
    ],
  }
}

test "a depth isn't taken for a tool number" {
  expect remap("Maschine;Wkz;t [mm]\nDMU50;1;12\n") fails Problem { .. }
  expect remap("Maschine;T;t [mm]\nDMU50;1;12\n") == "Maschine;T;t [mm]\nDMU50;12;12\n"
}

test "no heading with a unit is that of the tools, in a job sheet or in a list" {
  size =
    "{each(tools_in_job_sheet.spellings)}{each(" (mm)", "[mm]", " in mm", "/mm", " °", " (Grad)")}"
  expect remap("machine;{size};tool\nDMU50;12;1\n") == "machine;{size};tool\nDMU50;12;12\n"

  [listed] =
    tool_lists.parse("A", "{size};{headings}12;1;Bohrer;5;ER16;40;") else panic("there's one tool")
  expect listed.id.number == 1 and listed.other_settings.map(other => other.heading) == [size]
}

test "a numbered tool column is refused just if any cell of it is more than a blank or a dash" {
  name = each("Werkzeug", "WERKZEUGNUMMER", "T-Nr.", "t nr", "Tool", "Werkzeug-Nr.", "werkzeug nr")
  heading = "{name}{each(" 2", "1", "_03", "\n10", " 99999999999999999999")}"
  for (cell, is_refused) in [("", false), (" - ", false), ("–", false), ("1", true), ("?", true)] {
    for step in ["FP4;12", "Werkbank;-", ";"] {
      sheet = "machine;tool;\"{heading}\"\nFP4;12;\n{step};{cell}\nFP4;12;-\n"
      if is_refused {
        expect remap(sheet) fails Problem { .. }
      } else {
        expect remap(sheet) == sheet
      }
    }
  }
}

test "no other heading is taken for that of a second tool" {
  heading = each(
    "t2",
    "T 2",
    "Werkzeugdurchmesser",
    "Werkzeuglänge 2",
    "Werkzeug 2 (mm)",
    "Werkzeug 2 Ø",
    "Spannwerkzeug 2",
    "tools",
    "2",
    "",
  )

  expect remap("machine;{heading};tool\nDMU50;12;1\n") == "machine;{heading};tool\nDMU50;12;12\n"
}

test "every numbered column that has a tool is named, even if there's no plain one" {
  expect remap("Werkzeug 1;machine;Werkzeug 2;Werkzeug 3\n1;DMU50;-;12\n") fails Problem {
    message: `a step has one tool, so leave "Werkzeug 1" and "Werkzeug 3" blank and give each tool a row of its own`,
    ..,
  }
}

expect machines_in("FP40, DMU 50 (nicht XFP4)", two_machines()) == ["DMU50"]

// These are written out from README.md, and not taken from the code.
const of_tools: [Str] = [
  "T", "T.", "tool", "t-nr", "WERKZEUG", "Werkzeugnummer", "Werkzeug-Nr.", "werkzeug nr",
  "WERKZEUG_NR",
]

const of_others: [Str] = ["t", "t.", "_t", "t (mm)", "d", "l", "Tiefe", "Werkzeug-Nr. (mm)"]

test "of any two columns, just the one of the tools is read, or else the file is refused" {
  candidates = [of_tools, of_others].flat_map(some_headings => copy some_headings)
  (first, second) = (each(candidates), each(candidates))
  top = "machine;{first};{second}\n"
  (sheet, list) =
    ("{top}DMU50;1;12", "{first};{second};Typ;D;Halter;reach;L\n1;12;Bohrer;5;ER16;40;")
  if of_tools.has(first) == of_tools.has(second) {
    expect remap(sheet) fails Problem { .. }
    expect tool_lists.parse("A", list) fails Problem { .. }
  } else {
    expect remap(sheet) == top + if of_tools.has(first) { "DMU50;12;12" } else { "DMU50;1;1" }
    expect tool_lists.parse("A", list)[0].id.number == if of_tools.has(first) { 1 } else { 12 }
  }
}
