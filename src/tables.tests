import ./measures { Dimension }
import ./samples { end_mill }
import ./terms { Phrase, Term }
import ./tolerances { Tolerances }
import ./tools { Corrections, Cutter, Holder }

fn united(listed: [Tool]) -> Library { library.unite(listed, Map(), Tolerances {}) }

// The rows without the quotes that a spreadsheet wouldn't show.
fn rows(text: Str) -> List<Text> { csv.rows(text, ';').map(cells => cells.join(";")) }

expect holders(united([])) == "\u{feff}holder;kind;taper;diameter;length\r\n"

test "each of a part's values is under its own heading" {
  cutter = Cutter {
    kind: Term("Gewindefräser"),
    diameter: 8.2,
    corner_radius: 0.1,
    angle: 60,
    pitch: 1.5,
    shank_diameter: 10,
    flutes: 3,
    material: Term("VHM"),
    cutting_length: 22,
    width: 4,
    description: Phrase("GF M10"),
  }

  holder = Holder { kind: Term("ER32"), taper: Term("SK40"), diameter: 50, length: 70 }
  one_tool = united([Tool { ..end_mill("A", 1), description: "GF M10", cutter, holder }])
  expect rows(cutters(one_tool)) == [
    "cutter;kind;diameter;corner radius;angle;pitch;shank diameter;flutes;material;cutting length;"
      + "width;description",
    "C1;Gewindefräser;8,2;0,1;60;1,5;10;3;VHM;22;4;GF M10",
  ]

  expect rows(holders(one_tool)) == ["holder;kind;taper;diameter;length", "H1;ER32;SK40;50;70"]
}

test "a cutter of a standard kind has no description" {
  expect rows(cutters(united([Tool { ..end_mill("A", 1), description: "SF 10" }])))[1..]
    == ["C1;Schaftfräser;10;;;;;;;22;;"]
}

test "machines that share an assembly each keep their own corrections" {
  merged = united([
    Tool {
      ..end_mill("A", 3),
      corrections: Corrections { length: 105.1234, length_wear: -0.02, radius: 0.01 },
    },
    Tool { ..end_mill("B", 7, reach: 36), corrections: Corrections { length: 106.5 } },
    end_mill("C", 7),
  ])

  expect rows(assemblies(merged))[1..] == ["7;;C1;H1;36;A T3, B T7, C T7"]
  expect rows(corrections(merged, "A"))[1..] == ["7;3;;35;105,1234;-0,02;0,01"]
  expect rows(corrections(merged, "B"))[1..] == ["7;7;;36;106,5;;"]
  expect rows(corrections(merged, "C"))[1..] == ["7;7;;35;;;"]
  expect rows(corrections(merged, "D")).size == 1
}

test "a description can't run as a formula" {
  expect assemblies(united([Tool { ..end_mill("A", 1), description: "=A1" }])).contains("'=A1")
}

const awkward = ["=A1", "-", "+1", "'", "a;-b", "\"", "a\rb", "a\r\n\nb", "\u{feff}", "@", "\t="]

test "any corrections are written as they were measured, beside any description" (
  measured: Corrections,
  reach: Dimension,
  number: ToolNumber,
  drawn: Text,
) {
  description = if each(true, false) { drawn } else { each(awkward) }
  tool = Tool { ..end_mill("A", number, reach: reach), description, corrections: measured }
  [_, row] = csv.rows(corrections(united([tool]), "A"), ';') else panic("there's one tool")
  expect row[..2] == ["{number}", "{number}"]
  expect row[3..] == [some(reach), measured.length, measured.length_wear, measured.radius].map(
    value => value.map(exact => "{exact}".without_trailing_zeros().replace(".", ",")) else ""
  )
}

// The writer puts a ' before a formula's sign, and the run stops if that can't be undone.
test "any short description of awkward signs reads back from the corrections" {
  signs: List<Str> = ["", "'", "=", "-", "1", "a", " ", ",", "\"", "\n"]
  start = "{each(signs)}{each(signs)}"
  for last in signs {
    tool = Tool { ..end_mill("A", 1), description: start + last }
    expect measured_in(corrections(united([tool]), "A")) is some([row])
      and row.description == tool.description
  }
}
