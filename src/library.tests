import unicode
import ./samples { end_mill }
import ./terms { Term }
import ./tool_lists

fn outline(tools: [Tool], counts: UseCounts = Map()) -> List<Text> {
  unite(tools, counts, Tolerances {}).assemblies.map(assembly => {
    "{assembly.number}: {assembly.tools.map(tool => "{tool.id}").sorted().join(", ")}"
  })
}

expect outline([]).is_empty()

test "tool twelve stays with the cutter that's called for most" {
  tools = [end_mill("A", 12, diameter: 6), end_mill("B", 12), end_mill("C", 7, diameter: 6)]
  expect outline(tools, Map.of_pairs([(tools[0].id, 2), (tools[1].id, 3)]))
    == ["7: A T12, C T7", "12: B T12"]
  expect outline(tools, Map.of_pairs([(tools[0].id, 4), (tools[1].id, 3)]))
    == ["1: B T12", "12: A T12, C T7"]
}

test "an assembly takes the longest reach, cutter and holder, even from different tools" {
  library = unite(
    [
      end_mill("A", 1, reach: 36),
      end_mill("B", 1, cutting_length: 22.5),
      end_mill("C", 1, holder_length: 70.5),
    ],
    Map(),
    Tolerances {},
  )

  expect library.assemblies.map(assembly => assembly.reach) == [36]
  expect library.cutters.map(cutter => cutter.cutting_length) == [22.5]
  expect library.holders.map(holder => holder.length) == [70.5]
}

test "tools that are only linked by a third stay apart" {
  expect outline([
    end_mill("A", 1, reach: 32),
    end_mill("B", 2, reach: 30),
    end_mill("C", 3, reach: 34),
  ]) == ["1: A T1, B T2", "3: C T3"]
}

test "two of a kind on one machine stay apart, and each joins its namesake" {
  expect outline([end_mill("A", 5), end_mill("A", 6), end_mill("B", 6)])
    == ["5: A T5", "6: A T6, B T6"]
}

// Neighbouring levels are within tolerance of each other, and the outer two aren't.
type Level = Int where 0 <= it <= 2

data Sketch {
  machine: Level,
  is_drill: Bool,
  diameter: Level,
  reach: Level,
  cutting_length: Level,
  holder_length: Level,
  uses: Level,
}

const one_level = Tolerances { diameter: 1, length: 1, reach: 1 }

fn workshop_of(sketches: [Sketch]) -> (List<Tool>, UseCounts) {
  var tools = List<Tool>(), counts: UseCounts = Map()
  for at, sketch in sketches {
    var tool = end_mill(
      "M{sketch.machine}",
      1 + sketches[..at].count(earlier => earlier.machine == sketch.machine),
      Dimension(sketch.diameter),
      Dimension(sketch.reach),
      Dimension(sketch.cutting_length),
      Dimension(sketch.holder_length),
    )

    if sketch.is_drill { tool.cutter.kind = Term("Bohrer") }
    tool.corrections.length = Dimension(100 + at)
    counts[tool.id] = sketch.uses
    tools.push(tool)
  }

  (tools, counts)
}

fn are_neighbours(a: Sketch, b: Sketch) -> Bool {
  differences = [
    a.diameter - b.diameter,
    a.reach - b.reach,
    a.cutting_length - b.cutting_length,
    a.holder_length - b.holder_length,
  ]

  a.is_drill == b.is_drill and differences.all(difference => difference.abs() <= 1)
}

test "any workshop can be united, and only neighbours on different machines merge" (
  sketches: List<Sketch>,
) {
  (tools, counts) = workshop_of(sketches)
  numbers = unite(tools, counts, one_level).new_numbers()
  expect numbers.size == tools.size
  for i, a in sketches {
    for j, b in sketches[..i] {
      if numbers[tools[i].id] == numbers[tools[j].id] {
        expect a.machine != b.machine and are_neighbours(a, b)
      }
    }
  }
}

test "machines with the same list merge completely, and keep every number" (
  sketches: List<Sketch>,
) {
  (tools, counts) = workshop_of(sketches.flat_map(sketch => List.filled_by(3, machine => Sketch {
    ..sketch,
    machine,
  })))

  library = unite(tools, counts, one_level)
  expect library.assemblies.size == sketches.size
  expect library.new_numbers().all((id, number) => number == id.number)
}

test "an assembly has the description that most lists give, and blanks don't count" {
  descriptions = ["", "", "", "Schrupper", "SF 10", "SF 10"]
  tools = List.filled_by(6, at => Tool { ..end_mill("M{at}", 1), description: descriptions[at] })
  expect unite(tools, Map(), Tolerances {}).assemblies[0].description() == "SF 10"
  expect unite(tools[..5], Map(), Tolerances {}).assemblies[0].description() == "Schrupper"
}

expect library_of_pair("Bohrer", "-", "Kernloch").assemblies[0].description() == "Kernloch"

// Unites two tools of different machines whose rows differ only in their descriptions.
fn library_of_pair(kind: Str, first: Str, second: Str) -> Library {
  list = "T;Typ;D;R2;angle;pitch;Halter;reach;L;name\n1;{kind};8;1;90;1;ER32;50;120;"
  tools = tool_lists.parse("A", list + first) + tool_lists.parse("B", list + second)
  unite(tools, Map(), Tolerances {})
}

test "the eight standard kinds merge whatever their descriptions, under each of their words" {
  kind = each(
    "end mill",
    "Schaftfräser",
    "ball end mill",
    "Kugelfräser",
    "Kugelkopffräser",
    "Vollradiusfräser",
    "bull nose end mill",
    "Torusfräser",
    "face mill",
    "Planfräser",
    "Planmesserkopf",
    "chamfer mill",
    "Fasenfräser",
    "Fasfräser",
    "drill",
    "twist drill",
    "Bohrer",
    "Spiralbohrer",
    "spot drill",
    "NC-Anbohrer",
    "Anbohrer",
    "countersink",
    "Kegelsenker",
  )

  library = library_of_pair(kind, "8 H7", each("8 H8", ""))
  expect library.cutters.size == 1 and library.assemblies.size == 1
}

// Two of these are the same if their numbers are. Synonyms don't count in a description.
const wordings: List<(Text, Int)> = [
  ("", 0),
  ("-", 0),
  ("Fräser R3", 1),
  ("FRAESER_r-3", 1),
  ("Fräser R5", 2),
  ("R1,5", 3),
  ("R15", 4),
  ("tap", 5),
  ("Gewindebohrer", 6),
]

test "cutters of any other kind merge just if their descriptions are the same" {
  kind = each(
    "tap",
    "Gewindebohrer",
    "reamer",
    "Reibahle",
    "Senker",
    "Stufenbohrer",
    "Maschinengewindebohrer",
    "Kegelreibahle",
    "VHM",
  )

  (a, b) = (each(wordings), each(wordings))
  library = library_of_pair(kind, a.0, b.0)
  expected = if a.1 == b.1 { 1 } else { 2 }
  expect library.cutters.size == expected and library.assemblies.size == expected
}

const gaps: [Str] = ["", " ", "_", "-", " - ", "__", "\n", "\u{a0}", "\u{2011}"]

// Reads a name as a person would: whatever isn't a digit ends a number.
fn numbers_in(name: Str) -> List<Str> {
  unicode
    .split_where(name, letter => not unicode.is_digit(letter))
    .filter(run => not run.is_empty())
}

test "parts whose words differ only in their gaps merge just if they have the same numbers" {
  (first, second, third) = (each("1", "x"), each("0", "\u{ff15}", "ä"), each("5", "x"))
  names = gaps.flat_map(gap => gaps[..2].map(next => "R{first}{gap}{second}{next}{third}{gap}"))
  (headings, column) = ("kind;material;description;holder;taper;T;D;reach;L", each(0..5))
  var listed = List<Tool>()
  for machine, name in names {
    cells = List.filled_by(5, at => if at == column { "\"{name}\"" } else { "R" })
    listed += tool_lists.parse("M{machine}", "{headings}\n{cells.join(";")};1;8;50;120")
  }

  new_numbers = unite(listed, Map(), Tolerances {}).new_numbers()
  for i, a in listed {
    for j, b in listed[..i] {
      expect (new_numbers[a.id] == new_numbers[b.id])
        == (numbers_in(names[i]) == numbers_in(names[j]))
    }
  }
}
