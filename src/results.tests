// Unites generated workshops, and checks the rules on the text of the files that go in and come
// out. This covers what the proofs start after and stop before: reading the lists, and writing the
// library's tables and the report.
import csv
import ./numbering { TooFewNumbers }
import ./tolerances { Tolerances }

// Neighbouring levels are within tolerance of each other, and the outer two aren't.
type Level = Int where 0 <= it <= 2
type Number = Int where 1 <= it <= 4

const stated = Tolerances { diameter: 1, length: 2, reach: 3, angle: 4 }

table Extent      | heading: Str      | tolerance: Int | is_depth: Bool {
  diameter        | "diameter"        | 1              | false
  corner_radius   | "corner radius"   | 1              | false
  angle           | "angle"           | 4              | false
  pitch           | "pitch"           | 0              | false
  shank_diameter  | "shank diameter"  | 1              | false
  cutting_length  | "cutting length"  | 2              | true
  width           | "width"           | 1              | false
  holder_diameter | "holder diameter" | 1              | false
  holder_length   | "holder length"   | 2              | true
  reach           | "reach"           | 3              | true
}

// Tools differ in just one size each, or they would hardly ever merge.
data Sketch { machine: Level, number: Number, varied: Extent, level: Level, steps: Level }

fn Sketch.size(self, extent: Extent) -> Int {
  10 * (1 + Int(extent)) + if extent == @varied { @level * max(extent.tolerance, 1) } else { 0 }
}

// No two tools have the same corrections or the same shelf.
fn Sketch.corrections(self) -> List<Text> {
  ["1{@machine}{@number},0001", "-0,{@machine}{@number}", "0,0{@machine}{@number}"]
}

fn Sketch.shelf(self) -> Text { "S{@machine}/{@number}" }

fn list_of(machine: Level, sketches: [Sketch]) -> Text {
  var text = "shelf;T;kind;holder;L;DL;DR;{Extent.all.map(extent => extent.heading).join(";")}\n"
  for tool in sketches.filter(one => one.machine == machine) {
    sizes = Extent.all.map(extent => "{tool.size(extent)}").join(";")
    text.add("{tool.shelf()};{tool.number};drill;ER32;{tool.corrections().join(";")};{sizes}\n")
  }

  text
}

// Each machine has a job sheet, whose notes say which tool a step was meant for.
fn job_of(machine: Level, sketches: [Sketch]) -> Text {
  var text = "note;machine;tool\n"
  for tool in sketches.filter(one => one.machine == machine) {
    text.add("{tool.shelf()};m {machine};{tool.number}\n".repeat(tool.steps))
  }

  text
}

fn unite(sketches: [Sketch], highest_number: ToolNumber? = none) -> List<File> {
  var workshop = Workshop()
  for machine in 0..3 {
    workshop.add_list("M{machine}.csv", list_of(machine, sketches))
  }

  for machine in 0..3 {
    workshop.add_job("jobs/{machine}.csv", job_of(machine, sketches))
  }

  files(workshop, library.unite(workshop.tools(), workshop.use_counts(), stated, highest_number))
}

fn text_of(made: [File], name: Str) -> Text {
  (made.first_where(file => file.name == name) else panic("it's missing")).contents.utf8_lossy()
}

type Record = Map<Text, Text>

fn rows_with(made: [File], name: Str, heading: Str, value: Str) -> List<Record> {
  rows = csv.rows(text_of(made, name), ';')
  rows[1..]
    .map(cells => Map.of_pairs(List.filled_by(cells.size, at => (rows[0][at], cells[at]))))
    .filter(record => record[heading] == value)
}

fn only_row_with(made: [File], name: Str, heading: Str, value: Str) -> Record {
  rows = rows_with(made, name, heading, value)
  if rows.size != 1 { panic("just one row has this value") }
  rows[0]
}

// Looks a number up in the library's three tables, as an apprentice would.
fn size_in_library(made: [File], number: Str, extent: Extent) -> Int {
  assembly = only_row_with(made, "library/assemblies.csv", "T", number)
  holder = only_row_with(made, "library/holders.csv", "holder", assembly["holder"])
  cutter = only_row_with(made, "library/cutters.csv", "cutter", assembly["cutter"])
  cell = match extent {
    :reach => assembly["reach"]
    :holder_diameter => holder["diameter"]
    :holder_length => holder["length"]
    else => cutter[extent.heading]
  }

  cell.to_int() else panic("sizes are whole numbers here")
}

// The steps that call for an assembly by an old number, and the lists that give it that number.
fn usage(new_number: Text, old_number: Text, placed: [(Sketch, Text)]) -> (Int, Int) {
  users = placed.filter(((tool, number)) => number == new_number and "{tool.number}" == old_number)
  (users.sum(((tool, _)) => Int(tool.steps)), users.size)
}

type Sketches = List<Sketch> where it.size <= 12

test "the files that come out of any workshop keep the rules" (drawn: Sketches) {
  sketches = Map.of(drawn, tool => ((tool.machine, tool.number), tool)).values()
  made = unite(sketches)
  report = text_of(made, "report.txt")
  var placed = List<(Sketch, Text)>()
  for tool in sketches {
    row = only_row_with(made, "corrections/M{tool.machine}.csv", "old T", "{tool.number}")
    number = row["T"]
    expect [row["length correction"], row["length wear"], row["radius correction"]]
      == tool.corrections()
    expect row["measured at reach"] == "{tool.size(:reach)}"
    expect report.contains(
      "\nM{tool.machine} T{tool.number} (now T{number}): shelf = {tool.shelf()}\n"
    )

    steps = rows_with(made, "jobs/{tool.machine}.csv", "note", tool.shelf())
    expect steps.size == tool.steps and steps.all(step => step["tool"] == number)

    for extent in Extent.all {
      gain = size_in_library(made, number, extent) - tool.size(extent)
      expect gain.abs() <= extent.tolerance and (gain >= 0 or not extent.is_depth)
    }

    placed.push((tool, number))
  }

  for at, (tool, number) in placed {
    old_number = "{tool.number}"
    expect max(usage(number, number, placed), usage(old_number, old_number, placed))
      >= usage(number, old_number, placed)

    for (other, _) in placed[..at].filter(((_, its_number)) => its_number == number) {
      expect other.machine != tool.machine
      expect Extent.all.all(
        extent => (other.size(extent) - tool.size(extent)).abs() <= extent.tolerance
      )
    }
  }
}

test "two tools of different machines merge just if they're within tolerance" {
  (varied, level) = (each(Extent.all), each(0..=2))
  made = unite([
    Sketch { machine: 0, number: 1, varied, level: 0, steps: 1 },
    Sketch { machine: 1, number: 2, varied, level, steps: 2 },
  ])

  is_within = level == 0 or (level == 1 and varied != :pitch)
  expect only_row_with(made, "corrections/M0.csv", "old T", "1")["T"]
    == if is_within { "2" } else { "1" }
}

fn new_numbers_in(made: [File], sketches: [Sketch]) -> List<Int> {
  sketches.map(tool => {
    row = only_row_with(made, "corrections/M{tool.machine}.csv", "old T", "{tool.number}")
    row["T"].to_int() else panic("it's a number")
  })
}

test "a highest number is kept, merges the same tools, and changes no number that fits" (
  drawn: Sketches,
) {
  sketches = Map.of(drawn, tool => ((tool.machine, tool.number), tool)).values()
  unlimited = new_numbers_in(unite(sketches), sketches)
  for highest in 1..=8 {
    fits_already = sketches.all(tool => tool.number <= highest) and unlimited.all(n => n <= highest)
    made = unite(sketches, highest) catch TooFewNumbers(shortage) {
      expect not fits_already and shortage.assemblies == Set.of(unlimited).size
      expect shortage.assemblies + shortage.retired > highest
      continue
    }

    numbers = new_numbers_in(made, sketches)
    if fits_already { expect numbers == unlimited }
    for at, tool in sketches {
      expect numbers[at] <= highest and numbers.find(numbers[at]) == unlimited.find(unlimited[at])
      steps = rows_with(made, "jobs/{tool.machine}.csv", "note", tool.shelf())
      expect steps.all(step => step["tool"] == "{numbers[at]}")
    }
  }
}
