// Reads one machine's tool list, and breaks each row down into its parts.
import ./encodings
import ./known_headings { Headings, tools_in_list }
import ./measures { Dimension, Measure }
import ./problems { Problem }
import ./sheets { Row, Sheet }
import ./terms { Phrase, Term }
import ./tools { Corrections, Cutter, Holder, Setting, Tool, ToolId, ToolNumber }

// The length correction's column is required, so that a misspelled heading can't leave a machine
// without its corrections.
table Column        | is_required: Bool | headings: Headings {
  number            | true              | tools_in_list
  description       | false             | Headings(["description", "name", "Bezeichnung"])
  kind              | true              | Headings(["kind", "type", "Typ", "Art"])
  diameter          | true              | Headings(["diameter", "Durchmesser", "D", "Ø"])
  corner_radius     | false             | Headings(["corner radius", "Eckenradius", "Eckradius", "R2"])
  angle             | false             | Headings(["angle", "Winkel", "Spitzenwinkel"])
  pitch             | false             | Headings(["pitch", "Steigung"])
  shank_diameter    | false             | Headings(["shank diameter", "Schaftdurchmesser"])
  flutes            | false             | Headings(["flutes", "Schneiden", "Zähne"])
  material          | false             | Headings(["material", "Schneidstoff"])
  cutting_length    | false             | Headings(["cutting length", "Schneidenlänge", "LCUTS"])
  width             | false             | Headings(["width", "Breite", "Schneidenbreite"])
  holder            | true              | Headings(["holder", "Halter"])
  taper             | false             | Headings(["taper", "Aufnahme", "Kegel"])
  holder_diameter   | false             | Headings(["holder diameter", "Halterdurchmesser"])
  holder_length     | false             | Headings(["holder length", "Halterlänge", "A-Maß"])
  reach             | true              | Headings(["reach", "Ausspannlänge", "Auskraglänge"])
  length_correction | true              | Headings(["length correction", "Längenkorrektur", "L"])
  length_wear       | false             | Headings(["length wear", "Längenverschleiß", "DL"])
  radius_correction | false             | Headings(["radius correction", "Radiuskorrektur", "DR"])
}

pub type Machine { pub readonly name: Text, pub readonly tools: List<Tool> }
  claim tools.have_distinct_ids(@tools) and every tool in @tools { tool.id.machine == @name }
  claim every tool in @tools { has_needed_sizes(tool.cutter) }

pub fn Machine.read(name: Str, bytes: [u8]) -> Machine {
  Machine { name, tools: parse(name, bytes) }
}

// Returns the tools in order of their numbers, so that the order of the rows decides nothing.
pub fn parse(machine: Str, bytes: [u8]) -> List<Tool> {
  claim if succeeds {
    every tool in result { has_needed_sizes(tool.cutter) }
  }

  claim if succeeds {
    tools.have_distinct_ids(result) and every tool in result { tool.id.machine == machine }
  }

  sheet = sheets.parse(bytes, landmark: Column.reach.headings)
  positions = find_columns(sheet)
  var listed = List<Tool>(), row_of = Map<ToolNumber, Size>()
  sheet.each_row(row => {
    invariant tools.have_distinct_ids(listed)
    invariant every tool in listed { tool.id.machine == machine and row_of.has(tool.id.number) }

    cells = Cells { sheet, positions, row }
    if cells.is_empty_pocket() { return }
    tool = cells.tool(machine)
    if missing_size(tool.cutter) is some(missing) {
      fail Problem { message: "this {tool.cutter.kind.spelling} needs its {missing}" }
    }

    if row_of.get(tool.id.number) is some(first) {
      fail Problem { message: "T{tool.id.number} is already in row {first}" }
    }

    row_of[tool.id.number] = row.number
    listed.push(tool)
  })

  listed.sorted_by(tool => tool.id.number)
}

// Many lists have 0 where nothing was entered, so a 0 says no more than a blank.
spec fn has_needed_sizes(cutter: Cutter) -> Bool {
  cutter.diameter > 0 and match cutter.kind.key {
    "gewindebohrer" => (cutter.pitch else 0) > 0
    "fasenfraeser" | "kegelsenker" | "ncanbohrer" => (cutter.angle else 0) > 0
    "torusfraeser" => (cutter.corner_radius else 0) > 0
    else => true
  }
}

// For these kinds a diameter doesn't give the size. Without a pitch, M8 would merge with M8x1.
fn missing_size(cutter: Cutter) -> Text? {
  claim if result is none and cutter.diameter > 0 { has_needed_sizes(cutter) }

  kind = cutter.kind.key
  (name, size) = if ["gewindebohrer", "gewindeformer"].any(word => kind.contains(word)) {
    ("pitch", cutter.pitch)
  } else if ["fasenfraeser", "kegelsenker", "anbohrer"].any(word => kind.contains(word)) {
    ("angle", cutter.angle)
  } else if kind.contains("torusfraeser") {
    ("corner radius", cutter.corner_radius)
  } else {
    return none
  }

  if (size else 0) > 0 { none } else { name }
}

fn find_columns(sheet: Sheet) -> Map<Column, Size> {
  // It would pass for an unknown column, whose sizes aren't compared.
  if sheet.headings.first_where(heading => encodings.is_garbled(heading)) is some(garbled) {
    fail Problem {
      message: "the heading \"{garbled}\" is garbled by a mix of UTF-8 and Windows-1252",
    }
  }

  var positions = Map<Column, Size>()
  for column in Column.all {
    if column.is_required {
      positions[column] = sheet.required_column(column.headings)
    } else if sheet.find_column(column.headings) is some(at) {
      positions[column] = at
    }
  }

  positions
}

// One row, read by what its columns mean.
data Cells { sheet: read Sheet, positions: read Map<Column, Size>, row: read Row }

fn Cells.is_empty_pocket(self) -> Bool {
  tools.parse_number(@text(:number)) is not none
    and @row.cells.count(cell => not cell.is_empty()) == 1
}

fn Cells.tool(self, machine: Str) -> Tool {
  claim if succeeds { result.cutter.diameter > 0 and result.id.machine == machine }

  number = tools.parse_number(@text(:number)) else fail @expected(:number, "a tool number from 1")
  kind = @required_term(:kind)
  Tool {
    id: ToolId { machine, number },
    description: @text(:description),
    cutter: Cutter {
      kind,
      diameter: @required_dimension(:diameter),
      corner_radius: @dimension(:corner_radius),
      angle: @dimension(:angle),
      pitch: @dimension(:pitch),
      shank_diameter: @dimension(:shank_diameter),
      flutes: @count(:flutes),
      material: Term(@text(:material)),
      cutting_length: @dimension(:cutting_length),
      width: @dimension(:width),
      description: Phrase(tools.cutter_description(kind, @text(:description))),
    },
    holder: Holder {
      kind: @required_term(:holder),
      taper: Term(@text(:taper)),
      diameter: @dimension(:holder_diameter),
      length: @dimension(:holder_length),
    },
    reach: @required_dimension(:reach),
    corrections: Corrections {
      length: @measure(:length_correction),
      length_wear: @measure(:length_wear),
      radius: @measure(:radius_correction),
    },
    other_settings: @other_settings(),
  }
}

fn Cells.other_settings(self) -> List<Setting> {
  var settings = List<Setting>()
  for at, value in @row.cells {
    if value.is_empty() or @positions.any((_, known) => known == at) { continue }
    heading = if @sheet.headings[at].is_empty() { "column {at + 1}" } else { @sheet.headings[at] }
    settings.push(Setting { heading, value })
  }

  settings
}

// A column that the list doesn't have reads as blank.
fn Cells.text(self, column: Column) -> Str {
  if @positions.get(column) is some(at) { @row.cells[at] } else { "" }
}

fn Cells.required_term(self, column: Column) -> Term {
  term = Term(@text(column))
  if term.key.is_empty() { fail @expected(column, "a name") }
  term
}

fn Cells.count(self, column: Column) -> Int? {
  if @text(column).is_empty() { return none }
  if @text(column).to_int() is some(count) and count >= 0 { return count }
  fail @expected(column, "a whole number")
}

fn Cells.measure(self, column: Column) -> Measure? {
  if @text(column).is_empty() { return none }
  measures.parse(@text(column)) else fail @expected(column, "a number with up to 4 decimal places")
}

fn Cells.dimension(self, column: Column) -> Dimension? {
  Dimension.of(try @measure(column)) else fail @expected(column, "a number that isn't negative")
}

// A 0 here could only stand for "unknown", and would let unlike tools merge.
fn Cells.required_dimension(self, column: Column) -> Dimension {
  if @measure(column) is some(measure) and measure > 0 { return measure }
  fail @expected(column, "a number above 0")
}

fn Cells.expected(self, column: Column, what: Str) -> Problem {
  Problem {
    message: "{@sheet.headings[@positions[column]]} has to be {what}, but is \"{@text(column)}\"",
  }
}
