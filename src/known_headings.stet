// The headings that a column is known by, and how freely a file may spell them.
import unicode
import ./terms

// The headings of the tool numbers. In a job sheet, "number" and "Nr" may count the steps, and
// "T2" may be a depth.
table ToolHeading | spelling: Str    | in_list: Bool | in_job_sheet: Bool | with_number: Bool {
  t               | "T"              | true          | true               | false
  number          | "number"         | true          | false              | false
  tool            | "tool"           | true          | true               | true
  t_nr            | "T-Nr"           | true          | true               | true
  nr              | "Nr"             | true          | false              | false
  werkzeug        | "Werkzeug"       | true          | true               | true
  werkzeugnummer  | "Werkzeugnummer" | true          | true               | true
  werkzeug_nr     | "Werkzeug-Nr."   | true          | true               | true
}

pub const tools_in_list = tool_headings(heading => heading.in_list)
pub const tools_in_job_sheet = tool_headings(heading => heading.in_job_sheet)

// With a number, as in "Werkzeug 2", these head a step's further tool.
pub const further_tools = tool_headings(heading => heading.with_number)

// None of them takes a unit, since "T [mm]" is a depth.
fn tool_headings(is_chosen: fn(ToolHeading) -> Bool) -> Headings {
  Headings(ToolHeading.all.filter(is_chosen).map(heading => heading.spelling), units: [])
}

// Any other unit stays in a heading's key, so that a column of inches isn't read as millimetres.
const usual_units: [Str] = ["inmm", "in°", "ingrad", "/mm", "/°", "/grad", "mm", "°", "grad"]

// The headings of one column.
pub type Headings { pub readonly spellings: List<Text>, units: List<Text>, keys: List<Text> }

pub fn Headings.new(spellings: [Str], units: [Str] = usual_units) -> Headings {
  own_units = units.map(unit => copy unit)
  Headings {
    spellings: spellings.map(spelling => copy spelling),
    units: own_units,
    keys: spellings.map(spelling => key_of(spelling, own_units)),
  }
}

pub fn Headings.has(self, heading: Str) -> Bool { @keys.has(key_of(heading, @units)) }

// Whether it's one of these and then a number.
pub fn Headings.has_with_number(self, heading: Str) -> Bool {
  key = key_of(heading, @units)
  @keys.any(known => {
    number = key.strip_prefix(known) else return false
    not number.is_empty() and number.chars.all(unicode.is_digit)
  })
}

// Two headings mean the same if their keys are equal. A word's key is in small letters, but a
// symbol's is as it's written: a lone t is a depth, and a catalogue's d and l may be the shank and
// the cutting length.
fn key_of(heading: Str, units: [Text]) -> Text {
  var word = terms.fold(heading).replace(".", "")
  for unit in units {
    word = word.replace("({unit})", "").replace("[{unit}]", "").trim_suffix(unit)
  }

  if word is not "t" | "d" | "l" { return word }

  // The d of a unit, as in "D (Grad)", comes later.
  at = heading.lower_ascii().find(word[0]) else panic("a symbol is a letter of its heading")
  heading[at..at + 1]
}
