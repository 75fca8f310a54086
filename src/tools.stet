// A tool as one machine's list describes it, broken down into its parts.
import ./measures { Dimension, Measure }
import ./terms { Phrase, Term }

// Numbers start at 1, since T0 is a control's word for an empty spindle.
pub type ToolNumber = Int where it >= 1

// Reads 12, T12 or T012.
pub fn parse_number(text: Str) -> ToolNumber? {
  digits = text.strip_prefix("T") else text.strip_prefix("t") else text
  ToolNumber.of(try digits.trim().parse_digits(10))
}

pub fn number_text(number: ToolNumber, has_prefix: Bool) -> Text {
  claim parse_number(result) == number

  if has_prefix { "T{number}" } else { "{number}" }
}

expect parse_number(each("12", "T12", "t 012")) == 12
expect parse_number(each("", "T", "T0", "-1", "12.1", "TT1", "9223372036854775808")) is none

// What a list leaves blank is none, or an empty term.
pub data Cutter {
  kind: Term,
  diameter: Dimension,
  corner_radius: Dimension? = none,
  angle: Dimension? = none,
  pitch: Dimension? = none,
  shank_diameter: Dimension? = none,
  flutes: Int? = none,
  material: Term = Term(""),
  cutting_length: Dimension? = none,
  width: Dimension? = none,
  description: Phrase = Phrase(""),  // Only for the kinds that aren't standard.
}

// What a tool's description says about which cutter it has. Sizes are never guessed from it.
pub fn cutter_description(kind: Term, description: Str) -> Str {
  if kind.is_standard_kind() { "" } else { description }
}

pub data Holder {
  kind: Term,
  taper: Term = Term(""),
  diameter: Dimension? = none,
  length: Dimension? = none,
}

// These were measured for one physical tool on one machine, and mean nothing on another.
pub data Corrections {
  length: Measure? = none,
  length_wear: Measure? = none,
  radius: Measure? = none,
}

// What a tool was called before the lists were united.
pub data ToolId { machine: Text, number: ToolNumber }

pub ToolId is Ordered

pub ToolId is Shown {
  fn text(self) -> Text { "{@machine} T{@number}" }
}

// A cell from a column that the library has no place for.
pub data Setting { heading: Text, value: Text }

pub data Tool {
  id: ToolId,
  description: Text = "",
  cutter: Cutter,
  holder: Holder,
  reach: Dimension,  // How far the cutter sticks out of the holder.
  corrections: Corrections = Corrections {},
  other_settings: List<Setting> = [],
} where cutter.description.spelling == cutter_description(cutter.kind, description)

// An old name such as DMU50 T12 means just one of these tools.
pub spec fn have_distinct_ids(tools: [Tool]) -> Bool {
  every i in 0..tools.size, j in 0..i { tools[i].id != tools[j].id }
}

// A dash says no more than a blank.
pub fn Tool.is_described(self) -> Bool { not Phrase(@description).key.is_empty() }

pub fn Tool.without_description(self) -> Tool {
  Tool { ..self, description: "", cutter: Cutter { ..@cutter, description: Phrase("") } }
}
