// The library and each machine's corrections, as CSV for a German spreadsheet.
import csv
import ./library { Assembly, Library }
import ./measures { Measure }
import ./tools { Corrections, Tool, ToolNumber }

pub fn cutter_name(position: Size) -> Text { "C{position + 1}" }
pub fn holder_name(position: Size) -> Text { "H{position + 1}" }

pub fn old_names(tools: [Tool]) -> Text {
  tools.map(tool => tool.id).sorted().map(id => "{id}").join(", ")
}

pub fn cutters(library: Library) -> Text {
  var out = new_table([
    "cutter", "kind", "diameter", "corner radius", "angle", "pitch", "shank diameter", "flutes",
    "material", "cutting length", "width", "description",
  ])

  for at, cutter in library.cutters {
    out.write_row([
      cutter_name(at),
      cutter.kind.spelling,
      cell(cutter.diameter),
      cell(cutter.corner_radius),
      cell(cutter.angle),
      cell(cutter.pitch),
      cell(cutter.shank_diameter),
      cutter.flutes.map(flutes => "{flutes}") else "",
      cutter.material.spelling,
      cell(cutter.cutting_length),
      cell(cutter.width),
      cutter.description.spelling,
    ])
  }

  finish(out)
}

pub fn holders(library: Library) -> Text {
  var out = new_table(["holder", "kind", "taper", "diameter", "length"])
  for at, holder in library.holders {
    out.write_row([
      holder_name(at),
      holder.kind.spelling,
      holder.taper.spelling,
      cell(holder.diameter),
      cell(holder.length),
    ])
  }

  finish(out)
}

pub fn assemblies(library: Library) -> Text {
  var out = new_table(["T", "description", "cutter", "holder", "reach", "was"])
  for assembly in library.assemblies {
    out.write_row([
      "{assembly.number}",
      assembly.description(),
      cutter_name(assembly.cutter),
      holder_name(assembly.holder),
      cell(assembly.reach),
      old_names(assembly.tools),
    ])
  }

  finish(out)
}

// What a row of a machine's corrections says. The reach is the tool's own, since that's the one at
// which its length was measured. So is the description, by which a program may call the tool.
pub data Measured {
  number: ToolNumber,
  old_number: ToolNumber,
  description: Text,
  reach: Measure,
  corrections: Corrections,
}

// `file` has one row for each of this machine's tools and no others. A row has the tool's number in
// the library, its own description, and what was measured for it.
pub spec fn has_corrections_of(file: [u8], library: Library, machine: Str) -> Bool {
  rows = measured_in(file) else return false
  (every i in 0..rows.size, j in 0..i { rows[i].number != rows[j].number })
    and (every assembly in library.assemblies, tool in assembly.tools {
      tool.id.machine != machine or rows.any(row => row.is_for(assembly, tool))
    })
    and every row in rows {
      any assembly in library.assemblies, tool in assembly.tools {
        tool.id.machine == machine and row.is_for(assembly, tool)
      }
    }
}

spec fn Measured.is_for(self, assembly: Assembly, tool: Tool) -> Bool {
  @number == assembly.number
    and @old_number == tool.id.number
    and @description == tool.description
    and @reach == tool.reach
    and @corrections == tool.corrections
}

pub fn corrections(library: Library, machine: Str) -> Text {
  claim has_corrections_of(result, library, machine)

  var out = new_table([
    "T", "old T", "description", "measured at reach", "length correction", "length wear",
    "radius correction",
  ])

  own_tools = library.tools_on(machine)
  for (assembly, tool) in own_tools {
    out.write_row([
      "{assembly.number}",
      "{tool.id.number}",
      tool.description,
      cell(tool.reach),
      cell(tool.corrections.length),
      cell(tool.corrections.length_wear),
      cell(tool.corrections.radius),
    ])
  }

  // A wrong length can crash a tool into the work, and no proof covers how numbers are written.
  meant = own_tools.map(((assembly, tool)) => Measured {
    number: assembly.number,
    old_number: tool.id.number,
    description: tool.description,
    reach: tool.reach,
    corrections: tool.corrections,
  })

  text = finish(out)
  if measured_in(text) is some(written) and written == meant { return text }
  panic("the corrections read back as they were measured")
}

// Reads a table of corrections by its headings, as a person would.
pub fn measured_in(file: [u8]) -> List<Measured>? {
  var reader = csv.named_reader(try file.utf8(), ';') catch _ { return none }
  var rows = List<Measured>()
  while reader.next() catch _ { return none } {
    rows.push(Measured {
      number: try tools.parse_number(try reader.get("T")),
      old_number: try tools.parse_number(try reader.get("old T")),
      description: csv.unescape_formula(try reader.get("description")),
      reach: try measures.parse(try reader.get("measured at reach")),
      corrections: Corrections {
        length: measures.parse(try reader.get("length correction")),
        length_wear: measures.parse(try reader.get("length wear")),
        radius: measures.parse(try reader.get("radius correction")),
      },
    })
  }

  rows
}

fn cell(measure: Measure?) -> Text { measure.map(measures.format) else "" }

fn new_table(headings: [Text]) -> csv.Writer {
  var out = csv.Writer.for_people(';')
  out.write_row(headings)
  out
}

// Excel needs the byte-order mark to show umlauts.
fn finish(take out: csv.Writer) -> Text { "\u{feff}{out.take_text()}" }
