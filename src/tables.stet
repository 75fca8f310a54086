// The library and each machine's corrections, as CSV for a German spreadsheet.
import csv
import ./library { Assembly, Library }
import ./measures { Measure }
import ./tools { Tool }

pub fn cutter_name(position: Size) -> Text { "C{position + 1}" }
pub fn holder_name(position: Size) -> Text { "H{position + 1}" }

pub fn old_names(tools: [Tool]) -> Text {
  tools.map(tool => tool.id).sorted().map(id => "{id}").join(", ")
}

pub fn cutters(library: Library) -> Text {
  var out = new_table([
    "cutter", "kind", "diameter", "corner radius", "angle", "pitch", "shank diameter", "flutes",
    "material", "cutting length", "width", "description",
  ])

  for at, cutter in library.cutters {
    out.write_row([
      cutter_name(at),
      cutter.kind.spelling,
      cell(cutter.diameter),
      cell(cutter.corner_radius),
      cell(cutter.angle),
      cell(cutter.pitch),
      cell(cutter.shank_diameter),
      cutter.flutes.map(flutes => "{flutes}") else "",
      cutter.material.spelling,
      cell(cutter.cutting_length),
      cell(cutter.width),
      cutter.description.spelling,
    ])
  }

  finish(out)
}

pub fn holders(library: Library) -> Text {
  var out = new_table(["holder", "kind", "taper", "diameter", "length"])
  for at, holder in library.holders {
    out.write_row([
      holder_name(at),
      holder.kind.spelling,
      holder.taper.spelling,
      cell(holder.diameter),
      cell(holder.length),
    ])
  }

  finish(out)
}

pub fn assemblies(library: Library) -> Text {
  var out = new_table(["T", "description", "cutter", "holder", "reach", "was"])
  for assembly in library.assemblies {
    out.write_row([
      "{assembly.number}",
      assembly.description(),
      cutter_name(assembly.cutter),
      holder_name(assembly.holder),
      cell(assembly.reach),
      old_names(assembly.tools),
    ])
  }

  finish(out)
}

// The reach here is the tool's own, since that's the one at which its length was measured.
pub fn corrections(library: Library, machine: Str) -> Text {
  var out = new_table([
    "T", "old T", "description", "measured at reach", "length correction", "length wear",
    "radius correction",
  ])

  for (assembly, tool) in library.tools_on(machine) {
    out.write_row([
      "{assembly.number}",
      "{tool.id.number}",
      assembly.description(),
      cell(tool.reach),
      cell(tool.corrections.length),
      cell(tool.corrections.length_wear),
      cell(tool.corrections.radius),
    ])
  }

  finish(out)
}

fn cell(measure: Measure?) -> Text { measure.map(measures.format) else "" }

fn new_table(headings: [Text]) -> csv.Writer {
  var out = csv.Writer.for_people(';')
  out.write_row(headings)
  out
}

// Excel needs the byte-order mark to show umlauts.
fn finish(take out: csv.Writer) -> Text { "\u{feff}{out.take_text()}" }
