// The sections of the report that ask a person to look at something.
part of reports

// A correction belongs to the tool as it was measured, and is wrong once that's set up differently.
fn deviations(library: Library) -> List<Text> {
  var lines = List<Text>()
  for assembly in library.assemblies {
    (cutter, holder) = (library.cutters[assembly.cutter], library.holders[assembly.holder])
    for tool in assembly.tools {
      differences = [
        difference("reach", tool.reach, assembly.reach),
        difference("diameter", tool.cutter.diameter, cutter.diameter),
        difference("corner radius", tool.cutter.corner_radius, cutter.corner_radius),
        difference("angle", tool.cutter.angle, cutter.angle),
        difference("shank diameter", tool.cutter.shank_diameter, cutter.shank_diameter),
        difference("cutting length", tool.cutter.cutting_length, cutter.cutting_length),
        difference("width", tool.cutter.width, cutter.width),
        difference("holder diameter", tool.holder.diameter, holder.diameter),
        difference("holder length", tool.holder.length, holder.length),
      ].filter_map(found => found)

      if not differences.is_empty() {
        lines.push("{tool.id} (now T{assembly.number}): {differences.join("; ")}")
      }
    }
  }

  if not lines.is_empty() {
    lines.push("Measure each of these again when you set it up as the library says.")
  }

  lines
}

fn difference(what: Str, own: Dimension?, in_library: Dimension?) -> Text? {
  if own == in_library { return none }
  "{what} {format(try own)}, library {format(try in_library)}"
}

// Names at most one earlier tool for each, so that the section can't outgrow the lists.
fn kept_apart(placed: [Placed], library: Library) -> List<Text> {
  var lines = List<Text>()
  for at, one in placed {
    twin = placed[..at].first_where(other => {
      other.number != one.number and library.tolerances.tools_match(other.tool, one.tool)
    }) else continue

    lines.push("{one.tool.id} (now T{one.number}) and {twin.tool.id} (now T{twin.number})")
  }

  if not lines.is_empty() {
    lines.push(
      "Merging these would join two tools of one machine, or a pair that's out of tolerance."
    )
  }

  lines
}

// Names each such tool with one partner, who may come later in the lists. A tool that's been named
// gets no line of its own, so that the section can't outgrow the lists.
fn apart_by_description(placed: [Placed], library: Library) -> List<Text> {
  candidates = placed
    .filter(one => not one.tool.cutter.kind.is_standard_kind())
    .map(one => (one, one.tool.without_description()))

  by_diameter = candidates.sorted_by(((_, bare)) => bare.cutter.diameter)
  var lines = List<Text>(), named = Set<ToolId>()
  for (one, bare) in candidates {
    if named.has(one.tool.id) { continue }
    near = near_diameter(by_diameter, bare.cutter.diameter, library.tolerances.diameter)
    (partner, _) = near.first_where(((other, other_bare)) => {
      library.tolerances.tools_match(bare, other_bare)
        and other.tool.id.machine != one.tool.id.machine
        and other.tool.cutter.description.key != one.tool.cutter.description.key
    }) else continue

    named.add(partner.tool.id)
    lines.push("{with_description(one)} and {with_description(partner)}")
  }

  if not lines.is_empty() {
    lines.push("If a pair is one tool, make its descriptions agree and unite the lists again.")
  }

  lines
}

// Searching only these keeps a large workshop from comparing every pair of its tools.
fn near_diameter(
  sorted: [(Placed, Tool)],
  diameter: Dimension,
  tolerance: Dimension,
) -> [(Placed, Tool)] {
  from = sorted.partition_point(((_, tool)) => diameter - tool.cutter.diameter > tolerance)
  to = sorted.partition_point(((_, tool)) => tool.cutter.diameter - diameter <= tolerance)
  sorted[from..to]
}

fn with_description(one: Placed) -> Text {
  "{one.tool.id} \"{one.tool.description}\" (now T{one.number})"
}

// Only a step's tool column is remapped, since T12 in a remark could as well be a depth of 12 mm.
fn stale_remarks(workshop: Workshop, library: Library) -> List<Text> {
  new_numbers = library.new_numbers()
  workshop.jobs.flat_map(job => {
    stale_mentions(job.file, job.sheet.mentions(workshop.machines), new_numbers)
  })
}

fn stale_comments(workshop: Workshop, library: Library) -> List<Text> {
  new_numbers = library.new_numbers()
  workshop.programs.flat_map(one => stale_mentions(one.file, one.program.mentions, new_numbers))
}

fn stale_mentions(
  file: Str,
  mentions: [Mention],
  new_numbers: Map<ToolId, ToolNumber>,
) -> List<Text> {
  mentions.filter_map(mention => {
    number = try new_numbers.get(mention.tool)
    if number == mention.tool.number { return none }
    "{file}, {mention.place}: {mention.tool} is now T{number}"
  })
}

fn program_sections(workshop: Workshop, library: Library) -> List<Text> {
  [
    section("Tools that programs call by name, which stay as they are", named_tools(workshop)),
    section("Comments that may still name an old number", stale_comments(workshop, library)),
    section(
      "Files in programs/ that were skipped, and weren't remapped",
      workshop.skipped_in_programs,
    ),
  ]
}

fn named_tools(workshop: Workshop) -> List<Text> {
  workshop.programs.flat_map(one => {
    one.program.named_tools.map(tool => "{one.file}, {tool.place}: {tool.name}")
  })
}
