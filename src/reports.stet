// The report for the instructor: what changed, what conflicted, and what had no place.
part follow_ups

import printf
import ./library { Library }
import ./measures { Dimension, format }
import ./remarks { Mention }
import ./tables { cutter_name, old_names }
import ./terms { Phrase }
import ./tools { Cutter, Tool, ToolId, ToolNumber }
import ./workshops { Workshop }

// A tool from a machine's list, and its number in the library.
data Placed { tool: Tool, number: ToolNumber }

fn place(workshop: Workshop, library: Library) -> List<Placed> {
  new_numbers = library.new_numbers()
  workshop.tools().map(tool => Placed { tool, number: new_numbers[tool.id] })
}

fn Placed.is_renumbered(self) -> Bool { @number != @tool.id.number }

pub fn summary(workshop: Workshop, library: Library) -> Text {
  placed = place(workshop, library)
  renumbered = placed.filter(one => one.is_renumbered())
  step_counts = workshop.step_counts()
  changed_steps = renumbered.sum(one => step_counts.get(one.tool.id) else 0)
  parts = "{count(library.cutters.size, "cutter")}, {count(library.holders.size, "holder")}"
  all_steps = count(step_counts.values().sum(), "job step")
  var lines: List<Text> = [
    "Read:       {count(workshop.machines.size, "list")}, {count(workshop.jobs.size, "job sheet")}",
    "Library:    {parts}, {count(library.assemblies.size, "assembly", "assemblies")}",
    "Renumbered: {renumbered.size} of {count(placed.size, "tool")}, {changed_steps} of {all_steps}",
  ]

  if workshop.has_programs_folder {
    lines.push("Remapped:   {remapped_counts(workshop, library)}")
  }

  skipped = workshop.skipped_in_machines_and_jobs.size + workshop.skipped_in_programs.size
  lines.push("Skipped:    {count(skipped, "file")}")
  lines.join("\n")
}

fn remapped_counts(workshop: Workshop, library: Library) -> Text {
  new_numbers = library.new_numbers()
  changes = workshop.programs.map(one => {
    one.program.calls.count(call => new_numbers[call.tool] != call.tool.number)
  })

  all_numbers = workshop.programs.sum(one => one.program.calls.size)
  "{changes.count(changed => changed > 0)} of {count(changes.size, "program")}, "
    + "{changes.sum()} of {count(all_numbers, "tool number")}"
}

// A comma between thousands would read as a decimal comma here.
pub fn count(amount: Int, noun: Str, plural: Str? = none) -> Text {
  if amount == 1 { "1 {noun}" } else { "{amount} {plural else "{noun}s"}" }
}

pub fn write(workshop: Workshop, library: Library) -> Text {
  placed = place(workshop, library)
  var sections: List<Text> = [
    summary(workshop, library) + "\n",
    section("Tolerances", stated_tolerances(library)),
  ]

  if library.highest_number is some(highest) {
    sections.push(section("Highest tool number", ["T{highest}"]))
  }

  sections += [
    section("Renumbered tools", placed.filter(one => one.is_renumbered()).map(outcome)),
    section("Conflicts: one number for different tools", contested_numbers(placed)),
    section("Conflicts: one description for different tools", shared_descriptions(placed)),
    section("Conflicts: different descriptions for one tool", dropped_descriptions(library)),
    section("Conflicts: different descriptions for one cutter", shared_cutters(library)),
    section("Settings that had no place in the library", placed.flat_map(other_settings)),
    section("Tools that differ from their assembly", deviations(library)),
    section("Equivalent tools that were kept apart", kept_apart(placed, library)),
    section("Tools that only their descriptions keep apart", apart_by_description(placed, library)),
    section("Remarks that may still name an old number", stale_remarks(workshop, library)),
    section(
      "Files that were skipped, since they aren't CSV",
      workshop.skipped_in_machines_and_jobs,
    ),
  ]

  if workshop.has_programs_folder { sections += program_sections(workshop, library) }
  sections.join("\n")
}

fn section(title: Str, lines: [Text]) -> Text {
  var text = "{title}\n{"-".repeat(title.size)}\n"
  if lines.is_empty() { text.add("None.\n") }
  for line in lines {
    text.add("{printf.replace_control_chars(line.lines().join(" "))}\n")
  }

  text
}

fn stated_tolerances(library: Library) -> List<Text> {
  [
    "Diameters, widths and corner radii: {format(library.tolerances.diameter)} mm",
    "Cutting and holder lengths: {format(library.tolerances.length)} mm",
    "Reach: {format(library.tolerances.reach)} mm",
    "Angles: {format(library.tolerances.angle)}°",
  ]
}

fn kind_and_size(cutter: Cutter) -> Text { "{cutter.kind.spelling} Ø{format(cutter.diameter)}" }

fn outcome(one: Placed) -> Text {
  tool = one.tool
  what = "{kind_and_size(tool.cutter)}, {tool.holder.kind.spelling}"
  verb = if one.is_renumbered() { "is now" } else { "stays" }
  "{tool.id} ({what}, reach {format(tool.reach)}) {verb} T{one.number}"
}

// Lists tools that had something in common, unless they became one assembly.
fn conflict(in_common: Str, group: [Placed]) -> List<Text> {
  if group.all(one => one.number == group[0].number) { return [] }
  ["{in_common}:"] + group.map(one => "  {outcome(one)}")
}

fn contested_numbers(placed: [Placed]) -> List<Text> {
  var lines = List<Text>()
  for number, group in placed
      .sorted_by(one => one.tool.id.number)
      .group_by(one => one.tool.id.number) {
    lines += conflict("T{number}", group)
  }

  lines
}

fn shared_descriptions(placed: [Placed]) -> List<Text> {
  var lines = List<Text>()
  for key, group in placed.group_by(one => Phrase(one.tool.description).key) {
    if not key.is_empty() { lines += conflict("\"{group[0].tool.description}\"", group) }
  }

  lines
}

fn dropped_descriptions(library: Library) -> List<Text> {
  var lines = List<Text>()
  for assembly in library.assemblies {
    chosen = assembly.description()
    others = assembly.tools.filter(tool => tool.description != chosen and tool.is_described())
    if others.is_empty() { continue }
    lines.push("T{assembly.number} is called \"{chosen}\", but was also:")
    for description, group in others.group_by(tool => tool.description) {
      lines.push("  \"{description}\" ({old_names(group)})")
    }
  }

  lines
}

// The columns can't tell a Linksbohrer from a Bohrer, so a person has to look at these.
fn shared_cutters(library: Library) -> List<Text> {
  var lines = List<Text>()
  for at, sharing in library.assemblies.sorted_by(one => one.cutter).group_by(one => one.cutter) {
    by_description = sharing
      .flat_map(assembly => assembly.tools.filter(tool => tool.is_described()))
      .sorted_by(tool => tool.id)
      .group_by(tool => Phrase(tool.description).key)

    if sharing.size < 2 or by_description.size < 2 { continue }
    numbers = sharing.map(assembly => "T{assembly.number}").join(", ")
    lines.push("{cutter_name(at)} ({kind_and_size(library.cutters[at])}) is shared by {numbers}:")
    for _, group in by_description {
      lines.push("  \"{group[0].description}\" ({old_names(group)})")
    }
  }

  lines
}

fn other_settings(one: Placed) -> List<Text> {
  one.tool.other_settings.map(
    setting => "{one.tool.id} (now T{one.number}): {setting.heading} = {setting.value}"
  )
}
