// What follows from the library's rules. None of this runs.
part of library

// A job step or a program only ever gets a number that serves its tool.
pub proof fn no_number_is_too_high(library: Library, number: ToolNumber, id: ToolId) {
  require library.serves(number, id)
  claim if library.highest_number is some(highest) { number <= highest }
}

// Where the lists and the library are within the highest number anyway, it refuses nothing, and the
// assemblies are the same.
pub proof fn high_limit_changes_nothing(
  tools: [Tool],
  counts: UseCounts,
  tolerances: Tolerances,
  highest: ToolNumber,
) {
  require have_distinct_ids(tools) and tools.all(tool => tool.id.number <= highest)
  require unite(tools, counts, tolerances).assemblies.all(assembly => assembly.number <= highest)
  claim unite(tools, counts, tolerances, highest).assemblies
    == unite(tools, counts, tolerances).assemblies

  groups = group_members(break_down(tools, tolerances).2, tolerances)
  prove every group in groups, member in group { member.tool.id.number <= highest }
  wishes = wishes_of_all(groups, counts)
  prove every its_wishes in wishes, wish in its_wishes { wish.number <= highest }
  assemblies = assemble_all(groups, counts, none)
  prove unite(tools, counts, tolerances).assemblies
    == assemblies.sorted_by(assembly => assembly.number)
  prove every assembly in assemblies { assembly.number <= highest }
  prove every at, number in numbering.assign(wishes) { assemblies[at].number == number }
  numbering.high_limit_changes_nothing(highest, wishes)
  prove assemble_all(groups, counts, highest) == assemblies
}

// Only its description may give the size of a cutter whose kind isn't standard.
pub proof fn other_kinds_share_by_description(library: Library, a: Tool, b: Tool) {
  require not a.cutter.kind.is_standard_kind()
  require any first in library.assemblies, second in library.assemblies {
    first.tools.has(a) and second.tools.has(b) and first.cutter == second.cutter
  }

  claim Phrase(a.description).key == Phrase(b.description).key
}

// No column holds a tap's hand or a reamer's fit, so this holds whichever kinds are standard.
pub proof fn taps_and_reamers_share_by_description(library: Library, a: Tool, b: Tool) {
  require a.cutter.kind.key is "gewindebohrer" | "reibahle"
  require any first in library.assemblies, second in library.assemblies {
    first.tools.has(a) and second.tools.has(b) and first.cutter == second.cutter
  }

  claim Phrase(a.description).key == Phrase(b.description).key
}
