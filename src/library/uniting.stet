// Makes the library: it merges the machines' tools, and numbers each group as an assembly.
part of library

pub fn unite(
  tools: [Tool],
  counts: UseCounts,
  tolerances: Tolerances,
  highest_number: ToolNumber? = none,
) -> Library {
  proved require have_distinct_ids(tools)
  claim if highest_number is none { succeeds }
  claim if succeeds {
    holds_exactly(result, tools)
      and result.tolerances == tolerances
      and result.highest_number == highest_number
  }

  claim if succeeds {
    keep_most_used_numbers(result.assemblies, counts, highest_number)
  }

  (cutters, holders, members) = break_down(tools, tolerances)
  prove grouping.has_no_repeats(members)
  prove every a in members, b in members { a.tool.id != b.tool.id or a == b }

  groups = group_members(members, tolerances)
  prove every group in groups, member in group { members.has(member) }

  prove every tool in tools {
    any group in groups, member in group { member.tool == tool }
  }

  prove every i, first in groups, a in first, j, second in groups, b in second {
    a.tool.id != b.tool.id or i == j
  }

  assemblies = assemble_all(groups, counts, highest_number)
  prove every assembly in assemblies, tool in assembly.tools {
    members.has(Member { tool, cutter: assembly.cutter, holder: assembly.holder })
  }

  prove every at, assembly in assemblies, place, tool in assembly.tools {
    groups[at].get(place)?.tool == tool
  }

  prove every assembly in assemblies { have_distinct_ids(assembly.tools) }
  prove every i, first in assemblies, a in first.tools, j, second in assemblies, b in second.tools {
    a.id != b.id or i == j
  }

  prove every assembly in assemblies, tool in assembly.tools {
    0 <= assembly.reach - tool.reach <= tolerances.reach
  }

  Library {
    tolerances,
    highest_number,
    cutters,
    holders,
    assemblies: assemblies.sorted_by(assembly => assembly.number),
  }
}

fn assemble_all(
  groups: [List<Member>],
  counts: UseCounts,
  highest_number: ToolNumber?,
) -> List<Assembly> {
  claim if highest_number is none { succeeds }
  claim if succeeds {
    result.size == groups.size and every at, group in groups { is_made_of(result[at], group) }
  }

  claim if succeeds {
    every i in 0..result.size, j in 0..i { result[i].number != result[j].number }
  }

  claim if succeeds { keep_most_used_numbers(result, counts, highest_number) }
  claim if succeeds and highest_number is some(highest) {
    every assembly in result { assembly.number <= highest }
  }

  wishes = wishes_of_all(groups, counts)
  numbers = match highest_number {
    some(highest) => numbering.assign_up_to(highest, wishes)
    none => numbering.assign(wishes)
  }

  assemblies = List.filled_by(groups.size, at => assemble(groups[at], numbers[at]))
  prove every at, assembly in assemblies { are_wishes_of(wishes[at], assembly.tools, counts) }
  assemblies
}

// It has the group's tools, and the parts and the reach of the one that reaches furthest.
spec fn is_made_of(assembly: Assembly, group: [Member]) -> Bool {
  assembly.tools.size == group.size
    and (every at, member in group { assembly.tools[at] == member.tool })
    and group.all(member => member.tool.reach <= assembly.reach)
    and any member in group {
      (assembly.cutter, assembly.holder, assembly.reach)
        == (member.cutter, member.holder, member.tool.reach)
    }
}

fn assemble(group: [Member], number: ToolNumber) -> Assembly {
  claim result.number == number and is_made_of(result, group)

  longest = group.max_by(member => member.tool.reach) else panic("a group has a member")
  Assembly {
    number,
    cutter: longest.cutter,
    holder: longest.holder,
    reach: longest.tool.reach,
    tools: group.map(member => member.tool),
  }
}
