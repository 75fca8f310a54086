// The shared library: cutters, holders, and the numbered assemblies that are made from them. This
// file has its type and its rules, and the parts have the code and the proofs.
part library/uniting, library/merging, library/wishes, library/lookups, library/consequences

import ./catalogs
import ./grouping
import ./measures { Dimension }
import ./numbering { Usage, Wish }
import ./terms { Phrase }
import ./tolerances { Tolerances }
import ./tools { Cutter, Holder, Tool, ToolId, ToolNumber, have_distinct_ids }

pub data Assembly {
  number: ToolNumber,
  cutter: Size,  // A position in the library's cutters.
  holder: Size,  // A position in its holders.
  reach: Dimension,
  tools: List<Tool>,  // The machines' tools that it stands for, each with its own corrections.
}

pub type Library {
  pub readonly tolerances: Tolerances,
  pub readonly highest_number: ToolNumber?,  // Where the shortest tool table ends, if it's given.
  pub readonly cutters: List<Cutter>,
  pub readonly holders: List<Holder>,
  pub readonly assemblies: List<Assembly>,  // In order of their numbers.
}
  // A number means one assembly.
  claim every i in 0..@assemblies.size, j in 0..i { @assemblies[i].number != @assemblies[j].number }
  // Every number has a place in that table.
  claim if @highest_number is some(highest) {
    every assembly in @assemblies { assembly.number <= highest }
  }
  // A tool has one number: it isn't in two assemblies, or twice in one.
  claim every assembly in @assemblies { have_distinct_ids(assembly.tools) }
  claim every first in @assemblies, a in first.tools, second in @assemblies, b in second.tools {
    a.id != b.id or first.number == second.number
  }
  // An assembly can do the work of each tool that it stands for.
  claim every assembly in @assemblies, tool in assembly.tools {
    @cutters.get(assembly.cutter) is some(cutter)
      and @holders.get(assembly.holder) is some(holder)
      and parts_serve(cutter, holder, tool, @tolerances)
      and 0 <= assembly.reach - tool.reach <= @tolerances.reach
  }
  // Every pair of merged tools is within tolerance, and no machine has two tools under one number.
  claim every assembly in @assemblies, a in assembly.tools, b in assembly.tools {
    @tolerances.tools_match(a, b) and (a.id.machine != b.id.machine or a == b)
  }
  // So is every pair of cutters or of holders that share an entry, even in different assemblies.
  claim every first in @assemblies, a in first.tools, second in @assemblies, b in second.tools {
    (first.cutter != second.cutter or @tolerances.cutters_match(a.cutter, b.cutter))
      and (first.holder != second.holder or @tolerances.holders_match(a.holder, b.holder))
  }

// These parts are equivalent to the tool's own, and no shorter.
pub spec fn parts_serve(
  cutter: Cutter,
  holder: Holder,
  tool: Tool,
  tolerances: Tolerances,
) -> Bool {
  tolerances.cutters_match(cutter, tool.cutter)
    and tolerances.holders_match(holder, tool.holder)
    and (cutter.cutting_length else 0) >= (tool.cutter.cutting_length else 0)
    and (holder.length else 0) >= (tool.holder.length else 0)
}

// This number means an assembly that can do the work of the tool that had this old name.
pub spec fn Library.serves(self, number: ToolNumber, id: ToolId) -> Bool {
  any assembly in @assemblies, tool in assembly.tools {
    assembly.number == number
      and tool.id == id
      and @cutters.get(assembly.cutter) is some(cutter)
      and @holders.get(assembly.holder) is some(holder)
      and parts_serve(cutter, holder, tool, @tolerances)
      and 0 <= assembly.reach - tool.reach <= @tolerances.reach
  }
}

// No tool is lost, invented or altered, and that includes its machine and its corrections.
pub spec fn holds_exactly(library: Library, tools: [Tool]) -> Bool {
  (every tool in tools { library.assemblies.any(assembly => assembly.tools.has(tool)) })
    and every assembly in library.assemblies, tool in assembly.tools { tools.has(tool) }
}

// How often each tool is used. Each job step that calls for it is one use, and so is each program
// that does. A tool with no uses may be left out.
pub type UseCounts = Map<ToolId, Int>

// A tool's number changes only if its assembly keeps an old one that it uses at least as much, or
// if the number stays with another assembly that uses it at least as much, or is above the highest.
// A number that stays with none of the assemblies that had it isn't used again.
pub spec fn keep_most_used_numbers(
  assemblies: [Assembly],
  counts: UseCounts,
  highest_number: ToolNumber?,
) -> Bool {
  every assembly in assemblies, tool in assembly.tools {
    spec lost = usage(assembly.tools, tool.id.number, counts)
    spec is_too_high = highest_number is some(highest) and tool.id.number > highest
    (is_too_high or keeps_as_much(assembly, lost, counts) or any rival in assemblies {
      rival.number == tool.id.number and keeps_as_much(rival, lost, counts)
    }) and every other in assemblies { other.number != tool.id.number or has_old_number(other) }
  }
}

// The uses of these tools by this number, and the lists that give it to one.
spec fn usage(tools: [Tool], number: ToolNumber, counts: UseCounts) -> (Int, Int) {
  (
    tools.sum(tool => if tool.id.number == number { counts.get(tool.id) else 0 } else { 0 }),
    tools.count(tool => tool.id.number == number),
  )
}

spec fn has_old_number(assembly: Assembly) -> Bool {
  assembly.tools.any(tool => tool.id.number == assembly.number)
}

spec fn keeps_as_much(assembly: Assembly, lost: (Int, Int), counts: UseCounts) -> Bool {
  (uses, lists) = usage(assembly.tools, assembly.number, counts)
  has_old_number(assembly) and (uses > lost.0 or (uses == lost.0 and lists >= lost.1))
}
