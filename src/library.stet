// The shared library: cutters, holders, and the numbered assemblies that are made from them.
import ./catalogs
import ./grouping
import ./measures { Dimension }
import ./numbering { Usage, Wish }
import ./tolerances { Tolerances }
import ./tools { Cutter, Holder, Tool, ToolId, ToolNumber }

pub data Assembly {
  number: ToolNumber,
  cutter: Size,  // A position in the library's cutters.
  holder: Size,  // A position in its holders.
  reach: Dimension,
  tools: List<Tool>,  // The machines' tools that it stands for, each with its own corrections.
}

pub type Library {
  pub readonly tolerances: Tolerances,
  pub readonly cutters: List<Cutter>,
  pub readonly holders: List<Holder>,
  pub readonly assemblies: List<Assembly>,  // In order of their numbers.
}

// How many job steps call for each tool. One that no step calls for may be left out.
pub type Calls = Map<ToolId, Int>

// A tool, with the positions of the entries that stand for its parts.
data Member { tool: Tool, cutter: Size, holder: Size }

pub fn unite(tools: [Tool], calls: Calls, tolerances: Tolerances) -> Library {
  cutters = catalogs.collect(tools.map(tool => tool.cutter), tolerances)
  holders = catalogs.collect(tools.map(tool => tool.holder), tolerances)
  members = tools.map(tool => Member {
    tool,
    cutter: cutters.entry_of[tool.cutter],
    holder: holders.entry_of[tool.holder],
  })

  groups = group_members(members, tolerances)
  numbers = numbering.assign(groups.map(group => wishes_of(group, calls)))
  assemblies = List.filled_by(groups.size, at => assemble(groups[at], numbers[at]))
  Library {
    tolerances,
    cutters: cutters.entries,
    holders: holders.entries,
    assemblies: assemblies.sorted_by(assembly => assembly.number),
  }
}

// Two tools of one machine never merge, since a number has room for only one's corrections.
fn can_merge(a: Member, b: Member, tolerances: Tolerances) -> Bool {
  a.cutter == b.cutter
    and a.holder == b.holder
    and (a.tool.id.machine != b.tool.id.machine or a.tool == b.tool)
    and tolerances.tools_match(a.tool, b.tool)
}

// Tools that already share a number merge first. So where a machine has two of a kind, each pairs
// up with its namesake on the other machines.
fn group_members(members: [Member], tolerances: Tolerances) -> List<List<Member>> {
  in_order = members.sorted_by(member => (member.cutter, member.holder, member.tool.reach))
  namesakes = grouping.merge(
    grouping.singles(in_order),
    (a, b) => a.tool.id.number == b.tool.id.number and can_merge(a, b, tolerances),
  )

  grouping.merge(namesakes, (a, b) => can_merge(a, b, tolerances))
}

fn wishes_of(group: [Member], calls: Calls) -> List<Wish> {
  var usage_of = Map<ToolNumber, Usage>()
  for member in group {
    edit usage = usage_of.get_or_insert(member.tool.id.number, Usage { steps: 0, lists: 0 })
    usage.steps += calls.get(member.tool.id) else 0
    usage.lists += 1
  }

  usage_of.map((number, usage) => Wish { number, usage })
}

fn assemble(group: [Member], number: ToolNumber) -> Assembly {
  longest = group.max_by(member => member.tool.reach) else panic("a group has a member")
  Assembly {
    number,
    cutter: longest.cutter,
    holder: longest.holder,
    reach: longest.tool.reach,
    tools: group.map(member => member.tool),
  }
}

// The number that each of the machines' tools has in the library.
pub fn Library.new_numbers(self) -> Map<ToolId, ToolNumber> {
  var numbers = Map<ToolId, ToolNumber>()
  for assembly in @assemblies {
    for tool in assembly.tools { numbers[tool.id] = assembly.number }
  }

  numbers
}

// One machine's tools, each with the assembly that stands for it.
pub fn Library.tools_on(self, machine: Str) -> List<(Assembly, Tool)> {
  var found = List<(Assembly, Tool)>()
  for assembly in @assemblies {
    for tool in assembly.tools {
      if tool.id.machine == machine { found.push((assembly, tool)) }
    }
  }

  found
}

// The description that most of the lists give, or in a tie that of the first machine by name.
pub fn Assembly.description(self) -> Text {
  described = @tools.filter(tool => not tool.description.is_empty())
  usual = described.min_by(
    tool => (-described.count(other => other.description == tool.description), tool.id)
  )
  usual?.description else ""
}
