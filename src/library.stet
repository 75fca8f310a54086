// The shared library: cutters, holders, and the numbered assemblies that are made from them.
import ./catalogs
import ./grouping
import ./measures { Dimension }
import ./numbering { Usage, Wish }
import ./terms { Phrase }
import ./tolerances { Tolerances }
import ./tools { Cutter, Holder, Tool, ToolId, ToolNumber, have_distinct_ids }

pub data Assembly {
  number: ToolNumber,
  cutter: Size,  // A position in the library's cutters.
  holder: Size,  // A position in its holders.
  reach: Dimension,
  tools: List<Tool>,  // The machines' tools that it stands for, each with its own corrections.
}

pub type Library {
  pub readonly tolerances: Tolerances,
  pub readonly highest_number: ToolNumber?,  // Where the shortest tool table ends, if it's given.
  pub readonly cutters: List<Cutter>,
  pub readonly holders: List<Holder>,
  pub readonly assemblies: List<Assembly>,  // In order of their numbers.
}
  // A number means one assembly.
  claim every i in 0..@assemblies.size, j in 0..i { @assemblies[i].number != @assemblies[j].number }
  // Every number has a place in that table.
  claim if @highest_number is some(highest) {
    every assembly in @assemblies { assembly.number <= highest }
  }
  // A tool has one number: it isn't in two assemblies, or twice in one.
  claim every assembly in @assemblies { have_distinct_ids(assembly.tools) }
  claim every first in @assemblies, a in first.tools, second in @assemblies, b in second.tools {
    a.id != b.id or first.number == second.number
  }
  // An assembly can do the work of each tool that it stands for.
  claim every assembly in @assemblies, tool in assembly.tools {
    @cutters.get(assembly.cutter) is some(cutter)
      and @holders.get(assembly.holder) is some(holder)
      and parts_serve(cutter, holder, tool, @tolerances)
      and 0 <= assembly.reach - tool.reach <= @tolerances.reach
  }
  // Every pair of merged tools is within tolerance, and no machine has two tools under one number.
  claim every assembly in @assemblies, a in assembly.tools, b in assembly.tools {
    @tolerances.tools_match(a, b) and (a.id.machine != b.id.machine or a == b)
  }
  // So is every pair of cutters or of holders that share an entry, even in different assemblies.
  claim every first in @assemblies, a in first.tools, second in @assemblies, b in second.tools {
    (first.cutter != second.cutter or @tolerances.cutters_match(a.cutter, b.cutter))
      and (first.holder != second.holder or @tolerances.holders_match(a.holder, b.holder))
  }

// These parts are equivalent to the tool's own, and no shorter.
pub spec fn parts_serve(
  cutter: Cutter,
  holder: Holder,
  tool: Tool,
  tolerances: Tolerances,
) -> Bool {
  tolerances.cutters_match(cutter, tool.cutter)
    and tolerances.holders_match(holder, tool.holder)
    and (cutter.cutting_length else 0) >= (tool.cutter.cutting_length else 0)
    and (holder.length else 0) >= (tool.holder.length else 0)
}

// No tool is lost, invented or altered, and that includes its machine and its corrections.
pub spec fn holds_exactly(library: Library, tools: [Tool]) -> Bool {
  (every tool in tools { library.assemblies.any(assembly => assembly.tools.has(tool)) })
    and every assembly in library.assemblies, tool in assembly.tools { tools.has(tool) }
}

// How often each tool is used. Each job step that calls for it is one use, and so is each program
// that does. A tool with no uses may be left out.
pub type UseCounts = Map<ToolId, Int>

// A tool's number changes only if its assembly keeps an old one that it uses at least as much, or
// if the number stays with another assembly that uses it at least as much, or is above the highest.
// A number that stays with none of the assemblies that had it isn't used again.
pub spec fn keep_most_used_numbers(
  assemblies: [Assembly],
  counts: UseCounts,
  highest_number: ToolNumber?,
) -> Bool {
  every assembly in assemblies, tool in assembly.tools {
    spec lost = usage(assembly.tools, tool.id.number, counts)
    spec is_too_high = highest_number is some(highest) and tool.id.number > highest
    (is_too_high or keeps_as_much(assembly, lost, counts) or any rival in assemblies {
      rival.number == tool.id.number and keeps_as_much(rival, lost, counts)
    }) and every other in assemblies { other.number != tool.id.number or has_old_number(other) }
  }
}

// The uses of these tools by this number, and the lists that give it to one.
spec fn usage(tools: [Tool], number: ToolNumber, counts: UseCounts) -> (Int, Int) {
  (
    tools.sum(tool => if tool.id.number == number { counts.get(tool.id) else 0 } else { 0 }),
    tools.count(tool => tool.id.number == number),
  )
}

spec fn has_old_number(assembly: Assembly) -> Bool {
  assembly.tools.any(tool => tool.id.number == assembly.number)
}

spec fn keeps_as_much(assembly: Assembly, lost: (Int, Int), counts: UseCounts) -> Bool {
  (uses, lists) = usage(assembly.tools, assembly.number, counts)
  has_old_number(assembly) and (uses > lost.0 or (uses == lost.0 and lists >= lost.1))
}

// A tool, with the positions of the entries that stand for its parts.
data Member { tool: Tool, cutter: Size, holder: Size }

pub fn unite(
  tools: [Tool],
  counts: UseCounts,
  tolerances: Tolerances,
  highest_number: ToolNumber? = none,
) -> Library {
  proved require have_distinct_ids(tools)
  claim if highest_number is none { succeeds }
  claim if succeeds {
    holds_exactly(result, tools)
      and result.tolerances == tolerances
      and result.highest_number == highest_number
  }

  claim if succeeds {
    keep_most_used_numbers(result.assemblies, counts, highest_number)
  }

  (cutters, holders, members) = break_down(tools, tolerances)
  prove grouping.has_no_repeats(members)
  prove every a in members, b in members { a.tool.id != b.tool.id or a == b }

  groups = group_members(members, tolerances)
  prove every group in groups, member in group { members.has(member) }

  prove every tool in tools {
    any group in groups, member in group { member.tool == tool }
  }

  prove every i, first in groups, a in first, j, second in groups, b in second {
    a.tool.id != b.tool.id or i == j
  }

  assemblies = assemble_all(groups, counts, highest_number)
  prove every assembly in assemblies, tool in assembly.tools {
    members.has(Member { tool, cutter: assembly.cutter, holder: assembly.holder })
  }

  prove every at, assembly in assemblies, place, tool in assembly.tools {
    groups[at].get(place)?.tool == tool
  }

  prove every assembly in assemblies { have_distinct_ids(assembly.tools) }
  prove every i, first in assemblies, a in first.tools, j, second in assemblies, b in second.tools {
    a.id != b.id or i == j
  }

  prove every assembly in assemblies, tool in assembly.tools {
    0 <= assembly.reach - tool.reach <= tolerances.reach
  }

  Library {
    tolerances,
    highest_number,
    cutters,
    holders,
    assemblies: assemblies.sorted_by(assembly => assembly.number),
  }
}

// Returns the library's cutters and holders, and which of them stand for each tool's own.
fn break_down(tools: [Tool], tolerances: Tolerances) -> (List<Cutter>, List<Holder>, List<Member>) {
  claim result.2.size == tools.size and every at, tool in tools { result.2[at].tool == tool }
  claim every member in result.2 {
    result.0.get(member.cutter) is some(cutter)
      and result.1.get(member.holder) is some(holder)
      and parts_serve(cutter, holder, member.tool, tolerances)
  }

  claim every a in result.2, b in result.2 {
    (a.cutter != b.cutter or tolerances.cutters_match(a.tool.cutter, b.tool.cutter))
      and (a.holder != b.holder or tolerances.holders_match(a.tool.holder, b.tool.holder))
  }

  cutters = catalogs.collect(tools.map(tool => tool.cutter), tolerances)
  holders = catalogs.collect(tools.map(tool => tool.holder), tolerances)
  members = tools.map(tool => Member {
    tool,
    cutter: cutters.entry_of[tool.cutter],
    holder: holders.entry_of[tool.holder],
  })

  (cutters.entries, holders.entries, members)
}

// Two tools of one machine never merge, since a number has room for only one's corrections.
fn can_merge(a: Member, b: Member, tolerances: Tolerances) -> Bool {
  a.cutter == b.cutter
    and a.holder == b.holder
    and (a.tool.id.machine != b.tool.id.machine or a.tool == b.tool)
    and tolerances.tools_match(a.tool, b.tool)
}

// Tools that already share a number merge first. So where a machine has two of a kind, each pairs
// up with its namesake on the other machines.
fn group_members(members: [Member], tolerances: Tolerances) -> List<List<Member>> {
  claim every member: Member {
    result.any(group => group.has(member)) == members.has(member)
  }

  claim every group in result, a in group, b in group { can_merge(a, b, tolerances) }
  claim if grouping.has_no_repeats(members) { grouping.are_disjoint(result) }

  in_order = members.sorted_by(member => (member.cutter, member.holder, member.tool.reach))
  namesakes = grouping.merge(
    grouping.singles(in_order),
    (a, b) => a.tool.id.number == b.tool.id.number and can_merge(a, b, tolerances),
  )

  grouping.merge(namesakes, (a, b) => can_merge(a, b, tolerances))
}

fn assemble_all(
  groups: [List<Member>],
  counts: UseCounts,
  highest_number: ToolNumber?,
) -> List<Assembly> {
  claim if highest_number is none { succeeds }
  claim if succeeds {
    result.size == groups.size and every at, group in groups { is_made_of(result[at], group) }
  }

  claim if succeeds {
    every i in 0..result.size, j in 0..i { result[i].number != result[j].number }
  }

  claim if succeeds { keep_most_used_numbers(result, counts, highest_number) }
  claim if succeeds and highest_number is some(highest) {
    every assembly in result { assembly.number <= highest }
  }

  wishes = wishes_of_all(groups, counts)
  numbers = match highest_number {
    some(highest) => numbering.assign_up_to(highest, wishes)
    none => numbering.assign(wishes)
  }

  assemblies = List.filled_by(groups.size, at => assemble(groups[at], numbers[at]))
  prove every at, assembly in assemblies { are_wishes_of(wishes[at], assembly.tools, counts) }
  assemblies
}

spec fn are_wishes_of(wishes: [Wish], tools: [Tool], counts: UseCounts) -> Bool {
  (every tool in tools { wishes.any(wish => wish.number == tool.id.number) })
    and every wish in wishes {
      tools.any(tool => tool.id.number == wish.number)
        and usage(tools, wish.number, counts) == (wish.usage.uses, wish.usage.lists)
    }
}

fn wishes_of_all(groups: [List<Member>], counts: UseCounts) -> List<List<Wish>> {
  tools_of = groups.map(group => group.map(member => member.tool))
  tools_of.map(tools => wishes_of(tools, counts))
}

fn wishes_of(tools: [Tool], counts: UseCounts) -> List<Wish> {
  claim are_wishes_of(result, tools, counts)

  var usage_of = Map<ToolNumber, Usage>()
  for at, tool in tools {
    invariant every number: ToolNumber {
      usage(tools[..at], number, counts)
        == if usage_of.get(number) is some(counted) {
          (counted.uses, counted.lists)
        } else {
          (0, 0)
        }
    }

    invariant every done in tools[..at] { usage_of.has(done.id.number) }
    invariant every number, _ in usage_of { tools.any(one => one.id.number == number) }

    edit counted = usage_of.get_or_insert(tool.id.number, Usage { uses: 0, lists: 0 })
    counted.uses += counts.get(tool.id) else 0
    counted.lists += 1
  }

  usage_of.map((number, counted) => Wish { number, usage: counted })
}

// It has the group's tools, and the parts and the reach of the one that reaches furthest.
spec fn is_made_of(assembly: Assembly, group: [Member]) -> Bool {
  assembly.tools.size == group.size
    and (every at, member in group { assembly.tools[at] == member.tool })
    and group.all(member => member.tool.reach <= assembly.reach)
    and any member in group {
      (assembly.cutter, assembly.holder, assembly.reach)
        == (member.cutter, member.holder, member.tool.reach)
    }
}

fn assemble(group: [Member], number: ToolNumber) -> Assembly {
  claim result.number == number and is_made_of(result, group)

  longest = group.max_by(member => member.tool.reach) else panic("a group has a member")
  Assembly {
    number,
    cutter: longest.cutter,
    holder: longest.holder,
    reach: longest.tool.reach,
    tools: group.map(member => member.tool),
  }
}

// The number that each of the machines' tools has in the library.
pub fn Library.new_numbers(self) -> Map<ToolId, ToolNumber> {
  claim every assembly in @assemblies, tool in assembly.tools {
    result.get(tool.id) == assembly.number
  }

  claim every id, number in result { @serves(number, id) }

  var numbers = Map<ToolId, ToolNumber>()
  for assembly in @assemblies {
    for tool in assembly.tools { numbers[tool.id] = assembly.number }
  }

  numbers
}

// This number means an assembly that can do the work of the tool that had this old name.
pub spec fn Library.serves(self, number: ToolNumber, id: ToolId) -> Bool {
  any assembly in @assemblies, tool in assembly.tools {
    assembly.number == number
      and tool.id == id
      and @cutters.get(assembly.cutter) is some(cutter)
      and @holders.get(assembly.holder) is some(holder)
      and parts_serve(cutter, holder, tool, @tolerances)
      and 0 <= assembly.reach - tool.reach <= @tolerances.reach
  }
}

// A job step or a program only ever gets a number that serves its tool.
pub proof fn no_number_is_too_high(library: Library, number: ToolNumber, id: ToolId) {
  require library.serves(number, id)
  claim if library.highest_number is some(highest) { number <= highest }
}

// Where the lists and the library are within the highest number anyway, it refuses nothing, and the
// assemblies are the same.
pub proof fn high_limit_changes_nothing(
  tools: [Tool],
  counts: UseCounts,
  tolerances: Tolerances,
  highest: ToolNumber,
) {
  require have_distinct_ids(tools) and tools.all(tool => tool.id.number <= highest)
  require unite(tools, counts, tolerances).assemblies.all(assembly => assembly.number <= highest)
  claim unite(tools, counts, tolerances, highest).assemblies
    == unite(tools, counts, tolerances).assemblies

  groups = group_members(break_down(tools, tolerances).2, tolerances)
  prove every group in groups, member in group { member.tool.id.number <= highest }
  wishes = wishes_of_all(groups, counts)
  prove every its_wishes in wishes, wish in its_wishes { wish.number <= highest }
  assemblies = assemble_all(groups, counts, none)
  prove unite(tools, counts, tolerances).assemblies
    == assemblies.sorted_by(assembly => assembly.number)
  prove every assembly in assemblies { assembly.number <= highest }
  prove every at, number in numbering.assign(wishes) { assemblies[at].number == number }
  numbering.high_limit_changes_nothing(highest, wishes)
  prove assemble_all(groups, counts, highest) == assemblies
}

// Only its description may give the size of a cutter whose kind isn't standard.
pub proof fn other_kinds_share_by_description(library: Library, a: Tool, b: Tool) {
  require not a.cutter.kind.is_standard_kind()
  require any first in library.assemblies, second in library.assemblies {
    first.tools.has(a) and second.tools.has(b) and first.cutter == second.cutter
  }

  claim Phrase(a.description).key == Phrase(b.description).key
}

// No column holds a tap's hand or a reamer's fit, so this holds whichever kinds are standard.
pub proof fn taps_and_reamers_share_by_description(library: Library, a: Tool, b: Tool) {
  require a.cutter.kind.key is "gewindebohrer" | "reibahle"
  require any first in library.assemblies, second in library.assemblies {
    first.tools.has(a) and second.tools.has(b) and first.cutter == second.cutter
  }

  claim Phrase(a.description).key == Phrase(b.description).key
}

// One machine's tools, each with the assembly that stands for it.
pub fn Library.tools_on(self, machine: Str) -> List<(Assembly, Tool)> {
  claim every assembly: Assembly, tool: Tool {
    result.has((assembly, tool))
      == (tool.id.machine == machine and assembly.tools.has(tool) and @assemblies.has(assembly))
  }

  claim every i in 0..result.size, j in 0..i { result[i].0.number != result[j].0.number }

  var found = List<(Assembly, Tool)>()
  for assembly in @assemblies {
    tool = assembly.tools.first_where(own => own.id.machine == machine) else continue
    found.push((assembly, tool))
  }

  found
}

// The description that most of the lists give, or in a tie that of the first machine by name.
pub fn Assembly.description(self) -> Text {
  // If any list says what the tool is, so does the library.
  claim if @tools.any(tool => tool.is_described()) {
    @tools.any(tool => tool.is_described() and tool.description == result)
  }

  described = @tools.filter(tool => tool.is_described())
  usual = described.min_by(
    tool => (-described.count(other => other.description == tool.description), tool.id)
  )
  usual?.description else ""
}
