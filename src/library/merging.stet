// Breaks the tools down into shared parts, and groups those that can be one assembly.
part of library

// A tool, with the positions of the entries that stand for its parts.
data Member { tool: Tool, cutter: Size, holder: Size }

// Returns the library's cutters and holders, and which of them stand for each tool's own.
fn break_down(tools: [Tool], tolerances: Tolerances) -> (List<Cutter>, List<Holder>, List<Member>) {
  claim result.2.size == tools.size and every at, tool in tools { result.2[at].tool == tool }
  claim every member in result.2 {
    result.0.get(member.cutter) is some(cutter)
      and result.1.get(member.holder) is some(holder)
      and parts_serve(cutter, holder, member.tool, tolerances)
  }

  claim every a in result.2, b in result.2 {
    (a.cutter != b.cutter or tolerances.cutters_match(a.tool.cutter, b.tool.cutter))
      and (a.holder != b.holder or tolerances.holders_match(a.tool.holder, b.tool.holder))
  }

  cutters = catalogs.collect(tools.map(tool => tool.cutter), tolerances)
  holders = catalogs.collect(tools.map(tool => tool.holder), tolerances)
  members = tools.map(tool => Member {
    tool,
    cutter: cutters.entry_of[tool.cutter],
    holder: holders.entry_of[tool.holder],
  })

  (cutters.entries, holders.entries, members)
}

// Two tools of one machine never merge, since a number has room for only one's corrections.
fn can_merge(a: Member, b: Member, tolerances: Tolerances) -> Bool {
  a.cutter == b.cutter
    and a.holder == b.holder
    and (a.tool.id.machine != b.tool.id.machine or a.tool == b.tool)
    and tolerances.tools_match(a.tool, b.tool)
}

// Tools that already share a number merge first. So where a machine has two of a kind, each pairs
// up with its namesake on the other machines.
fn group_members(members: [Member], tolerances: Tolerances) -> List<List<Member>> {
  claim every member: Member {
    result.any(group => group.has(member)) == members.has(member)
  }

  claim every group in result, a in group, b in group { can_merge(a, b, tolerances) }
  claim if grouping.has_no_repeats(members) { grouping.are_disjoint(result) }

  in_order = members.sorted_by(member => (member.cutter, member.holder, member.tool.reach))
  namesakes = grouping.merge(
    grouping.singles(in_order),
    (a, b) => a.tool.id.number == b.tool.id.number and can_merge(a, b, tolerances),
  )

  grouping.merge(namesakes, (a, b) => can_merge(a, b, tolerances))
}
