// Counts how much a group of tools uses each of its old numbers, for `numbering` to choose from.
part of library

spec fn are_wishes_of(wishes: [Wish], tools: [Tool], counts: UseCounts) -> Bool {
  (every tool in tools { wishes.any(wish => wish.number == tool.id.number) })
    and every wish in wishes {
      tools.any(tool => tool.id.number == wish.number)
        and usage(tools, wish.number, counts) == (wish.usage.uses, wish.usage.lists)
    }
}

fn wishes_of_all(groups: [List<Member>], counts: UseCounts) -> List<List<Wish>> {
  tools_of = groups.map(group => group.map(member => member.tool))
  tools_of.map(tools => wishes_of(tools, counts))
}

fn wishes_of(tools: [Tool], counts: UseCounts) -> List<Wish> {
  claim are_wishes_of(result, tools, counts)

  var usage_of = Map<ToolNumber, Usage>()
  for at, tool in tools {
    invariant every number: ToolNumber {
      usage(tools[..at], number, counts)
        == if usage_of.get(number) is some(counted) {
          (counted.uses, counted.lists)
        } else {
          (0, 0)
        }
    }

    invariant every done in tools[..at] { usage_of.has(done.id.number) }
    invariant every number, _ in usage_of { tools.any(one => one.id.number == number) }

    edit counted = usage_of.get_or_insert(tool.id.number, Usage { uses: 0, lists: 0 })
    counted.uses += counts.get(tool.id) else 0
    counted.lists += 1
  }

  usage_of.map((number, counted) => Wish { number, usage: counted })
}
