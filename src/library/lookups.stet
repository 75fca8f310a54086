// What the rest of the program looks up in a finished library.
part of library

// The number that each of the machines' tools has in the library.
pub fn Library.new_numbers(self) -> Map<ToolId, ToolNumber> {
  claim every assembly in @assemblies, tool in assembly.tools {
    result.get(tool.id) == assembly.number
  }

  claim every id, number in result { @serves(number, id) }

  var numbers = Map<ToolId, ToolNumber>()
  for assembly in @assemblies {
    for tool in assembly.tools { numbers[tool.id] = assembly.number }
  }

  numbers
}

// One machine's tools, each with the assembly that stands for it.
pub fn Library.tools_on(self, machine: Str) -> List<(Assembly, Tool)> {
  claim every assembly: Assembly, tool: Tool {
    result.has((assembly, tool))
      == (tool.id.machine == machine and assembly.tools.has(tool) and @assemblies.has(assembly))
  }

  claim every i in 0..result.size, j in 0..i { result[i].0.number != result[j].0.number }

  var found = List<(Assembly, Tool)>()
  for assembly in @assemblies {
    tool = assembly.tools.first_where(own => own.id.machine == machine) else continue
    found.push((assembly, tool))
  }

  found
}

// The description that most of the lists give, or in a tie that of the first machine by name.
pub fn Assembly.description(self) -> Text {
  // If any list says what the tool is, so does the library.
  claim if @tools.any(tool => tool.is_described()) {
    @tools.any(tool => tool.is_described() and tool.description == result)
  }

  described = @tools.filter(tool => tool.is_described())
  usual = described.min_by(
    tool => (-described.count(other => other.description == tool.description), tool.id)
  )
  usual?.description else ""
}
