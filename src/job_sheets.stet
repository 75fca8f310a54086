// An apprentice's job sheet: a row for each step, which names a machine and one of its tools.
import unicode
import ./sheets { Change, Problem, Row, Sheet }
import ./terms
import ./tool_lists { Machine }
import ./tools { ToolId, ToolNumber }

const machine_headings: [Str] = ["machine", "Maschine"]
const tool_headings: [Str] = ["T", "tool", "T-Nr", "Werkzeug", "Werkzeugnummer"]

// The keys are folded names, so that a sheet may write "dmu 50" for DMU50.
pub type Machines = Map<Text, Machine>

pub data Step { row: Row, tool: ToolId }

pub type JobSheet {
  pub readonly steps: List<Step>,  // A step with no tool, such as deburring by hand, is left out.
  sheet: Sheet,
  tool_column: Size,
}

// A tool that isn't in its machine's list is refused. Left as it is, its number would call for
// whatever the library has there.
pub fn parse(bytes: [u8], machines: Machines) -> JobSheet {
  sheet = sheets.parse(bytes)
  machine_column = sheet.required_column(machine_headings)
  tool_column = sheet.required_column(tool_headings)
  var steps = List<Step>()
  sheet.each_row(row => {
    if row.cells[tool_column] is "" | "-" | "–" { return }
    tool = find_tool(machines, row.cells[machine_column], row.cells[tool_column])
    steps.push(Step { row, tool })
  })

  JobSheet { steps, sheet, tool_column }
}

fn find_tool(machines: Machines, machine_cell: Str, tool_cell: Str) -> ToolId {
  machine = machines.get(terms.fold(machine_cell))
    else fail Problem { message: "there's no list for the machine \"{machine_cell}\"" }
  number = tools.parse_number(tool_cell)
    else fail Problem { message: "\"{tool_cell}\" isn't a tool number" }
  tool = machine.tools.first_where(listed => listed.id.number == number)
    else fail Problem { message: "T{number} isn't in the list of {machine.name}" }
  tool.id
}

// Returns the file with each step's new number. A cell that had a T before its number keeps it.
pub fn JobSheet.remapped(self, new_numbers: Map<ToolId, ToolNumber>) -> List<u8> {
  var changes = List<Change>()
  for step in @steps {
    number = new_numbers[step.tool]
    if number == step.tool.number { continue }
    prefix = if step.row.cells[@tool_column][0].is_letter() { "T" } else { "" }
    changes.push(Change { row: step.row.number, column: @tool_column, value: "{prefix}{number}" })
  }

  @sheet.with_changes(changes)
}

pub data Mention { row: Size, tool: ToolId }

// Finds words such as T12 outside the tool column. In a step, one means a tool of that step's
// machine, and in any other row it could mean one of any machine that the sheet uses.
pub fn JobSheet.mentions(self) -> List<Mention> {
  machine_in_row = Map.of(@steps, step => (step.row.number, step.tool.machine))
  all_machines = Set.of(machine_in_row.values()).keys()
  var found = Set<Mention>()
  for row in @sheet.rows {
    own = machine_in_row.get(row.number)
    machines = all_machines.filter(machine => own is none or own == machine)
    for column, cell in row.cells {
      if column == @tool_column { continue }
      for number in numbers_in(cell) {
        for machine in machines {
          found.add(Mention { row: row.number, tool: ToolId { machine, number } })
        }
      }
    }
  }

  found.keys()
}

fn numbers_in(remark: Str) -> List<ToolNumber> {
  words =
    unicode.split_where(remark, letter => not (unicode.is_letter(letter) or letter.is_digit()))
  words.filter(word => word.starts_with("T")).filter_map(word => tools.parse_number(word))
}
