// An apprentice's job sheet: a row for each step, which names a machine and one of its tools.
import unicode
import ./known_headings { Headings, further_tools, tools_in_job_sheet }
import ./problems { Problem }
import ./remarks { Mention }
import ./sheets { Row, Sheet }
import ./terms
import ./tool_lists { Machine }
import ./tools { ToolId, ToolNumber }

const machine_headings = Headings(["machine", "Maschine"])

// The keys are folded names, so that a sheet may write "dmu 50" for DMU50.
pub type Machines = Map<Text, Machine>

pub type JobSheet {
  // The tool that each row calls for. A step such as deburring by hand has none.
  pub readonly row_tools: List<ToolId?>,
  sheet: Sheet,
  machine_column: Size,
  tool_column: Size,
}
  // No row that names a tool is overlooked, and none is taken to mean another tool or machine.
  claim @row_tools.size == @sheet.rows.size and every at, row in @sheet.rows {
    row_calls_for(row, @machine_column, @tool_column, @row_tools[at])
  }
  // No step has a second tool, which would keep its old number.
  claim has_no_further_tools(@sheet)

spec fn has_no_further_tools(sheet: Sheet) -> Bool {
  every column, heading in sheet.headings, row in sheet.rows {
    if further_tools.has_with_number(heading) { row.cells.get(column) is some("" | "-" | "–") }
  }
}

spec fn row_calls_for(row: Row, machine_column: Size, tool_column: Size, tool: ToolId?) -> Bool {
  cell = row.cells.get(tool_column) else return false
  id = tool else return cell is "" | "-" | "–"
  tools.parse_number(cell) == id.number
    and row.cells.get(machine_column) is some(machine)
    and terms.fold(machine) == terms.fold(id.machine)
}

pub spec fn are_keyed_by_name(machines: Machines) -> Bool {
  every key, machine in machines { key == terms.fold(machine.name) }
}

pub spec fn is_listed(id: ToolId, machines: Machines) -> Bool {
  machines.get(terms.fold(id.machine)) is some(machine) and machine.tools.any(tool => tool.id == id)
}

// A tool that isn't in its machine's list is refused. Left as it is, its number would call for
// whatever the library has there.
pub fn parse(bytes: [u8], machines: Machines) -> JobSheet {
  proved require are_keyed_by_name(machines)
  claim if succeeds {
    every tool in result.row_tools {
      if tool is some(id) { is_listed(id, machines) }
    }
  }

  sheet = sheets.parse(bytes, landmark: machine_headings)
  machine_column = sheet.required_column(machine_headings)
  refuse_further_tools(sheet)
  tool_column = sheet.required_column(tools_in_job_sheet)
  calls_for = sheet.map_rows(row => tool_of(row, machine_column, tool_column, machines))
  JobSheet { row_tools: calls_for, sheet, machine_column, tool_column }
}

fn refuse_further_tools(sheet: Sheet) {
  claim succeeds == has_no_further_tools(sheet)

  var filled = List<Text>()
  for column, heading in sheet.headings {
    if further_tools.has_with_number(heading)
        and sheet.rows.any(row => not is_blank_or_dash(row.cells[column])) {
      filled.push("\"{heading}\"")
    }
  }

  if filled.is_empty() { return }
  fail Problem {
    message: "a step has one tool, so leave {filled.join(" and ")} blank "
      + "and give each tool a row of its own",
  }
}

fn is_blank_or_dash(cell: Str) -> Bool { cell is "" | "-" | "–" }

fn tool_of(row: Row, machine_column: Size, tool_column: Size, machines: Machines) -> ToolId? {
  claim if succeeds and are_keyed_by_name(machines) {
    row_calls_for(row, machine_column, tool_column, result)
      and if result is some(id) { is_listed(id, machines) }
  }

  (machine_cell, tool_cell) = (row.cells[machine_column], row.cells[tool_column])
  if is_blank_or_dash(tool_cell) { return none }
  machine = machines.get(terms.fold(machine_cell))
    else fail Problem { message: "there's no list for the machine \"{machine_cell}\"" }
  number = tools.parse_number(tool_cell)
    else fail Problem { message: "\"{tool_cell}\" isn't a tool number" }
  tool = machine.tools.first_where(listed => listed.id.number == number)
    else fail Problem { message: "T{number} isn't in the list of {machine.name}" }
  tool.id
}

// The number in the tool column of a row of `file`, which is a new version of this sheet.
pub spec fn JobSheet.number_in(self, file: [u8], at: Int) -> ToolNumber? {
  rows = try @sheet.rows_in(file)
  tools.parse_number(try (try rows.get(at)).cells.get(@tool_column))
}

// `file` has this sheet's headings and rows, and differs at most in the tool numbers of its steps.
pub spec fn JobSheet.has_other_cells_in(self, file: [u8]) -> Bool {
  rows = @sheet.rows_in(file) else return false
  rows.size == @sheet.rows.size and every at, row in @sheet.rows {
    differs_only_in(rows[at], row, @tool_column) and (@row_tools[at] is not none or rows[at] == row)
  }
}

spec fn differs_only_in(a: Row, b: Row, column: Size) -> Bool {
  a.number == b.number
    and a.cells.size == b.cells.size
    and every at, cell in a.cells { at == column or cell == b.cells[at] }
}

// Returns the file with each step's new number.
pub fn JobSheet.remapped(self, new_numbers: Map<ToolId, ToolNumber>) -> List<u8> {
  claim every at, tool in @row_tools {
    if tool is some(id) {
      new_numbers.get(id) is some(number) and @number_in(result, at) == number
    }
  }

  claim @has_other_cells_in(result)

  var rows = List<Row>()
  for at, row in @sheet.rows {
    invariant rows.size == at
    invariant every done, new in rows { differs_only_in(new, @sheet.rows[done], @tool_column) }
    invariant every done, new in rows {
      if @row_tools[done] is some(id) {
        new_numbers.get(id) is some(number)
          and new.cells.get(@tool_column) is some(cell)
          and tools.parse_number(cell) == number
      } else {
        new == @sheet.rows[done]
      }
    }

    if @row_tools[at] is some(id) and new_numbers[id] != id.number {
      rows.push(renumbered(row, @tool_column, new_numbers[id]))
    } else {
      rows.push(row)
    }
  }

  @sheet.with_rows(rows)
}

// A cell that had a T before its number keeps it.
fn renumbered(take row: Row, column: Size, number: ToolNumber) -> Row {
  claim differs_only_in(result, old row, column)
  claim result.cells.get(column) is some(cell) and tools.parse_number(cell) == number

  row.cells[column] = tools.number_text(number, has_prefix: row.cells[column][0].is_letter())
  row
}

// Finds words such as T12 outside the tool column. In a step, one means a tool of that step's
// machine, and in any other row it could mean one of any machine that the sheet uses. It could also
// mean one of any machine that its row names.
pub fn JobSheet.mentions(self, machines: Machines) -> List<Mention> {
  used = Set.of(@row_tools.filter_map(tool => tool?.machine)).keys()
  var found = Set<Mention>()
  for at, row in @sheet.rows {
    var numbers = List<ToolNumber>()
    for column, cell in row.cells {
      if column != @tool_column { numbers += remarks.numbers_in(cell) }
    }

    if numbers.is_empty() { continue }
    own = @row_tools[at]?.machine
    meant = used.filter(machine => own is none or own == machine)
      + row.cells.flat_map(cell => machines_in(cell, machines))
    for number in numbers {
      for machine in meant {
        found.add(Mention { place: :row(row.number), tool: ToolId { machine, number } })
      }
    }
  }

  found.keys()
}

fn machines_in(cell: Str, machines: Machines) -> List<Text> {
  words = words_of(cell)
  machines.filter_map((key, machine) => {
    if spell(words, words_of(key).join("")) { machine.name } else { none }
  })
}

fn words_of(text: Str) -> List<Text> {
  parts = unicode.split_where(text, letter => not (unicode.is_letter(letter) or letter.is_digit()))
  parts.filter(part => not part.is_empty()).map(part => terms.fold(part))
}

// Whether some whole words in a row make up the name, as "dmu" and "50" do.
fn spell(words: [Text], name: Str) -> Bool {
  for start in 0..words.size {
    var rest = name
    for word in words[start..] {
      rest = rest.strip_prefix(word) else break
      if rest.is_empty() { return true }
    }
  }

  false
}
