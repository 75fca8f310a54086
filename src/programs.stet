// An NC program of one machine, and the tools that it calls for.
import ./encodings
import ./nc/characters { Span }
import ./nc/controls { Control }
import ./nc/hazards
import ./nc/names
import ./nc/tool_words { ToolWord }
import ./places { Place }
import ./problems { Problem, Problems }
import ./remarks { Mention }
import ./tool_lists { Machine }
import ./tools { ToolId, ToolNumber }

// One occurrence of a tool number other than 0.
pub data Call { digits: Span, tool: ToolId }

pub data NamedTool { place: Place, name: Text }  // The name has its quotes.

pub type Program {
  pub readonly calls: List<Call>,
  pub readonly named_tools: List<NamedTool>,
  pub readonly mentions: List<Mention>,  // These are in comments.
  pub readonly bytes: List<u8>,
}
  // The calls don't overlap, and each is made of the digits of its tool's old number.
  claim every i in 0..@calls.size, j in 0..i { @calls[j].digits.to <= @calls[i].digits.from }
  claim every call in @calls { number_at(call.digits, @bytes) == call.tool.number }

spec fn number_at(digits: Span, bytes: [u8]) -> Int? {
  (try bytes.slice(digits.from, digits.to)).parse_digits(10)
}

// Goes on past a bad line, and fails with the problems of them all.
pub fn parse(control: Control, bytes: [u8], machine: Machine) -> Program {
  claim if succeeds {
    result.bytes == bytes
      and every call in result.calls { machine.tools.any(tool => tool.id == call.tool) }
  }

  // Every tool word that's found is a call, a name or a 0, and nothing else is a call.
  claim if succeeds {
    are_calls_of(result.calls, tool_words.find(control, control.separate(bytes).0), bytes)
  }

  // No name is changed, since only the digits of the calls ever are.
  claim if succeeds {
    every call in result.calls, at in call.digits.from..call.digits.to {
      not names.is_in_name(control, control.separate(bytes).0, at)
    }
  }

  if is_utf16(bytes) {
    fail Problem { message: "it isn't text in UTF-8 or Windows-1252" }
  }

  (code, comments) = control.separate(bytes)
  lines = Lines(bytes)
  var calls = List<Call>(), named_tools = List<NamedTool>()
  var found = hazards.find(control, code).map(((at, hazard)) => {
    Problem { place: lines.place_of(at), message: hazard.message }
  })

  words = tool_words.find(control, code)
  for done, word in words {
    invariant if found.is_empty() { are_calls_of(calls, words[..done], bytes) }

    place = lines.place_of(word.address.from)
    if word.form is :name {
      named_tools.push(NamedTool { place, name: text_at(word.tool, bytes) })
      continue
    }

    called = tool_of(word, bytes, machine) catch problem {
      found.push(Problem { ..problem, place })
      continue
    }

    if called is some(tool) { calls.push(Call { digits: word.tool, tool }) }
  }

  if not found.is_empty() { fail Problems { found: by_line(found) } }
  Program { calls, named_tools, mentions: mentions_in(comments, bytes, lines, machine.name), bytes }
}

spec fn are_calls_of(calls: [Call], words: [ToolWord], bytes: [u8]) -> Bool {
  (every word in words {
    word.form is :name
      or (word.form is :number
        and (number_at(word.tool, bytes) == 0 or calls.any(call => call.digits == word.tool)))
  })
    and every call in calls {
      words.any(word => word.form is :number and word.tool == call.digits)
    }
}

fn by_line(found: [Problem]) -> List<Problem> {
  found.sorted_by(problem => {
    some(:line(number)) = problem.place else panic("each of these has a line")
    number
  })
}

fn text_at(span: Span, bytes: [u8]) -> Text { encodings.text_of(bytes[span.from..span.to]) }

fn mentions_in(comments: [Span], bytes: [u8], lines: Lines, machine: Str) -> List<Mention> {
  var found = Set<(Place, ToolNumber)>()
  for comment in comments {
    for number in remarks.numbers_in_comment(text_at(comment, bytes)) {
      found.add((lines.place_of(comment.from), number))
    }
  }

  found.keys().map(((place, number)) => Mention { place, tool: ToolId { machine, number } })
}

// Zero bytes alone don't show this, since a control may pad a program with them.
fn is_utf16(bytes: [u8]) -> Bool {
  for at in 2..bytes.size {
    if bytes[at - 2..at + 1] is [0, '0'..='9' | 'A'..='Z' | 'a'..='z', 0] { return true }
  }

  false
}

// Returns none for the number 0.
fn tool_of(word: ToolWord, bytes: [u8], machine: Machine) -> ToolId? {
  claim if succeeds and result is some(id) {
    number_at(word.tool, bytes) == id.number and machine.tools.any(tool => tool.id == id)
  }

  claim if succeeds {
    word.form is :number and (result is none) == (number_at(word.tool, bytes) == 0)
  }

  if word.form is not :number {
    address = text_at(word.address, bytes)
    fail Problem { message: "the tool after {address} isn't a plain whole number or a quoted name" }
  }

  number = bytes[word.tool.from..word.tool.to].parse_digits(10)
  if number == 0 { return none }
  tool = machine.tools.first_where(listed => listed.id.number == number) else {
    written = text_at(Span { from: word.address.from, to: word.tool.to }, bytes)
    fail Problem { message: "{written} isn't in the list of {machine.name}" }
  }

  tool.id
}

pub spec fn Program.calls_for(self, id: ToolId) -> Bool { @calls.any(call => call.tool == id) }

pub fn Program.tools(self) -> Set<ToolId> {
  claim every id: ToolId { result.has(id) == @calls_for(id) }

  var called = Set<ToolId>()
  for call in @calls { called.add(call.tool) }
  called
}

// `file` is this program with these numbers, and every other byte as it was.
pub spec fn Program.is_remapped_in(self, file: [u8], new_numbers: Map<ToolId, ToolNumber>) -> Bool {
  @calls.all(call => new_numbers.has(call.tool))
    and file
      == remapped_through(@calls, @bytes, new_numbers)
        + between(end_of(@calls), @bytes.size, @bytes)
}

// The new file, up to the end of the last of these calls.
spec fn remapped_through(calls: [Call], bytes: [u8], new_numbers: Map<ToolId, ToolNumber>) -> [u8] {
  call = calls.last() else return []
  number = new_numbers.get(call.tool) else return []
  earlier = calls[..calls.size - 1]
  remapped_through(earlier, bytes, new_numbers)
    + between(end_of(earlier), call.digits.from, bytes)
    + if number == call.tool.number {
      between(call.digits.from, call.digits.to, bytes)
    } else {
      "{number}".bytes
    }
}

spec fn end_of(calls: [Call]) -> Int { calls.last()?.digits.to else 0 }
spec fn between(from: Int, to: Int, bytes: [u8]) -> [u8] { bytes.slice(from, to) else [] }

// Returns the file with each tool's new number. A number that stays keeps its leading zeros.
pub fn Program.remapped(self, new_numbers: Map<ToolId, ToolNumber>) -> List<u8> {
  claim @is_remapped_in(result, new_numbers)

  var file = List<u8>(), copied: Size = 0
  for done, call in @calls {
    invariant copied == end_of(@calls[..done])
    invariant file == remapped_through(@calls[..done], @bytes, new_numbers)

    number = new_numbers[call.tool]
    file.extend(@bytes[copied..call.digits.from])
    if number == call.tool.number {
      file.extend(@bytes[call.digits.from..call.digits.to])
    } else {
      file.extend("{number}")
    }

    copied = call.digits.to
  }

  file.extend(@bytes[copied..])
  file
}

// Where each line starts. LF, CR LF and a CR alone all end one.
type Lines { starts: List<Size> }

fn Lines.new(bytes: [u8]) -> Lines {
  var starts: List<Size> = [0]
  for at, byte in bytes {
    if byte == '\n' or (byte == '\r' and bytes.get(at + 1) != '\n') { starts.push(at + 1) }
  }

  Lines { starts }
}

fn Lines.place_of(self, at: Size) -> Place { :line(@starts.partition_point(start => start <= at)) }
