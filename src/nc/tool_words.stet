// Finds the words that give a tool, such as T12 or TOOL CALL 12, in the code that
// `Control.separate` returns.
import ./characters { Span, blanks, digits, is_letter_at, leading_letters }
import ./controls { Control }
import ./names
import ./tool_commands

// How a word gives its tool.
pub type Form = number | name | other

// `address` is where T or TOOL CALL stands, and `tool` where the digits or the name do.
pub data ToolWord { address: Span, tool: Span, form: Form }

const operators = ascii_set(".+-*/=<>[#")
const operator_words: [Str] = ["DIV", "MOD", "EX", "AND", "OR", "XOR", "B_AND", "B_OR", "B_XOR"]

// A T, or in a .nc file an H or D too, that touches no letter or underscore and isn't in a name.
spec fn is_tool_letter(control: Control, code: [u8], at: Int) -> Bool {
  (control, code.get(at)) is (:fanuc, some('T' | 'H' | 'D')) | (:siemens, some('T'))
    and code.get(at - 1) is not some('A'..='Z' | '_')
    and code.get(at + 1) is not some('A'..='Z' | '_')
    and not names.is_in_name(control, code, at)
}

spec fn is_outside_names(span: Span, control: Control, code: [u8]) -> Bool {
  every at in span.from..span.to { not names.is_in_name(control, code, at) }
}

pub fn find(control: Control, code: [u8]) -> List<ToolWord> {
  claim every i in 0..result.size, j in 0..i { result[j].tool.to <= result[i].tool.from }
  claim every word in result { word.tool.from <= word.tool.to <= code.size }

  // No T, H or D is overlooked, even where words run together.
  claim every at in 0..code.size {
    if is_tool_letter(control, code, at) { result.any(word => word.address.from == at) }
  }

  // No tool is part of a name.
  claim every word in result { is_outside_names(word.tool, control, code) }

  // No number is only the start of a longer one, of a sum or of an assignment.
  claim every word in result {
    if word.form is :number {
      code.get(word.tool.to) is not some('0'..='9' | '.' | '+' | '-' | '*' | '/' | '=')
    }
  }

  var words = List<ToolWord>(), at: Size = 0
  while at < code.size {
    invariant every word in words { word.tool.to <= at }
    invariant names.is_between_names(control, code, at)
    invariant every done in 0..at {
      if is_tool_letter(control, code, done) { words.any(word => word.address.from == done) }
    }

    if address_end(control, code, at) is some(end) {
      word = read_word(control, code, Span { from: at, to: end })
      words.push(word)
      at = word.tool.to
    } else {
      at = names.step(control, code, at)
    }
  }

  words
}

// Returns none unless a tool word starts here.
fn address_end(control: Control, code: [u8], at: Size) -> Size? {
  claim if result is some(end) { end > at }

  is_address = code[at] == 'T' or (control is :fanuc and code[at] is 'H' | 'D')
  if not is_address or is_letter_at(code, at - 1) { return none }
  if control is :heidenhain { return tool_commands.keywords_end_before_tool(code, at) }
  if is_letter_at(code, at + 1) { none } else { at + 1 }
}

fn read_word(control: Control, code: [u8], address: Span) -> ToolWord {
  claim address.to <= result.tool.from <= result.tool.to <= code.size

  next = code.skip(address.to, blanks)
  has_equals_sign = code.get(next) == '='
  from = if has_equals_sign { code.skip(next + 1, blanks) } else { next }
  is_name = code.get(from) == '"'
  to = if is_name { code.skip(from, "\"") } else { code.skip(from, digits) }
  form: Form = if to == from or continues_value(code[to..]) {
    :other
  } else if is_name {
    :name
  } else if has_equals_sign and control is not :siemens {
    :other
  } else {
    :number
  }

  ToolWord { address, tool: Span { from, to }, form }
}

// Whether what follows a number or a name makes it part of something else, as in 12.1 or 12 + 1.
fn continues_value(rest: [u8]) -> Bool {
  if rest is ['_', ..] | [',', '0'..='9', ..] { return true }
  next = rest.trim_start_chars(blanks)
  first = next.first() else return false
  word = leading_letters(next)
  first.is_digit() or operators.has(first) or operator_words.any(known => known.bytes == word)
}
