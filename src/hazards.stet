// Finds what would keep an old tool number while a program's tool words get new ones, in the code
// that `Control.separate` returns. Such a program is refused.
import ./controls { Control, line_ends }
import ./names
import ./tool_words { blanks, is_letter_at }

pub table Hazard | message: Str {
  tool_command   | "TOOL CALL and TOOL DEF are remapped only in a .h file"
  g_code         | "this is G-code, whose tools aren't remapped in a .h file"
}

// Returns each hazard with its place. A wrong ending is one mistake, so only its first sign counts.
pub fn find(control: Control, code: [u8]) -> List<(Size, Hazard)> {
  var found = List<(Size, Hazard)>()
  if control is :heidenhain {
    if first_g_code(code) is some(at) { found.push((at, :g_code)) }
  } else {
    commands = places_of("TOOL", control, code, at => is_tool_command(control, code, at))
    if commands.first() is some(at) { found.push((at, :tool_command)) }
  }

  found
}

// The places that pass the test, of those where this text follows no letter and continues no name.
fn places_of(text: Str, control: Control, code: [u8], passes: fn(Size) -> Bool) -> List<Size> {
  var places = List<Size>(), at: Size = 0
  for place in code.find_all_bytes(text) {
    while at < place { at = names.step(control, code, at) }
    if at == place and not is_letter_at(code, at - 1) and passes(at) { places.push(at) }
  }

  places
}

fn is_tool_command(control: Control, code: [u8], at: Size) -> Bool {
  end = tool_words.command_end(code, at) else return false
  if is_letter_at(code, end) { return false }
  if control is not :siemens or code[at..end].find_in(blanks) is not none { return true }

  // A Siemens block may start with the name TOOLCALL, but not with a bare number beside that.
  code[..at].trim_end_chars(blanks) is [.., '0'..='9']
    or (code.get(end) is some(' ' | '\t')
      and code[end..].trim_start_chars(blanks) is ['0'..='9', ..])
}

// Finds the first line that begins with N, G or T and then a digit.
fn first_g_code(code: [u8]) -> Size? {
  var at: Size = 0
  while at < code.size {
    line = code[at..].trim_start_chars(blanks)
    if line is ['N' | 'G' | 'T', ..] and line[1..].trim_start_chars(blanks) is ['0'..='9', ..] {
      return at
    }

    at += code[at..].find_in_or_end(line_ends) + 1
  }

  none
}
