// Finds what would keep an old tool number while a program's tool words get new ones, in the code
// that `Control.separate` returns. Such a program is refused.
import ./characters { blanks, digits, is_digit_next, is_letter_at, line_ends }
import ./controls { Control }
import ./names
import ./tool_commands

pub table Hazard | message: Str {
  tool_command   | "TOOL CALL and TOOL DEF are remapped only in a .h file"
  g_code         | "this is G-code, whose tools aren't remapped in a .h file"
  g10            | "G10 without L2 or L20 may set a correction by an old tool number"
  tool_variable  | "the tool number in a $TC_DP variable isn't remapped"
}

// Returns each hazard with its offset. A wrong ending is one mistake, and is named once.
pub fn find(control: Control, code: [u8]) -> List<(Size, Hazard)> {
  match control {
    :heidenhain => first_g_code(code)
    :fanuc => first_tool_command(control, code) + g10_corrections(code)
    :siemens => first_tool_command(control, code) + numbered_tool_variables(code)
  }
}

// The offsets that pass the test, of those where this text follows no letter and continues no name.
fn offsets_of(text: Str, control: Control, code: [u8], passes: fn(Size) -> Bool) -> List<Size> {
  var offsets = List<Size>(), at: Size = 0
  for offset in code.find_all_bytes(text) {
    if is_letter_at(code, offset - 1) or not passes(offset) { continue }
    while at < offset { at = names.step(control, code, at) }
    if at == offset { offsets.push(at) }
  }

  offsets
}

fn first_tool_command(control: Control, code: [u8]) -> List<(Size, Hazard)> {
  found =
    offsets_of("TOOL", control, code, at => tool_commands.shows_wrong_ending(control, code, at))
  found.first_items(1).map(at => (at, :tool_command))
}

// Finds the first line that begins with N, G or T and then a digit.
fn first_g_code(code: [u8]) -> List<(Size, Hazard)> {
  var at: Size = 0
  while at < code.size {
    line = code[at..].trim_start_chars(blanks)
    if line is ['N' | 'G' | 'T', ..] and is_digit_next(line[1..]) { return [(at, :g_code)] }

    at += code[at..].find_in_or_end(line_ends) + 1
  }

  []
}

// Finds the first G10 of each block that has no L2 or L20, with which it would set a work offset.
fn g10_corrections(code: [u8]) -> List<(Size, Hazard)> {
  var found = List<(Size, Hazard)>(), block_end: Size = 0
  for at in fanuc_words("G", [10], code) {
    if at < block_end { continue }
    block_start = code[..at].find_last_where(byte => line_ends.has(byte)) else 0
    block_end = at + code[at..].find_in_or_end(line_ends)
    if fanuc_words("L", [2, 20], code[block_start..block_end]).is_empty() { found.push((at, :g10)) }
  }

  found
}

// Where this letter has one of these values. G010 and G10.0 are G10, and G10.6 isn't.
fn fanuc_words(letter: Str, values: [Int], code: [u8]) -> List<Size> {
  offsets_of(letter, :fanuc, code, at => {
    from = code.skip(at + 1, blanks)
    to = code.skip(from, digits)
    value = code[from..to].parse_digits(10) else return false
    has_fraction = code.get(to) == '.' and code.get(code.skip(to + 1, "0")) is some('1'..='9')
    values.has(value) and not has_fraction
  })
}

// Finds the $TC_DP variables whose first index begins with a digit.
fn numbered_tool_variables(code: [u8]) -> List<(Size, Hazard)> {
  found = code.find_all_bytes("$TC_DP").filter(at => {
    bracket = code.skip(names.step(:siemens, code, at + 1), blanks)
    code.get(bracket) == '[' and is_digit_next(code[bracket + 1..])
  })

  found.map(at => (at, :tool_variable))
}
