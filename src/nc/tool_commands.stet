// Heidenhain's TOOL CALL and TOOL DEF, in the code that `Control.separate` returns.
import ./characters { blanks, is_digit_next, is_letter_at, leading_letters, starts_block }
import ./controls { Control }

const axes = ascii_set("XYZUVW")
const call_settings: [Str] = ["", "S", "VC", "F", "FU", "FZ", "DL", "DR"]

// For a .h file. Returns none unless a command that gives a tool starts here, which a TOOL CALL
// needn't do.
pub fn keywords_end_before_tool(code: [u8], at: Size) -> Size? {
  end = try keywords_end(code, at)
  if code[..end].ends_with("CALL") and has_no_tool(code[code.skip(end, blanks)..]) { return none }
  end
}

// For Fanuc or Siemens code, where a command doesn't belong, whether or not it gives a tool.
pub fn shows_wrong_ending(control: Control, code: [u8], at: Size) -> Bool {
  end = keywords_end(code, at) else return false
  if is_letter_at(code, end) { return false }
  if control is not :siemens or code[at..end].find_in(blanks) is not none { return true }

  // A Siemens block may start with the name TOOLCALL, but not with a bare number beside that.
  code[..at].trim_end_chars(blanks) is [.., '0'..='9']
    or (code.get(end) is some(' ' | '\t') and is_digit_next(code[end..]))
}

// Returns none unless the keywords TOOL CALL or TOOL DEF start here, whatever follows them.
fn keywords_end(code: [u8], at: Size) -> Size? {
  gap = try after("TOOL", code, at)
  verb = code.skip(gap, blanks)
  if verb == gap and not starts_block(code, at) { return none }  // As in PGM TOOLDEF1.
  after("DEF", code, verb) else after("CALL", code, verb)
}

fn after(word: Str, code: [u8], at: Size) -> Size? {
  if code[at..].starts_with(word) { at + word.size } else { none }
}

// Whether the rest of a TOOL CALL is empty, or starts with an axis or a setting, as in Z or SQ5.
fn has_no_tool(rest: [u8]) -> Bool {
  if rest.first() is none | some('\r' | '\n') { return true }
  (word, _) = leading_letters(rest).cut('Q')
  not word.is_empty() and call_settings.any(setting => setting.bytes == word.trim_start_chars(axes))
}
