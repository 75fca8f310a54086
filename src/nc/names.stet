// The names of programs, variables and labels, in the code that `Control.separate` returns.
import ./controls { Control }

const siemens_name = ascii_set("ABCDEFGHIJKLMNOPQRSTUVWXYZ0123456789_")
const fanuc_name = ascii_set("ABCDEFGHIJKLMNOPQRSTUVWXYZ0123456789_-+.")

pub spec fn is_in_name(control: Control, code: [u8], at: Int) -> Bool {
  match control {
    :heidenhain => false  // Only TOOL CALL and TOOL DEF give a tool there.
    :fanuc => any open in 0..at, close in at + 1..code.size { enclose_name(code, open, close) }
    :siemens => any start in 0..at + 1 { name_reaches(code, start, at) }
  }
}

// In a .nc file, a name is letters, digits and _ - + . between < and >.
spec fn enclose_name(code: [u8], open: Int, close: Int) -> Bool {
  code.get(open) == '<' and code.get(close) == '>' and every at in open + 1..close {
    code.get(at) is some('A'..='Z' | '0'..='9' | '_' | '-' | '+' | '.')
  }
}

// In Siemens code, a name starts at an underscore or at two letters in a row, and takes in all the
// letters, digits and underscores that follow.
spec fn name_reaches(code: [u8], start: Int, last: Int) -> Bool {
  (code.get(start), code.get(start + 1)) is (some('_'), _) | (some('A'..='Z'), some('A'..='Z'))
    and every at in start..last + 1 { code.get(at) is some('A'..='Z' | '0'..='9' | '_') }
}

// No name that has started before this place goes on here.
pub spec fn is_between_names(control: Control, code: [u8], at: Int) -> Bool {
  match control {
    :heidenhain | :fanuc => not is_in_name(control, code, at)
    :siemens => every start in 0..at { not name_reaches(code, start, at) }
  }
}

// Steps over the name that starts here, or else over one byte.
pub fn step(control: Control, code: [u8], at: Size) -> Size {
  claim result > at
  claim if is_between_names(control, code, at) { is_between_names(control, code, result) }

  match (control, code[at..]) {
    (:siemens, ['_', ..] | ['A'..='Z', 'A'..='Z', ..]) => code.skip(at, siemens_name)
    (:fanuc, ['<', ..]) => {
      close = code.skip(at + 1, fanuc_name)
      if code.get(close) == '>' { close + 1 } else { at + 1 }
    }
    else => at + 1
  }
}
