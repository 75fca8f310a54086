// The names of programs, variables and labels, in the code that `Control.separate` returns.
import ./controls { Control }

pub spec fn is_in_name(control: Control, code: [u8], at: Int) -> Bool {
  match control {
    :heidenhain => false  // Only TOOL CALL and TOOL DEF give a tool there.
    :fanuc => any open in 0..at, close in at + 1..code.size { enclose_name(code, open, close) }
    :siemens => any start in 0..at + 1 { name_reaches(code, start, at) }
  }
}

// In a .nc file, a name is letters, digits and _ - + . between < and >.
spec fn enclose_name(code: [u8], open: Int, close: Int) -> Bool {
  code.get(open) == '<' and code.get(close) == '>' and every at in open + 1..close {
    code.get(at) is some('A'..='Z' | '0'..='9' | '_' | '-' | '+' | '.')
  }
}

// In Siemens code, a name starts at an underscore or at two letters in a row, and takes in all the
// letters, digits and underscores that follow.
spec fn name_reaches(code: [u8], start: Int, last: Int) -> Bool {
  (code.get(start), code.get(start + 1)) is (some('_'), _) | (some('A'..='Z'), some('A'..='Z'))
    and every at in start..last + 1 { code.get(at) is some('A'..='Z' | '0'..='9' | '_') }
}
