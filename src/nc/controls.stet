// The controls whose NC programs are remapped, and what each of them takes for a comment.
import unicode
import ./characters { Span, line_ends, starts_block }

pub type Control = heidenhain | fanuc | siemens

pub fn Control.of_file(name: Str) -> Control? {
  match (try name.cut_last('.').1).lower_ascii() {
    "h" => :heidenhain
    "nc" => :fanuc
    "mpf" | "spf" => :siemens
    else => none
  }
}

const quote_ends = ascii_set("\"\r\n")
const parenthesis_ends = ascii_set(")\r\n")

// Returns a program's code, and where its comments are. The code is for finding words in, and has a
// byte for each of the program's. It's in capitals, a quoted text is all quotes, and any other
// comment is all spaces.
pub fn Control.separate(self, program: [u8]) -> (List<u8>, List<Span>) {
  claim result.0.size == program.size

  var code = program.upper_ascii(), comments = List<Span>(), at: Size = 0
  while at < code.size {
    if @comment_end(code, at) is some(to) {
      filler: u8 = if code[at] == '"' { '"' } else { ' ' }
      code[at..to].fill(filler)
      comments.push(Span { from: at, to })
      at = to
    } else if code[at] >= 0x80 {
      at += simplify_character(edit code[at..])
    } else {
      at += 1
    }
  }

  (code, comments)
}

// Returns none unless a comment starts here.
fn Control.comment_end(self, code: [u8], at: Size) -> Size? {
  ends = match code[at] {
    ';' => line_ends
    '"' => quote_ends
    '(' if self is :fanuc => parenthesis_ends
    '*' if self is :heidenhain and starts_block(code, at) => line_ends
    else => return none
  }

  end = at + 1 + code[at + 1..].find_in_or_end(ends)
  if code.get(end) is some('"' | ')') { end + 1 } else { end }
}

// Turns a letter beyond ASCII into underscores, and such a space or a byte-order mark into spaces.
// The character may be in UTF-8 or Windows-1252. Returns its size.
fn simplify_character(edit code: [u8]) -> Size {
  (character, size) = code.decode_char(0) else (Char(code[0]), 1)
  if unicode.is_letter(character) { code[..size].fill('_') }
  if character is '\u{a0}' | '\u{feff}' { code[..size].fill(' ') }
  size
}
