// The lowest layer of reading an NC program. Each of these uses only those before it:
//
// 1. characters: the kinds of bytes in code.
// 2. controls: parts a program into its code and its comments.
// 3. names and tool_commands: what takes up more than one letter of that code.
// 4. tool_words and hazards: what is remapped, and what a program is refused for.

// The bytes from..to of a program.
pub data Span { from: Size, to: Size }

pub const blanks = ascii_set(" \t")
pub const line_ends = ascii_set("\r\n")
pub const digits = ascii_set("0123456789")
const letters = ascii_set("ABCDEFGHIJKLMNOPQRSTUVWXYZ_")  // Code is in capitals.
const block_number = ascii_set("0123456789/ \t")  // A slash marks a block that may be skipped.

pub fn is_letter_at(code: [u8], at: Int) -> Bool {
  code.get(at) is some(byte) and letters.has(byte)
}

pub fn leading_letters(rest: [u8]) -> [u8] { rest[..rest.skip(0, letters)] }

pub fn is_digit_next(rest: [u8]) -> Bool { rest.trim_start_chars(blanks) is ['0'..='9', ..] }

// Whether at most a block number comes before this in its line.
pub fn starts_block(code: [u8], at: Size) -> Bool {
  before = code[..at].last_where(byte => not block_number.has(byte)) else return true
  line_ends.has(before)
}
