// Tool numbers in text that's written for people, which are pointed out and never changed.
import unicode
import ./places { Place }
import ./tools { ToolId, ToolNumber }

// A tool that a job sheet's remark or a program's comment may mean. It needn't be in any list.
pub data Mention { place: Place, tool: ToolId }

const words_for_a_tool: [Str] = ["T", "tool", "Werkzeug"]
const heidenhain_keywords: [Str] = ["TOOL CALL", "TOOL DEF"]
const gaps = ascii_set(" -=")
const digits = ascii_set("0123456789")

// Finds T12, t 12, T-12, T=12 and Werkzeug 12, even in N10T12M6, but not at the end of a word, as
// in St 37.
pub fn numbers_in(remark: Str) -> List<ToolNumber> { numbers_after(words_for_a_tool, remark) }

// A program's comment may also be a block that's switched off for now.
pub fn numbers_in_comment(comment: Str) -> List<ToolNumber> {
  single_spaced = comment.words().list().join(" ")
  numbers_in(single_spaced) + numbers_after(heidenhain_keywords, single_spaced)
}

fn numbers_after(words: [Str], remark: Str) -> List<ToolNumber> {
  var numbers = List<ToolNumber>(), is_in_word = false
  for (at, letter) in unicode.char_indices(remark) {
    for word in words {
      if is_in_word or not remark[at..].starts_with_no_case_ascii(word) { continue }
      from = remark.skip(at + word.size, gaps)
      if tools.parse_number(remark[from..remark.skip(from, digits)]) is some(number) {
        numbers.push(number)
      }
    }

    is_in_word = unicode.is_letter(letter)
  }

  numbers
}
