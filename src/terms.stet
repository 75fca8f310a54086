// Words that people spell in several ways, such as "Schaftfräser" and "SCHAFTFRAESER".
import unicode

// Two terms mean the same if their keys are equal.
pub type Term { pub readonly key: Text, pub readonly spelling: Text }

pub fn Term.new(spelling: Str) -> Term {
  Term { key: usual_word(fold_keeping_numbers(spelling)), spelling }
}

// Like a term, but no synonyms count.
pub type Phrase { pub readonly key: Text, pub readonly spelling: Text }
  claim @key == fold_keeping_numbers(@spelling)

pub fn Phrase.new(spelling: Str) -> Phrase {
  Phrase { key: fold_keeping_numbers(spelling), spelling }
}

// No part is taken for one that has other numbers in its words.
pub proof fn same_words_have_same_numbers(a: Str, b: Str) {
  require Term(a).key == Term(b).key or Phrase(a).key == Phrase(b).key
  claim digits_of(unicode.name_key(a).char_list()) == digits_of(unicode.name_key(b).char_list())

  synonyms_keep_numbers(fold_keeping_numbers(a))
  synonyms_keep_numbers(fold_keeping_numbers(b))
}

// Drops what doesn't change a word's meaning: case, spaces, hyphens and how an umlaut is typed.
// This is for machines and headings, where "FP4-2" is "FP42". Parts have terms and phrases.
pub fn fold(text: Str) -> Text { fold_with(text, digit_break: "") }

// Controls write R1_5 for 1.5 mm, so a gap between two digits stays, as one underscore.
fn fold_keeping_numbers(text: Str) -> Text { fold_with(text, digit_break: "_") }

// Each digit, and whether it continues a number. So 15 and 1_5 differ here, but 1_5 and 1 5 don't.
spec fn digits_of(letters: [Char]) -> [(Char, Bool)] {
  last = letters.last() else return []
  before = letters[..letters.size - 1]
  if not unicode.is_digit(last) { return digits_of(before) }
  digits_of(before) + [(last, has_last_digit(before))]
}

spec fn has_last_digit(letters: [Char]) -> Bool {
  letters.last() is some(last) and unicode.is_digit(last)
}

fn fold_with(text: Str, digit_break: Str) -> Text {
  claim if digit_break == "_" {
    digits_of(result.char_list()) == digits_of(unicode.name_key(text).char_list())
  }

  var folded = "", ends_in_digit = false, follows_gap = false
  spec var done: [Char] = []
  key = unicode.name_key(text)
  for letter in key.chars {
    invariant done + _rest.char_list() == key.char_list()
    invariant ends_in_digit == has_last_digit(folded.char_list())
    invariant has_last_digit(done) == (ends_in_digit and not follows_gap)
    invariant if digit_break == "_" { digits_of(folded.char_list()) == digits_of(done) }

    spec done += [letter]
    if is_gap(letter) {
      follows_gap = true
      continue
    }

    is_digit = unicode.is_digit(letter)
    if ends_in_digit and follows_gap and is_digit { folded.add(digit_break) }

    add_spelled_out(edit folded, letter)
    ends_in_digit = is_digit
    follows_gap = false
  }

  folded
}

fn add_spelled_out(edit text: Text, letter: Char) {
  claim has_last_digit(text.char_list()) == unicode.is_digit(letter)
  claim if unicode.is_digit(letter) {
    text.char_list() == (old text).char_list() + [letter]
  } else {
    digits_of(text.char_list()) == digits_of((old text).char_list())
  }

  spelled_out = match letter {
    'ä' => "ae"
    'ö' => "oe"
    'ü' => "ue"
    'ß' => "ss"
    else => return text.push_char(letter)
  }

  spec before = text.char_list()
  text.add(spelled_out)
  prove text.char_list() == before + spelled_out.char_list()
  proof adds_no_digits(before, spelled_out.char_list())
}

proof fn adds_no_digits(before: [Char], added: [Char]) {
  claim if added.all(letter => not unicode.is_digit(letter)) {
    digits_of(before + added) == digits_of(before)
  }

  if not added.is_empty() { adds_no_digits(before, added[..added.size - 1]) }
}

// Soft and non-breaking hyphens count too.
fn is_gap(letter: Char) -> Bool {
  claim if result { not unicode.is_digit(letter) }

  letter.is_space() or letter is '_' | '-' | '\u{ad}' | '\u{2010}' | '\u{2011}'
}

// Only true synonyms belong here, since tools that share a word may merge.
table usual_word(folded: Str) -> Str {
  "endmill"                                 => "schaftfraeser"
  "ballendmill" or "kugelkopffraeser" or "vollradiusfraeser" => "kugelfraeser"
  "bullnoseendmill"                         => "torusfraeser"
  "facemill" or "planmesserkopf"            => "planfraeser"
  "chamfermill" or "fasfraeser"             => "fasenfraeser"
  "drill" or "twistdrill" or "spiralbohrer" => "bohrer"
  "spotdrill" or "anbohrer"                 => "ncanbohrer"
  "countersink"                             => "kegelsenker"
  "reamer"                                  => "reibahle"
  "tap"                                     => "gewindebohrer"
  "solidcarbide" or "vollhartmetall"        => "vhm"
  else                                      => folded
}

proof fn synonyms_keep_numbers(folded: Str) {
  claim digits_of(usual_word(folded).char_list()) == digits_of(folded.char_list())

  adds_no_digits([], folded.char_list())
  adds_no_digits([], usual_word(folded).char_list())
}

// The kinds of cutter whose size the columns give. A word that only contains one of these, such as
// Stufenbohrer, may have a size that no column holds. Nor does any hold a tap's hand or a reamer's
// fit.
pub fn Term.is_standard_kind(self) -> Bool {
  @key is "schaftfraeser" | "kugelfraeser" | "torusfraeser" | "planfraeser" | "fasenfraeser"
    | "bohrer" | "ncanbohrer" | "kegelsenker"
}

test "spellings of one word have one key" {
  spelling = each("SCHAFTFRAESER", "Schaft-Fräser", "schaftfra\u{308}ser", "End mill")
  expect Term(spelling).key == Term("Schaftfräser").key and Term(spelling).spelling == spelling
}

expect Term("SK 40").key == Term("sk40").key and Term("Stoßmeißel").key == Term("STOSSMEISSEL").key
expect Term("HSS").key != Term("HSS-E").key and Term("Bohrer").key != Term("Gewindebohrer").key
