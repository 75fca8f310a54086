// Words that people spell in several ways, such as "Schaftfräser" and "SCHAFTFRAESER".
import unicode

// Two terms mean the same if their keys are equal.
pub type Term { pub readonly key: Text, pub readonly spelling: Text }

pub fn Term.new(spelling: Str) -> Term {
  Term { key: usual_word(fold_keeping_numbers(spelling)), spelling }
}

// Like a term, but no synonyms count.
pub type Phrase { pub readonly key: Text, pub readonly spelling: Text }
  claim @key == fold_keeping_numbers(@spelling)

pub fn Phrase.new(spelling: Str) -> Phrase {
  Phrase { key: fold_keeping_numbers(spelling), spelling }
}

// Drops what doesn't change a word's meaning: case, spaces, hyphens and how an umlaut is typed.
// This is for machines and headings, where "FP4-2" is "FP42". Parts have terms and phrases.
pub fn fold(text: Str) -> Text { fold_with(text, digit_break: "") }

// Controls write R1_5 for 1.5 mm, so a gap between two digits stays, as one underscore.
fn fold_keeping_numbers(text: Str) -> Text { fold_with(text, digit_break: "_") }

fn fold_with(text: Str, digit_break: Str) -> Text {
  var folded = "", ends_in_digit = false, follows_gap = false
  for letter in unicode.name_key(text).chars {
    if is_gap(letter) {
      follows_gap = true
      continue
    }

    is_digit = unicode.is_digit(letter)
    if ends_in_digit and follows_gap and is_digit { folded.add(digit_break) }
    match letter {
      'ä' => folded.add("ae")
      'ö' => folded.add("oe")
      'ü' => folded.add("ue")
      'ß' => folded.add("ss")
      else => folded.push_char(letter)
    }

    ends_in_digit = is_digit
    follows_gap = false
  }

  folded
}

// Soft and non-breaking hyphens count too.
fn is_gap(letter: Char) -> Bool {
  letter.is_space() or letter is '_' | '-' | '\u{ad}' | '\u{2010}' | '\u{2011}'
}

// Only true synonyms belong here, since tools that share a word may merge.
table usual_word(folded: Str) -> Str {
  "endmill"                                 => "schaftfraeser"
  "ballendmill" or "kugelkopffraeser" or "vollradiusfraeser" => "kugelfraeser"
  "bullnoseendmill"                         => "torusfraeser"
  "facemill" or "planmesserkopf"            => "planfraeser"
  "chamfermill" or "fasfraeser"             => "fasenfraeser"
  "drill" or "twistdrill" or "spiralbohrer" => "bohrer"
  "spotdrill" or "anbohrer"                 => "ncanbohrer"
  "countersink"                             => "kegelsenker"
  "reamer"                                  => "reibahle"
  "tap"                                     => "gewindebohrer"
  "solidcarbide" or "vollhartmetall"        => "vhm"
  else                                      => folded
}

// The kinds of cutter whose size the columns give. A word that only contains one of these, such as
// Stufenbohrer, may have a size that no column holds. So do taps and reamers: a hand and a fit.
pub fn Term.is_standard_kind(self) -> Bool {
  @key is "schaftfraeser" | "kugelfraeser" | "torusfraeser" | "planfraeser" | "fasenfraeser"
    | "bohrer" | "ncanbohrer" | "kegelsenker"
}

test "spellings of one word have one key" {
  spelling = each("SCHAFTFRAESER", "Schaft-Fräser", "schaftfra\u{308}ser", "End mill")
  expect Term(spelling).key == Term("Schaftfräser").key and Term(spelling).spelling == spelling
}

expect Term("SK 40").key == Term("sk40").key and Term("Stoßmeißel").key == Term("STOSSMEISSEL").key
expect Term("HSS").key != Term("HSS-E").key and Term("Bohrer").key != Term("Gewindebohrer").key
