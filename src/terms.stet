// Words that people spell in several ways, such as "Schaftfräser" and "SCHAFTFRAESER".
import unicode

// Two terms mean the same if their keys are equal.
pub type Term { pub readonly key: Text, pub readonly spelling: Text }

pub fn Term.new(spelling: Str) -> Term { Term { key: usual_word(fold(spelling)), spelling } }

// Like a term, but no synonyms count.
pub type Phrase { pub readonly key: Text, pub readonly spelling: Text }
  claim @key == fold(@spelling)

pub fn Phrase.new(spelling: Str) -> Phrase { Phrase { key: fold(spelling), spelling } }

// Drops what doesn't change a word's meaning: case, spaces, hyphens and how an umlaut is typed.
pub fn fold(text: Str) -> Text {
  var folded = ""
  for letter in unicode.name_key(text).chars {
    match letter {
      'ä' => folded.add("ae")
      'ö' => folded.add("oe")
      'ü' => folded.add("ue")
      'ß' => folded.add("ss")
      '_' | '-' | '\u{ad}' | '\u{2010}' | '\u{2011}' => {}  // Soft and non-breaking hyphens too.
      else => if not letter.is_space() { folded.push_char(letter) }
    }
  }

  folded
}

// Only true synonyms belong here, since tools that share a word may merge.
table usual_word(folded: Str) -> Str {
  "endmill"                                 => "schaftfraeser"
  "ballendmill" or "kugelkopffraeser" or "vollradiusfraeser" => "kugelfraeser"
  "bullnoseendmill"                         => "torusfraeser"
  "facemill" or "planmesserkopf"            => "planfraeser"
  "chamfermill" or "fasfraeser"             => "fasenfraeser"
  "drill" or "twistdrill" or "spiralbohrer" => "bohrer"
  "spotdrill" or "anbohrer"                 => "ncanbohrer"
  "countersink"                             => "kegelsenker"
  "reamer"                                  => "reibahle"
  "tap"                                     => "gewindebohrer"
  "solidcarbide" or "vollhartmetall"        => "vhm"
  else                                      => folded
}

// The kinds of cutter whose size the columns give. A word that only contains one of these, such as
// Stufenbohrer, may have a size that no column holds. So do taps and reamers: a hand and a fit.
pub fn Term.is_standard_kind(self) -> Bool {
  @key is "schaftfraeser" | "kugelfraeser" | "torusfraeser" | "planfraeser" | "fasenfraeser"
    | "bohrer" | "ncanbohrer" | "kegelsenker"
}

test "spellings of one word have one key" {
  spelling = each("SCHAFTFRAESER", "Schaft-Fräser", "schaftfra\u{308}ser", "End mill")
  expect Term(spelling).key == Term("Schaftfräser").key and Term(spelling).spelling == spelling
}

expect Term("SK 40").key == Term("sk40").key and Term("Stoßmeißel").key == Term("STOSSMEISSEL").key
expect Term("HSS").key != Term("HSS-E").key and Term("Bohrer").key != Term("Gewindebohrer").key
