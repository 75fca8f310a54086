// T1 and T2 swap their numbers, T12 gets a shorter one, T7 a longer one, and T5 keeps its own.
const renumbering: List<(ToolNumber, ToolNumber)> = [(1, 2), (2, 1), (12, 3), (7, 100), (5, 5)]

fn program_of(control: Control, bytes: [u8]) -> Program {
  rows = renumbering.map(((number, _)) => "{number};Bohrer;5;ER32;50;\n").join("")
  parse(control, bytes, Machine.read("A", "T;Typ;D;Halter;reach;L\n{rows}"))
}

fn remap(control: Control, bytes: [u8]) -> List<u8> {
  new_numbers = Map.of(renumbering, ((number, new)) => (ToolId { machine: "A", number }, new))
  program_of(control, bytes).remapped(new_numbers)
}

fn remap_text(control: Control, text: Str) -> Text { remap(control, text).utf8_lossy() }

test remap_text {
  :fanuc, ""                                       => ""
  :fanuc, "T01H2 d 012\r\nT005 H00 T7"             => "T2H1 d 3\r\nT005 H00 T100"
  :siemens, `T = 12 D1 T="12" ; T12`               => `T = 3 D1 T="12" ; T12`
  :heidenhain, "12 TOOL CALL 12 Z S12\nTOOL DEF 7" => "12 TOOL CALL 3 Z S12\nTOOL DEF 100"
}

test "padding, and bytes of any encoding, stay" {
  (before, after) = (concat([[0, 0], "%\n(", [0xe4, 0x81], "ä)"]), concat(["\n%", [0, 0, 0x1a]]))
  expect remap(:fanuc, concat([before, "T12", after])) == concat([before, "T3", after])
}

test "a program in UTF-16 is refused" {
  wide = "TOOL CALL 12".bytes.flat_map(byte => concat([[0, byte]]))
  expect program_of(:heidenhain, wide[each(0, 1)..]) fails Problem { place: none, .. }
}

test "every mistake is named with its line" {
  expected: List<Problem> = [
    Problem { place: :line(1), message: "T9 isn't in the list of A" },
    Problem {
      place: :line(3),
      message: "the tool after H isn't a plain whole number or a quoted name",
    },
    Problem { place: :line(3), message: "d 03 isn't in the list of A" },
    Problem { place: :line(4), message: "T18446744073709551617 isn't in the list of A" },
  ]

  _ = program_of(:fanuc, "T9\r\n\nT1 H#4 d 03\rT18446744073709551617") catch Problems(bad) {
    expect bad.found == expected
    return
  }

  panic("it's refused")
}

expect program_of(:fanuc, "T9\nG10\nTOOL CALL 1\nT9") fails Problems {
  found: [
    Problem { place: some(:line(1)), .. },
    Problem { place: some(:line(2)), .. },
    Problem { place: some(:line(3)), .. },
    Problem { place: some(:line(4)), .. },
  ],
}

test "a comment's tools are found once for each line, in either encoding" {
  program = program_of(:fanuc, concat(["(T1) (t 1)\n(Ma", [0xdf], "t 4 T2) (Maßt 4) \"T1\""]))
  expect program.mentions.map(one => "{one.place}: {one.tool}")
    == ["line 1: A T1", "line 2: A T2", "line 2: A T1"]
}

// A generated program is put together from parts whose meaning is known, so nothing has to read it
// to say what should become of it.
type Choice = Int where 0 <= it < 60
type Part = tool(word: Choice, tool: Choice, has_zero: Bool) | other(Choice) | line_end(Choice)

fn spellings_of(control: Control) -> List<Text> {
  match control {
    :heidenhain => ["TOOL CALL ", "tool  def ", "Tool Call"]
    :fanuc => ["T", "H", "D", "t ", "h\t", "d(T1)"]
    :siemens => ["T", "T=", "t = ", "(T"]
  }
}

fn decoys_of(control: Control) -> List<Text> {
  common: List<Text> = [" ", "M6", "GT12", " POS_T1", `M0"T1;(ä"`, "; T1 \"\n", "M0\"TOOL DEF 1\n"]
  own: List<Text> = match control {
    :heidenhain => ["M6T1", "TOOL CALL Z S12", `TOOL CALL "1"`, "TOOL DEF 00", "\n7 * TOOL DEF 1\n"]
    :fanuc => ["(T1)", `(;")`, "(H1\r", "H0", "DO1", "X1."]
    :siemens => ["D1", "H12", `T="1"`, "T=0", "CYCLE81(1,2)"]
  }

  common + own
}

// Returns a sound program, and what should become of it.
fn put_together(control: Control, parts: [Part]) -> (Text, Text) {
  (spellings, decoys, ends) = (spellings_of(control), decoys_of(control), ["\n", "\r\n", "\r"])
  var program = "", expected = "", ends_in_name = false
  for part in parts {
    kept: Str = match part {
      :tool(choice, _, _) => spellings[choice % spellings.size]
      :other(choice) => decoys[choice % decoys.size]
      :line_end(choice) => ends[choice % ends.size]
    }

    program += kept
    expected += kept
    if part is :tool(_, choice, has_zero) {
      (number, new) = renumbering[choice % renumbering.size]
      written = if has_zero { "0{number}" } else { "{number}" }
      program += written
      is_in_name = ends_in_name and kept[0].is_letter()
      expected += if new == number or is_in_name { written } else { "{new}" }
    }

    ends_in_name = (control is :siemens and kept is "GT12" | " POS_T1")
      or (ends_in_name and kept.bytes.all(byte => byte.is_letter() or byte.is_digit()))
  }

  (program, expected)
}

test "just the tool numbers of any program change" (control: Control, parts: List<Part>) {
  (program, expected) = put_together(control, parts)
  expect remap_text(control, program) == expected
}

expect remap_text(:siemens, "N30 BOHR5T12") == "N30 BOHR5T12"
expect remap_text(:siemens, "T12 _T12T12 T7") == "T3 _T12T12 T100"
expect remap_text(:fanuc, "M98 <D12BOHR>") == "M98 <D12BOHR>"

fn joined(pieces: [Str], choices: [Choice]) -> Text {
  choices.map(choice => pieces[choice % pieces.size]).join("")
}

// T9 isn't in the list, so taking it for a tool would refuse the program.
const name_pieces: [Str] = ["T12", "t1", "H2", "D7", "T9", "T", "5", "_", "B", "ä"]

test "any Siemens name stays, and the tools around it are remapped" (
  choices: List<Choice>,
  left: Choice,
  right: Choice,
) {
  name = "{each("_", "AB", "tt", "Tä", "T_")}{joined(name_pieces, choices)}"
  before = joined([" ", "M6", "\n%", " R1=$"], [left])
  after = joined([" ", "\n", "(1)", ":", "=5"], [right])
  expect remap_text(:siemens, "T12{before}{name}{after}T7") == "T3{before}{name}{after}T100"
}

test "any name in a .nc file stays, and the tools around it are remapped" (
  first: List<Choice>,
  second: List<Choice>,
) {
  name = "<{joined(name_pieces, first)}{each("", "-", "+", ".")}{joined(name_pieces, second)}>"
  before = each("\n", "M98", " M98 <")
  expect remap_text(:fanuc, "T12{before}{name}T7") == "T3{before}{name}T100"
}

// The sound lines around a block, and how the block is written.
data Layout { above: List<Part>, below: List<Part>, line_end: Choice, gap: Choice, is_small: Bool }

// A ~ in the block stands for any spaces or none. If the program is refused, that has to be for the
// block's line alone. If not, the block has to stay as it is.
fn Layout.refuses(self, control: Control, block: Str) -> Bool {
  (above, new_above) = put_together(control, @above)
  (below, new_below) = put_together(control, @below)
  end = joined(["\n", "\r\n", "\r"], [@line_end])
  spaced = block.replace("~", joined(["", " ", " \t ", "\u{a0}"], [@gap]))
  line = "{end}{if @is_small { spaced.lower_ascii() } else { spaced }}{end}"
  remapped = remap_text(control, above + line + below) catch Problems(bad) {
    lines_above = (above + end).replace("\r\n", "\n").replace("\r", "\n").count("\n")
    expect bad.found is [problem] and problem.place == :line(lines_above + 1)
    return true
  }

  expect remapped == new_above + line + new_below
  false
}

test "a Heidenhain tool command is refused anywhere in G-code, but for a comment" (layout: Layout) {
  control: Control = each(:fanuc, :siemens)
  command = each("1~TOOL ~", "~TOOL ", "N10~TOOL ", "/5~TOOL", "TOOL") + each("CALL", "DEF")
  expect layout.refuses(control, "{command} ~12~Z")
  expect not layout.refuses(control, "M0~;{command} ~12~Z")
}

test "a line of G-code is refused anywhere in a .h file, but for a comment" (layout: Layout) {
  block = each("~N~10~T12~G17", "~G~99~T12", "~T~12~M6", "T0")
  expect layout.refuses(:heidenhain, block)
  expect not layout.refuses(:heidenhain, each(";", "7 * - ") + block)
}

const g10_words: [Str] = ["G~10", "G010", "G10.", "G10.0", "G(A)10"]
const work_offset_words: [Str] = ["L~2", "L~20", "L02", "L020", "L2."]

const other_words: [Str] = [
  "G100", "G10.6", "G10.06", "G1", "G110", "#1=LOG10", "(G10)", "M98<A-G10>", "P12", "R112.",
  "L1", "L10", "L12", "L21", "L200", "L2.5", "L#2", "CALL2", "(L2)", "M98<L20>",
]

test "a .nc block is refused just if it has G10, and neither L2 nor L20" (
  layout: Layout,
  choices: List<Choice>,
) {
  all_words = [g10_words, work_offset_words, other_words].flat_map(words => copy words)
  words = choices.first_items(each(2, 6)).map(choice => all_words[choice % all_words.size])
  expect layout.refuses(:fanuc, words.join("~") + each("", ";G10", ";L2"))
    == (words.any(word => g10_words.has(word))
      and not words.any(word => work_offset_words.has(word)))
}

test "a $TC_DP variable is refused just if its first index begins with a digit" (layout: Layout) {
  index = each("12", "0", "1+R1", "$P_TOOLNO", "R12")
  variable = "$TC_DP{each("3", "25", "C1", "H")}~[~{index}~,1]"
  expect layout.refuses(:siemens, each("N10~{variable}=112", "R1=2*{variable}"))
    == index[0].is_digit()
  expect not layout.refuses(:siemens, "MSG(\"{variable}\");{variable}")
}
