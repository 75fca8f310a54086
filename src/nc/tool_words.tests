// Shows each word's tool, or a question mark if that's neither a plain number nor a name.
fn tools_in(control: Control, program: Str) -> Text {
  find(control, control.separate(program).0)
    .map(word => if word.form is :other { "?" } else { program[word.tool.from..word.tool.to] })
    .join(" ")
}

fn heidenhain(program: Str) -> Text { tools_in(:heidenhain, program) }
fn fanuc(program: Str) -> Text { tools_in(:fanuc, program) }
fn siemens(program: Str) -> Text { tools_in(:siemens, program) }

test heidenhain {
  "1 TOOL CALL 12 Z S1000\n2 TOOL DEF 03 L+0 R+5" => "12 03"
  "tool \t call12z\r/5TOOLDEF7\nTOOL CALL 0"      => "12 7 0"
  "1 TOOL CALL 12 ~\n  Z DR-0.1"                  => "12"
  `1 TOOL CALL "T;1" Z ; TOOL CALL 2`             => `"T;1"`
  "1 * - TOOL CALL 99\n2 T12 H12 D12"             => ""
  "0 BEGIN PGM TOOLDEF1 MM\n1 MY_TOOL CALL 1"     => ""
}

test "a Heidenhain call may have no tool" {
  rest = each("", " ; 12", "\n12 L X0", " Z S3000", " zs3000", " S3000", " SQ5", " F200", " DR2+1")
  expect heidenhain("1 TOOL CALL{rest}") == ""
}

test "a Heidenhain tool is a plain number or a name" {
  tool = each("Q5", "QS1", "QL2", "12.1", "12,1", "+12", "12 + 1", "1 2", "= 12", "SENKER", "~\n12")
  expect heidenhain("1 TOOL {each("CALL", "DEF")} {tool} Z") == "?"
}

test fanuc {
  "N10T12M6\nG43H12Z50.\ng41 d 012 X10."             => "12 12 012"
  "T1H2D3\n4"                                        => "1 2 3"
  "\u{feff}T1\u{1a}"                                 => "1"
  "(A)T(B)1(C; D2) T3 ; T4"                          => "1 3"
  "G41 X5. D12,R2."                                  => "12"
  `T"TASTER" M6`                                     => `"TASTER"`
  "IF[#1GT12]THEN#2=1\nWHILE[#1LT2]DO1\nEND1"        => ""
  "<A-D1> <T2 A> <H3\nA> <D4(A)X> <<H5> BOHR5T6X<T7" => "2 3 4 6 7"
  "POS_T12 T_12 ÄT12 HÖHE"                           => ""
}

expect fanuc(each("H#4", "T[#1+1]", "D12.", "D-1", "T=12", "T1(A)2", "T12#1", "T M6", "T\n1"))
  == "?"

test siemens {
  "T12 D1 H2\nt = 03 M6\nN10T=4M6"         => "12 03 4"
  "(T1) T2 (A)"                            => "1 2"
  `T = "TASTER" D1 MSG("T9") ; T8`         => `"TASTER"`
  "DEF REAL POS_T12=5\nTRANS X=$P_T1"      => ""
  "N10T12M6 L5T1 T2SUPA5T3 AB-T4 R1<T5 A>" => "12 1 2 4 5"
  "T=1 MODUS=2 T2 _A=1"                    => "1 2"
}

test "a Siemens tool is a plain number or a name" {
  word = each(
    "T=R1",
    "T=12+1",
    "T=12 * 2",
    "T1=5",
    "T1 = 5",
    "T0=5",
    `T1="A"`,
    "T[1]=5",
    "T=(12)",
    "T=",
    "T=12 MOD 5",
    "T=1EX1",
    `T="A"<<R1`,
    "T12_A",
  )

  expect siemens(word) == "?"
}
