test Control.of_file {
  "a/FLANSCH.H" => :heidenhain
  "o1.h.Nc"     => :fanuc
  "welle.mpf"   => :siemens
  "unter.SPF"   => :siemens
  "a.h.bak"     => none
  "a.h/notiz"   => none
  "h"           => none
}

fn comments_in(control: Control, program: Str) -> List<Text> {
  control.separate(program).1.map(span => copy program[span.from..span.to])
}

fn code_of(control: Control, program: [u8]) -> Text { control.separate(program).0.utf8_lossy() }

test comments_in {
  :fanuc, `(a; b) T1 (1/2" c) T2 "(d" T3`  => ["(a; b)", `(1/2" c)`, `"(d"`]
  :fanuc, "(a (b) T1)"                     => ["(a (b)"]
  :fanuc, "(a\nT1 (b\rT2 ("                => ["(a", "(b", "("]
  :fanuc, "1 * T1"                         => []
  :siemens, `* MSG("a; b") (T1) ; "c" d`   => [`"a; b"`, `; "c" d`]
  :heidenhain, "* a\n 12 * - b\r\n/3*c"    => ["* a", "* - b", "*c"]
  :heidenhain, "\u{feff}0 * a"             => ["* a"]
  :heidenhain, "1 Q1 = 2 * (Q2 + 1) ; Maß" => ["; Maß"]
}

test "no comment outlasts its line" {
  (control, start, end) = (each(Control.all), each(";", "\""), each("\n", "\r\n", "\r"))
  expect comments_in(control, "M6 {start}a{end}T1{end}") == ["{start}a"]
}

expect code_of(:fanuc, `t1 (ä) "b" m6;c`) == `T1      """ M6  `
expect code_of(:fanuc, "\u{feff}ät1\u{a0}°") == "   __T1  °"
expect code_of(:fanuc, [0xe4, 't', 0xa0, '1']) == "_T 1"

test "the code keeps every line end and, outside comments, every digit" (program: List<u8>) {
  (code, comments) = each(Control.all).separate(program)
  for at, byte in program {
    is_comment = comments.any(span => span.from <= at < span.to)
    expect code[at].is_digit() == (byte.is_digit() and not is_comment)
    if byte is '\n' | '\r' or code[at].is_digit() { expect code[at] == byte }
  }
}
