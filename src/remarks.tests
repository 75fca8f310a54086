expect numbers_in("Ø8: T12, größer T 3; St 37, Maßt 4, T0, Tä, T") == [12, 3]

test "a number is found after each word for a tool, unless that's part of a longer word" {
  word = each("T", "t", "Werkzeug", "WERKZEUG", "werkzeug", "tool", "Tool", "TOOL")
  (before, starts_word) =
    each(("", true), ("Ø8, ", true), ("N10", true), ("S", false), ("ä", false))
  (between, ends_word) = each(("", true), (" ", true), ("-0", true), ("=", true), ("ä ", false))
  expect numbers_in("{before}{word}{between}12{each("", ".", "M6")}")
    == if starts_word and ends_word { [12] } else { [] }
}

expect numbers_in("Werkzeug T3, tool 4/Werkzeug 5; Werkzeuge 6, too 7, Werkzeuä, tool") == [3, 4, 5]

expect numbers_in_comment(";5 TOOL  CALL 3 Z, tool def 4, Werkzeug\t2 D10 H7") == [2, 3, 4]
expect numbers_in("TOOL CALL 3").is_empty()
