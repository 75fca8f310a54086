// Exact measurements, and how the workshop writes them.

// Millimetres, or degrees for an angle. Controls keep up to four decimal places.
pub type Measure = Decimal(4)

// A size or a tolerance. Unlike a correction, it can't be negative.
pub type Dimension = Measure where it >= 0

// Accepts a decimal comma or a decimal point, and so no mark between thousands. It never rounds.
pub fn parse(text: Str) -> Measure? {
  if text.bytes.any(byte => byte.is_letter()) { return none }  // `read` would accept 1e3.
  Measure.read(text.replace(",", "."))
}

pub fn format(measure: Measure) -> Text {
  measure.text().without_trailing_zeros().replace(".", ",")
}

expect parse("10,5") == 10.5 and parse("10.5") == 10.5 and parse("-0,0125") == -0.0125
expect parse(each("", "1e3", "1.234,5", "10 mm", "0,00001", "99999999999999999999")) is none
expect format(10.5) == "10,5" and format(100) == "100" and format(-0.012) == "-0,012"

test "a measure reads back as it was written" (measure: Measure) {
  expect parse(format(measure)) == measure
}
