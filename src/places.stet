// Where something stands in one of the workshop's files, as a person would look for it.

// A list or a job sheet has the rows that a spreadsheet shows, and a program has lines.
pub type Place = row(Size) | line(Size)

pub Place is Shown {
  fn text(self) -> Text {
    match self {
      :row(number) => "row {number}"
      :line(number) => "line {number}"
    }
  }
}
