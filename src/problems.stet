// What a person has to mend in a list, a job sheet or a program.
import ./places { Place }

// A problem with no place is one of the whole file.
pub data Problem { place: Place? = none, message: Text }

// Reading goes on past a bad row or line, so that a person can mend them all at once.
pub data Problems { found: List<Problem> }

pub fn Problem.describe(self, file: Str) -> Text {
  if @place is some(place) { "{file}: {place}: {@message}" } else { "{file}: {@message}" }
}
