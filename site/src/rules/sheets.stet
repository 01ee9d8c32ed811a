// The three kinds of record that the desk keeps.
import ./desk { Desk }

pub table Sheet | label: Str {
  claims        | "Claims"
  items         | "Found items"
  runs          | "Runs"
}

pub fn Sheet.size_on(self, desk: Desk) -> Size {
  match self {
    :claims => desk.losses.size
    :items => desk.items.size
    :runs => desk.runs.size
  }
}
