// Writes out a search's attempts. The page and a copy have the same cells.
import ../rules/attempts { Attempt }
import ./methods { clue_label }

pub table Column | heading: Str {
  position       | "Position"
  comparisons    | "Comparisons"
  outcome        | "Result"
  entry          | "Entry"
  shift          | "Shift"
}

pub fn cell(attempt: Attempt, column: Column) -> Text {
  match column {
    :position => "{attempt.position}"
    :comparisons => "{attempt.comparisons}"
    :outcome => if attempt.failed_at is some(position) { "failed at {position}" } else { "match" }
    :entry => clue_label(attempt.clue)
    :shift => "{attempt.shift}"
  }
}

// No cell has a tab or a line break, since a letter that was one is now a space.
pub fn tab_separated(attempts: [Attempt]) -> Text {
  var lines = Column.all.map(column => column.heading).join("\t") + "\n"
  for attempt in attempts {
    lines += Column.all.map(column => cell(attempt, column)).join("\t") + "\n"
  }

  lines
}
