// Sums up a finished search.
import fields
import ./reads
import ./search { Search }
import ./tables { Method }
import ./verdicts { verdict_at }

// `tried` and `skipped` count the positions at which the word fits, and `unread` counts letters.
pub data Score { method: Method, comparisons: Int, tried: Int, skipped: Int, unread: Int }
pub Score is fields.Fields

pub fn score(search: Search) -> Score {
  claim result.method == search.method and result.comparisons == search.steps.size

  fates = List.filled_by(search.text.size, position => verdict_at(search, position)?.fate)
  Score {
    method: search.method,
    comparisons: search.steps.size,
    tried: search.steps.count(step => step.entry is not none),
    skipped: fates.count(fate => fate is some(:skipped(_))),
    unread: reads.tally(search.steps, search.text.size).count(count => count == 0),
  }
}

// The line through every step's number and the position that it read. An attempt reads in a
// straight line, so its first and last steps are enough.
pub fn route(search: Search) -> List<(Int, Int)> {
  var corners = List<(Int, Int)>()
  for i, step in search.steps {
    is_first = i == 0 or search.steps[i - 1].entry is not none
    if is_first or step.entry is not none { corners.push((i + 1, step.position())) }
  }

  corners
}
