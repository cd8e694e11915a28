// Sums up a finished search.
import fields
import ./reads { was_read }
import ./search { Search }
import ./steps { is_tried }
import ./tables { Method }
import ./verdicts { is_skipped, verdict_at }

// `tried` and `skipped` count the positions at which the word fits, and `unread` counts letters.
pub data Score { method: Method, comparisons: Int, tried: Int, skipped: Int, unread: Int }
pub Score is fields.Fields

pub fn score(search: Search) -> Score {
  claim result.method == search.method and result.comparisons == search.steps.size
  spec positions = range_list(0, search.text.size)
  claim result.skipped == positions.count(position => is_skipped(search, position))
  claim result.unread
    == positions.count(position => not was_read(search.steps, search.steps.size, position))
  claim result.tried == positions.count(position => is_tried(search.steps, position))

  counts = reads.tally(search.steps, search.text.size)
  var tried = 0, skipped = 0, unread = 0
  for position, count in counts {
    invariant skipped == range_list(0, position).count(at => is_skipped(search, at))
    invariant tried == range_list(0, position).count(at => is_tried(search.steps, at))
    invariant unread
      == range_list(0, position).count(at => not was_read(search.steps, search.steps.size, at))

    if count == 0 { unread += 1 }
    match verdict_at(search, position)?.fate {
      some(:skipped(_)) => skipped += 1
      some(_) => tried += 1
      none => {}
    }
  }

  Score { method: search.method, comparisons: search.steps.size, tried, skipped, unread }
}

// What the search would have cost without the student's shifts, if it has any.
pub fn book_comparisons(search: Search) -> Int? {
  require search.word.size > 0
  claim (result is none) == not search.has_own_shifts()
  claim if result is some(count) {
    count == Search(search.method, search.text, search.word, kmp_table: search.kmp_table).steps.size
  }

  if not search.has_own_shifts() { return none }
  Search(search.method, search.text, search.word, kmp_table: search.kmp_table).steps.size
}

// Whether the passage's letter at this position is part of a match.
pub fn is_in_match(search: Search, position: Int) -> Bool {
  claim result == any start in search.matches { start <= position < start + search.word.size }

  begun = search.matches.partition_point(start => start <= position)
  begun > 0 and position < search.matches[begun - 1] + search.word.size
}

pub fn begins_match(search: Search, position: Int) -> Bool {
  claim result == search.matches.has(position)

  search.matches.get(search.matches.partition_point(start => start < position)) == position
}

// The line through every step's number and the position that it read. An attempt reads in a
// straight line, so its first and last steps are enough.
pub fn route(search: Search) -> List<(Int, Int)> {
  var corners = List<(Int, Int)>()
  for i, step in search.steps {
    is_first = i == 0 or search.steps[i - 1].entry is not none
    if is_first or step.entry is not none { corners.push((i + 1, step.position())) }
  }

  corners
}
