// The trace of a search as a student would write it, with a row for each place where the word
// stood.
import ./search { Search, moves_forward }
import ./steps { completed_by, is_tried }
import ./tables { Clue }

// `failed_at` is none if it was a match.
pub data Attempt {
  position: Int,
  first_step_number: Int,
  comparisons: Int,
  failed_at: Int?,
  clue: Clue,
  shift: Int,
}

pub fn attempts_of(search: Search) -> List<Attempt> {
  claim every attempt in result { is_faithful(attempt, search) }

  // They are the whole search, in order.
  claim result.sum(attempt => attempt.comparisons) == search.steps.size
  claim every i in 1..result.size {
    result[i].position == result[i - 1].position + result[i - 1].shift
  }

  claim every position: Int {
    is_tried(search.steps, position) == any attempt in result { attempt.position == position }
  }

  claim result.filter(attempt => attempt.failed_at is none).map(attempt => attempt.position)
    == search.matches

  var attempts = List<Attempt>(), first_index = 0
  proof moves_forward(search)
  for i, step in search.steps {
    // The attempt that's under way began just after the latest jump.
    invariant 0 <= first_index <= i
      and every at in first_index..i { search.steps[at].entry is none }
    invariant every at in first_index..min(i + 1, search.steps.size) {
      search.steps[at].start == search.steps[first_index].start
    }

    invariant first_index == if attempts.last() is some(last) { end_index(last) } else { 0 }

    // Those before it account for all the earlier steps.
    invariant every attempt in attempts { is_faithful(attempt, search) }
    invariant attempts.sum(attempt => attempt.comparisons) == first_index
    invariant every k in 1..attempts.size {
      attempts[k].position == attempts[k - 1].position + attempts[k - 1].shift
    }

    invariant every at in 0..first_index {
      any attempt in attempts { attempt.position == search.steps[at].start }
    }

    invariant attempts.filter(attempt => attempt.failed_at is none).map(attempt => attempt.position)
      == completed_by(search.steps[..i])

    index = step.entry else continue
    attempts.push(Attempt {
      position: step.start,
      first_step_number: first_index + 1,
      comparisons: i + 1 - first_index,
      failed_at: if step.is_equal { none } else { step.position() },
      clue: search.table[index].clue,
      shift: search.table[index].shift,
    })

    first_index = i + 1
  }

  attempts
}

// The index just past an attempt's last step.
spec fn end_index(attempt: Attempt) -> Int { attempt.first_step_number - 1 + attempt.comparisons }

// An attempt has just the steps that were made at its position, and ends as the last of them did.
spec fn is_faithful(attempt: Attempt, search: Search) -> Bool {
  (first, end) = (attempt.first_step_number - 1, end_index(attempt))
  if not (0 <= first < end <= search.steps.size) { return false }
  last = search.steps[end - 1]
  index = last.entry else return false
  (every i, step in search.steps { (step.start == attempt.position) == (first <= i < end) })
    and attempt.clue == search.table[index].clue
    and attempt.shift == search.table[index].shift
    and (attempt.failed_at is none) == last.is_equal
    and if attempt.failed_at is some(position) { position == last.position() }
}
