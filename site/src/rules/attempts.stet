// The trace of a search as a student would write it, with a row for each place where the word
// stood.
import ./search { Search }
import ./tables { Clue }

// `first_step` is the index of its first comparison, and `failed_at` is none if it was a match.
pub data Attempt {
  position: Int,
  first_step: Int,
  comparisons: Int,
  failed_at: Int?,
  clue: Clue,
  shift: Int,
}

pub fn attempts_of(search: Search) -> List<Attempt> {
  var attempts = List<Attempt>(), first_step = 0
  for i, step in search.steps {
    index = step.entry else continue
    attempts.push(Attempt {
      position: step.start,
      first_step,
      comparisons: i + 1 - first_step,
      failed_at: if step.is_equal { none } else { step.position() },
      clue: search.table[index].clue,
      shift: search.table[index].shift,
    })

    first_step = i + 1
  }

  attempts
}
