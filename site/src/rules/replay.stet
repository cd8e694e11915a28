// What there is to see of a search, after some of its steps. What's true of a finished one is in
// verdicts.stet and summary.stet.
import ./letters { Mark }
import ./search { Search, moves_forward }
import ./steps { Step, completed_before, completed_by }
import ./verdicts { Fate, is_skipped, settles, verdict_at }

// `latest` is the last of the steps shown. A search is done once the lesson has gone past its end.
pub data Snapshot { comparisons: Int, latest: Step, is_done: Bool, matches: List<Int> }

pub fn snapshot(search: Search, step_number: Int) -> Snapshot {
  require step_number >= 1 and search.steps.size >= 1

  // The count goes up by one with each step that's shown, and no step is left out.
  claim result.comparisons == if result.is_done { search.steps.size } else { step_number }
  claim result.is_done == (step_number > search.steps.size)
  claim result.latest == search.steps[result.comparisons - 1]

  // The matches so far are those that the steps shown have completed, and in the end all of them.
  claim result.matches == completed_by(search.steps[..result.comparisons])
  claim if step_number >= search.steps.size { result.matches == search.matches }

  comparisons = min(step_number, search.steps.size)
  latest = search.step_at(comparisons)
  settled = if latest.is_match() { latest.start + 1 } else { latest.start }
  proof moves_forward(search)
  proof completed_before(search.steps, comparisons, settled)
  matches = search.matches.filter(start => start < settled)
  Snapshot { comparisons, latest, is_done: step_number > comparisons, matches }
}

// How each letter of the word stands in the current attempt.
pub fn marks(search: Search, now: Snapshot) -> List<Mark> {
  // Only the letter that has just failed is marked as different.
  claim result.size == search.word.size
  claim every offset, mark in result {
    (mark == :differs) == (offset == now.latest.offset and not now.latest.is_equal)
  }

  step = now.latest
  first = search.steps[search.steps.partition_point(earlier => earlier.start < step.start)]
  List.filled_by(search.word.size, offset => {
    if offset == step.offset and not step.is_equal { return Mark.differs }
    if min(first.offset, step.offset) <= offset <= max(first.offset, step.offset) {
      return Mark.same
    }

    if search.method == :kmp and offset < first.offset { Mark.remembered } else { Mark.unknown }
  })
}

// What has been decided so far about the word beginning at this position.
pub fn fate_at(search: Search, now: Snapshot, position: Int) -> Fate? {
  spec is_settled = any index in 0..min(now.comparisons, search.steps.size) {
    settles(search, index, position)
  }

  claim result == if is_settled { verdict_at(search, position)?.fate } else { none }

  verdict = try verdict_at(search, position)
  if verdict.step_number <= now.comparisons { verdict.fate } else { none }
}

// How far the word has jumped from this position, if it has.
pub fn jump_from(search: Search, now: Snapshot, position: Int) -> Int? {
  // It's the shift in the entry that a step used there, once that step has been shown.
  claim every shift: Int {
    (result == shift) == any index, step in search.steps {
      index < now.comparisons
        and step.start == position
        and step.entry is some(entry)
        and search.table[entry].shift == shift
    }
  }

  verdict = try verdict_at(search, position)
  step = search.step_at(verdict.step_number)
  if verdict.step_number > now.comparisons or step.start != position { return none }
  search.table[try step.entry].shift
}

// The number of the next step that makes the word jump over a position.
pub fn next_skip(search: Search, now: Snapshot) -> Int? {
  require search.steps.get(now.comparisons - 1) == now.latest
  claim if result is some(number) { number > now.comparisons and is_leap(search, number - 1) }
  claim every index in now.comparisons..search.steps.size {
    if is_leap(search, index) { result is some(number) and number - 1 <= index }
  }

  proof moves_forward(search)
  for position in now.latest.start..search.text.size {
    invariant every index in now.comparisons..search.steps.size {
      if is_leap(search, index) { search.steps[index].start + 1 >= position }
    }

    verdict = try verdict_at(search, position)
    if verdict.fate is :skipped(_) and verdict.step_number > now.comparisons {
      return verdict.step_number
    }
  }

  none
}

// Whether this step jumps over a position where the word would fit.
pub spec fn is_leap(search: Search, index: Int) -> Bool {
  next = search.steps[index].start + 1
  settles(search, index, next) and is_skipped(search, next)
}
