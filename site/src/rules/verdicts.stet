// What a finished search decided about each position where the word might begin, and why.
import ./occurrences { occurs_at, rules_out }
import ./reads { was_read }
import ./search { Search, moves_forward }
import ./steps { is_tried, jump_is_safe, start_after }

// A witness is the position of the passage's letter that rules the word out.
pub type Fate = found | failed(witness: Int) | skipped(witness: Int)

// `step_number` is that of the step which settled it.
pub data Verdict { step_number: Int, fate: Fate }

pub fn verdict_at(search: Search, start: Int) -> Verdict? {
  claim (result is not none) == (0 <= start <= search.text.size - search.word.size)
  claim if result is some(verdict) { is_fair(verdict, search, start) }
  claim every index in 0..search.steps.size {
    if result is some(verdict) {
      (verdict.step_number == index + 1) == settles(search, index, start)
    }
  }

  claim (result?.fate is some(:skipped(_))) == is_skipped(search, start)
  claim never panics

  if not (0 <= start <= search.text.size - search.word.size) { return none }
  index = search.steps.partition_point(step => step.start <= start) - 1
  step = search.steps[index]
  entry = search.table[step.entry else panic("an attempt ends with a jump")]
  proof moves_forward(search)
  proof jump_is_safe(search.text, search.word, step.start, entry)
  fate: Fate = if start > step.start {
    :skipped(step.start + entry.clashes[start - step.start - 1])
  } else if step.is_equal {
    :found
  } else {
    :failed(step.position())
  }

  Verdict { step_number: index + 1, fate }
}

// A position that was passed over by the jump `from` an earlier one, with the table's `entry`.
pub data Skip { position: Int, witness: Int, from: Int, entry: Size }

pub fn skip_at(search: Search, position: Int) -> Skip? {
  claim (result is not none) == is_skipped(search, position)
  claim if result is some(skip) {
    skip.position == position
      and rules_out(search.text, search.word, position, skip.witness)
      and skip.from < position < skip.from + search.table[skip.entry].shift
  }

  // A caption blames the verdict's witness and a lane blames this one, so they have to agree.
  claim if result is some(skip) { verdict_at(search, position)?.fate == :skipped(skip.witness) }

  // KMP blames the leftmost character that differs, with either table.
  claim if search.method == :kmp and result is some(skip) {
    every at in position..skip.witness { search.text[at] == search.word[at - position] }
  }

  // The search really made that jump, and had read the witness by then.
  claim if result is some(skip) {
    any index, step in search.steps {
      step.start == skip.from
        and step.entry == skip.entry
        and was_read(search.steps, index + 1, skip.witness)
    }
  }

  verdict = try verdict_at(search, position)
  :skipped(witness) = verdict.fate else return none
  step = search.step_at(verdict.step_number)
  Skip { position, witness, from: step.start, entry: try step.entry }
}

// A witness has to differ from what the word needs, and the search has to have read it by then.
pub spec fn is_fair(verdict: Verdict, search: Search, start: Int) -> Bool {
  1 <= verdict.step_number <= search.steps.size and match verdict.fate {
    :found => occurs_at(search.text, search.word, start)
    :failed(witness) | :skipped(witness) => rules_out(search.text, search.word, start, witness)
      and was_read(search.steps, verdict.step_number, witness)
  }
}

// Whether this step moves the word off the position, or over it.
pub spec fn settles(search: Search, index: Int, start: Int) -> Bool {
  search.steps[index].start <= start < start_after(search.steps[index], search.table)
}

// The word would fit here, but never stands here.
pub spec fn is_skipped(search: Search, start: Int) -> Bool {
  0 <= start <= search.text.size - search.word.size and not is_tried(search.steps, start)
}
