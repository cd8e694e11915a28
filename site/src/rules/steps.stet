// One comparison of a search, and the move that follows it. The three methods differ only here and
// in their tables.
//
// A *step number* is what the page shows, and counts from 1. An *index* into a search's steps
// counts from 0, and no view is given one.
import ./letters { Letter }
import ./occurrences { occurs_at, rules_out }
import ./tables { Clue, Entry, KmpTable, Method, is_safe_slide, is_safe_table, kmp_clue }

// The word stands at `start`, and its letter at `offset` is compared. If that ends the attempt,
// `entry` is the index of the table's entry that says how far the word jumps.
pub data Step { start: Size, offset: Size, is_equal: Bool, entry: Size? }

pub fn Step.position(self) -> Int { @start + @offset }

pub fn Step.is_match(self) -> Bool { @is_equal and @entry is not none }

// Where the matches that these steps complete begin.
pub spec fn completed_by(made: [Step]) -> [Int] {
  made.filter(step => step.is_match()).map(step => Int(step.start))
}

// If a position divides the matches of the first steps from those of the rest, it can pick them
// out.
pub proof fn completed_before(made: [Step], count: Int, position: Int) {
  require 0 <= count <= made.size
  require every i, step in made {
    if step.is_match() { (step.start < position) == (i < count) }
  }

  claim completed_by(made).filter(start => start < position) == completed_by(made[..count])

  if made.size > 0 {
    completed_before(made[..made.size - 1], min(count, made.size - 1), position)
  }
}

// Where the word stands, and how many of its letters are known to agree with the passage there.
pub data Place { start: Int, agreed: Int }

// Horspool works from the end of the word, and the others from its beginning.
pub spec fn first_agreed(place: Place, method: Method, word: [Letter]) -> Int {
  if method == :horspool { word.size - place.agreed } else { 0 }
}

pub spec fn is_justified(place: Place, method: Method, text: [Letter], word: [Letter]) -> Bool {
  first = first_agreed(place, method, word)
  0 <= place.start <= text.size
    and 0 <= place.agreed < word.size
    and every i in first..first + place.agreed {
      place.start + i < text.size and text[place.start + i] == word[i]
    }
}

// Whether the clue is true of the passage while the word stands at `start`.
pub spec fn is_true_at(clue: Clue, text: [Letter], word: [Letter], start: Int) -> Bool {
  match clue {
    :nothing => true
    :matched(count) => count <= word.size
      and (every i in 0..count { text[start + i] == word[i] })
      and (count == word.size or text[start + count] != word[count])
    :failed_after(count) => count < word.size
      and (every i in 0..count { text[start + i] == word[i] })
      and text[start + count] != word[count]
    :ends_on(letter) => text[start + word.size - 1] == letter
    :ends_on_other => every i in 0..word.size - 1 { text[start + word.size - 1] != word[i] }
  }
}

// A step reports its comparison truly, and only uses an entry whose clue is true.
pub spec fn is_honest(step: Step, text: [Letter], word: [Letter], table: [Entry]) -> Bool {
  if step.offset >= word.size or step.start + word.size > text.size { return false }
  if step.is_equal != (text[step.position()] == word[step.offset]) { return false }
  index = step.entry else return true
  index < table.size
    and is_true_at(table[index].clue, text, word, step.start)
    and step.is_equal == occurs_at(text, word, step.start)
}

// Where the table says that the word goes after a step.
pub spec fn start_after(step: Step, table: [Entry]) -> Int {
  if step.entry is some(index) { step.start + table[index].shift } else { step.start }
}

// Each method compares in the textbook's order, and gives up a position at its first mismatch. The
// other claims would allow a search that wasted comparisons, or made them in any order.
pub spec fn is_in_order(
  step: Step,
  previous: Step?,
  method: Method,
  word: [Letter],
  table: [Entry],
) -> Bool {
  (first, last, stride) = if method == :horspool {
    (word.size - 1, 0, -1)
  } else {
    (0, word.size - 1, 1)
  }

  if (step.entry is none) != (step.is_equal and step.offset != last) { return false }
  before = previous else return step.offset == first
  index = before.entry else return step.offset == before.offset + stride
  match table[index].clue {
    :matched(count) | :failed_after(count) => step.offset == max(count - table[index].shift, 0)
    else => step.offset == first
  }
}

// Whether the word ever stands at this position.
pub spec fn is_tried(made: [Step], start: Int) -> Bool {
  any step in made { step.start == start }
}

pub spec fn skips_no_match(step: Step, text: [Letter], word: [Letter], table: [Entry]) -> Bool {
  every start in step.start + 1..start_after(step, table) { not occurs_at(text, word, start) }
}

pub fn compare(
  method: Method,
  kmp_table: KmpTable,
  text: [Letter],
  word: [Letter],
  table: [Entry],
  place: Place,
) -> Step {
  proved require is_safe_table(method, kmp_table, word, table)
    and is_justified(place, method, text, word)
  proved require place.start + word.size <= text.size
  claim result.start == place.start and is_honest(result, text, word, table)
  claim is_justified(advance(place, result, table), method, text, word)

  Place { start, agreed } = place
  offset = if method == :horspool { word.size - 1 - agreed } else { agreed }
  is_equal = text[start + offset] == word[offset]
  if is_equal and agreed + 1 < word.size { return Step { start, offset, is_equal, entry: none } }

  clue: Clue = match method {
    :plain => :nothing
    :kmp => kmp_clue(kmp_table, word, if is_equal { word.size } else { agreed })
    :horspool => last_letter_clue(word, text[start + word.size - 1])
  }

  index = table.find_where(entry => entry.clue == clue) else panic("the table has every clue")
  Step { start, offset, is_equal, entry: index }
}

// Horspool begins each attempt by comparing this letter, so looking it up reads nothing new.
fn last_letter_clue(word: [Letter], last: Letter) -> Clue {
  if word[..word.size - 1].has(last) { :ends_on(last) } else { :ends_on_other }
}

pub fn advance(place: Place, step: Step, table: [Entry]) -> Place {
  index = step.entry else return Place { ..place, agreed: place.agreed + 1 }
  Place { start: place.start + table[index].shift, agreed: table[index].kept() }
}

// This is why a jump is safe: each clash in the entry points at a letter of the real passage that
// rules out one of the positions jumped over.
pub proof fn jump_is_safe(text: [Letter], word: [Letter], start: Int, entry: Entry) {
  require 0 <= start < start + word.size <= text.size
  require is_safe_slide(word, entry) and is_true_at(entry.clue, text, word, start)
  claim every skipped in start + 1..start + entry.shift {
    rules_out(text, word, skipped, start + entry.clashes[skipped - start - 1])
      and not occurs_at(text, word, skipped)
  }
}
