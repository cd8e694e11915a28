// What it means for a word to be in a passage. The claims are judged by this, and it never runs.
import ./letters { Letter }

pub spec fn occurs_at(text: [Letter], word: [Letter], start: Int) -> Bool {
  0 <= start
    and start + word.size <= text.size
    and every i in 0..word.size { text[start + i] == word[i] }
}

pub spec fn before(text: [Letter], word: [Letter], end: Int) -> [Int] {
  claim every later in 0..result.size {
    every earlier in 0..later { result[earlier] < result[later] }
  }

  range_list(0, end).filter(start => occurs_at(text, word, start))
}

pub proof fn none_between(text: [Letter], word: [Letter], from: Int, to: Int) {
  require 0 <= from <= to and every start in from..to { not occurs_at(text, word, start) }
  claim before(text, word, to) == before(text, word, from)

  if from < to { none_between(text, word, from, to - 1) }
}

// The passage's letter at `witness` differs from the one that the word needs there, if it's to
// begin at `start`.
pub spec fn rules_out(text: [Letter], word: [Letter], start: Int, witness: Int) -> Bool {
  0 <= start <= witness < start + word.size
    and witness < text.size
    and text[witness] != word[witness - start]
}
