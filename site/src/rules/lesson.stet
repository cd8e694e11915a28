// A lesson is the three searches for one word in one passage, laid out as a row of frames. Each
// frame adds one entry to the tables, or one comparison to each search that hasn't finished.
import unicode
import ./letters { Letter }
import ./search { Search }
import ./tables { Method }

// The word has to fit on the screen twice over, and the passage is drawn in full three times.
pub const max_word = 24
pub const max_passage = 3000

pub type Problem = no_passage | no_word | word_too_long | word_outruns_passage

pub type Frame = building(entries: Int) | searching(steps: Int) | finished

pub type Lesson {
  pub readonly text: List<Letter>,
  pub readonly word: List<Letter>,
  pub readonly is_cut_short: Bool,
  pub readonly searches: List<Search>,
}
  claim @searches.map(search => search.method) == Method.all
  claim every search in @searches { search.text == @text and search.word == @word }
  // All three methods report exactly the same matches.
  claim every search in @searches { search.matches == @searches[0].matches }

pub fn Lesson.new(passage: Str, typed_word: Str, ignores_case: Bool = false) -> Lesson {
  kept = unicode.first_graphemes(passage, max_passage)
  text = letters.split(kept, ignores_case: ignores_case)
  word =
    letters.split(unicode.first_graphemes(typed_word, max_word + 1), ignores_case: ignores_case)
  if text.is_empty() { fail Problem.no_passage }
  if word.is_empty() { fail Problem.no_word }
  if word.size > max_word { fail Problem.word_too_long }
  if word.size > text.size { fail Problem.word_outruns_passage }

  searches: List<Search> = [
    Search(:plain, text, word),
    Search(:kmp, text, word),
    Search(:horspool, text, word),
  ]
  Lesson { text, word, is_cut_short: kept.size < passage.size, searches }
}

pub fn Lesson.most_entries(self) -> Int { @searches.map(search => search.table.size).max() else 0 }

pub fn Lesson.most_steps(self) -> Int { @searches.map(search => search.steps.size).max() else 0 }

pub fn Lesson.frame_at(self, index: Int) -> Frame {
  if index < @most_entries() { return :building(index + 1) }
  steps = index - @most_entries() + 1
  if steps <= @most_steps() { :searching(steps) } else { :finished }
}

pub fn Lesson.index_of(self, frame: Frame) -> Int {
  match frame {
    :building(entries) => entries - 1
    :searching(steps) => @most_entries() + steps - 1
    :finished => @most_entries() + @most_steps()
  }
}
