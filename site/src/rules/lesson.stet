// A lesson is the three searches for one word in one passage, laid out as a row of frames. Each
// frame adds one entry to the tables, or one comparison to each search that hasn't finished.
import ./letters { Letter }
import ./search { Search, has_shifts }
import ./shifts { OwnShifts }
import ./tables { KmpTable, Method }

// The word has to fit on the screen twice over, and the passage is drawn in full three times.
pub const max_word = 24
pub const max_passage = 3000

pub type Problem = no_passage | no_word | word_too_long | word_outruns_passage

pub type Frame = building(entries: Int) | searching(step_number: Int) | finished

pub type Lesson {
  pub readonly text: List<Letter>,
  pub readonly word: List<Letter>,
  pub readonly is_cut_short: Bool,
  pub readonly searches: List<Search>,
}
  claim 1 <= @word.size <= @text.size
  claim @searches.map(search => search.method) == Method.all
  claim every search in @searches { search.text == @text and search.word == @word }
  // All three methods report exactly the same matches.
  claim every search in @searches { search.matches == @searches[0].matches }

pub fn Lesson.new(
  passage: Str,
  typed_word: Str,
  ignores_case: Bool = false,
  kmp_table: KmpTable = :prefix_function,
  own_shifts: OwnShifts = Map(),
) -> Lesson {
  // One letter past each limit is enough to tell that it was passed.
  spec passage_letters = letters.split(passage, ignores_case: ignores_case, limit: max_passage + 1)
  spec word_letters = letters.split(typed_word, ignores_case: ignores_case, limit: max_word + 1)

  // Every word that fits gets a lesson, and it's a lesson about what was typed.
  claim succeeds == (1 <= word_letters.size <= min(max_word, passage_letters.size))
  claim if succeeds { result.word == word_letters }
  claim if succeeds {
    result.text == passage_letters[..min(passage_letters.size, max_passage)]
  }

  // It uses the table that was chosen.
  claim if succeeds {
    every search in result.searches { search.kmp_table == kmp_table }
  }

  // Horspool uses the student's shifts.
  claim if succeeds {
    every search in result.searches {
      if search.method == :horspool { has_shifts(search, own_shifts) }
    }
  }

  // It says so whenever some of the passage isn't searched.
  claim if succeeds {
    result.is_cut_short == (result.text.size < passage_letters.size)
  }

  var text = letters.split(passage, ignores_case: ignores_case, limit: max_passage + 1)
  is_cut_short = text.size > max_passage
  text.truncate(max_passage)
  word = letters.split(typed_word, ignores_case: ignores_case, limit: max_word + 1)
  if text.is_empty() { fail Problem.no_passage }
  if word.is_empty() { fail Problem.no_word }
  if word.size > max_word { fail Problem.word_too_long }
  if word.size > text.size { fail Problem.word_outruns_passage }

  searches: List<Search> = [
    Search(:plain, text, word, kmp_table: kmp_table),
    Search(:kmp, text, word, kmp_table: kmp_table),
    Search(:horspool, text, word, kmp_table: kmp_table, own_shifts: own_shifts),
  ]
  Lesson { text, word, is_cut_short, searches }
}

pub fn Lesson.most_entries(self) -> Int {
  claim every search in @searches { search.table.size <= result }
  claim any search in @searches { search.table.size == result }

  @searches.map(search => search.table.size).max() else 0
}

pub fn Lesson.most_steps(self) -> Int {
  claim every search in @searches { search.steps.size <= result }
  claim any search in @searches { search.steps.size == result }

  @searches.map(search => search.steps.size).max() else 0
}

// Whether some method has the entry or the comparison that this frame adds.
pub spec fn has_frame(lesson: Lesson, frame: Frame) -> Bool {
  match frame {
    :building(entries) => any search in lesson.searches { 1 <= entries <= search.table.size }
    :searching(step_number) => any search in lesson.searches {
      1 <= step_number <= search.steps.size
    }
    :finished => true
  }
}

pub fn Lesson.frame_at(self, index: Int) -> Frame {
  claim if index >= 0 { has_frame(self, result) }

  if index < @most_entries() { return :building(index + 1) }
  step_number = index - @most_entries() + 1
  if step_number <= @most_steps() { :searching(step_number) } else { :finished }
}

pub fn Lesson.index_of(self, frame: Frame) -> Int {
  match frame {
    :building(entries) => entries - 1
    :searching(step_number) => @most_entries() + step_number - 1
    :finished => @most_entries() + @most_steps()
  }
}

// A move past either end stops there.
pub fn Lesson.frame_from(self, frame: Frame, distance: Int) -> Frame {
  claim has_frame(self, result)

  @frame_at(max(@index_of(frame) + distance, 0))
}

// The slider has a place for every entry and every comparison of every method.
pub proof fn slider_reaches(lesson: Lesson, frame: Frame) {
  require has_frame(lesson, frame)
  claim 0 <= lesson.index_of(frame) <= lesson.index_of(:finished)
  claim lesson.frame_at(lesson.index_of(frame)) == frame
}

// A step adds just one entry or comparison, and leaves a chapter only when no method has another.
pub proof fn stepping_misses_nothing(lesson: Lesson, frame: Frame) {
  require has_frame(lesson, frame)
  claim match (frame, lesson.frame_from(frame, 1)) {
    (:building(shown), :building(next)) | (:searching(shown), :searching(next)) => next == shown + 1
    (:building(shown), :searching(1)) => every search in lesson.searches {
      search.table.size <= shown
    }
    (:searching(shown), :finished) => every search in lesson.searches { search.steps.size <= shown }
    (:finished, :finished) => true
    else => false
  }

  // Going back undoes it.
  claim frame == :finished or lesson.frame_from(lesson.frame_from(frame, 1), -1) == frame
}
