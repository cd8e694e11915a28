// Runs one method over a passage, and records every comparison. The page replays this record and
// never searches on its own.
import ./letters { Letter }
import ./occurrences
import ./reads { has_read_agreed, has_read_clashes, has_read_match }
import ./shifts { OwnShifts }
import ./steps {
  Place, Step, advance, compare, completed_by, is_honest, is_in_order, is_justified, jump_is_safe,
  skips_no_match, start_after,
}
import ./tables { Entry, KmpTable, Method, is_safe_table, is_book_table }

// The word moves by `table`, which is `book_table` with any shifts of the student's.
pub type Search {
  pub readonly method: Method,
  pub readonly kmp_table: KmpTable,
  pub readonly text: List<Letter>,
  pub readonly word: List<Letter>,
  pub readonly book_table: List<Entry>,
  pub readonly table: List<Entry>,
  pub readonly steps: List<Step>,
  pub readonly matches: List<Int>,
}
  claim is_book_table(@method, @kmp_table, @word, @book_table)
  claim is_safe_table(@method, @kmp_table, @word, @table)
  // The two have the same entries in the same order, and only Horspool's shifts can differ.
  claim @table.size == @book_table.size
    and every i, entry in @table { entry.clue == @book_table[i].clue }
  claim @method == :horspool or @table == @book_table
  claim every step in @steps { is_honest(step, @text, @word, @table) }
  // The matches are all the places where the word occurs, in order, even those that overlap.
  claim @matches == occurrences.before(@text, @word, @text.size)
  claim every start in @matches { @text[start..start + @word.size] == @word }
  // No jump passes over a real match.
  claim every step in @steps { skips_no_match(step, @text, @word, @table) }
  // The word only moves by the shift in the entry that the step before names.
  claim every i in 1..@steps.size { @steps[i].start == start_after(@steps[i - 1], @table) }
  // It begins at the first position, and goes on until the word no longer fits.
  claim if @steps.first() is some(first) { first.start == 0 } else { @word.size > @text.size }
  claim if @steps.last() is some(last) { start_after(last, @table) + @word.size > @text.size }
  // Each comparison is the one that the textbook makes next.
  claim every i, step in @steps { is_in_order(step, @steps.get(i - 1), @method, @word, @table) }
  // A jump relies only on letters that had been read by then.
  claim every i in 0..@steps.size { has_read_clashes(@steps, i, @table) }
  // Each match is completed by one step, and all its letters had been compared by then.
  claim @matches == completed_by(@steps)
  claim every i in 0..@steps.size { has_read_match(@steps, i, @word) }

pub fn Search.new(
  method: Method,
  text: [Letter],
  word: [Letter],
  kmp_table: KmpTable = :prefix_function,
  own_shifts: OwnShifts = Map(),
) -> Search {
  require word.size > 0
  require method == :horspool or own_shifts.is_empty()
  require shifts.are_usable(own_shifts, tables.build(method, kmp_table, word))
  claim result.method == method and result.text == text and result.word == word
  claim result.kmp_table == kmp_table and has_shifts(result, own_shifts)
  claim if own_shifts.is_empty() { result.table == result.book_table }
  claim if method == :kmp { result.steps.size <= 2 * text.size }
  claim never panics
  claim terminates

  book_table = tables.build(method, kmp_table, word)
  table = book_table.map(book => shifts.apply(own_shifts, book))
  var made = List<Step>(), matches = List<Int>()
  var place = Place { start: 0, agreed: 0 }
  while place.start + word.size <= text.size {
    decreases (text.size - place.start, word.size - place.agreed)
    invariant if method == :kmp { made.size <= 2 * place.start + place.agreed }

    // What the search believes of the passage, and has recorded about it, is true.
    invariant is_justified(place, method, text, word)
    invariant every step in made { is_honest(step, text, word, table) }

    // No jump so far has passed over a match.
    invariant every step in made { skips_no_match(step, text, word, table) }

    // Each move so far was the table's.
    invariant every i in 1..made.size { made[i].start == start_after(made[i - 1], table) }
    invariant if made.last() is some(last) { place.start == start_after(last, table) }
    invariant if made.first() is some(first) { first.start == 0 } else { place.start == 0 }
    invariant every i in 0..made.size { has_read_clashes(made, i, table) }
    invariant every i in 0..made.size { has_read_match(made, i, word) }
    invariant matches == completed_by(made)
    invariant has_read_agreed(made, place, method, word)
    invariant matches == occurrences.before(text, word, place.start)

    // The comparisons so far were in order, and so is the next.
    invariant every i, step in made { is_in_order(step, made.get(i - 1), method, word, table) }
    invariant if place.start + word.size <= text.size {
      is_in_order(
        compare(method, kmp_table, text, word, table, place),
        made.last(),
        method,
        word,
        table,
      )
    }

    step = compare(method, kmp_table, text, word, table, place)
    if step.entry is some(index) {
      proof jump_is_safe(text, word, step.start, table[index])
    }

    proof reads.after_step(made, step, place, method, kmp_table, text, word, table)
    made.push(step)
    if step.is_match() { matches.push(step.start) }
    place = advance(place, step, table)
    if step.entry is not none {
      prove matches == occurrences.before(text, word, step.start + 1)
      proof occurrences.none_between(text, word, step.start + 1, place.start)
    }
  }

  proof occurrences.none_between(text, word, place.start, text.size)
  Search { method, kmp_table, text, word, book_table, table, steps: made, matches }
}

// Each shift is the student's if they gave one, and otherwise the book's.
pub spec fn has_shifts(search: Search, own_shifts: OwnShifts) -> Bool {
  every i, book in search.book_table {
    search.table[i].shift == (own_shifts.get(book.clue) else book.shift)
  }
}

pub fn Search.step_at(self, step_number: Int) -> Step { @steps[step_number - 1] }

pub fn Search.has_own_shifts(self) -> Bool {
  claim result == any i, entry in @table { entry.shift != @book_table[i].shift }

  @table.map(entry => entry.shift) != @book_table.map(book => book.shift)
}

// The word never moves back, so no later step stands before the place where a jump lands.
pub proof fn moves_forward(search: Search) {
  claim every later, step in search.steps {
    every earlier in 0..later {
      start_after(search.steps[earlier], search.table) <= step.start
    }
  }
}
