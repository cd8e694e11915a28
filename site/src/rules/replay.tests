import ./tables { Method }
import ./textbook { Symbol, spell }

fn search_for(method: Method) -> Search {
  Search(method, letters.split("ababxabab"), letters.split("abab"))
}

fn marks_at(method: Method, step_number: Int) -> List<Mark> {
  marks(search_for(method), snapshot(search_for(method), step_number))
}

expect marks_at(:plain, 2) == [:same, :same, :unknown, :unknown]
expect marks_at(:horspool, 2) == [:unknown, :unknown, :same, :same]
expect marks_at(:kmp, 5) == [:remembered, :remembered, :differs, :unknown]

test "a jump and what it skips appear with the comparison that causes them" {
  run = search_for(:kmp)
  (before, after) = (snapshot(run, 3), snapshot(run, 4))
  expect jump_from(run, before, 0) is none and fate_at(run, before, 1) is none
  expect jump_from(run, after, 0) == 2 and fate_at(run, after, 1) == :skipped(1)
  expect jump_from(run, after, 1) is none
  expect next_skip(run, before) == 4 and next_skip(run, after) == 5
  expect next_skip(run, snapshot(run, 5)) is none
}

test "every step's marks and matches are true" (
  method: Method,
  symbols: List<Symbol>,
  typed: [Symbol; 3],
) {
  word = spell(typed)
  run = Search(method, spell(symbols) + word + word, word)
  for step_number in 1..=run.steps.size {
    now = snapshot(run, step_number)
    expect now.matches
      == run.steps[..step_number].filter(step => step.is_match()).map(step => Int(step.start))
    for offset, mark in marks(run, now) {
      is_equal = run.text[now.latest.start + offset] == word[offset]
      expect mark == :unknown or is_equal == (mark != :differs)
    }
  }
}
