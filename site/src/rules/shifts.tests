import ./lesson { Lesson }
import ./letters
import ./search { Search }
import ./summary { Score }
import ./textbook { Symbol, dna_passage, dna_word, spell }
import ./verdicts

fn dna(own: OwnShifts) -> Lesson { Lesson(dna_passage, dna_word, own_shifts: own) }

test "a shorter shift costs Horspool comparisons, and leaves the other methods alone" {
  var own = OwnShifts()
  usual = dna(own)
  own[:ends_on_other] = 3
  changed = dna(own)
  horspool = changed.searches[2]
  expect summary.score(horspool)
    == Score { method: :horspool, comparisons: 25, tried: 10, skipped: 7, unread: 9 }
  expect verdicts.skip_at(horspool, 10)?.witness == 15
  expect horspool.book_table == usual.searches[2].table
  expect changed.searches[..2] == usual.searches[..2]
}

test "with any usable shifts, Horspool compares as the textbook's does and finds every match" (
  noise: List<Symbol>,
  first: Symbol,
  rest: List<Symbol>,
  picks: [u8?; 4],
) {
  word = spell([first] + rest)
  text = spell(noise) + word + ["?"] + word + word + spell(noise)
  var own = OwnShifts(), changed = Map<Text, Int>()
  for i, book in tables.build(:horspool, :prefix_function, word) {
    pick = picks[i] else continue
    shift = 1 + Int(pick) % book.shift
    own[book.clue] = shift
    changed[if book.clue is :ends_on(letter) { letter } else { "other" }] = shift
  }

  horspool = Search(:horspool, text, word, own_shifts: own)
  expect horspool.steps.map(step => (step.position(), Int(step.offset)))
    == textbook.horspool(text, word, changed: changed)
  expect horspool.matches == Search(:plain, text, word).matches
}

test "a typed shift is a whole number from 1 to the book's" {
  other = dna(Map()).searches[2].book_table[0]
  expect ["1", "8", " 3 ", "03", "+3"].map(typed => parse(typed, other)) == [1, 8, 3, 3, 3]
  expect parse(each("", " "), other) fails Refusal.blank
  expect parse(each("2.5", "x", "3x", "1 2", "-"), other) fails Refusal.not_whole
  expect parse(each("0", "-1"), other) fails Refusal.too_short
  expect parse(each("9", "99999999999999999999999"), other) fails Refusal.too_long
}

test "every shift that's refused as too long would miss a match in some passage" (
  first: Symbol,
  rest: List<Symbol>,
  extra: u8,
) {
  word = spell([first] + rest)
  for book in tables.build(:horspool, :prefix_function, word) {
    shift = book.shift + 1 + extra
    expect parse("{shift}", book) fails Refusal.too_long

    var changed = Map<Text, Int>()
    changed[if book.clue is :ends_on(letter) { letter } else { "other" }] = shift
    text = letters.split("?".repeat(book.shift)) + word
    expect textbook.horspool(text, word, changed: changed)
      .all(((position, offset)) => position - offset != book.shift)
  }
}
