import ./lesson { Lesson }
import ./replay
import ./search { Search }
import ./summary { Score }
import ./textbook { Symbol, spell }

fn dna(own: OwnShifts) -> Lesson {
  Lesson("GCATCGCAGAGAGTATACAGTACG", "GCAGAGAG", own_shifts: own)
}

test "a shorter shift costs Horspool comparisons, and leaves the other methods alone" {
  var own = OwnShifts()
  usual = dna(own)
  own[:ends_on_other] = 3
  changed = dna(own)
  horspool = changed.searches[2]
  expect summary.score(horspool)
    == Score { method: :horspool, comparisons: 25, tried: 10, skipped: 7, unread: 9 }
  expect replay.skip_at(horspool, 10)?.witness == 15
  expect horspool.book_table == usual.searches[2].table
  expect changed.searches[..2] == usual.searches[..2]
}

test "with any usable shifts, Horspool compares as the textbook's does and finds every match" (
  noise: List<Symbol>,
  first: Symbol,
  rest: List<Symbol>,
  picks: [u8?; 4],
) {
  word = spell([first] + rest)
  text = spell(noise) + word + ["?"] + word + word + spell(noise)
  var own = OwnShifts(), changed = Map<Text, Int>()
  for i, book in tables.build(:horspool, :prefix_function, word) {
    pick = picks[i] else continue
    shift = 1 + Int(pick) % book.shift
    own[book.clue] = shift
    changed[if book.clue is :ends_on(letter) { letter } else { "other" }] = shift
  }

  horspool = Search(:horspool, text, word, own_shifts: own)
  expect horspool.steps.map(step => (step.position(), Int(step.offset)))
    == textbook.horspool(text, word, changed: changed)
  expect horspool.matches == Search(:plain, text, word).matches
}
