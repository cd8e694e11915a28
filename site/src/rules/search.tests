import ./letters
import ./textbook { Symbol, spell }

fn search(method: Method, text: Str, word: Str) -> Search {
  Search(method, letters.split(text), letters.split(word))
}

test "overlapping matches, and those at either end, are all found" (method: Method) {
  expect search(method, "anananas banana", "ana").matches == [0, 2, 4, 10, 12]
  expect search(method, "aaaa", "aa").matches == [0, 1, 2]
  expect search(method, "word", "word").matches == [0]
}

test "a word that doesn't fit is never compared" (method: Method) {
  expect search(method, each("", "wor"), "word").steps == []
}

test "each method makes just the comparisons that the textbook's does" (
  method: Method,
  kmp_table: KmpTable,
  symbols: List<Symbol>,
  first: Symbol,
  rest: List<Symbol>,
) {
  word = spell([first] + rest)

  // A near miss and two real matches follow the noise, since chance would seldom supply them.
  text = spell(symbols) + word[..word.size - 1] + word + word + spell(symbols)
  expected = match method {
    :plain => textbook.plain(text, word)
    :kmp if kmp_table == :knuth => textbook.knuth(text, word)
    :kmp => textbook.kmp(text, word)
    :horspool => textbook.horspool(text, word)
  }

  expect Search(method, text, word, kmp_table: kmp_table).steps
      .map(step => (step.position(), Int(step.offset)))
    == expected
}
