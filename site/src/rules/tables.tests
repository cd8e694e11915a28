import ./textbook { Symbol, spell }

fn shifts(method: Method, word: Str) -> List<Int> {
  build(method, letters.split(word)).map(entry => entry.shift)
}

expect shifts(:plain, "abracadabra") == [1]
expect shifts(:kmp, "abracadabra") == [1, 1, 2, 3, 3, 5, 5, 7, 7, 7, 7, 7]
expect shifts(:horspool, "abracadabra") == [11, 3, 2, 1, 6, 4]
expect shifts(:kmp, "x") == [1, 1] and shifts(:horspool, "x") == [1]

test "an entry keeps the letter that rules out each shorter slide" {
  word = letters.split("aabac")
  expect build(:kmp, word)[5].clashes == [2, 2, 4, 4]
  expect build(:horspool, word)[2] == Entry { clue: :ends_on("b"), shift: 2, clashes: [4] }
}

test "the KMP table agrees with the textbook's prefix function" (symbols: List<Symbol>) {
  word = spell(symbols)
  entries = build(:kmp, word)
  expect entries.size == word.size + 1
  for i, border in textbook.prefix_function(word) {
    expect entries[i + 1].clue == :matched(i + 1) and entries[i + 1].shift == i + 1 - border
  }
}

test "the Horspool table agrees with the textbook's" (first: Symbol, rest: List<Symbol>) {
  word = spell([first] + rest)
  var expected: List<(Clue, Int)> = [(:ends_on_other, word.size)]
  for letter, shift in textbook.bad_character_shifts(word) {
    expected.push((:ends_on(letter), shift))
  }

  expect build(:horspool, word).map(entry => (entry.clue, entry.shift)) == expected
}
