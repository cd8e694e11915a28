import ./textbook { Symbol, spell }

fn shifts(method: Method, word: Str, kmp_table: KmpTable = :prefix_function) -> List<Int> {
  build(method, kmp_table, letters.split(word)).map(entry => entry.shift)
}

expect shifts(:plain, "abracadabra") == [1]
expect shifts(:kmp, "abracadabra") == [1, 1, 2, 3, 3, 5, 5, 7, 7, 7, 7, 7]
expect shifts(:horspool, "abracadabra") == [11, 3, 2, 1, 6, 4]
expect shifts(:kmp, "x") == [1, 1] and shifts(:horspool, "x") == [1]
expect shifts(:kmp, "ababaca") == [1, 1, 2, 2, 2, 2, 6, 6]
expect shifts(:kmp, "ababaca", kmp_table: :knuth) == [1, 1, 3, 3, 5, 2, 7, 6]

test "Knuth's table blames the failed character only if no matched one will do" {
  expect build(:kmp, :knuth, letters.split("ababaca"))[4].clashes == [1, 4, 3, 4]

  // A slide of 1 clashes with both the "b" and the failed character.
  expect build(:kmp, :knuth, letters.split("abaa"))[3].clashes == [1]
}

test "Knuth's table agrees with the textbook's next" (symbols: List<Symbol>) {
  word = spell(symbols)
  next = textbook.knuth_next(word)
  expect build(:kmp, :knuth, word).map(entry => (entry.clue.matched_count(), entry.shift))
    == List.filled_by(next.size, count => (some(Size(count)), count - next[count]))
}

test "an entry keeps the letter that rules out each shorter slide" {
  word = letters.split("aabac")
  expect build(:kmp, :prefix_function, word)[5].clashes == [2, 2, 4, 4]
  expect build(:horspool, each(KmpTable.prefix_function, KmpTable.knuth), word)[2]
    == Entry { clue: :ends_on("b"), shift: 2, clashes: [4] }
}

test "the KMP table agrees with the textbook's prefix function" (symbols: List<Symbol>) {
  word = spell(symbols)
  entries = build(:kmp, :prefix_function, word)
  expect entries.size == word.size + 1
  for i, border in textbook.prefix_function(word) {
    expect entries[i + 1].clue == :matched(i + 1) and entries[i + 1].shift == i + 1 - border
  }
}

test "the Horspool table agrees with the textbook's" (first: Symbol, rest: List<Symbol>) {
  word = spell([first] + rest)
  var expected: List<(Clue, Int)> = [(:ends_on_other, word.size)]
  for letter, shift in textbook.bad_character_shifts(word) {
    expected.push((:ends_on(letter), shift))
  }

  expect build(:horspool, each(KmpTable.prefix_function, KmpTable.knuth), word)
      .map(entry => (entry.clue, entry.shift))
    == expected
}
