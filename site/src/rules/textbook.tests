// The methods as a textbook prints them, for other tests to compare with. This shares no code with
// the rules, and should stay that way.

// With so few letters, generated words often overlap themselves and are often found.
pub type Symbol = a | b | c

pub fn spell(symbols: [Symbol]) -> List<Text> { symbols.map(symbol => "{symbol.name}") }

// Item i is the length of the longest proper prefix of word[..=i] that's also its suffix.
pub fn prefix_function(word: [Text]) -> List<Int> {
  var borders = List.filled(word.size, 0), k = 0
  for i in 1..word.size {
    while k > 0 and word[i] != word[k] { k = borders[k - 1] }
    if word[i] == word[k] { k += 1 }
    borders[i] = k
  }

  borders
}

pub fn bad_character_shifts(word: [Text]) -> Map<Text, Int> {
  var shifts = Map<Text, Int>()
  for i in 0..word.size - 1 { shifts[word[i]] = word.size - 1 - i }
  shifts
}
