// The methods as a textbook prints them, for other tests to compare with. This shares no code with
// the rules, and should stay that way.

// Charras and Lecroq's handbook works every method through on these, so its tables and attempts can
// be looked up. The page's DNA example has the same word, in a longer passage.
pub const dna_passage = "GCATCGCAGAGAGTATACAGTACG"
pub const dna_word = "GCAGAGAG"

// With so few letters, generated words often overlap themselves and are often found.
pub type Symbol = a | b | c

pub fn spell(symbols: [Symbol]) -> List<Text> { symbols.map(symbol => "{symbol.name}") }

// Item i is the length of the longest proper prefix of word[..=i] that's also its suffix.
pub fn prefix_function(word: [Text]) -> List<Int> {
  var borders = List.filled(word.size, 0), k = 0
  for i in 1..word.size {
    while k > 0 and word[i] != word[k] { k = borders[k - 1] }
    if word[i] == word[k] { k += 1 }
    borders[i] = k
  }

  borders
}

// Item j is the offset in the word to resume at after j letters matched, or -1 to pass the
// character.
pub fn knuth_next(word: [Text]) -> List<Int> {
  var next = List.filled(word.size + 1, -1), k = -1
  for j in 1..=word.size {
    while k >= 0 and word[j - 1] != word[k] { k = next[k] }
    k += 1
    next[j] = if j < word.size and word[j] == word[k] { next[k] } else { k }
  }

  next
}

pub fn bad_character_shifts(word: [Text]) -> Map<Text, Int> {
  var shifts = Map<Text, Int>()
  for i in 0..word.size - 1 { shifts[word[i]] = word.size - 1 - i }
  shifts
}

// Each search returns its comparisons, as a position in the text and an offset in the word.
pub fn plain(text: [Text], word: [Text]) -> List<(Int, Int)> {
  var compared = List<(Int, Int)>()
  for start in 0..=text.size - word.size {
    for j in 0..word.size {
      compared.push((start + j, j))
      if text[start + j] != word[j] { break }
    }
  }

  compared
}

// Like the other two, this stops once the word no longer fits.
pub fn kmp(text: [Text], word: [Text]) -> List<(Int, Int)> {
  borders = prefix_function(word)
  var compared = List<(Int, Int)>(), i = 0, j = 0
  while i - j + word.size <= text.size {
    compared.push((i, j))
    if text[i] == word[j] {
      i += 1
      j = if j + 1 == word.size { borders[j] } else { j + 1 }
    } else if j > 0 {
      j = borders[j - 1]
    } else {
      i += 1
    }
  }

  compared
}

pub fn knuth(text: [Text], word: [Text]) -> List<(Int, Int)> {
  next = knuth_next(word)
  var compared = List<(Int, Int)>(), i = 0, j = 0
  while i - j + word.size <= text.size {
    if j >= 0 { compared.push((i, j)) }
    if j < 0 or text[i] == word[j] {
      i += 1
      j = if j + 1 == word.size { next[j + 1] } else { j + 1 }
    } else {
      j = next[j]
    }
  }

  compared
}

// `changed` has a student's shifts, each under its letter or under "other".
pub fn horspool(text: [Text], word: [Text], changed: Map<Text, Int> = Map()) -> List<(Int, Int)> {
  var shifts = bad_character_shifts(word)
  for label, shift in changed { shifts[label] = shift }
  other = changed.get("other") else word.size
  var compared = List<(Int, Int)>(), start = 0
  while start + word.size <= text.size {
    for j in reverse 0..word.size {
      compared.push((start + j, j))
      if text[start + j] != word[j] { break }
    }

    start += (shifts.get(text[start + word.size - 1]) else other)
  }

  compared
}
