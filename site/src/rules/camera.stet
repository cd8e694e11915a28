// Chooses which part of the passage is in view.

// There's one column past the passage, where the last jump may land.
pub fn last_left_edge(text_size: Size, columns: Size) -> Int { max(text_size + 1 - columns, 0) }

// The view moves a page at a time, so that it's mostly the word that is seen to slide.
pub fn left_edge(start: Size, word_size: Size, text_size: Size, columns: Size) -> Int {
  require word_size < columns and start + word_size <= text_size

  // The whole word is in view, and so is the end of its longest jump.
  claim 0 <= result <= start and start + word_size < result + columns

  spare = columns - word_size
  trail = min(word_size, spare / 2)
  page = spare - trail
  ahead = max(start - trail, 0)
  min(ahead - ahead % page, last_left_edge(text_size, columns))
}

expect List.filled_by(14, start => left_edge(start, 3, 16, 10))
  == [0, 0, 0, 0, 0, 0, 0, 4, 4, 4, 4, 7, 7, 7]
