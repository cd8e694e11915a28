expect Lesson("", "a") fails Problem.no_passage
expect Lesson("a", "") fails Problem.no_word
expect Lesson("ab", "abc") fails Problem.word_outruns_passage
expect Lesson("é".repeat(30), "é".repeat(25)) fails Problem.word_too_long
expect Lesson("é".repeat(30), "é".repeat(24)).word.size == 24

test "a passage is cut short only once it's over the limit" {
  expect not Lesson("é".repeat(3000), "a").is_cut_short
  long = Lesson("é".repeat(3001), "a")
  expect long.is_cut_short and long.text.size == 3000
}

test "case is ignored in both the passage and the word" {
  expect Lesson("Ab aB", "AB").searches[0].matches == []
  expect Lesson("Ab aB", "AB", ignores_case: true).searches[0].matches == [0, 3]
}

test "the frames go through every entry, and then every comparison of the slowest search" {
  lesson = Lesson("aab", "ab")
  frames: List<Frame> = [
    :building(1), :building(2), :building(3),
    :searching(1), :searching(2), :searching(3), :searching(4),
    :finished,
  ]

  for index, frame in frames {
    expect lesson.frame_at(index) == frame and lesson.index_of(frame) == index
  }
}

test "the lesson goes on to the end of Horspool's search when that's the slowest" {
  lesson = Lesson("b" + "a".repeat(47), "baaaaaa")
  expect lesson.searches.map(search => Int(search.steps.size)) == [48, 42, 294]
  expect lesson.frame_from(:searching(48), 1) == :searching(49)
  expect lesson.frame_from(:finished, -1) == :searching(294)
}
