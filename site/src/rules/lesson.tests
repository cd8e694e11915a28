expect Lesson("", "a") fails Problem.no_passage
expect Lesson("a", "") fails Problem.no_word
expect Lesson("ab", "abc") fails Problem.word_outruns_passage
expect Lesson("é".repeat(30), "é".repeat(25)) fails Problem.word_too_long
expect Lesson("é".repeat(30), "é".repeat(24)).word.size == 24

test "a passage is cut short only once it's over the limit" {
  expect not Lesson("é".repeat(3000), "a").is_cut_short
  long = Lesson("é".repeat(3001), "a")
  expect long.is_cut_short and long.text.size == 3000
}

test "case is ignored in both the passage and the word" {
  expect Lesson("Ab aB", "AB").searches[0].matches == []
  expect Lesson("Ab aB", "AB", ignores_case: true).searches[0].matches == [0, 3]
}

test "the frames go through every entry, and then every comparison of the slowest search" {
  lesson = Lesson("aab", "ab")
  frames: List<Frame> = [
    :building(1), :building(2), :building(3),
    :searching(1), :searching(2), :searching(3), :searching(4),
    :finished,
  ]

  for index, frame in frames {
    expect lesson.frame_at(index) == frame and lesson.index_of(frame) == index
  }
}

test "the lesson goes on to the end of Horspool's search when that's the slowest" {
  lesson = Lesson("b" + "a".repeat(47), "baaaaaa")
  expect lesson.searches.map(search => Int(search.steps.size)) == [48, 42, 294]
  expect lesson.frame_from(:searching(48), 1) == :searching(49)
  expect lesson.frame_from(:finished, -1) == :searching(294)
}

table Plain | text: Str {
  a         | "a"
  capital   | "A"
  accented  | "e\u{301}"
  space     | " "
  family    | "👩\u{200d}👧"
}

// These are some of the characters that take up no room.
table Hidden      | text: Str {
  nothing         | ""
  soft_hyphen     | "\u{ad}"
  arabic_mark     | "\u{61c}"
  zero_width      | "\u{200b}"
  direction_mark  | "\u{200e}"
  override        | "\u{202e}"
  word_joiner     | "\u{2060}"
  isolate         | "\u{2066}\u{2069}"
  byte_order_mark | "\u{feff}"
}

fn as_seen(pieces: [(Plain, Hidden)]) -> Text { pieces.map(((plain, _)) => plain.text).join("") }

fn as_pasted(pieces: [(Plain, Hidden)]) -> Text {
  pieces.map(((plain, hidden)) => "{hidden.text}{plain.text}{hidden.text}").join("")
}

test "a lesson depends only on what a reader can see" (
  before: List<(Plain, Hidden)>,
  word: [(Plain, Hidden); 3],
  ignores_case: Bool,
) {
  expect Lesson(as_pasted(before) + as_seen(word), as_pasted(word), ignores_case: ignores_case)
    == Lesson(as_seen(before) + as_seen(word), as_seen(word), ignores_case: ignores_case)
}

test "the limits count only what a reader can see" (hidden: Hidden) {
  letter = as_pasted([(Plain.a, hidden)])
  lesson = Lesson(letter.repeat(3000), "b" + letter.repeat(22) + "b")
  expect lesson.text.size == 3000 and lesson.word.size == 24 and not lesson.is_cut_short
  expect Lesson(letter.repeat(3001), "b").is_cut_short
  expect Lesson(letter.repeat(30), letter.repeat(25)) fails Problem.word_too_long
}
