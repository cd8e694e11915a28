import ../rules/letters
import ../rules/tables

fn told_by_knuth(count: Size) -> Text {
  word = letters.split("ababaca")
  entry = tables.build(:kmp, :knuth, word)[count]
  "{question(entry, word)} {answer(entry, word)}"
}

test "Knuth's entries say what the failed character isn't, and which slides that rules out" {
  expect told_by_knuth(0)
    == "What if nothing matched, since the first character isn’t “a”? "
      + "A slide of 1 clears the failed character, and keeps nothing."
  expect told_by_knuth(1)
    == "What if “a” matched, and the next character isn’t “b”? "
      + "A slide of 1 brings “a” under the failed character, and keeps nothing."
  expect told_by_knuth(3)
    == "What if “aba” matched, and the next character isn’t “b”? "
      + "What matched rules out slide 1. "
      + "The failed character rules out slide 2, which would bring “b” under it again. "
      + "A slide of 3 brings “a” under the failed character, and keeps nothing."
  expect told_by_knuth(5)
    == "What if “ababa” matched, and the next character isn’t “c”? "
      + "What matched rules out slide 1. "
      + "A slide of 2 brings “b” under the failed character, and keeps “aba”."
  expect told_by_knuth(6)
    == "What if “ababac” matched, and the next character isn’t “a”? "
      + "What matched rules out slides 1, 2, 3, 4 and 5. "
      + "The failed character rules out slide 6, which would bring “a” under it again. "
      + "A slide of 7 clears the failed character, and keeps nothing."
}

test "after a whole match, no character has failed" {
  expect told_by_knuth(7)
    == "What if the whole word matched? That ends in “a”, "
      + "which is also how the word begins. Lining those up takes a slide of 7 − 1 = 6."
}
