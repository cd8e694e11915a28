import test_tabs
import ../reading { open_with, shown }

with test_tabs

test "an entry shows its clue, the clash in each shorter slide, and the slide that fits" {
  tab = open_with("abcabdabcabd", "abcabd")
  tab.type("Progress", "5")
  expect shown(tab, :kmp, ".clue .tile") == "a b c a b ?"
  expect shown(tab, :kmp, ".slid b") == "1 2 3" and shown(tab, :kmp, ".slid small") == "✕ ✕ fits"
  expect shown(tab, :kmp, ".mark-differs") == "a a" and shown(tab, :kmp, ".mark-same") == "a b"
  expect shown(tab, :kmp, ".current > *") == "5 3"
  expect shown(tab, :kmp, ".explanation")
    == "What if only “abcab” matched? That ends in “ab”, "
      + "which is also how the word begins. Lining those up takes a slide of 5 − 2 = 3."

  // Horspool's table is shorter, so it stays on its last entry.
  expect shown(tab, :horspool, ".badge") == "Complete" and shown(tab, :kmp, ".badge") == ""
  expect shown(tab, :horspool, ".clue .tile") == "? ? ? ? ? c"
  expect shown(tab, :horspool, ".mark-differs") == "b a"
  expect shown(tab, :horspool, ".mark-same") == "c"
    and shown(tab, :horspool, ".current > *") == "c 3"
  expect shown(tab, :horspool, ".explanation")
    == "What if “c” is over the word’s end? "
      + "The word slides by 3, which brings its nearest earlier “c” underneath."
}

test "a character that isn't in the word clashes with every letter that passes under it" {
  tab = open_with("a wordy passage", "word")
  expect shown(tab, :horspool, ".mark-differs") == "r o w"
  expect shown(tab, :horspool, ".fits b") == "4" and shown(tab, :horspool, ".mark-same") == ""
  expect shown(tab, :kmp, ".slid b") == "1"
}

test "with no overlap, the word slides past all that matched" {
  tab = open_with("a wordy passage", "word")
  tab.type("Progress", "2")
  expect shown(tab, :kmp, ".explanation")
    == "What if only “wo” matched? "
      + "The word can’t begin again inside that, so it slides past it all, by 2."
}
