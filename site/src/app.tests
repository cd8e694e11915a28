// Whole lessons, from the form to the last chapter. A test of one part goes beside that part.
import test_tabs { css, open_tab, role, wait }
import ./model { Sample }
import ./reading {
  comparison_counts, enter_shift, lane_entries, open_with, progress, see_results, shown,
}

with test_tabs

test "README.md's first lesson comes out as it says" {
  set_time_limit(120s)
  tab = open_with("a bandana, a banana", "banana")
  expect progress(tab) == "Entry 1 of 7"
  for _ in 0..6 { tab.click("Step") }
  expect shown(tab, :kmp, ".shift") == "1 1 2 3 4 5 6"
  expect shown(tab, :horspool, ".entry > *") == "other 6 b 5 a 2 n 1"

  tab.click("Step")
  expect progress(tab) == "Step 1 of 22"
  expect shown(tab, :horspool, ".narration")
    == "“d” at 5 isn’t “a”. With “d” over the word’s end, slide 6."
  tab.hover(reading.skip_button(:horspool, 3))
  expect shown(tab, :horspool, ".narration")
    == "A match at 3 would need “n” at 5, but the search had already read “d” there."

  tab.click("See what was read")
  expect tab.texts(css(".shading .found")) == List.filled(3, "1 match, at 13")
  expect comparison_counts(tab) == ["22", "20", "10"]

  for control in ["Slide the word", "Shift for other"] { tab.click(control) }
  for key in ["1", "enter"] { tab.press(key) }
  tab.click("See what was read")
  expect tab.texts(css(".shading .found")) == List.filled(3, "1 match, at 13")
  expect comparison_counts(tab) == ["22", "20", "17"]
}

test "one character can be searched for itself" {
  tab = open_with("👍🏽", "👍🏽")
  tab.click("Play")
  wait(10s)
  expect tab.texts(css(".shading .found")) == List.filled(3, "1 match, at 0")
}

test "the two worst cases cost their method a whole word at every position" {
  tab = open_tab("/")
  tab.click("Plain’s worst case")
  tab.click("See what was read")
  expect shown(tab, :plain, ".total") == "{42 * 7} reads"
  tab.click("Horspool’s worst case")
  tab.click("See what was read")
  expect shown(tab, :horspool, ".total") == "{42 * 7} reads"
}

test "Ignore case reaches Horspool's table, a changed shift and the book's count" {
  set_time_limit(120s)
  tab = open_with("Bandana BANANA banana", "BAnana")
  tab.click("Ignore case")
  tab.click("Slide the word")
  expect lane_entries(tab, :horspool, ".entry") == "other 6 b 5 a 2 n 1"
  enter_shift(tab, "b", "2")
  tab.click("See what was read")
  expect tab.texts(css(".shading .found")) == List.filled(3, "2 matches, at 8, 15")
  expect comparison_counts(tab)[2] == "29"
  expect shown(tab, :horspool, "td:first-child") == "0 1 3 5 6 8 10 12 13 15"
  expect tab.texts(css(".remark"))
    == ["Horspool used your shifts. With the book’s, it makes 19 comparisons."]
}

test "a word of one letter has nothing to skip, and no shift but 1" {
  set_time_limit(120s)
  tab = open_with("banana", "a")
  expect progress(tab) == "Entry 1 of 2" and shown(tab, :horspool, ".clue .tile") == "◆"
  tab.click("Slide the word")
  for method in ["kmp", "horspool"] {
    expect tab.is_disabled(css(".method-{method} button", text: "Next skip"))
  }

  enter_shift(tab, "other", "2")
  expect tab.texts(role(:alert)) == [
    "A shift above the book’s 1 could jump over a match, since one can begin right after "
      + "the character over the word’s end. This one can only be 1.",
  ]

  tab.click("See what was read")
  expect comparison_counts(tab) == ["6", "6", "6"]
  expect tab.texts(css(".shading .found")) == List.filled(3, "3 matches, at 1, 3, 5")
}

test "a match that crosses the end of what's searched isn't found" {
  set_time_limit(120s)
  tab = see_results(Sample { passage: "-".repeat(2999) + "ab", word: "ab" }.open())
  expect tab.texts(role(:alert)) == ["Only the first 3,000 characters of the passage are searched."]
  expect tab.texts(css(".shading .found")) == List.filled(3, "No matches")
  expect comparison_counts(tab) == ["2,999", "2,999", "1,500"]
}

test "the longest lesson can be seen to its end" {
  set_time_limit(120s)
  tab = open_with("", "a".repeat(24))
  tab.paste("Passage", "a".repeat(3000))
  tab.click("See what was read")
  expect tab.texts(css(".total")) == ["71,448 reads", "3,000 reads", "71,448 reads"]
  tab.click("Back")
  expect tab.texts(css(".matches")) == List.filled(3, "2,977 matches")
}

test "nothing that someone does at random breaks the page" {
  set_time_limit(120s)
  open_tab("/").run_random_steps(150)
}
