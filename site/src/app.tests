// Whole lessons, from the form to the last chapter. A test of one part goes beside that part.
import test_tabs { css, open_tab, wait }
import ./reading { open_with, shown }

with test_tabs

test "one character can be searched for itself" {
  tab = open_with("👍🏽", "👍🏽")
  tab.click("Play")
  wait(10s)
  expect tab.texts(css(".shading .found")) == List.filled(3, "1 match, at 0")
}

test "the two worst cases cost their method a whole word at every position" {
  tab = open_tab("/")
  tab.click("Plain’s worst case")
  tab.click("See what was read")
  expect shown(tab, :plain, ".total") == "{42 * 7} reads"
  tab.click("Horspool’s worst case")
  tab.click("See what was read")
  expect shown(tab, :horspool, ".total") == "{42 * 7} reads"
}

test "the longest lesson can be seen to its end" {
  set_time_limit(120s)
  tab = open_with("", "a".repeat(24))
  tab.paste("Passage", "a".repeat(3000))
  tab.click("See what was read")
  expect tab.texts(css(".total")) == ["71,448 reads", "3,000 reads", "71,448 reads"]
  tab.click("Back")
  expect tab.texts(css(".matches")) == List.filled(3, "2,977 matches")
}

test "nothing that someone does at random breaks the page" {
  set_time_limit(120s)
  open_tab("/").run_random_steps(150)
}
