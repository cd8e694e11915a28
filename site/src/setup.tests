import test_tabs { css, open_tab }
import ./model { dna }
import ./reading { lane_entries, open_with, see_results, shown, try_shift }

with test_tabs

test "a changed shift outlasts the passage, the KMP table and Start over, but not a reload" {
  set_time_limit(120s)
  tab = dna.open()
  try_shift(tab, "other", "3")
  tab.type("Passage", "")
  tab.type("Passage", "T".repeat(20))
  tab.type("KMP table", "Knuth’s")
  expect shown(see_results(tab), :horspool, "td:first-child") == "0 3 6 9 12"
  tab.click("Start over")
  tab.click("Slide the word")
  expect tab.value("Shift for other") == "3" and tab.count(css(".own")) == 1

  if each(true, false) { tab.reload() } else { tab.click("Ignore case") }
  expect shown(see_results(tab), :horspool, "td:first-child") == "0 8"
  tab.click("Slide the word")
  expect tab.count(css(".own")) == 0
}

test "another word puts the book's shifts back, and so does picking a passage with the same word" {
  tab = open_with("T".repeat(20), dna.word)
  for choice in ["DNA", "DNA", "Your passage", "Your passage"] {
    try_shift(tab, "other", "3")
    tab.click(choice)
    tab.click("Slide the word")
    expect tab.value("Shift for other") == "8"
  }

  // This would be too long a shift for the next word.
  try_shift(tab, "other", "7")
  tab.type("Word to find", "GC")
  tab.click("Slide the word")
  expect lane_entries(tab, :horspool, ".entry") == "other 2 G 1"
}

test "the spell takes 86 comparisons with 1 for other, and 51 once it's picked again" {
  set_time_limit(120s)
  tab = open_tab("/")
  tab.click("A spell")
  try_shift(tab, "other", "1")
  expect shown(see_results(tab), :horspool, ":is(.total, .count)") == "86 reads 46 attempts"
  tab.click("DNA")
  tab.click("A spell")
  expect shown(see_results(tab), :horspool, ":is(.total, .count)") == "51 reads 18 attempts"
}
