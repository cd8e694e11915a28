import test_tabs { css, open_tab, wait }
import ./model { dna }
import ./reading {
  enter_shift, go_to_step, lane_entries, open_with, progress, see_results, shown, try_shift,
}

with test_tabs

test "a changed shift outlasts the passage, the KMP table and Start over, but not a reload" {
  set_time_limit(120s)
  tab = dna.open()
  try_shift(tab, "other", "3")
  tab.type("Passage", "")
  tab.type("Passage", "T".repeat(20))
  tab.type("KMP table", "Knuth’s")
  expect shown(see_results(tab), :horspool, "td:first-child") == "0 3 6 9 12"
  tab.click("Start over")
  tab.click("Slide the word")
  expect tab.value("Shift for other") == "3" and tab.count(css(".own")) == 1

  if each(true, false) { tab.reload() } else { tab.click("Ignore case") }
  expect shown(see_results(tab), :horspool, "td:first-child") == "0 8"
  tab.click("Slide the word")
  expect tab.count(css(".own")) == 0
}

test "another word puts the book's shifts back, and so does picking a passage with the same word" {
  tab = open_with("T".repeat(20), dna.word)
  for choice in ["DNA", "DNA", "Your passage", "Your passage"] {
    try_shift(tab, "other", "3")
    tab.click(choice)
    tab.click("Slide the word")
    expect tab.value("Shift for other") == "8"
  }

  // This would be too long a shift for the next word.
  try_shift(tab, "other", "7")
  tab.type("Word to find", "GC")
  tab.click("Slide the word")
  expect lane_entries(tab, :horspool, ".entry") == "other 2 G 1"
}

test "the spell takes 86 comparisons with 1 for other, and 51 once it's picked again" {
  set_time_limit(120s)
  tab = open_tab("/")
  tab.click("A spell")
  try_shift(tab, "other", "1")
  expect shown(see_results(tab), :horspool, ":is(.total, .count)") == "86 reads 46 attempts"
  tab.click("DNA")
  tab.click("A spell")
  expect shown(see_results(tab), :horspool, ":is(.total, .count)") == "51 reads 18 attempts"
}

test "Replay keeps a changed shift, and the speed outlasts an example but not a reload" {
  set_time_limit(120s)
  tab = open_tab("/")
  try_shift(tab, "other", "3")
  tab.type("Speed", "Slow")
  tab.click("See what was read")
  tab.click("Replay")
  expect progress(tab) == "Step 1 of 148" and tab.is_visible("Pause")
  expect tab.value("Shift for other") == "3" and shown(tab, :horspool, ".own") == "yours book 11"
  wait(3s)
  expect progress(tab) == "Step 2 of 148"

  tab.click("DNA")
  wait(1m)
  expect progress(tab) == "Entry 1 of 9" and tab.value("Speed") == "slow"
  tab.reload()
  expect tab.value("Speed") == "normal"
}

test "picking Your passage again keeps its new word, and only puts the book's shifts back" {
  tab = open_with("bananabanana", "ana")
  tab.click("DNA")
  tab.click("Your passage")
  tab.type("Word to find", "nab")
  go_to_step(tab, 3)
  tab.click("Your passage")
  expect tab.value("Word to find") == "nab" and progress(tab) == "Step 3 of 16"

  expect tab.value("Shift for other") == "3"
  enter_shift(tab, "other", "1")
  tab.click("Step")
  expect progress(tab).starts_with("Step 2 ") and tab.count(css(".own")) == 1
  tab.click("Your passage")
  expect progress(tab) == "Step 1 of 16" and tab.count(css(".own")) == 0
}

test "the chapter that's already open stays at its step, but the example that's picked starts over" {
  tab = open_tab("/")
  go_to_step(tab, 29)
  tab.click("Slide the word")
  expect progress(tab) == "Step 29 of 148"
  tab.click("A spell")
  expect progress(tab) == "Entry 1 of 12"
}
