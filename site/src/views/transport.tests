import test_tabs { wait }
import ../reading { open_with, shown }

with test_tabs

test "each step fills one entry of each table, until that table is full" {
  tab = open_with("banana", "ana")
  for (kmp, horspool) in [
    ("1 ? ? ?", "3 ? ?"), ("1 1 ? ?", "3 2 ?"), ("1 1 2 ?", "3 2 1"), ("1 1 2 2", "3 2 1"),
  ] {
    expect shown(tab, :kmp, ".shift") == kmp and shown(tab, :horspool, "dd") == horspool
    tab.click("Step")
  }

  expect reading.progress(tab) == "Step 1 of 8"
  tab.click("Back")
  expect reading.progress(tab) == "Entry 4 of 4"
  tab.click("Start over")
  expect reading.progress(tab) == "Entry 1 of 4" and tab.is_disabled("Back")
}

test "playing goes through the tables and the search, stops, and can be replayed" {
  tab = open_with("banana", "ana")
  tab.click("Play")
  wait(9s)
  expect reading.progress(tab) == "Step 2 of 8"
  wait(1m)
  expect reading.progress(tab) == "Finished" and tab.is_disabled("Step")
  tab.click("Replay")
  wait(1s)
  expect reading.progress(tab) == "Step 2 of 8"
}

test "a new speed takes effect at once" {
  tab = open_with("banana", "ana")
  tab.click("Play")
  tab.type("Speed", "Fastest")
  wait(1s)
  expect reading.progress(tab) == "Finished"
}

test "pausing, or any move by hand, stops the playing" {
  (control, expected) =
    each(("Pause", "Entry 2 of 4"), ("Step", "Entry 3 of 4"), ("Slide the word", "Step 1 of 8"))
  tab = open_with("banana", "ana")
  tab.click("Play")
  wait(3s)
  tab.click(control)
  wait(1m)
  expect reading.progress(tab) == expected
}

test "changing the word in the middle of a search starts over" {
  tab = open_with("banana", "ana")
  tab.type("Progress", "10")
  expect reading.progress(tab) == "Step 7 of 8"
  tab.click("Play")
  tab.type("Word to find", "b")
  wait(1m)
  expect reading.progress(tab) == "Entry 1 of 2"
}
