import test_tabs { css, wait }
import ./reading { open_with, progress }

with test_tabs

test "the keys do what the foot of the page says" {
  tab = open_with("banana", "ana")
  tab.click(css("h1"))
  for (key, expected) in [
    ("left", "Entry 1 of 4"), ("right", "Entry 2 of 4"), ("e", "Finished"), ("right", "Finished"),
    ("left", "Step 8 of 8"), ("s", "Entry 1 of 4"),
  ] {
    tab.press(key)
    expect progress(tab) == expected
  }

  tab.press("p")
  wait(3s)
  tab.press("p")
  wait(1m)
  expect progress(tab) == "Entry 2 of 4"
}

test "a field keeps its keys" {
  tab = open_with("banana", "ana")
  tab.press_in("Word to find", "right")
  tab.press_in("Word to find", "e")
  expect tab.value("Word to find") == "anae" and progress(tab) == "Entry 1 of 5"
}

test "an arrow takes just one step while the slider has the focus" {
  tab = open_with("banana", "ana")
  tab.press_in("Progress", "right")
  expect progress(tab) == "Entry 2 of 4"
}

test "after a click on a chapter, the arrows step through it" {
  tab = open_with("banana", "ana")
  tab.click("Slide the word")
  wait(100ms)
  tab.press("right")
  expect progress(tab) == "Step 2 of 8"
}

test "someone who reaches the chapters by keyboard can move among them" {
  tab = open_with("banana", "ana")
  tab.focus("Build the tables")
  tab.press("right")
  expect progress(tab) == "Step 1 of 8"
  tab.press("enter")
  wait(100ms)
  tab.press("right")
  expect progress(tab) == "Finished"
}

test "the arrows scroll a lane whose slider has the focus" {
  tab = reading.open_at_step("-".repeat(60), "a", 1)
  tab.press_in("Scroll Plain search", "right")
  expect tab.value("Scroll Plain search") == "1" and progress(tab) == "Step 1 of 60"
}
