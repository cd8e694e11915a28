import test_tabs { css }
import ../reading { open_with }

with test_tabs

test "a pasted passage comes back, with its word, after a look at an example" {
  tab = open_with("My own passage", "OWN")
  tab.click("Ignore case")
  tab.click("DNA")
  tab.click(css(".examples button:last-child"))
  expect tab.value("Passage") == "My own passage"
  expect tab.value("Word to find") == "OWN" and tab.is_checked("Ignore case")
}
