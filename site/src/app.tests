import test_tabs { css, open_tab, role }
import ./reading { open_with, shown }

with test_tabs

test "the tables follow the word that's typed" {
  tab = open_with("a banana split", "an an")
  tab.type("Progress", "5")
  expect shown(tab, :kmp, "dt") == "0 1 2 3 4 5"
  expect shown(tab, :kmp, "dd") == "1 1 2 3 3 3"
  expect shown(tab, :horspool, "dt") == "other a n ␣"
  expect shown(tab, :horspool, "dd") == "5 1 3 2"
}

test "each mistake in the form gets advice, and an example puts it right" {
  (passage, word, advice) = each(
    ("", "a", "Paste a passage to search, or pick an example."),
    ("abc", "", "Type a word to find."),
    ("abc", "abcd", "The word is longer than the passage, so it has nowhere to slide."),
    (
      "abc",
      "abcdefghijklmnopqrstuvwxy",
      "Shorten the word to 24 characters, so that it fits on the screen.",
    ),
  )

  tab = open_with(passage, word)
  expect tab.texts(role(:alert)) == [advice] and tab.count(css(".panel")) == 0
  tab.click("DNA")
  expect tab.count(role(:alert)) == 0 and tab.count(css(".panel")) == 2
  expect tab.value("Word to find") == "GCAGAGAG"
}

test "the page says when a passage is cut short" {
  tab = open_with("", "y")
  tab.paste("Passage", "x".repeat(3001))
  expect tab.texts(role(:alert)) == ["Only the first 3,000 characters of the passage are searched."]
}

test "a reload keeps what was typed" {
  tab = open_with("My own passage", "OWN")
  tab.click("Ignore case")
  tab.reload()
  expect tab.value("Passage") == "My own passage" and tab.is_checked("Ignore case")
  expect shown(tab, :horspool, "dt") == "other o w"
}

test "the form still works when the browser's storage is full" {
  tab = open_tab("/")
  tab.set_storage_full(true)
  tab.type("Word to find", "cobra")
  expect shown(tab, :horspool, "dt") == "other c o b r"
}
