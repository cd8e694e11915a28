import test_tabs { css, open_tab, role, wait }
import ./reading { open_window, open_with, shown }
import ./views/stage { Chapter }

with test_tabs

test "the tables follow the word that's typed" {
  tab = open_with("a banana split", "an an")
  tab.type("Progress", "5")
  expect shown(tab, :kmp, ".entry dt") == "0 1 2 3 4 5"
  expect shown(tab, :kmp, ".shift") == "1 1 2 3 3 3"
  expect shown(tab, :horspool, "dt") == "other a n ␣"
  expect shown(tab, :horspool, "dd") == "5 1 3 2"
}

test "each mistake in the form gets advice, and an example puts it right" {
  (passage, word, advice) = each(
    ("", "a", "Paste a passage to search, or pick an example."),
    ("abc", "", "Type a word to find."),
    ("abc", "abcd", "The word is longer than the passage, so it has nowhere to slide."),
    (
      "abc",
      "abcdefghijklmnopqrstuvwxy",
      "Shorten the word to 24 characters, so that it fits on the screen.",
    ),
  )

  tab = open_with(passage, word)
  expect tab.texts(role(:alert)) == [advice] and tab.count(css(".panel")) == 0
  tab.click("DNA")
  expect tab.count(role(:alert)) == 0 and tab.count(css(".panel")) == 2
  expect tab.value("Word to find") == "GCAGAGAG"
}

test "the page says when a passage is cut short" {
  tab = open_with("", "y")
  tab.paste("Passage", "x".repeat(3001))
  expect tab.texts(role(:alert)) == ["Only the first 3,000 characters of the passage are searched."]
}

test "a reload keeps what was typed" {
  tab = open_with("My own passage", "OWN")
  tab.click("Ignore case")
  tab.reload()
  expect tab.value("Passage") == "My own passage" and tab.is_checked("Ignore case")
  expect shown(tab, :horspool, "dt") == "other o w"
}

test "the form still works when the browser's storage is full" {
  tab = open_tab("/")
  tab.set_storage_full(true)
  tab.type("Word to find", "cobra")
  expect shown(tab, :horspool, "dt") == "other c o b r"
}

test "one character can be searched for itself" {
  tab = open_with("👍🏽", "👍🏽")
  tab.click("Play")
  wait(10s)
  expect tab.texts(css(".shading .found")) == List.filled(3, "1 match, at 0")
}

test "the two worst cases cost their method a whole word at every position" {
  tab = open_tab("/")
  tab.click("Plain’s worst case")
  tab.click("See what was read")
  expect shown(tab, :plain, ".total") == "{42 * 7} reads"
  tab.click("Horspool’s worst case")
  tab.click("See what was read")
  expect shown(tab, :horspool, ".total") == "{42 * 7} reads"
}

test "every chapter fits a phone, even with the longest word" {
  set_time_limit(120s)
  tab = open_tab("/")
  tab.resize(360, 740)
  tab.type("Word to find", "abracadabracadabra, and ")
  for chapter in Chapter.all {
    tab.click(chapter.title)
    wait(2s)
    expect not tab.overflows_horizontally(css("html"))
  }
}

test "a tap explains a skip, and the clash is drawn right under its character" {
  set_time_limit(120s)
  tab = open_window(390, 800, :finger)
  tab.tap("Slide the word")
  tab.tap("Why was position 2 skipped?")
  wait(1s)
  witness = tab.bounding_box(css(".witness .tile"))
  clash = tab.bounding_box(css(".phantom .compared"))
  expect (witness.x - clash.x).abs() < 1.0 and witness.y < clash.y
}

test "the longest lesson can be seen to its end" {
  set_time_limit(120s)
  tab = open_with("", "a".repeat(24))
  tab.paste("Passage", "a".repeat(3000))
  tab.click("See what was read")
  expect tab.texts(css(".total")) == ["71,448 reads", "3,000 reads", "71,448 reads"]
  tab.click("Back")
  expect tab.texts(css(".matches")) == List.filled(3, "2,977 matches")
}

test "nothing that someone does at random breaks the page" {
  set_time_limit(120s)
  open_tab("/").run_random_steps(150)
}
