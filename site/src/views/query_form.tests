import random
import test_tabs { BrowserTab, css, open_blank_tab, open_tab, role, wait }
import ../model { dna }
import ../reading { open_with, progress, see_results, shown }

with test_tabs

test "the tables follow the word that's typed" {
  tab = open_with("a banana split", "an an")
  tab.type("Progress", "5")
  expect shown(tab, :kmp, ".entry dt") == "0 1 2 3 4 5"
  expect shown(tab, :kmp, ".shift") == "1 1 2 3 3 3"
  expect shown(tab, :horspool, "dt") == "other a n ␣"
  expect shown(tab, :horspool, "dd") == "5 1 3 2"
}

test "each mistake in the form gets advice, and an example puts it right" {
  (passage, word, advice) = each(
    ("", "a", "Paste a passage to search, or pick an example."),
    ("abc", "", "Type a word to find."),
    ("abc", "abcd", "The word is longer than the passage, so it has nowhere to slide."),
    (
      "abc",
      "abcdefghijklmnopqrstuvwxy",
      "Shorten the word to 24 characters, so that it fits on the screen.",
    ),
  )

  tab = open_with(passage, word)
  expect tab.texts(role(:alert)) == [advice] and tab.count(css(".panel")) == 0
  tab.click("DNA")
  expect tab.count(role(:alert)) == 0 and tab.count(css(".panel")) == 2
  expect tab.value("Word to find") == "GCAGAGAG"
}

test "the page says when a passage is cut short" {
  tab = open_with("", "y")
  tab.paste("Passage", "x".repeat(3001))
  expect tab.texts(role(:alert)) == ["Only the first 3,000 characters of the passage are searched."]
}

test "a reload keeps what was typed" {
  tab = open_with("My own passage", "OWN")
  tab.click("Ignore case")
  tab.reload()
  expect tab.value("Passage") == "My own passage" and tab.is_checked("Ignore case")
  expect shown(tab, :horspool, "dt") == "other o w"
}

test "the form still works when the browser's storage is full" {
  tab = open_tab("/")
  tab.set_storage_full(true)
  tab.type("Word to find", "cobra")
  expect shown(tab, :horspool, "dt") == "other c o b r"
}

test "a pasted passage comes back, with its word, after a look at an example" {
  tab = open_with("My own passage", "OWN")
  tab.click("Ignore case")
  tab.click("DNA")
  tab.click("Your passage")
  expect tab.value("Passage") == "My own passage"
  expect tab.value("Word to find") == "OWN" and tab.is_checked("Ignore case")
}

test "each passage of your own gets one button, which remembers its latest word" {
  tab = open_with("first", "f")
  tab.click("DNA")
  tab.type("Word to find", "GC")
  tab.click("Your passage")
  tab.type("Word to find", "st")
  tab.click("Your passage")
  tab.click("DNA")
  tab.type("Passage", "")
  tab.click("DNA")
  tab.type("Passage", "second")
  tab.click("Your passage")
  expect tab.value("Passage") == "first" and tab.value("Word to find") == "st"
  expect tab.texts(css(".examples button"))[examples.all.size..]
    == ["Your passage", "Your passage 2"]
  expect tab.texts(css(".examples [aria-pressed=true]")) == ["Your passage"]
}

test "a passage comes back even when the browser's storage is full" {
  tab = open_with("My own passage", "own")
  tab.set_storage_full(true)
  tab.click("DNA")
  tab.click("Overlaps")
  tab.click("Your passage")
  expect tab.value("Passage") == "My own passage"
}

test "choosing a table starts over, and the choice stays through picking, reloading and typing" {
  set_time_limit(120s)
  tab = open_with("aaacaaab", "aaab")
  expect tab.value("KMP table") == "prefix_function"
  expect shown(see_results(tab), :kmp, ".total") == "11 reads"
  tab.type("KMP table", "Knuth’s")
  expect progress(tab) == "Entry 1 of 5"
  expect shown(see_results(tab), :kmp, ".total") == "9 reads"

  tab.click("A spell")
  tab.reload()
  expect tab.texts(css(".examples [aria-pressed=true]")) == ["A spell"]
  expect tab.value("KMP table") == "knuth"
  expect shown(see_results(tab), :kmp, ".total") == "103 reads"
  tab.type("KMP table", "Prefix function")
  expect shown(see_results(tab), :kmp, ".total") == "104 reads"
  tab.click("Your passage")
  expect tab.value("KMP table") == "prefix_function"
  expect shown(see_results(tab), :kmp, ".total") == "11 reads"

  tab.type("KMP table", "Knuth’s")
  tab.type("Passage", dna.passage)
  tab.type("Word to find", dna.word)
  expect tab.value("KMP table") == "knuth"
  expect shown(see_results(tab), :kmp, ".total") == "18 reads"
  tab.type("KMP table", "Prefix function")
  expect shown(see_results(tab), :kmp, ".total") == "19 reads"
}

test "choosing a table stops the playing, and leaves other tabs alone" {
  (tab, other) = (open_tab("/"), open_tab("/"))
  tab.click("Play")
  wait(3s)
  tab.type("KMP table", "Knuth’s")
  wait(1m)
  expect progress(tab) == "Entry 1 of 12" and other.value("KMP table") == "prefix_function"
}

test "a tab that was saved before there was a choice keeps its passages, and gets the default" {
  tab = open_blank_tab()
  tab.store(:tab, "query", `{"passage":"aaacaaab","word":"aaab","ignores_case":false}`)
  tab.store(:tab, "aside", `[{"passage":"Earlier","word":"e","ignores_case":true}]`)
  tab.visit("/")
  expect tab.value("KMP table") == "prefix_function"
  expect shown(see_results(tab), :kmp, ".total") == "11 reads"
  tab.click("Your passage")
  expect tab.value("Passage") == "Earlier"
}

type Move = write_passage | write_word | pick | reload

fn choices(tab: BrowserTab) -> Int { tab.count(css(".query button")) }

fn pick(tab: BrowserTab, index: Int) { tab.click(css(".query button:nth-of-type({index + 1})")) }

test "every passage can be had again, unless its writer has written over it" {
  set_time_limit(120s)
  var chance = random.new(each(1, 2, 3, 4))
  tab = open_tab("/")
  var written = List<Text>()
  for i in 0..24 {
    match Move.all[chance.below(Move.all.size)] {
      :write_passage => {
        replaced = tab.value("Passage")
        written.retain(passage => passage != replaced)
        tab.type("Passage", "{i}")
        written.push("{i}")
      }
      :write_word => tab.type("Word to find", "w{i}")
      :pick => pick(tab, chance.below(choices(tab)))
      :reload => tab.reload()
    }
  }

  var offered: List<Text> = [tab.value("Passage")]
  for index in examples.all.size..choices(tab) {
    pick(tab, index)
    offered.push(tab.value("Passage"))
  }

  expect written.filter(passage => not offered.has(passage)) == []
}
