import test_tabs { css, wait }
import ../model
import ../reading { drawn_at, open_at_step, shown, skip_button }
import ../rules/tables { Method }

with test_tabs

// After six steps, KMP has skipped 1 and 2, and Horspool those and 4 to 8.
const passage = "abcabcxyzabcabd"
const word = "abcabd"

test "pointing at a skipped position shows the character that ruled it out" {
  tab = open_at_step(passage, word, 6)
  tab.hover(skip_button(:horspool, 6))
  expect shown(tab, :horspool, ".narration")
    == "A match at 6 would need “c” at 8, but the search had already read “z” there."
  expect shown(tab, :horspool, ".witness .tile") == "z"
    and drawn_at(tab, :horspool, ".witness") == 8
  expect shown(tab, :horspool, ".phantom .mark-differs") == "c"
    and drawn_at(tab, :horspool, ".phantom") == 6
  expect reading.lane_entries(tab, :horspool, ".current") == "other 6"
    and shown(tab, :horspool, ".latest") == "+6"

  tab.hover(skip_button(:kmp, 2))
  expect shown(tab, :kmp, ".narration")
    == "A match at 2 would need “a” at 2, but the search had already read “c” there."
  expect tab.count(css(".witness")) == 1

  tab.hover(css("h1"))
  expect tab.count(css(".witness")) == 0 and shown(tab, :kmp, ".compared") == "c d"
}

test "with Knuth's table, a skipped position can blame the character that failed" {
  tab = model.Sample { passage: "aaacaaab", word: "aaab", kmp_table: :knuth }.open()
  reading.go_to_step(tab, 5)
  for position in [2, 3] {
    tab.hover(skip_button(:kmp, position))
    expect drawn_at(tab, :kmp, ".witness") == 3
    expect shown(tab, :kmp, ".narration")
      == "A match at {position} would need “a” at 3, but the search had already read “c” there."
  }
}

test "playing waits while a skip is pointed at, and then goes on" {
  tab = open_at_step(passage, word, 6)
  tab.click("Play")
  tab.hover(skip_button(:kmp, 1))
  wait(10s)
  expect reading.progress(tab).starts_with("Step 6 ")
  tab.hover(css("h1"))
  wait(1s)
  expect reading.progress(tab).starts_with("Step 7 ")
}

test "a click keeps the explanation, until the search moves" {
  tab = open_at_step(passage, word, 6)
  tab.click(skip_button(:kmp, 1))
  tab.hover(css("h1"))
  expect shown(tab, :kmp, ".witness .tile") == "b"
  tab.click("Back")
  expect tab.count(css(".witness")) == 0 and tab.count(skip_button(:kmp, 1)) == 0
}

test "the keyboard can point too" {
  tab = open_at_step(passage, word, 6)
  tab.focus(skip_button(:kmp, 1))
  tab.press("tab")
  expect drawn_at(tab, :kmp, ".phantom") == 2
}

test "an earlier skip lights the entry that caused it, until the focus leaves" {
  tab = open_at_step(passage, word, 2)
  tab.click(skip_button(:horspool, 1))
  expect reading.lane_entries(tab, :horspool, ".current") == "c 3"
  tab.click("Passage")
  expect reading.lane_entries(tab, :horspool, ".current") == "other 6"
}

test "far into a passage, each position under the longest jump blames a fair character" {
  set_time_limit(120s)
  method = each(Method.kmp, Method.horspool)
  run = model.large.runs()[Int(method)]
  index = run.comparisons.find_last_where(made => made.start == 1296) else panic("a match is there")
  tab = model.large.open()
  reading.go_to_step(tab, index + 1)
  expect shown(tab, method, ".latest") == "+24"
  for position in 1297..1320 {
    tab.hover(skip_button(method, position))
    witness = drawn_at(tab, method, ".witness") else panic("no character is lit")
    expect run.witnesses(position).has(witness)
    expect shown(tab, method, ".narration") == run.reason(position, witness)
    expect drawn_at(tab, method, ".pointed") == position
      and drawn_at(tab, method, ".phantom") == position
    expect shown(tab, method, ".phantom .mark-differs")
      == model.visible(run.word[witness - position])
  }
}
