import test_tabs { BrowserTab, css, open_tab, role, wait }
import ../model { dna }
import ../reading {
  enter_shift, go_to_step, lane_entries, open_window, progress, see_results, shown,
}

with test_tabs

const other = "Shift for other"

// The lesson is at step 10, with 3 for "other" where the book has 8.
fn open_changed() -> BrowserTab {
  tab = dna.open()
  go_to_step(tab, 10)
  expect lane_entries(tab, :horspool, ".entry") == "other 8 G 2 C 6 A 1"
  enter_shift(tab, "other", "3")
  expect progress(tab) == "Step 1 of 30"
  go_to_step(tab, 10)
  tab
}

test "a changed shift pauses the lesson at step 1, and the tables are still built as the book's" {
  tab = open_changed()
  tab.click("Play")
  enter_shift(tab, "G", "1")
  wait(10s)
  expect progress(tab) == "Step 1 of 30"
  expect lane_entries(tab, :horspool, ".entry") == "other 3 G 1 C 6 A 1"
  expect tab.count(css(".skip-table input")) == 4

  tab.click("Back")
  expect shown(tab, :horspool, ".entry > *") == "other 8 G 2 C 6 A 1"
  expect tab.count(css(".skip-table input")) == 0
  tab.click("Start over")
  expect shown(tab, :horspool, ".fits b") == "8"
  expect shown(tab, :horspool, ".explanation").ends_with("by 8.")
}

test "a shift that can't be used is refused with its reason, and everything stays as it was" {
  tab = open_changed()
  not_forward = "With a shift below 1, the word wouldn’t move forward."
  not_whole = "The word slides by whole characters, so a shift is a whole number."
  for (typed, reason) in [
    ("0", not_forward),
    ("-1", not_forward),
    ("2.5", not_whole),
    ("x", not_whole),
    ("", "Without a shift, the word wouldn’t know how far to slide."),
    (
      "9",
      "A shift above the book’s 8 could jump over a match, "
        + "since one can begin right after the character over the word’s end.",
    ),
  ] {
    enter_shift(tab, "other", typed)
    expect tab.texts(role(:alert)) == ["{reason} Try one from 1 to 8."]
    expect tab.value(other) == "3" and progress(tab) == "Step 10 of 30"
  }

  // The limit is the book's shift, and not the one that's there now.
  enter_shift(tab, "other", "7")
  expect tab.count(role(:alert)) == 0 and tab.value(other) == "7"
}

test "Escape, or leaving the cell, keeps the old shift" {
  tab = open_changed()
  tab.type(other, "2")
  way_out = each("escape", "tab", "click")
  if way_out == "click" { tab.click(css("h1")) } else { tab.press(way_out) }
  expect tab.value(other) == "3" and progress(tab) == "Step 10 of 30"

  // Nor does entering the number that's already there change anything.
  tab.press_in(other, "enter")
  expect tab.value(other) == "3" and progress(tab) == "Step 10 of 30"
}

test "typing in a cell sets off no shortcut" {
  tab = open_changed()
  for key in ["e", "s", "p", "left", "right"] {
    tab.press_in(other, key)
    wait(2s)
    expect progress(tab) == "Step 10 of 30"
  }
}

test "after a click, a Tab, an Enter or an Escape, what's typed replaces the number" {
  tab = open_changed()
  tab.click(other)
  for key in ["4", "enter", "tab", "x", "enter", "1", "enter", "tab", "9", "escape", "5", "enter"] {
    tab.press(key)
  }

  expect lane_entries(tab, :horspool, ".entry") == "other 4 G 1 C 5 A 1"
}

test "a second click in a cell selects its number again" {
  set_time_limit(120s)
  tab = open_tab("/")
  tab.click("Slide the word")
  for (key, totals) in [("2", "76 reads 37 attempts"), ("3", "70 reads 32 attempts")] {
    enter_shift(tab, "other", "1")
    wait(1s)
    tab.click(other)
    tab.press(key)
    tab.press("enter")
    expect tab.value(other) == key and tab.count(role(:alert)) == 0
    expect shown(see_results(tab), :horspool, ":is(.total, .count)") == totals
    tab.click("Slide the word")
  }
}

type Press = click | click_at_edge | click_on_label | double_click | tap

test "whatever was last done in a cell, and however it's pressed, typing replaces its number" {
  set_time_limit(120s)
  tab = open_tab("/")
  tab.set_frame_rate(10)
  tab.click("Slide the word")
  press = Press.all[each(0..Press.all.size)]
  histories: List<List<Text>> = [
    [],
    ["tab"],
    ["left"],
    ["1"],
    ["escape"],
    ["1", "enter"],
    ["1", "0", "enter"],
    ["0", "enter"],
  ]
  for keys in histories {
    tab.click(other)
    for key in keys { tab.press(key) }
    wait(1s)
    match press {
      :click => tab.click(other)
      :click_at_edge => {
        tab.point_at(other, 1.0, 1.0)
        tab.pointer_down()
        tab.pointer_up()
      }
      :click_on_label => tab.click(css(".method-horspool dt", text: "other"))
      :double_click => tab.double_click(other)
      :tap => tab.tap(other)
    }

    tab.press("2")
    expect tab.value(other) == "2"
    tab.click(css("h1"))
  }
}

fn marked(tab: BrowserTab) -> List<Text> { tab.texts(css(".entry:has(.own) :is(dt, .own)")) }

test "a changed entry is marked, until the book's number is typed or all are put back" {
  tab = open_changed()
  expect marked(tab) == ["other", "yours book 8"]
  mark_id = tab.attribute(other, "aria-describedby") else panic("the field doesn't name its mark")
  expect tab.texts(css("#{mark_id}")) == ["yours book 8"]
  expect tab.attribute("Shift for G", "aria-describedby") is none
  enter_shift(tab, "G", "1")
  expect marked(tab) == ["other", "yours book 8", "G", "yours book 2"]
  enter_shift(tab, "other", "8")
  expect marked(tab) == ["G", "yours book 2"] and tab.count("Book’s shifts") == 1
  tab.click("Back")
  expect marked(tab) == []

  go_to_step(tab, 10)
  tab.click("Play")
  if each(true, false) { tab.click("Book’s shifts") } else { enter_shift(tab, "G", "2") }

  wait(10s)
  expect marked(tab) == [] and not tab.is_visible("Book’s shifts")
  expect progress(tab) == "Step 1 of 30"
  expect lane_entries(tab, :horspool, ".entry") == "other 8 G 2 C 6 A 1"
}

test "the keyboard can put several shifts back, and then step on" {
  tab = open_changed()
  enter_shift(tab, "C", "2")
  tab.press_in("Book’s shifts", "enter")
  tab.press("right")
  expect marked(tab) == [] and progress(tab) == "Step 2 of 30"
}

test "on a phone, a tap on an entry's label changes the longest lesson's longest shift" {
  set_time_limit(120s)
  tab = open_window(390, 740, :finger)
  tab.type("Word to find", "a".repeat(24))
  tab.type("Passage", "")
  tab.paste("Passage", "b".repeat(3000))
  tab.tap("See what was read")
  expect shown(tab, :horspool, ".total") == "125 reads"

  tab.tap("Slide the word")
  wait(100ms)
  next_skip = css(".method-horspool button", text: "Next skip")
  expect not tab.is_disabled(next_skip)
  tab.tap(css(".method-horspool dt", text: "other"))
  tape = tab.bounding_box(css(".method-horspool .tape"))
  for key in ["0", "enter"] { tab.press(key) }
  reason = tab.bounding_box(role(:alert))
  expect 0.0 <= reason.x and reason.x + reason.width <= 390.0 and reason.y + reason.height <= 740.0
  expect tab.bounding_box(css(".method-horspool .tape")) == tape

  for key in ["1", "enter"] { tab.press(key) }
  expect marked(tab) == ["other", "yours book 24"] and tab.is_disabled(next_skip)
  expect not tab.overflows_horizontally(css("html"))
  tab.tap("See what was read")
  expect tab.texts(css(".summary tbody tr"))[2] == "Boyer–Moore–Horspool 2,977 2,977 0 23"
}
