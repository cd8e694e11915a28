import test_tabs { css }
import ../reading { drawn_at, open_at_step, shown }
import ../rules/tables { Method }

with test_tabs

test "each lane says what it compares, and which entry moves the word" {
  tab = open_at_step("ababxabab", "abab", 1)
  expect shown(tab, :plain, ".narration") == "“a” at 0 matches."
  expect shown(tab, :horspool, ".narration") == "“b” at 3 matches."
  for _ in 0..3 { tab.click("Step") }
  expect shown(tab, :plain, ".narration") == "“b” at 3 completes a match at 0. Slide 1."
  expect shown(tab, :kmp, ".narration")
    == "“b” at 3 completes a match at 0. With 4 matched, slide 2 and keep 2."
  expect shown(tab, :kmp, ".current > *") == "4 2 2" and shown(tab, :kmp, ".matches") == "1 match"

  tab.click("Step")
  expect shown(tab, :kmp, ".narration") == "“x” at 4 isn’t “a”. With 2 matched, slide 2."
  expect shown(tab, :kmp, ".word .mark-remembered") == "a b"
  expect shown(tab, :horspool, ".narration")
    == "“a” at 5 isn’t “b”. With “a” over the word’s end, slide 1."
  expect shown(tab, :horspool, ".compared.mark-differs") == "a b"
  expect shown(tab, :kmp, ".jump b") == "+2 +2"
  expect shown(tab, :kmp, ".dot-found + .index") == "0"
  expect shown(tab, :kmp, ".dot-tried + .index") == "2"
  expect shown(tab, :kmp, ".dot-skipped + .index") == "1 3"
}

test "the count is of the steps shown, and the word only moves by the entry that's lit" {
  (method, expected) = each(
    (Method.plain, "0 1 2 3 1 2 3 4 3 4 5 6 7 8"),
    (Method.kmp, "0 1 2 3 4 4 5 6 7 8"),
    (Method.horspool, "3 2 1 0 5 6 5 4 8 7 6 5"),
  )

  tab = open_at_step("ababxabab", "abab", 1)
  var compared = List<Text>(), start = 0
  while reading.progress(tab) != "Finished" {
    position = shown(tab, method, ".column:has(.compared) .index")
    if position.is_empty() {
      expect shown(tab, method, ".narration")
        == "Finished. From 6 on, there’s no room for the word."
      expect shown(tab, method, ".matches") == "2 matches"
    } else {
      compared.push(position)
      expect drawn_at(tab, method, ".word") == start
      lit = reading.lane_entries(tab, method, ".current")
      if lit.words().list() is [_, shift, ..] { start += (shift.to_int() else 0) }
    }

    expect shown(tab, method, ".comparisons").cut(' ').0 == "{compared.size}"
    tab.click("Step")
  }

  expect compared.join(" ") == expected
}

test "Next skip goes to each jump that passes over a position, until there are none" {
  tab = open_at_step("ababxabab", "abab", 1)
  next_skip = css(".method-kmp header button")
  tab.click(next_skip)
  expect reading.progress(tab) == "Step 4 of 14"
  tab.click(next_skip)
  expect reading.progress(tab) == "Step 5 of 14" and tab.is_disabled(next_skip)
}

test "a lane can be scrolled back, and returns to the word at the next step" {
  tab = open_at_step("word" + "-".repeat(96), "word", 20)
  scroll = "Scroll Boyer–Moore–Horspool"
  expect tab.attribute(css(".method-horspool .covered"), "width") == "64"
  expect tab.attribute(css(".method-horspool .found"), "d") == "M0 4h4"

  following = tab.value(scroll)
  expect tab.attribute(css(".method-horspool .in-view"), "x") == following
  tab.type(scroll, "0")
  expect shown(tab, :horspool, ".column .tile").starts_with("w o r d -")
  tab.click("Step")
  tab.click("Back")
  expect following != "0" and tab.value(scroll) == following
}

test "clicking a skip brings its character into view" {
  tab = open_at_step("-".repeat(100), "seven", 10)

  // A phone will show positions 1 to 16. What ruled out 14 is among them, but for 16 it is at 19.
  tab.resize(390, 800)
  scroll = "Scroll Boyer–Moore–Horspool"
  tab.type(scroll, "1")
  tab.click("Why was position 14 skipped?")
  expect tab.value(scroll) == "1"
  tab.click("Why was position 16 skipped?")
  expect tab.value(scroll) == "4"
}

test "dragging along the line under a tape centers the view on the pointer" {
  set_time_limit(120s)
  tab = open_at_step("-".repeat(99), "a", 1)
  tab.resize(1200, 900)
  strip = css(".method-plain .overview")
  width = tab.bounding_box(strip).width
  tab.point_at(strip, 0.1 * width, 7.0)
  tab.pointer_down()
  tab.point_at(strip, 0.3 * width, 7.0)
  tab.pointer_up()

  // This window has 40 columns, and the pointer is at position 30.
  expect tab.value("Scroll Plain search") == "10"
}
