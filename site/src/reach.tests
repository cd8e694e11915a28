// A passage can be taller than the window. These check in Chromium that what someone points at can
// still be seen and reached.
import test_tabs { BrowserTab, css, wait }
import ./model { Sample }
import ./reading { Point, center, character, progress, see_results }

with test_tabs

const tall = Sample { passage: "the quick brown fox ".repeat(75), word: "fox" }

// The panels are side by side in the first, and one above another in the rest.
const windows = [(1366, 650), (700, 540), (390, 740)]

test "a pointer that rests at a character's corner gets a story that stays still" {
  set_time_limit(120s)
  tab = see_results(tall.open_at_size(1366, 650))
  tab.click(character(:plain, 130))
  (page, box) = (tab.bounding_box(css("main")), tab.bounding_box(character(:plain, 251)))
  tab.point_at(css("main"), box.x + 7.8 - page.x, box.y - 0.94 - page.y)
  story = tab.texts(css(".caption span"))
  wait(1s)
  expect story.size == 1 and tab.texts(css(".caption span")) == story
}

type Upheaval = scroll | resize | redraw

test "whatever moves under a resting pointer, the keyboard keeps its place" {
  set_time_limit(120s)
  tab = see_results(tall.open_at_size(1366, 650))
  for upheaval in Upheaval.all {
    tab.click(character(:plain, 130))
    tab.press("right")
    before = tab.bounding_box(character(:plain, 130))
    match upheaval {
      :scroll => tab.press("pagedown")
      :resize => tab.resize(1200, 650)
      :redraw => for key in ["s", "e"] { tab.press(key) }
    }

    wait(1s)
    expect upheaval == :redraw or tab.bounding_box(character(:plain, 130)) != before
    expect tab.texts(css(".caption span")).map(story => story.cut_text(" was ").0)
      == if upheaval == :redraw { [] } else { ["“r” at 131"] }
  }
}

// A hand passes over what lies between two points, where `click` would jump.
fn glide_and_click(tab: BrowserTab, from: Point, to: Point) {
  page = tab.bounding_box(css("main"))
  for step in 1..=6 {
    part = F64(step) / 6.0
    (x, y) = (from.x + (to.x - from.x) * part, from.y + (to.y - from.y) * part)
    tab.point_at(css("main"), x - page.x, y - page.y)
  }

  tab.pointer_down()
  tab.pointer_up()
}

test "a mouse can cross the passage to See that step" {
  set_time_limit(120s)
  tab = see_results(tall.open_at_size(1366, 650))
  tab.click(character(:kmp, 49))
  glide_and_click(tab, center(tab, css(".pointed")), center(tab, "See that step"))
  expect progress(tab) == "Step 50 of 1,648"
}

test "in any window, a mouse can follow each method's character to the step that settled it" {
  set_time_limit(240s)
  (width, height) = windows[each(0..windows.size)]
  tab = see_results(tall.open_at_size(width, height))
  for run in tall.runs() {
    position = 130 + 300 * Int(run.method)
    tab.click(character(run.method, position))
    glide_and_click(tab, center(tab, css(".pointed")), center(tab, "See that step"))
    step = run.comparisons.count(made => made.start <= position)
    expect progress(tab) == "Step {step} of 1,648"
    tab.click("See what was read")
  }
}

// Whether all of it is between the bar at the top of the window and `floor`.
fn is_in_sight(tab: BrowserTab, selector: Str, floor: F64) -> Bool {
  (bar, box) = (tab.bounding_box(css(".bar")), tab.bounding_box(css(selector)))
  box.y > max(bar.y + bar.height, 0.0) - 1.0 and box.y + box.height < floor + 1.0
}

fn is_character_in_sight(tab: BrowserTab, height: Int) -> Bool {
  caption = tab.bounding_box(css(".caption:has(span)"))
  is_in_sight(tab, ".pointed", min(caption.y, F64(height)))
}

test "the page scrolls when the arrow keys pass the last line in sight" {
  set_time_limit(120s)
  tab = see_results(tall.open_at_size(1366, 650))
  tab.click(character(:plain, 0))
  floor = tab.bounding_box(css(".caption:has(span)")).y
  in_sight =
    tab.bounding_boxes(css(".method-plain .passage span")).count(box => box.y + box.height < floor)
  glide_and_click(tab, center(tab, css(".pointed")), center(tab, character(:plain, in_sight - 1)))
  tab.press("right")
  expect is_character_in_sight(tab, 650)
}

test "on a phone, See that step shows the step" {
  set_time_limit(120s)
  tab = see_results(tall.open_at_size(390, 740))
  tab.click(character(:plain, 1000))
  tab.click("See that step")
  expect is_in_sight(tab, ".lane.method-plain", 740.0)
}

test "in any window, whatever the keyboard goes to is in sight, wherever the page was scrolled" {
  set_time_limit(240s)
  (width, height) = windows[each(0..windows.size)]
  tab = see_results(tall.open_at_size(width, height))
  tab.click(character(:kmp, 700))
  for (away, arrow) in [("home", "right"), ("end", "left")] {
    tab.press(away)
    wait(1s)
    tab.press(arrow)
    expect is_character_in_sight(tab, height)
  }

  tab.press_in("See that step", "enter")
  expect is_in_sight(tab, ".lane.method-kmp", F64(height))

  // The skips come just before a lane's slider.
  for away in ["home", "end"] {
    tab.focus("Scroll Knuth–Morris–Pratt")
    tab.press("shift+tab")
    tab.press(away)
    wait(1s)
    tab.press("shift+tab")
    expect is_in_sight(tab, ".narration mark", F64(height))
    expect is_in_sight(tab, ".phantom .compared", F64(height))
  }
}

test "on a phone, tabbing to a skip shows its sentence even above KMP's tallest table" {
  set_time_limit(120s)
  word = "abcdefghijklmnopqrstuvwx"
  tab = Sample { passage: word + word, word }.open_at_size(360, 640)
  reading.go_to_step(tab, 24)
  tab.focus("Scroll Knuth–Morris–Pratt")
  for key in ["shift+tab", "end", "shift+tab"] {
    tab.press(key)
    wait(1s)
  }

  expect is_in_sight(tab, ".narration mark", 640.0)
    and is_in_sight(tab, ".phantom .compared", 640.0)
}

test "in any window, an attempt is in sight as the keyboard goes to it, and then so is its lane" {
  set_time_limit(240s)
  (width, height) = windows[each(0..windows.size)]
  tab = see_results(tall.open_at_size(width, height))
  expect not tab.overflows_horizontally(css(".attempts :is(.rows, th, td)"))
  tab.focus("Attempts by Knuth–Morris–Pratt")
  for key in ["ctrl+end", "pageup", "pageup", "up"] {
    tab.press(key)
    wait(200ms)
    expect is_in_sight(tab, ".method-kmp .is-current", F64(height))
  }

  // The page is scrolled on, until the bar would cover that row.
  tab.scroll_by(css("footer p"), 0.0, 2000.0)
  wait(1s)
  tab.press("up")
  wait(200ms)
  expect is_in_sight(tab, ".method-kmp .is-current", F64(height))

  expect not tab.overflows_horizontally(css(".attempts td"))
  tab.press("enter")
  expect is_in_sight(tab, ".lane.method-kmp", F64(height))

  // The middle of this cell is well clear of its number.
  tab.press("e")
  tab.click(css(".method-plain tbody tr:nth-of-type(3) td:nth-child(2)"))
  expect progress(tab) == "Step 3 of 1,648" and is_in_sight(tab, ".lane.method-plain", F64(height))
}
