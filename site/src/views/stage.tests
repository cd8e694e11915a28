// The bar's controls are pressed again and again without looking, so these check in Chromium that
// they stay where they were aimed at.
import test_tabs { BrowserTab, css, wait }
import ../reading { Point, Pointer, center, enter_shift, open_window, progress, shown }

with test_tabs

// Presses whatever is at a point of the window, and waits a second.
fn press_at(tab: BrowserTab, point: Point, pointer: Pointer) {
  page = tab.bounding_box(css("main"))
  (x, y) = (point.x - page.x, point.y - page.y)
  match pointer {
    :mouse => {
      tab.point_at(css("main"), x, y)
      tab.pointer_down()
      tab.pointer_up()
    }
    :finger => {
      tab.finger_down(css("main"), x, y)
      tab.finger_up()
    }
  }

  wait(1s)
}

fn press(tab: BrowserTab, control: Str, pointer: Pointer, times: Int = 1) {
  point = center(tab, control)
  for _ in 0..times { press_at(tab, point, pointer) }
}

test "Back twice from the last chapter keeps a changed shift, and Step twice returns" {
  set_time_limit(120s)
  (width, height, pointer) = each((1440, 900, Pointer.mouse), (820, 1180, Pointer.finger))
  tab = open_window(width, height, pointer)
  press(tab, "Slide the word", pointer)
  enter_shift(tab, "other", "3")
  press(tab, "See what was read", pointer)
  press(tab, "Back", pointer, times: 2)
  expect progress(tab) == "Step 147 of 148"
  expect tab.value("Shift for other") == "3"
  expect shown(tab, :horspool, ".comparisons") == "70 comparisons"
  press(tab, "Step", pointer, times: 2)
  expect progress(tab) == "Finished"
}

test "Back twice from the first step shows the tables, and Step twice returns" {
  set_time_limit(120s)
  tab = open_window(1366, 768, :mouse)
  press(tab, "Slide the word", :mouse)
  press(tab, "Back", :mouse, times: 2)
  expect progress(tab) == "Entry 11 of 12" and tab.value("Word to find") == "abracadabra"
  bar = tab.bounding_box(css(".bar"))
  for table in tab.bounding_boxes(css(".skip-table")) {
    expect bar.y + bar.height <= table.y and table.y + table.height <= 768.0
  }

  press(tab, "Step", :mouse, times: 2)
  expect progress(tab) == "Step 1 of 148"
}

// This is from stage.css.
const least_height_to_stick = 520

// The bar sticks to the top of all but the last two. The tallest has room for a whole chapter.
const windows = [
  (1440, 900, Pointer.mouse), (1024, 768, Pointer.mouse), (2560, 1300, Pointer.mouse),
  (820, 1180, Pointer.finger), (360, 740, Pointer.finger), (920, 510, Pointer.mouse),
  (844, 390, Pointer.finger),
]

// Each of these changes the chapter, though Play takes a moment to.
const crossings = [
  (Frame.searching(1), "Back"), (Frame.finished, "Back"), (Frame.finished, "Replay"),
  (Frame.building(2), "Step"), (Frame.searching(12), "Step"),
  (Frame.building(2), "Play"), (Frame.searching(12), "Play"),
]

type Scroll = least | halfway | most

// This goes only as far as leaves the control's middle in the window.
fn scroll(tab: BrowserTab, control: Str, how_far: Scroll, height: Int) {
  wheel(tab, -9000.0)
  below = center(tab, control).y
  least = max(below - F64(height - 4), 0.0)
  most = if height < least_height_to_stick { below - 4.0 } else { 9000.0 }
  wheel(tab, match how_far {
    :least => least
    :halfway => (least + below) / 2.0
    :most => most
  })
}

fn wheel(tab: BrowserTab, distance: F64) {
  tab.scroll_by(css("main"), 0.0, distance)
  wait(200ms)
}

// These are their middles, in tenths of a pixel, since a button shrinks a little while it's
// pressed.
fn button_places(tab: BrowserTab) -> List<(F64, F64)> {
  tab.bounding_boxes(css(".bar button")).map(
    box => ((10.0 * box.x + 5.0 * box.width).round(), (10.0 * box.y + 5.0 * box.height).round())
  )
}

test "in any window, however it's scrolled, no button moves as a press changes the chapter" {
  set_time_limit(240s)
  (width, height, pointer) = windows[each(0..windows.size)]
  tab = open_window(width, height, pointer)

  // A word of one letter has the shortest chapters.
  lesson = Lesson("bananabanana", "a")
  tab.type("Passage", "bananabanana")
  tab.type("Word to find", "a")
  tab.type("Speed", "Fast")
  tab.set_frame_rate(10)
  for (frame, control) in crossings {
    for how_far in Scroll.all {
      tab.type("Progress", "{lesson.index_of(frame)}")
      scroll(tab, control, how_far, height)
      before = button_places(tab)
      press(tab, control, pointer)
      expect tab.value("Progress") != "{lesson.index_of(frame)}"
      expect button_places(tab) == before

      // A test's window hides its scrollbar, which would move them sideways if it came and went.
      expect tab.bounding_box(css("main")).height > F64(height)
    }
  }
}

// A browser may draw any number of frames between a press, its release and its click, and it sends
// the click to whatever is under a finger by then.
test "until a control of the bar is clicked, no press or release on it moves anything" {
  set_time_limit(120s)
  tab = open_window(390, 800, :mouse)
  tab.click("Step")
  (before, elsewhere) = (button_places(tab), css("h1"))
  for control in Chapter.all.map(chapter => chapter.title) + ["Back", "Play", "Step"] {
    for (pressed, released) in [(control, elsewhere), (elsewhere, control)] {
      tab.hover(pressed)
      tab.pointer_down()
      wait(300ms)
      expect button_places(tab) == before
      tab.hover(released)
      tab.pointer_up()
      wait(300ms)
      expect button_places(tab) == before
    }
  }
}

test "on a phone, a tap on a chapter's tab scrolls to the chapter, and the arrows step through it" {
  set_time_limit(120s)
  tab = open_window(390, 800, :finger)
  press(tab, "Slide the word", :finger)
  expect tab.bounding_box(css(".bar")).y < 1.0
  tab.press("right")
  expect progress(tab) == "Step 2 of 148"
}
