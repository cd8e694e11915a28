// The bar's controls are pressed again and again without looking, so these check in Chromium that
// they stay where they were aimed at.
import test_tabs { BrowserTab, css, open_blank_tab, wait }
import ../reading { center, enter_shift, progress, shown }

with test_tabs

type Pointer = mouse | finger

fn open_window(width: Int, height: Int, pointer: Pointer) -> BrowserTab {
  tab = open_blank_tab()
  if pointer == :finger { tab.add_touch_screen() }
  tab.resize(width, height)
  tab.visit("/")
  tab
}

// Presses whatever is at a point of the window, and waits a second.
fn press_at(tab: BrowserTab, point: (F64, F64), pointer: Pointer) {
  page = tab.bounding_box(css("main"))
  (x, y) = (point.0 - page.x, point.1 - page.y)
  match pointer {
    :mouse => {
      tab.point_at(css("main"), x, y)
      tab.pointer_down()
      tab.pointer_up()
    }
    :finger => {
      tab.finger_down(css("main"), x, y)
      tab.finger_up()
    }
  }

  wait(1s)
}

fn press(tab: BrowserTab, control: Str, pointer: Pointer, times: Int = 1) {
  point = center(tab, control)
  for _ in 0..times { press_at(tab, point, pointer) }
}

test "Back twice from the last chapter keeps a changed shift, and Step twice returns" {
  set_time_limit(120s)
  (width, height, pointer) = each((1440, 900, Pointer.mouse), (820, 1180, Pointer.finger))
  tab = open_window(width, height, pointer)
  press(tab, "Slide the word", pointer)
  enter_shift(tab, "other", "3")
  press(tab, "See what was read", pointer)
  press(tab, "Back", pointer, times: 2)
  expect progress(tab) == "Step 147 of 148"
  expect tab.value("Shift for other") == "3"
  expect shown(tab, :horspool, ".comparisons") == "70 comparisons"
  press(tab, "Step", pointer, times: 2)
  expect progress(tab) == "Finished"
}

test "Back twice from the first step shows the tables, and Step twice returns" {
  set_time_limit(120s)
  tab = open_window(1366, 768, :mouse)
  press(tab, "Slide the word", :mouse)
  press(tab, "Back", :mouse, times: 2)
  expect progress(tab) == "Entry 11 of 12" and tab.value("Word to find") == "abracadabra"
  bar = tab.bounding_box(css(".bar"))
  for table in tab.bounding_boxes(css(".skip-table")) {
    expect bar.y + bar.height <= table.y and table.y + table.height <= 768.0
  }

  press(tab, "Step", :mouse, times: 2)
  expect progress(tab) == "Step 1 of 148"
}
