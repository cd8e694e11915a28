// Helpers for the page tests.
import test_tabs { BrowserTab, css, open_blank_tab, open_tab }
import ./rules/tables { Method }

pub fn open_with(passage: Str, word: Str) -> BrowserTab {
  tab = open_tab("/")
  tab.type("Passage", passage)
  tab.type("Word to find", word)
  tab
}

pub type Pointer = mouse | finger

// A touch screen has to be there before the page loads.
pub fn open_window(width: Int, height: Int, pointer: Pointer) -> BrowserTab {
  tab = open_blank_tab()
  if pointer == :finger { tab.add_touch_screen() }
  tab.resize(width, height)
  tab.visit("/")
  tab
}

// The texts that match a selector in one method's panel, with a space between them.
pub fn shown(tab: BrowserTab, method: Method, selector: Str) -> Text {
  tab.texts(css(".method-{method.name} {selector}")).join(" ")
}

pub fn progress(tab: BrowserTab) -> Text { tab.texts(css(".progress")).join("") }

pub fn open_at_step(passage: Str, word: Str, step_number: Int) -> BrowserTab {
  tab = open_with(passage, word)
  tab.click("Slide the word")
  for _ in 1..step_number { tab.click("Step") }
  tab
}

// The slider counts from 0, and KMP's table has one more entry than the word has characters.
pub fn go_to_step(tab: BrowserTab, step_number: Int) {
  tab.type("Progress", "{tab.value("Word to find").char_count() + step_number}")
}

// The position at which an element is drawn on one method's tape.
pub fn drawn_at(tab: BrowserTab, method: Method, selector: Str) -> Int? {
  style = try tab.attribute(css(".method-{method.name} {selector}"), "style")
  (try style.strip_prefix("--at:")).replace(";", "").trim().to_int()
}

// This returns the same tab, so that it can be wrapped around opening one or reading one.
pub fn see_results(tab: BrowserTab) -> BrowserTab {
  tab.click("See what was read")
  tab
}

// From any chapter, this goes to Horspool's lane and enters a shift there.
pub fn try_shift(tab: BrowserTab, label: Str, typed: Str) {
  tab.click("Slide the word")
  enter_shift(tab, label, typed)
}

pub fn enter_shift(tab: BrowserTab, label: Str, typed: Str) {
  tab.type("Shift for {label}", typed)
  tab.press("enter")
}

// The entries that match a selector in a lane's table. Horspool's shifts are in fields there.
pub fn lane_entries(tab: BrowserTab, method: Method, selector: Str) -> Text {
  if method != :horspool { return shown(tab, method, "{selector} > *") }
  tab.texts(css(".method-horspool {selector} dt"))
    .map(label => "{label} {tab.value("Shift for {label}")}")
    .join(" ")
}

// The scoreboard's column of comparisons.
pub fn comparison_counts(tab: BrowserTab) -> List<Text> {
  tab.texts(css(".summary tbody tr > :nth-child(2)"))
}

// A target in one method's shaded passage. With a `class`, it matches only if it has that too.
pub fn character(method: Method, position: Int, class: Str? = none) -> Text {
  selector = ".method-{method.name} .passage span:nth-of-type({position + 1})"
  css(if class is some(name) { "{selector}.{name}" } else { selector })
}

// A target on one method's tape.
pub fn skip_button(method: Method, position: Int) -> Text {
  css(".method-{method.name} [aria-label='Why was position {position} skipped?']")
}

// A place in the window, in pixels from its top left corner.
pub data Point { x: F64, y: F64 }

pub fn center(tab: BrowserTab, target: Str) -> Point {
  box = tab.bounding_box(target)
  Point { x: box.x + box.width / 2.0, y: box.y + box.height / 2.0 }
}
