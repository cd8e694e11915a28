// Helpers for the page tests.
import test_tabs { BrowserTab, css, open_tab }
import ./rules/tables { Method }

pub fn open_with(passage: Str, word: Str) -> BrowserTab {
  tab = open_tab("/")
  tab.type("Passage", passage)
  tab.type("Word to find", word)
  tab
}

// The texts that match a selector in one method's panel, with a space between them.
pub fn shown(tab: BrowserTab, method: Method, selector: Str) -> Text {
  tab.texts(css(".method-{method.name} {selector}")).join(" ")
}

pub fn progress(tab: BrowserTab) -> Text { tab.texts(css(".progress")).join("") }
