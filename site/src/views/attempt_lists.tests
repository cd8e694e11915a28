import test_tabs { BrowserTab, css, open_tab, wait }
import ../model { Sample }
import ../reading { drawn_at, progress, see_results, shown }
import ../rules/tables { KmpTable, Method }

with test_tabs

const short = Sample { passage: "aaacaaab", word: "aaab", kmp_table: :knuth }
const kmp_list = "Attempts by Knuth–Morris–Pratt"

fn rows(tab: BrowserTab, method: Method) -> List<Text> {
  tab.texts(css(".method-{method.name} tbody tr"))
}

test "each method lists its attempts under the five headings" {
  tab = see_results(short.open())
  expect shown(tab, :kmp, "th") == "Position Comparisons Result Entry Shift"
  expect rows(tab, :kmp) == ["0 4 failed at 3 3 1", "1 1 failed at 3 2 3", "4 4 match 4 4"]
  expect tab.texts(css(".count")) == ["5 attempts", "3 attempts", "2 attempts"]
  for run in short.runs() {
    expect rows(tab, run.method) == run.attempts().map(cells => cells.join(" "))
  }
}

test "a click on any cell goes to that attempt's first comparison, paused" {
  tab = see_results(short.open())
  tab.click(css(".method-kmp tbody tr:nth-of-type(3) td:nth-child({each(1..6)}) button"))
  wait(10s)
  expect progress(tab) == "Step 6 of 14" and drawn_at(tab, :kmp, ".word") == 4
}

test "the keyboard can choose every row, and then step on from there" {
  set_time_limit(120s)
  tab = see_results(short.open())
  for run in short.runs() {
    for row, cells in run.attempts() {
      tab.focus("Attempts by {methods.title(run.method)}")
      for _ in 0..row { tab.press("down") }
      tab.press("enter")
      first =
        run.comparisons.find_where(made => "{made.start}" == cells[0]) else panic("it stood there")
      expect progress(tab) == "Step {first + 1} of 14"
      tab.press("right")
      expect progress(tab) == "Step {first + 2} of 14"
      tab.press("e")
    }
  }
}

test "after a click or a tap on a row, the arrows step on, even if a field had the focus" {
  tab = see_results(short.open())
  tab.focus("Passage")
  row = css(".method-kmp tbody tr:nth-of-type(3)")
  if each(true, false) { tab.click(row) } else { tab.tap(row) }
  tab.press("right")
  expect progress(tab) == "Step 7 of 14"
}

test "in a list, Left doesn't step back out of the chapter" {
  tab = see_results(short.open())
  for key in ["left", "right", "left"] { tab.press_in(kmp_list, key) }
  expect progress(tab) == "Finished"
}

test "the longest lists take little room and one Tab, and their last row can be copied and chosen" {
  set_time_limit(240s)
  kmp_table = each(KmpTable.prefix_function, KmpTable.knuth)
  tab = see_results(Sample { passage: "a".repeat(3001), word: "a".repeat(24), kmp_table }.open())
  expect tab.bounding_box(css(".attempts")).height < 600.0 and tab.count(css(".attempts tr")) < 200
  expect tab.texts(css(".count")) == List.filled(3, "2,977 attempts")

  tab.scroll_by(css(".method-plain .rows"), 0.0, 1000000.0)
  wait(1s)
  expect rows(tab, :plain).last() == "2976 24 match always 1"

  tab.press_in("Attempts by Plain search", "tab")
  tab.press("enter")
  lines = (tab.copied() else panic("nothing was copied")).lines()
  expect lines.size == 2978 and lines.last() == "2976\t1\tmatch\t24\t1"

  tab.press("tab")
  expect tab.is_focused(kmp_list)
  tab.press("ctrl+end")
  expect rows(tab, :kmp).last() == "2976 1 match 24 1"
  tab.press("enter")
  expect progress(tab) == "Step 3,000 of 71,448"
}

test "after scrolling, a slow click chooses the row under the pointer, even at the list's edge" {
  set_time_limit(120s)
  tab = see_results(Sample { passage: "-".repeat(200), word: "a" }.open())
  list = css(".method-kmp .rows")
  for y in [36.0, 150.0, 357.0] {
    tab.scroll_by(list, 0.0, 2000.0)
    wait(1s)
    tab.point_at(list, 120.0, y)
    position = shown(tab, :kmp, "tr:hover td:first-child").to_int() else panic("no row is there")
    tab.pointer_down()
    wait(200ms)
    tab.point_at(list, 122.0, y)
    tab.pointer_up()
    expect progress(tab) == "Step {position + 1} of 200"
    tab.press("e")
  }
}

test "Copy attempts copies the headings and that method's rows, and says so" {
  kmp_table = each(KmpTable.prefix_function, KmpTable.knuth)
  tab = see_results(Sample { passage: "bananana", word: "anana", kmp_table }.open())
  expect tab.texts(css(".copying button")) == List.filled(3, "Copy attempts")
  tab.click(css(".method-kmp .copying button"))
  expect tab.copied()
    == "Position\tComparisons\tResult\tEntry\tShift\n"
      + "0\t1\tfailed at 0\t0\t1\n"
      + "1\t5\tmatch\t5\t2\n"
      + "3\t2\tmatch\t5\t2\n"
  expect shown(tab, :kmp, ".copying span") == "Copied."
    and shown(tab, :plain, ".copying span") == ""
}

test "the notice of a copy is there after three seconds, and gone after six" {
  tab = see_results(open_tab("/"))
  tab.click(css(".method-kmp .copying button"))
  wait(3s)
  expect shown(tab, :kmp, ".copying span") == "Copied."
  wait(3s)
  expect shown(tab, :kmp, ".copying span") == ""
}

type RefusingCopier {}

RefusingCopier is Copier {
  fn write(self, _text: Str) -> Copier.write { :refused }
}

test "the page says when the browser won't copy" with Copier = RefusingCopier {} {
  tab = see_results(short.open())
  tab.click(css(".method-kmp .copying button"))
  wait(1m)
  expect shown(tab, :kmp, ".copying span") == "The browser didn’t allow it."
}
