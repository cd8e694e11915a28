import test_tabs { css }
import ../model { Sample, dna }
import ../reading { open_with, shown }

with test_tabs

test "KMP's table has its row for π or next, both as it's built and beside its lane" {
  (choice, label, shifts, numbers) = each(
    ("Prefix function", "π", "1 1 2 2 2 2 6 6", "— 0 0 1 2 3 0 1"),
    ("Knuth’s", "next", "1 1 3 3 5 2 7 6", "−1 0 −1 0 −1 3 −1 1"),
  )

  tab = open_with("abababacaba", "ababaca")
  tab.type("KMP table", choice)
  for (frame, panel) in [("7", "workshop"), ("8", "lane")] {
    tab.type("Progress", frame)
    expect tab.is_visible(css(".{panel}.method-kmp"))
    expect shown(tab, :kmp, ".labels > *") == "matched shift {label}"
    expect shown(tab, :kmp, ".shift") == shifts and shown(tab, :kmp, ".fallback") == numbers
    expect shown(tab, :horspool, ":is(.fallback, .labels)") == ""
  }
}

test "Knuth's numbers for the DNA word are the published ones" {
  tab = Sample { ..dna, kmp_table: :knuth }.open()
  tab.click("Slide the word")
  expect shown(tab, :kmp, ".fallback") == "−1 0 0 −1 1 −1 1 −1 1"
}

test "Ignore case decides which letters Knuth's table takes to be the same" {
  tab = Sample { passage: "abaa", word: "aA", kmp_table: :knuth }.open()
  tab.click("Slide the word")
  expect shown(tab, :kmp, ".shift") == "1 1 2"
  tab.click("Ignore case")
  tab.click("Slide the word")
  expect shown(tab, :kmp, ".shift") == "1 2 1" and shown(tab, :kmp, ".fallback") == "−1 −1 1"
}
