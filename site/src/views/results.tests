import test_tabs { css, open_tab }
import ../model { Sample, dna, samples }
import ../reading {
  character, comparison_counts, open_with, see_results, shown, skip_button, try_shift,
}
import ../rules/tables { KmpTable }

with test_tabs

test "the scoreboard adds up each method's work" {
  tab = see_results(open_with("abxabcz", "abc"))
  expect tab.texts(css(".extent"))
    == ["The passage has 7 characters, and 5 positions to try or skip."]
  expect tab.texts(css(".summary tbody tr > *")).chunks(5).map(row => row.join(" "))
    == ["Plain search 9 5 0 1", "Knuth–Morris–Pratt 7 3 2 1", "Boyer–Moore–Horspool 4 2 3 3"]
}

test "a click on a heading sorts the scoreboard by number, and a second click reverses it" {
  tab = see_results(open_tab("/"))
  rising: List<Text> = ["Boyer–Moore–Horspool 51", "Knuth–Morris–Pratt 104", "Plain search 148"]
  for expected in [rising, rising.reversed()] {
    tab.click(css(".summary th button", text: "Comparisons"))
    expect tab.texts(css(".summary tbody tr > :nth-child(-n + 2)")).join(" ") == expected.join(" ")
  }
}

test "the longest passage's scoreboard has commas, and is seen without scrolling" {
  set_time_limit(120s)
  kmp_table = each(KmpTable.prefix_function, KmpTable.knuth)
  tab = see_results(Sample { passage: "a".repeat(3001), word: "a".repeat(24), kmp_table }.open())
  expect tab.texts(css(".summary tbody tr")) == [
    "Plain search 71,448 2,977 0 0",
    "Knuth–Morris–Pratt 3,000 2,977 0 0",
    "Boyer–Moore–Horspool 71,448 2,977 0 0",
  ]

  board = tab.bounding_box(css(".summary table"))
  expect 0.0 < board.y and board.y + board.height < 800.0
  for width in [901, 1024] {
    tab.resize(width, 800)
    expect not tab.overflows_horizontally(css(".summary .data-table"))
  }
}

test "the chart follows each method's reads" {
  tab = see_results(open_with("abxabcz", "abc"))
  expect tab.attribute(css("polyline.method-plain"), "points") == "1,0 3,2 4,1 5,2 6,3 8,5 9,4"
  expect tab.attribute(css("polyline.method-kmp"), "points") == "1,0 3,2 4,2 5,3 7,5"
  expect tab.attribute(css("polyline.method-horspool"), "points") == "1,2 2,5 4,3"
  expect tab.texts(css(".axis span")) == ["0", "6", "1", "9"]
  expect tab.attribute(css(".chart svg"), "viewBox") == "1 -6 8 6"
}

test "each sample's scoreboard and chart are the textbook's" {
  set_time_limit(120s)
  sample = samples[each(0..samples.size)]
  tab = see_results(sample.open())
  runs = sample.runs()
  cells = tab.texts(css(".summary tbody tr > *"))
  for row, run in runs {
    tried = run.comparisons.count(comparison => comparison.is_last)
    figures = [
      Int(run.comparisons.size),
      tried,
      run.room() - tried,
      run.reads().count(count => count == 0),
    ]
    expect cells[5 * row + 1..5 * row + 5] == figures.map(figure => figure.with_commas())

    var corners = List<Text>()
    for i, comparison in run.comparisons {
      if i == 0 or run.comparisons[i - 1].is_last or comparison.is_last {
        corners.push("{i + 1},{comparison.position}")
      }
    }

    expect tab.attribute(css("polyline.method-{run.method.name}"), "points") == corners.join(" ")
  }

  (last, steps) = (runs[0].text.size - 1, model.most_steps(runs))
  expect tab.texts(css(".axis span")) == ["0", last.with_commas(), "1", steps.with_commas()]
  expect tab.attribute(css(".chart svg"), "viewBox") == "1 -{last} {steps - 1} {last}"
  expect tab.texts(css(".extent")).join("")
    == "The passage has {(last + 1).with_commas()} characters, "
      + "and {runs[0].room().with_commas()} positions to try or skip."
}

test "every result follows a changed shift, and the scoreboard gives the book's count too" {
  set_time_limit(120s)
  tab = see_results(dna.open())
  try_shift(tab, "other", "3")
  tab.click("See what was read")
  expect comparison_counts(tab) == ["30", "19", "25"]
  expect tab.texts(css(".summary tbody tr"))[2] == "Boyer–Moore–Horspool 25 10 7 9"
  expect tab.texts(css(".remark"))
    == ["Horspool used your shifts. With the book’s, it makes 21 comparisons."]
  expect tab.attribute(css("polyline.method-horspool"), "points")
    == "1,7 2,8 4,6 5,10 9,6 10,12 17,5 18,14 19,15 20,18 21,19 23,17 24,21 25,22"
  expect shown(tab, :horspool, ".shade-unread") == "G C A T C T A T G"

  rows = [
    "0→1→failed at 7→A→1", "1→3→failed at 6→G→2", "3→5→failed at 6→G→2", "5→8→match→G→2",
    "7→1→failed at 14→A→1", "8→1→failed at 15→other→3", "11→1→failed at 18→A→1",
    "12→3→failed at 17→G→2", "14→1→failed at 21→A→1", "15→1→failed at 22→C→6",
  ]
  expect tab.texts(css(".method-horspool tbody tr")) == rows.map(row => row.replace("→", " "))
  tab.click(css(".method-horspool .copying button"))
  lines = (tab.copied() else panic("nothing was copied")).lines()
  expect lines[1..].join("\n") == rows.join("\n").replace("→", "\t")

  tab.click(character(:horspool, 10))
  tab.click("See that step")
  tab.click(skip_button(:horspool, 10))
  expect reading.progress(tab) == "Step 19 of 30" and shown(tab, :horspool, ".latest") == "+3"
  expect shown(tab, :horspool, ".narration")
    == "A match at 10 would need “G” at 15, but the search had already read “T” there."
}

test "changes add up, and the scoreboard's remark goes with the last of them" {
  set_time_limit(120s)
  tab = see_results(dna.open())
  try_shift(tab, "other", "3")
  tab.click("See what was read")
  try_shift(tab, "G", "1")
  tab.click("See what was read")
  expect shown(tab, :horspool, "td:first-child") == "0 1 2 3 4 5 6 9 10 16"
  expect shown(tab, :horspool, ".total") == "24 reads"
  try_shift(tab, "other", "8")
  tab.click("See what was read")
  expect shown(tab, :horspool, ".total") == "22 reads" and tab.count(css(".remark")) == 1
  for label in ["Slide the word", "Book’s shifts", "See what was read"] { tab.click(label) }
  expect shown(tab, :horspool, ".total") == "21 reads" and tab.count(css(".remark")) == 0
}
