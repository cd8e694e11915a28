import test_tabs { css }
import ../model { Sample, samples }
import ../reading { open_results }
import ../rules/tables { KmpTable }

with test_tabs

test "the scoreboard adds up each method's work" {
  tab = open_results("abxabcz", "abc")
  expect tab.texts(css(".extent"))
    == ["The passage has 7 characters, and 5 positions to try or skip."]
  expect tab.texts(css(".summary tbody tr > *")).chunks(5).map(row => row.join(" "))
    == ["Plain search 9 5 0 1", "Knuth–Morris–Pratt 7 3 2 1", "Boyer–Moore–Horspool 4 2 3 3"]
}

test "the longest passage's scoreboard has commas, and is seen without scrolling" {
  set_time_limit(120s)
  kmp_table = each(KmpTable.prefix_function, KmpTable.knuth)
  tab = Sample { passage: "a".repeat(3001), word: "a".repeat(24), kmp_table }.open()
  tab.click("See what was read")
  expect tab.texts(css(".summary tbody tr")) == [
    "Plain search 71,448 2,977 0 0",
    "Knuth–Morris–Pratt 3,000 2,977 0 0",
    "Boyer–Moore–Horspool 71,448 2,977 0 0",
  ]

  board = tab.bounding_box(css(".summary table"))
  expect 0.0 < board.y and board.y + board.height < 800.0
  for width in [901, 1024] {
    tab.resize(width, 800)
    expect not tab.overflows_horizontally(css(".summary .data-table"))
  }
}

test "the chart follows each method's reads" {
  tab = open_results("abxabcz", "abc")
  expect tab.attribute(css("polyline.method-plain"), "points") == "1,0 3,2 4,1 5,2 6,3 8,5 9,4"
  expect tab.attribute(css("polyline.method-kmp"), "points") == "1,0 3,2 4,2 5,3 7,5"
  expect tab.attribute(css("polyline.method-horspool"), "points") == "1,2 2,5 4,3"
  expect tab.texts(css(".axis span")) == ["0", "6", "1", "9"]
  expect tab.attribute(css(".chart svg"), "viewBox") == "1 -6 8 6"
}

test "each sample's scoreboard and chart are the textbook's" {
  set_time_limit(120s)
  sample = samples[each(0..samples.size)]
  tab = sample.open()
  tab.click("See what was read")
  runs = sample.runs()
  cells = tab.texts(css(".summary tbody tr > *"))
  for row, run in runs {
    tried = run.comparisons.count(comparison => comparison.is_last)
    figures = [
      Int(run.comparisons.size),
      tried,
      run.room() - tried,
      run.reads().count(count => count == 0),
    ]
    expect cells[5 * row + 1..5 * row + 5] == figures.map(figure => figure.with_commas())

    var corners = List<Text>()
    for i, comparison in run.comparisons {
      if i == 0 or run.comparisons[i - 1].is_last or comparison.is_last {
        corners.push("{i + 1},{comparison.position}")
      }
    }

    expect tab.attribute(css("polyline.method-{run.method.name}"), "points") == corners.join(" ")
  }

  (last, steps) = (runs[0].text.size - 1, model.most_steps(runs))
  expect tab.texts(css(".axis span")) == ["0", last.with_commas(), "1", steps.with_commas()]
  expect tab.attribute(css(".chart svg"), "viewBox") == "1 -{last} {steps - 1} {last}"
  expect tab.texts(css(".extent")).join("")
    == "The passage has {(last + 1).with_commas()} characters, "
      + "and {runs[0].room().with_commas()} positions to try or skip."
}
