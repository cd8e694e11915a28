// Reads the lanes back, and compares them with the textbook's searches.
import test_tabs { BrowserTab, css, open_tab }
import ../model { Comparison, Run, Sample, dna, samples, visible }
import ../reading { drawn_at, go_to_step, lane_entries, progress, shown }
import ../rules/tables { KmpTable }

with test_tabs

test "in Horspool's worst case, Step goes on after the others finish, to its 294th comparison" {
  tab = open_tab("/")
  tab.click("Horspool’s worst case")
  for step in [42, 48, 49, 293, 294] {
    go_to_step(tab, step - 1)
    tab.click("Step")
    expect tab.texts(css(".comparisons"))
      == [48, 42, 294].map(total => min(step, total).with_noun("comparison", "comparisons"))
  }

  tab.click("Step")
  expect progress(tab) == "Finished"
}

test "each sample's lanes are right in the middle of their searches, and at the end" {
  set_time_limit(120s)
  sample = samples[each(0..samples.size)]
  tab = sample.open()
  runs = sample.runs()
  last = model.most_steps(runs)
  for run in runs {
    total = run.comparisons.size
    for step in [total / 2, total, min(total + 1, last)] {
      go_to_step(tab, step)
      expect progress(tab) == "Step {step.with_commas()} of {last.with_commas()}"
      check_lane(tab, run, step)
    }
  }
}

test "every lane is right at every step of a short lesson" {
  set_time_limit(120s)

  // The last jump of "cac" passes a position where the word wouldn't fit, which isn't a skip.
  (passage, word) = each(
    ("x", "x"),
    ("cac", "ac"),
    ("aaaa", "aa"),
    ("abc", "zz"),
    (" a a  a ", " a "),
    ("aabaabaaab", "aabaaa"),
  )
  sample = Sample { passage, word, kmp_table: each(KmpTable.prefix_function, KmpTable.knuth) }
  tab = sample.open()
  tab.click("Slide the word")
  runs = sample.runs()
  for step in 1..=model.most_steps(runs) {
    for run in runs { check_lane(tab, run, step) }
    tab.click("Step")
  }

  expect progress(tab) == "Finished"
}

test "Horspool's lane follows a student's shifts at every step, even past the book's last" {
  set_time_limit(120s)
  sample = each(
    Sample { ..dna, changed: [("other", 3)] },
    Sample { passage: "b ab a-a a a b a", word: "xb a", changed: [("other", 1), ("b", 1)] },
  )
  tab = sample.open()
  run = sample.runs()[2]
  for step in 1..=run.comparisons.size {
    expect progress(tab) == "Step {step} of {model.most_steps(sample.runs())}"
    check_lane(tab, run, step)
    tab.click("Step")
  }
}

test "a long lesson's lanes are right with every shift changed that can be" {
  set_time_limit(120s)
  sample = Sample { ..model.large, changed: [("other", 17), (" ", 5)] }
  tab = sample.open()
  runs = sample.runs()
  total = runs[2].comparisons.size
  for step in [total / 10, total / 2, total] {
    go_to_step(tab, step)
    for run in runs { check_lane(tab, run, step) }
  }
}

fn check_lane(tab: BrowserTab, run: Run, step: Int) {
  method = run.method
  made = run.comparisons[..min(step, run.comparisons.size)]
  jumps = made.filter(comparison => comparison.is_last)
  found = jumps.filter(jump => run.occurs_at(jump.start))
  expect shown(tab, method, ".comparisons") == made.size.with_noun("comparison", "comparisons")
  expect shown(tab, method, ".matches") == found.size.with_noun("match", "matches")
  expect tab.attribute(css(".method-{method.name} .found"), "d")
    == found.map(jump => "M{jump.start} 4h{run.word.size}").join("")
  expect lane_entries(tab, method, ".entry") == run.table().map(row => run.drawn(row)).join(" ")

  latest = made[made.size - 1]
  expect drawn_at(tab, method, ".word") == latest.start
  expect shown(tab, method, ".word .tile") == run.word.map(letter => visible(letter)).join(" ")
  covered = if step == made.size { latest.start } else { run.text.size }
  expect tab.attribute(css(".method-{method.name} .covered"), "width") == "{covered}"
  if step == made.size {
    check_comparison(tab, run, latest)
    check_marks(tab, run, made.filter(comparison => comparison.start == latest.start))
  } else {
    expect shown(tab, method, ".narration")
      == "Finished. From {run.room()} on, there’s no room for the word."
    expect shown(tab, method, ".compared") == ""
  }

  check_tape(tab, run, jumps)
}

fn check_comparison(tab: BrowserTab, run: Run, made: Comparison) {
  (above, below) = (run.text[made.position], run.word[made.position - made.start])
  mark = if above == below { "same" } else { "differs" }
  expect drawn_at(tab, run.method, ".column:has(.compared)") == made.position
  expect shown(tab, run.method, ".compared.mark-{mark}") == "{visible(above)} {visible(below)}"
  expect shown(tab, run.method, ".narration") == run.narration(made)
  expect lane_entries(tab, run.method, ".current")
    == (run.row_for(made).map(row => run.drawn(row)) else "")
}

// The word and the passage both show what this attempt has compared, and what KMP kept from before.
fn check_marks(tab: BrowserTab, run: Run, attempt: [Comparison]) {
  start = attempt[0].start
  compared = attempt.map(made => made.position).sorted()
  kept = if run.method == :kmp { compared[0] - start } else { 0 }
  for (mark, positions) in [
    ("same", compared.filter(position => run.text[position] == run.word[position - start])),
    ("differs", compared.filter(position => run.text[position] != run.word[position - start])),
    ("remembered", List.filled_by(kept, offset => start + offset)),
  ] {
    expect shown(tab, run.method, ".column:has(.mark-{mark}) .index")
      == positions.map(position => "{position}").join(" ")
    expect shown(tab, run.method, ".word .mark-{mark}")
      == positions.map(position => visible(run.word[position - start])).join(" ")
  }
}

// Only the columns near the view are drawn, so this begins by asking which those are.
fn check_tape(tab: BrowserTab, run: Run, jumps: [Comparison]) {
  method = run.method
  from = drawn_at(tab, method, ".column:first-child") else panic("the tape has no columns")
  to = from + tab.count(css(".method-{method.name} .column"))
  var columns = List<Text>(), found = List<Text>(), tried = List<Text>(), skipped = List<Text>()
  for position in from..to {
    if jumps.last_where(jump => jump.start <= position) is some(jump)
        and run.row_for(jump) is some(row) {
      if position == jump.start {
        if row.shift > 1 { columns.push("+{row.shift}") }
        if run.occurs_at(position) { found.push("{position}") } else { tried.push("{position}") }
      } else if position < min(jump.start + row.shift, run.room()) {
        skipped.push("{position}")
      }
    }

    columns.push("{position} {visible(run.text[position])}")
  }

  expect shown(tab, method, ".column") == columns.join(" ")
  expect shown(tab, method, ".dot-found + .index") == found.join(" ")
  expect shown(tab, method, ".dot-tried + .index") == tried.join(" ")
  expect shown(tab, method, ".dot-skipped + .index") == skipped.join(" ")
  expect shown(tab, method, ".column:has(button) .index") == skipped.join(" ")
}
