import test_tabs { BrowserTab, css }
import ../model { Row, Run, Sample, quoted }
import ../reading { open_with, shown }
import ../rules/tables { KmpTable }

with test_tabs

test "an entry shows its clue, the clash in each shorter slide, and the slide that fits" {
  tab = open_with("abcabdabcabd", "abcabd")
  tab.type("Progress", "5")
  expect shown(tab, :kmp, ".clue .tile") == "a b c a b ?"
  expect shown(tab, :kmp, ".slid b") == "1 2 3" and shown(tab, :kmp, ".slid small") == "✕ ✕ fits"
  expect shown(tab, :kmp, ".mark-differs") == "a a" and shown(tab, :kmp, ".mark-same") == "a b"
  expect shown(tab, :kmp, ".current > *") == "5 3 2"
  expect shown(tab, :kmp, ".explanation")
    == "What if only “abcab” matched? That ends in “ab”, "
      + "which is also how the word begins. Lining those up takes a slide of 5 − 2 = 3."

  // Horspool's table is shorter, so it stays on its last entry.
  expect shown(tab, :horspool, ".badge") == "Complete" and shown(tab, :kmp, ".badge") == ""
  expect shown(tab, :horspool, ".clue .tile") == "? ? ? ? ? c"
  expect shown(tab, :horspool, ".mark-differs") == "b a"
  expect shown(tab, :horspool, ".mark-same") == "c"
    and shown(tab, :horspool, ".current > *") == "c 3"
  expect shown(tab, :horspool, ".explanation")
    == "What if “c” is over the word’s end? "
      + "The word slides by 3, which brings its nearest earlier “c” underneath."
}

test "a character that isn't in the word clashes with every letter that passes under it" {
  tab = open_with("a wordy passage", "word")
  expect shown(tab, :horspool, ".mark-differs") == "r o w"
  expect shown(tab, :horspool, ".fits b") == "4" and shown(tab, :horspool, ".mark-same") == ""
  expect shown(tab, :kmp, ".slid b") == "1"
}

test "with no overlap, the word slides past all that matched" {
  tab = open_with("a wordy passage", "word")
  tab.type("Progress", "2")
  expect shown(tab, :kmp, ".explanation")
    == "What if only “wo” matched? "
      + "The word can’t begin again inside that, so it slides past it all, by 2."
}

test "Knuth's entry shows what the failed character isn't, and the slides that it rules out" {
  tab = Sample { passage: "abababacaba", word: "ababaca", kmp_table: :knuth }.open()
  tab.type("Progress", "4")
  expect shown(tab, :kmp, ".shift") == "1 1 3 3 5 ? ? ?"
  expect shown(tab, :kmp, ".fallback") == "−1 0 −1 0 −1 ? ? ?"
  expect shown(tab, :kmp, ".clue .tile") == "a b a b not a ? ?"
  expect shown(tab, :kmp, ".slid small") == "✕ ✕ ✕ ✕ fits" and shown(tab, :kmp, ".mark-same") == ""
  for (slide, blamed) in [(1, 1), (2, 4), (3, 3), (4, 4)] {
    tile = ".rung:nth-child({slide + 2}) .mark-differs:nth-of-type({blamed - slide + 1})"
    expect shown(tab, :kmp, tile) == "a"
  }

  expect shown(tab, :kmp, ".explanation")
    == "What if “abab” matched, and the next character isn’t “a”? "
      + "What matched rules out slides 1 and 3. "
      + "The failed character rules out slides 2 and 4, which would bring “a” under it again. "
      + "A slide of 5 clears the failed character, and keeps nothing."
}

test "long tables fill with the textbook's entries, each with its own staircase and answer" {
  set_time_limit(120s)
  word = each("abracadabra", model.large.word)
  sample = Sample { passage: word, word, kmp_table: each(KmpTable.prefix_function, KmpTable.knuth) }
  tab = sample.open()
  runs = sample.runs().filter(run => run.method != :plain)
  entries = runs[0].table().size
  for filled in 1..=entries {
    expect reading.progress(tab) == "Entry {filled} of {entries}"
    for run in runs {
      rows = run.table()
      if filled > rows.size { continue }
      cells = List.filled_by(rows.size, i => if i < filled {
        run.drawn(rows[i])
      } else if run.method == :kmp {
        "{rows[i].label} ? ?"
      } else {
        "{rows[i].label} ?"
      })

      expect shown(tab, run.method, ".entry > *") == cells.join(" ")
      expect shown(tab, run.method, ".current > *") == cells[filled - 1]
      check_staircase(tab, run, rows[filled - 1])
      if run.method == :kmp and 1 < filled < entries {
        matched = quoted(run.word[..filled - 1].join(""))
        expect shown(tab, :kmp, ".explanation strong") == match sample.kmp_table {
          :prefix_function => "What if only {matched} matched?"
          :knuth => "What if {matched} matched, and the next character isn’t {quoted(run.word[filled - 1])}?"
        }
      }
    }

    tab.click("Step")
  }
}

fn check_staircase(tab: BrowserTab, run: Run, row: Row) {
  method = run.method
  expect shown(tab, method, ".slid b") == List.filled_by(row.shift, i => "{i + 1}").join(" ")
  expect shown(tab, method, ".slid small") == "✕ ".repeat(row.shift - 1) + "fits"
  expect tab.count(css(".method-{method.name} .mark-differs")) == row.shift - 1
  expect tab.name_of(css(".method-{method.name} .frame"))
    == "The first slide that fits the clue is {row.shift}."

  kept = if method == :kmp {
    (row.label.to_int() else panic("KMP's labels are counts")) - row.shift
  } else {
    0
  }

  has_failed = method == :kmp and run.kmp_table == :knuth and row.label != "{run.word.size}"
  expect shown(tab, method, ".failed")
    == if has_failed { "not {model.visible(run.word[kept + row.shift])}" } else { "" }

  answer = if has_failed and kept < 0 {
    "A slide of {row.shift} clears the failed character, and keeps nothing."
  } else if has_failed {
    "A slide of {row.shift} brings {quoted(run.word[kept])} under the failed character, "
      + "and keeps {if kept == 0 { "nothing" } else { quoted(run.word[..kept].join("")) }}."
  } else if kept > 0 {
    "ends in {quoted(run.word[..kept].join(""))}, which is also how the word begins. "
      + "Lining those up takes a slide of {row.label} − {kept} = {row.shift}."
  } else if method == :horspool and row.label != "other" {
    "slides by {row.shift}, which brings its nearest earlier “{row.label}” underneath."
  } else {
    " by {row.shift}."
  }

  expect shown(tab, method, ".explanation").ends_with(answer)
}
