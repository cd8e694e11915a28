// The drawings make their point by lining things up, so these tests measure them in Chromium.
import test_tabs { css, open_tab, wait }
import ./model { Sample }
import ./reading { center, open_at_step, open_window, open_with, skip_button }
import ./rules/tables { Method }
import ./views/stage { Chapter }

with test_tabs

fn is_near(a: F64, b: F64) -> Bool { (a - b).abs() < 1.0 }

test "each clash in a staircase is under the clue that it contradicts" {
  set_time_limit(120s)
  word = each("word", "abcdefghijklmnopqrstuvwx")
  tab = open_with("a wordy passage, and a long one", word)
  wait(2s)
  clue = center(tab, css(".method-horspool .known")).x
  for rung in 3..=word.size + 1 {
    clash = center(tab, css(".method-horspool .rung:nth-child({rung}) .mark-differs")).x
    expect is_near(clash, clue)
  }
}

test "far into a passage, the comparison is in view and the arc ends where the word will land" {
  set_time_limit(120s)

  // Horspool is at 70, and is about to jump to 75, where the match is.
  tab = open_at_step("-".repeat(75) + "seven", "seven", 15)
  wait(1s)
  compared = center(tab, css(".method-horspool .column .compared")).x
  tape = tab.bounding_box(css(".method-horspool .tape"))
  expect tape.x < compared < tape.x + tape.width
  expect is_near(center(tab, css(".method-horspool .word .compared")).x, compared)

  arc = tab.bounding_box(css(".method-horspool .latest"))
  expect is_near(arc.x, center(tab, css(".method-horspool .word .tile:first-child")).x)
  landing = center(tab, css(".method-horspool .column:has(.compared) + *")).x
  expect is_near(arc.x + arc.width, landing)
}

test "the longest arc spans its whole jump, and a skip's clash is under its character" {
  set_time_limit(120s)
  tab = open_at_step("-".repeat(60), "abcdefghijklmnopqrstuvwx", 1)
  tab.click("Why was position 12 skipped?")
  wait(1s)
  arc = tab.bounding_box(css(".method-horspool .latest"))
  expect is_near(arc.x, center(tab, css(".method-horspool .column:nth-child(1)")).x)
  expect is_near(arc.x + arc.width, center(tab, css(".method-horspool .column:nth-child(25)")).x)
  expect is_near(center(tab, css(".phantom .compared")).x, center(tab, css(".witness .tile")).x)
}

test "in a narrow window, a pointer on a skip's dot keeps its explanation" {
  set_time_limit(120s)
  tab = open_at_step("-".repeat(30), "word", 1)
  tab.resize(260, 2400)
  wait(1s)
  (page, dot) = (tab.bounding_box(css("main")), tab.bounding_boxes(css(".column .dot-skipped"))[0])
  tab.point_at(css("main"), dot.x + 5.0 - page.x, dot.y + 5.0 - page.y)
  wait(1s)
  expect tab.texts(css(".witness .index")) == ["3"]
}

test "at any width, the tapes stay still while a skip is explained" {
  set_time_limit(120s)
  word = "abcdefghijklmnopqrstuvwx"
  tab = open_at_step(word + word, word, 24)
  for width in [260, 300, 360, 641, 900, 1201, 1240, 1280, 1320] {
    tab.resize(width, 3000)
    tab.focus("Step")
    before = tab.bounding_boxes(css(".tape"))
    for method in [Method.kmp, Method.horspool] {
      tab.focus(skip_button(method, 12))
      expect tab.count(css(".phantom")) == 1
      expect tab.bounding_boxes(css(".tape")) == before

      // Nor does the sentence run into the table.
      sentence = tab.bounding_box(css(".narration mark"))
      table = tab.bounding_box(css(".method-{method.name} .skip-table"))
      expect sentence.x + sentence.width <= table.x or sentence.y + sentence.height <= table.y
    }
  }
}

test "on a phone, the position numbers are big enough to read, apart, and over their characters" {
  set_time_limit(120s)
  (word_size, text_size, spacing) = each((24, 60, 5), (24, 3000, 5), (4, 3000, 5), (4, 1000, 1))
  tab = Sample { passage: "-".repeat(text_size), word: "a".repeat(word_size) }.open_at_size(
    360,
    740,
  )
  reading.go_to_step(tab, text_size - word_size)
  wait(1s)
  labels = css(".method-plain .index span")
  numbers = tab.texts(labels).map(label => label.to_int() else panic("a label is a number"))
  boxes = tab.bounding_boxes(labels)
  expect numbers.size >= 6
  for i in 1..numbers.size {
    expect numbers[i] == numbers[i - 1] + spacing
      and boxes[i - 1].x + boxes[i - 1].width < boxes[i].x
    expect boxes[i].width >= 5.5 * F64("{numbers[i]}".size)
  }

  first = reading.drawn_at(tab, :plain, ".column:first-child") else panic("the tape has no columns")
  tile = ".method-plain .column:nth-child({numbers[0] - first + 1}) .tile"
  expect is_near(boxes[0].x + boxes[0].width / 2.0, center(tab, css(tile)).x)

  // A tile stays in line whether it has a number or not.
  tiles = tab.bounding_boxes(css(".method-plain .column .tile"))
  expect tiles.all(box => is_near(box.y, boxes[0].y + boxes[0].height))
}

test "every chapter fits a phone, even with the longest word" {
  set_time_limit(120s)
  tab = open_tab("/")
  tab.resize(360, 740)
  tab.type("Word to find", "abracadabracadabra, and ")
  for chapter in Chapter.all {
    tab.click(chapter.title)
    wait(2s)
    expect not tab.overflows_horizontally(css("html"))
  }
}

test "a tap explains a skip, and the clash is drawn right under its character" {
  set_time_limit(120s)
  tab = open_window(390, 800, :finger)
  tab.tap("Slide the word")
  tab.tap("Why was position 2 skipped?")
  wait(1s)
  witness = tab.bounding_box(css(".witness .tile"))
  clash = tab.bounding_box(css(".phantom .compared"))
  expect (witness.x - clash.x).abs() < 1.0 and witness.y < clash.y
}
