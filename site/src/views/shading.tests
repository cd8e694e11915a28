import test_tabs { BrowserTab, css }
import ../model { Run, samples }
import ../reading { character, open_with, see_results, shown }
import ../rules/tables { Method }

with test_tabs

// The legend's label for the shade of each character.
fn shades(tab: BrowserTab, method: Method, size: Size) -> Text {
  List
    .filled_by(size, position => {
      shade = Shade.all.first_where(
        it => tab.count(character(method, position, class: "shade-{it.name}")) == 1
      )
      "{shade?.label else "?"}"
    })
    .join(" ")
}

test "the shading shows how often each method read each character" {
  tab = see_results(open_with("ababxabab", "abab"))
  expect shades(tab, :plain, 9) == "1 2 2 3–4 2 1 1 1 1"
  expect shades(tab, :kmp, 9) == "1 1 1 1 2 1 1 1 1"
  expect shades(tab, :horspool, 9) == "1 1 1 1 1 3–4 2 1 1"
  expect tab.texts(css(".total")) == ["14 reads", "10 reads", "12 reads"]
}

test "the darkest and lightest shades go to the counts that the legend gives them" {
  tab = see_results(open_with("a".repeat(18), "aaaaaaaab"))
  expect shades(tab, :plain, 9) == "1 2 3–4 3–4 5–8 5–8 5–8 5–8 9+"
  expect shades(tab, :horspool, 9) == "never ".repeat(8) + "1"
}

test "all three list the same matches, overlapping ones too" {
  tab = see_results(open_with("bananas, ana!", "ana"))
  expect tab.texts(css(".shading .found")) == List.filled(3, "3 matches, at 1, 3, 9")
  expect shown(tab, :horspool, ".matched") == "a n a n a a n a"
}

test "each of two overlapping matches is marked where it begins" {
  tab = open_with("bananana", "anana")
  tab.type("KMP table", each("Prefix function", "Knuth’s"))
  tab.click("See what was read")
  expect tab.count(css(".passage .begins")) == 6
  for method in Method.all {
    for position in [1, 3] {
      expect tab.count(character(method, position, class: "begins")) == 1
    }
  }
}

test "a long list of matches says how many more there are, and opens to show them" {
  set_time_limit(120s)
  count = each(20, 21, 1100)
  tab = see_results(model.Sample { passage: "a".repeat(count), word: "a" }.open())
  positions = List.filled_by(count, position => "{position}")
  first = "{count.with_commas()} matches, at {positions[..20].join(", ")}"
  if count == 20 {
    expect shown(tab, :kmp, ".found") == first and tab.count(css("summary")) == 0
    return
  }

  expect shown(tab, :kmp, ".found") == "{first} and {(count - 20).with_commas()} more…"
  tab.click(css(".method-kmp summary"))
  expect shown(tab, :kmp, ".found p") == positions[20..].join(", ")
}

test "a word that isn't there has no matches" {
  tab = see_results(open_with("bananas", "nab"))
  expect tab.texts(css(".shading .found")) == List.filled(3, "No matches")
  expect tab.count(css(".passage .matched")) == 0
}

test "pointing at a character tells what became of it" {
  tab = see_results(open_with("abxabc", "abc"))
  stories = [
    (0, "“a” at 0 was never read. The word was tried here, and failed on “x” at 2."),
    (3, "“a” at 3 was read once. A match begins here."),
    (4, "“b” at 4 was read once. There’s no room for the word to begin here."),
  ]

  for (position, story) in stories {
    tab.hover(character(:horspool, position))
    expect tab.texts(css(".caption span")) == [story]
  }

  tab.hover(character(:horspool, 1))
  expect tab.texts(css(".witness")) == ["x"]
  expect shown(tab, :horspool, ".caption span")
    == "“b” at 1 was never read. Skipped. "
      + "A match at 1 would need “b” at 2, but the search had already read “x” there."
}

test "a character can be kept, left by the arrow keys, and followed back to its step" {
  tab = see_results(open_with("abxabc", "abc"))
  tab.click(character(:kmp, 1))
  tab.hover(css("h1"))
  tab.press("right")
  expect shown(tab, :kmp, ".caption span").starts_with("“x” at 2 was read twice.")
  tab.click("See that step")
  expect reading.progress(tab) == "Step 4 of 8"
}

test "the arrow keys stop at both ends of the passage, and don't leave the chapter" {
  tab = see_results(open_with("abxabc", "abc"))
  tab.focus(css(".method-kmp .passage"))
  for _ in 0..2 {
    tab.press("left")
    expect shown(tab, :kmp, ".caption span")
      == "“a” at 0 was read once. The word was tried here, and failed on “x” at 2."
    expect tab.is_visible("See that step") and reading.progress(tab) == "Finished"
  }

  for _ in 0..7 {
    tab.press("right")
    expect reading.progress(tab) == "Finished"
  }

  expect shown(tab, :kmp, ".caption span")
    == "“c” at 5 was read once. There’s no room for the word to begin here."
  expect not tab.is_visible("See that step")
}

test "each sample's matches and total of reads are the textbook's" {
  set_time_limit(120s)
  sample = samples[each(0..samples.size)]
  tab = see_results(sample.open())
  for run in sample.runs() {
    matches = run.matches()
    positions = matches.map(start => "{start}").join(", ")
    expect shown(tab, run.method, ".found")
      == "{matches.size.with_noun("match", "matches")}, at {positions}"
    expect shown(tab, run.method, ".total") == run.comparisons.size.with_noun("read", "reads")
  }
}

test "a match at the very end of the longest passage is listed at its position" {
  set_time_limit(120s)
  tab = open_with("", "ab")
  tab.paste("Passage", "-".repeat(100) + "ab" + "-".repeat(2896) + "abab")
  tab.click("See what was read")
  expect tab.texts(css(".shading .found")) == List.filled(3, "2 matches, at 100, 2998")
}

test "each sample's characters are shaded and underlined as the textbook reads them" {
  set_time_limit(120s)
  sample = samples[each(0..samples.size)]
  tab = see_results(sample.open())
  for run in sample.runs() {
    (counts, matches) = (run.reads(), run.matches())
    for (shade, least, most) in [
      ("unread", 0, 0), ("once", 1, 1), ("twice", 2, 2), ("few", 3, 4), ("several", 5, 8),
      ("many", 9, 24),
    ] {
      expect drawn_with(tab, run, "shade-{shade}")
        == letters_where(run, position => least <= counts[position] <= most)
    }

    expect drawn_with(tab, run, "begins") == letters_where(run, position => matches.has(position))
    expect drawn_with(tab, run, "matched")
      == letters_where(run, position => matches.any(start => 0 <= position - start < run.word.size))
  }
}

// A tab trims the texts that it reads, so a space comes back empty.
fn drawn_with(tab: BrowserTab, run: Run, class: Str) -> Text {
  tab.texts(css(".method-{run.method.name} .passage .{class}"))
    .map(letter => letter.pad_end(1))
    .join("")
}

fn letters_where(run: Run, is_wanted: fn(Int) -> Bool) -> Text {
  var found = ""
  for position, letter in run.text {
    if is_wanted(position) { found.add(letter) }
  }

  found
}

test "far into a passage, pointing tells the textbook's story and lights the character to blame" {
  set_time_limit(120s)
  tab = see_results(model.large.open())
  for run in model.large.runs() {
    for position in [10, 29, 1336] {
      tab.hover(character(run.method, position))
      witness = run.witnesses(position)
        .first_where(fair => tab.count(character(run.method, fair, class: "witness")) == 1)
      expect shown(tab, run.method, ".caption span") == run.story(position, witness)
    }
  }

  // KMP jumps over 1300 as it completes the match at 1296.
  tab.click(character(:kmp, 1300))
  tab.click("See that step")
  expect shown(tab, :kmp, ".narration")
    == "“z” at 1319 completes a match at 1296. With 24 matched, slide 24."
}

test "a word is found even if it was pasted with a soft hyphen inside" {
  tab = open_with("", "banana")
  tab.paste("Passage", "a ba\u{ad}nana")
  tab.click("See what was read")
  expect tab.texts(css(".shading .found")) == List.filled(3, "1 match, at 2")
}
