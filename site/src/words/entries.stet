// Explains an entry of a table.
import ../rules/letters { Letter, glyph }
import ../rules/tables { Entry }

pub fn quote(letter: Str) -> Text { "“{glyph(letter)}”" }

fn quote_all(run: [Letter]) -> Text { "“{run.map(letter => glyph(letter)).join("")}”" }

pub fn question(entry: Entry, word: [Letter]) -> Text {
  match entry.clue {
    :nothing | :matched(0) => "What if nothing matched?"
    :matched(count) if count == word.size => "What if the whole word matched?"
    :matched(count) => "What if only {quote_all(word[..count])} matched?"
    :failed_after(0) => "What if nothing matched, since the first character isn’t {quote(word[0])}?"
    :failed_after(count) => "What if {quote_all(word[..count])} matched, "
      + "and the next character isn’t {quote(word[count])}?"
    :ends_on(letter) => "What if {quote(letter)} is over the word’s end?"
    :ends_on_other => "What if the character over the word’s end is nowhere earlier in the word?"
  }
}

pub fn answer(entry: Entry, word: [Letter]) -> Text {
  shift = entry.shift
  match entry.clue {
    :nothing | :matched(0) => "Then there’s nothing to go on, so the word slides by {shift}."
    :matched(_) if entry.kept() > 0 => overlap_answer(entry, word)
    :matched(_) => "The word can’t begin again inside that, so it slides past it all, by {shift}."
    :failed_after(count) => knuth_answer(entry, word, count)
    :ends_on(letter) =>
      "The word slides by {shift}, which brings its nearest earlier {quote(letter)} underneath."
    :ends_on_other => "Nothing that slides under it can agree, so the word clears it, by {shift}."
  }
}

fn overlap_answer(entry: Entry, word: [Letter]) -> Text {
  kept = entry.kept()
  "That ends in {quote_all(word[..kept])}, which is also how the word begins. "
    + "Lining those up takes a slide of {kept + entry.shift} − {kept} = {entry.shift}."
}

fn knuth_answer(entry: Entry, word: [Letter], count: Size) -> Text {
  var by_matched = List<Int>(), by_failed = List<Int>()
  for i, offset in entry.clashes {
    if offset < count { by_matched.push(i + 1) } else { by_failed.push(i + 1) }
  }

  var said = ""
  if not by_matched.is_empty() { said += "What matched rules out {list_slides(by_matched)}. " }
  if not by_failed.is_empty() {
    said += "The failed character rules out {list_slides(by_failed)}, "
      + "which would bring {quote(word[count])} under it again. "
  }

  kept = if entry.kept() > 0 { quote_all(word[..entry.kept()]) } else { "nothing" }
  outcome = if entry.shift > count { "clears" } else { "brings {quote(word[entry.kept()])} under" }
  "{said}A slide of {entry.shift} {outcome} the failed character, and keeps {kept}."
}

fn list_slides(slides: [Int]) -> Text {
  last = slides.size - 1
  if last == 0 { return "slide {slides[0]}" }
  "slides {slides[..last].map(slide => "{slide}").join(", ")} and {slides[last]}"
}
