// Says what a search is doing.
import ../rules/replay { Snapshot }
import ../rules/search { Search }
import ../rules/tables { Entry }
import ../rules/verdicts { verdict_at }
import ./entries { quote }

pub fn describe(search: Search, now: Snapshot) -> Text {
  if now.is_done {
    end = search.text.size - search.word.size + 1
    return "Finished. From {end} on, there’s no room for the word."
  }

  step = now.latest
  seen = "{quote(search.text[step.position()])} at {step.position()}"
  index = step.entry else return "{seen} matches."
  outcome = if step.is_equal {
    "{seen} completes a match at {step.start}."
  } else {
    "{seen} isn’t {quote(search.word[step.offset])}."
  }

  "{outcome} {describe_jump(search.table[index], search.text[step.start + search.word.size - 1])}"
}

fn describe_jump(entry: Entry, last: Str) -> Text {
  slide = "slide {entry.shift}"
  match entry.clue {
    :nothing => "Slide {entry.shift}."
    :matched(count) | :failed_after(count) if entry.kept() > 0 =>
      "With {count} matched, {slide} and keep {entry.kept()}."
    :matched(count) | :failed_after(count) => "With {count} matched, {slide}."
    :ends_on(_) | :ends_on_other => "With {quote(last)} over the word’s end, {slide}."
  }
}

pub fn explain_skip(search: Search, position: Int, witness: Int) -> Text {
  needed = search.word[witness - position]
  "A match at {position} would need {quote(needed)} at {witness}, "
    + "but the search had already read {quote(search.text[witness])} there."
}

// What became of one position, once the search is over.
pub fn describe_position(search: Search, position: Int, reads: Int) -> Text {
  fate = match verdict_at(search, position)?.fate {
    some(:found) => "A match begins here."
    some(:failed(witness)) =>
      "The word was tried here, and failed on {quote(search.text[witness])} at {witness}."
    some(:skipped(witness)) => "Skipped. {explain_skip(search, position, witness)}"
    none => "There’s no room for the word to begin here."
  }

  "{quote(search.text[position])} at {position} was {how_often(reads)}. {fate}"
}

fn how_often(reads: Int) -> Text {
  match reads {
    0 => "never read"
    1 => "read once"
    2 => "read twice"
    else => "read {reads} times"
  }
}

// This many take about three lines.
const matches_listed_first = 20

pub fn list_matches(search: Search) -> Text {
  if search.matches.is_empty() { return "No matches" }
  first = search.matches[..min(search.matches.size, matches_listed_first)]
  listed = "{search.matches.size.with_noun("match", "matches")}, at {list_positions(first)}"
  more = search.matches.size - first.size
  if more == 0 { listed } else { "{listed} and {more.with_commas()} more…" }
}

// Those that `list_matches` leaves out, if there are any.
pub fn list_more_matches(search: Search) -> Text? {
  if search.matches.size <= matches_listed_first { return none }
  list_positions(search.matches[matches_listed_first..])
}

fn list_positions(positions: [Int]) -> Text { positions.map(position => "{position}").join(", ") }
