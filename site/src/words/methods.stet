// What the page calls each method, and the rows of its table.
import ../rules/letters { glyph }
import ../rules/tables { Clue, Entry, KmpTable, Method }

pub table title(method: Method) -> Str {
  :plain    => "Plain search"
  :kmp      => "Knuth–Morris–Pratt"
  :horspool => "Boyer–Moore–Horspool"
}

pub table table_name(kmp_table: KmpTable) -> Str {
  :prefix_function => "Prefix function"
  :knuth           => "Knuth’s"
}

pub table table_heading(method: Method) -> Str {
  :plain    => "No table, so the shift is"
  :kmp      => "Characters matched → shift"
  :horspool => "Character over the word’s end → shift"
}

pub fn clue_label(clue: Clue) -> Text {
  match clue {
    :nothing => "always"
    :matched(count) | :failed_after(count) => "{count}"
    :ends_on(letter) => glyph(letter)
    :ends_on_other => "other"
  }
}

// The last row of KMP's table is the count that it falls back to: characters matched, minus shift.
pub table fallback_label(kmp_table: KmpTable) -> Str {
  :prefix_function => "π"
  :knuth           => "next"
}

// Only KMP's entries have one. The prefix function isn't defined at 0.
pub fn fallback_number(entry: Entry) -> Text? {
  if entry.clue == :matched(0) { return "—" }
  number = (try entry.clue.matched_count()) - entry.shift
  if number < 0 { "−{-number}" } else { "{number}" }
}

pub table idea(method: Method) -> Str {
  :plain    => "Compares from the left, and tries every position."
  :kmp      => "Compares from the left, and remembers how much of the word matched."
  :horspool => "Compares from the right, and looks up the character over the word’s end."
}
