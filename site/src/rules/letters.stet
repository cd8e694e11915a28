// Turns what someone typed into the characters that the searches compare.
import unicode

// One character as a reader would count it, so "é" and a flag are each one letter.
pub type Letter = Text

// How a letter of the word compares with the passage's letter above it. One that's remembered is
// known to be the same from before the last jump.
pub type Mark = unknown | same | remembered | differs

// A line break or a tab becomes a space, so that a phrase is found even where a line wraps.
pub fn split(typed: Str, ignores_case: Bool = false, limit: Size? = none) -> List<Letter> {
  var letters = List<Letter>()
  for grapheme in unicode.graphemes(typed) {
    if limit == letters.size { break }
    if normalize(grapheme, ignores_case) is some(letter) { letters.push(letter) }
  }

  letters
}

// What a reader can't see, such as a soft hyphen or a direction mark, isn't a letter.
fn normalize(grapheme: Str, ignores_case: Bool) -> Letter? {
  visible = unicode.trim_where(grapheme, unicode.is_default_ignorable)
  if visible.is_empty() { return none }
  if unicode.trim(visible).is_empty() { return " " }
  composed = unicode.nfc(grapheme)
  if ignores_case { unicode.nfc(unicode.fold_simple(composed)) } else { composed }
}

// What's drawn on a letter's tile, where a space would look like no letter at all.
pub fn glyph(letter: Str) -> Text {
  if letter == " " { "␣" } else { letter }
}
