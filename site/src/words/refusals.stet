// Says why a typed shift can't be used.
import ../rules/shifts { Refusal }
import ../rules/tables { Entry }
import ./entries { quote }

pub fn explain(refusal: Refusal, book: Entry) -> Text {
  reason = match refusal {
    :blank => "Without a shift, the word wouldn’t know how far to slide."
    :not_whole => "The word slides by whole characters, so a shift is a whole number."
    :too_short => "With a shift below 1, the word wouldn’t move forward."
    :too_long => "A shift above the book’s {book.shift} could jump over a match, "
      + "since one can {where_a_match_fits(book)}."
  }

  if book.shift == 1 {
    "{reason} This one can only be 1."
  } else {
    "{reason} Try one from 1 to {book.shift}."
  }
}

fn where_a_match_fits(book: Entry) -> Text {
  :ends_on(letter) = book.clue else return "begin right after the character over the word’s end"
  "be where a slide of {book.shift} lines up the {quote(letter)}"
}
