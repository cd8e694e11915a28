// The shifts that a student tries in Horspool's table, in place of the book's.
import ./tables { Clue, Entry }

pub type OwnShifts = Map<Clue, Int>

pub type Refusal = blank | not_whole | too_short | too_long

pub fn parse(typed: Str, book: Entry) -> Int {
  // It takes every whole number from 1 to the book's shift, just as it's typed, and nothing else.
  claim succeeds == (typed.trim().to_int() is some(number) and 1 <= number <= book.shift)
  claim if succeeds { typed.trim().to_int() == result and is_usable(result, book) }

  written = typed.trim()
  shift = written.to_int() else {
    if written.is_empty() { fail Refusal.blank }

    // It may only have too many digits for an Int.
    if written.bytes.all(byte => byte.is_digit()) { fail Refusal.too_long }
    fail Refusal.not_whole
  }

  if shift < 1 { fail Refusal.too_short }
  if shift > book.shift { fail Refusal.too_long }
  shift
}

// With less the word would never get on, and with more it could pass over a match.
fn is_usable(shift: Int, book: Entry) -> Bool { 1 <= shift <= book.shift }

pub fn are_usable(own: OwnShifts, book_table: [Entry]) -> Bool {
  book_table.all(book => is_usable(own.get(book.clue) else book.shift, book))
}

// A shorter jump passes over fewer positions, and each is still ruled out for the book's reason.
pub fn apply(own: OwnShifts, book: Entry) -> Entry {
  shift = own.get(book.clue) else return book
  Entry { clue: book.clue, shift, clashes: book.clashes[..shift - 1] }
}
