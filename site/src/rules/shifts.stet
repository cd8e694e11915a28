// The shifts that a student tries in Horspool's table, in place of the book's.
import ./tables { Clue, Entry }

pub type OwnShifts = Map<Clue, Int>

pub type Refusal = blank | not_whole | too_short | too_long

// The book's own number takes the student's away.
pub fn enter(edit own: OwnShifts, book: Entry, typed: Str) {
  spec number = typed.trim().to_int()

  // It takes every whole number from 1 to the book's shift, and nothing else.
  claim succeeds == (number is some(whole) and 1 <= whole <= book.shift)
  claim if fails { identical(own, old own) }
  claim if succeeds {
    own.get(book.clue) == if number == book.shift { none } else { number }
  }

  claim every clue: Clue { clue == book.clue or own.get(clue) == (old own).get(clue) }

  shift = parse(typed, book)
  if shift == book.shift { _ = own.swap_remove(book.clue) } else { own[book.clue] = shift }
}

fn parse(typed: Str, book: Entry) -> Int {
  written = typed.trim()
  shift = written.to_int() else {
    if written.is_empty() { fail Refusal.blank }

    // It may only have too many digits for an Int.
    if written.bytes.all(byte => byte.is_digit()) { fail Refusal.too_long }
    fail Refusal.not_whole
  }

  if shift < 1 { fail Refusal.too_short }
  if shift > book.shift { fail Refusal.too_long }
  shift
}

// With less the word would never get on, and with more it could pass over a match.
fn is_usable(shift: Int, book: Entry) -> Bool { 1 <= shift <= book.shift }

pub fn are_usable(own: OwnShifts, book_table: [Entry]) -> Bool {
  book_table.all(book => is_usable(own.get(book.clue) else book.shift, book))
}

// A shorter jump passes over fewer positions, and each is still ruled out for the book's reason.
pub fn apply(own: OwnShifts, book: Entry) -> Entry {
  shift = own.get(book.clue) else return book
  Entry { clue: book.clue, shift, clashes: book.clashes[..shift - 1] }
}
