// The shifts that a student tries in Horspool's table, in place of the book's.
import ./tables { Clue, Entry }

pub type OwnShifts = Map<Clue, Int>

// With less the word would never get on, and with more it could pass over a match.
fn is_usable(shift: Int, book: Entry) -> Bool { 1 <= shift <= book.shift }

pub fn are_usable(own: OwnShifts, book_table: [Entry]) -> Bool {
  book_table.all(book => is_usable(own.get(book.clue) else book.shift, book))
}

// A shorter jump passes over fewer positions, and each is still ruled out for the book's reason.
pub fn apply(own: OwnShifts, book: Entry) -> Entry {
  shift = own.get(book.clue) else return book
  Entry { clue: book.clue, shift, clashes: book.clashes[..shift - 1] }
}
