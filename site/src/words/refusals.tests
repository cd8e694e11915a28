import ../rules/letters
import ../rules/textbook { dna_word }

fn dna_entry(index: Int) -> Entry {
  tables.build(:horspool, :prefix_function, letters.split(dna_word))[index]
}

test "a shift that's too long is told where it could miss a match" {
  expect explain(:too_long, dna_entry(0))
    == "A shift above the book’s 8 could jump over a match, since one can begin right after "
      + "the character over the word’s end. Try one from 1 to 8."
  expect explain(:too_long, dna_entry(3))
    == "A shift above the book’s 1 could jump over a match, since one can be where a slide of 1 "
      + "lines up the “A”. This one can only be 1."
}
