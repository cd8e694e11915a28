// The picture of one entry: the word at every slide up to the entry's shift, under the clue.
import ./letters { Mark }
import ./tables { Clue, Entry }

pub fn is_known(clue: Clue, word_size: Int, offset: Int) -> Bool {
  match clue {
    :nothing => false
    :matched(count) | :failed_after(count) => offset < count
    :ends_on(_) | :ends_on_other => offset == word_size - 1
  }
}

// A slide that's too short shows just the clash that rules it out. The shift shows what agrees.
pub fn marks(entry: Entry, word_size: Size, slide: Int) -> List<Mark> {
  require 1 <= slide <= entry.shift
  claim result.size == word_size
  claim every i, mark in result {
    (mark == :differs) == (entry.clashes.get(slide - 1) == slide + i and slide < entry.shift)
  }

  List.filled_by(word_size, i => {
    if slide < entry.shift {
      if slide + i == entry.clashes[slide - 1] { Mark.differs } else { Mark.unknown }
    } else {
      if is_known(entry.clue, word_size, slide + i) { Mark.same } else { Mark.unknown }
    }
  })
}
