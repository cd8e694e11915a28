// The skip tables. Every entry of every table answers one question: given a clue about the passage
// under the word, what's the shortest slide that doesn't contradict it? The methods differ only in
// which clue they use.
//
// An *offset* counts letters from where the word stood before it slid. The *book's* table is the
// one that's built here, before a student has changed any of its shifts.
import json { Json }
import ./letters { Letter }

pub type Method = plain | kmp | horspool

// Knuth's table also uses the mismatch. The other methods' tables are the same under either.
pub type KmpTable = prefix_function | knuth
pub KmpTable is Json

pub type Clue =
  | nothing                    // The plain search forgets all that it saw.
  | matched(count: Size)       // The word's first `count` letters matched.
  | failed_after(count: Size)  // They did, and its next letter didn't.
  | ends_on(Letter)            // This is the passage's letter at the word's last place.
  | ends_on_other              // That letter is none of those before the word's last.

// `clashes[slide - 1]` is the offset of the letter that rules out a slide shorter than `shift`.
pub data Entry { clue: Clue, shift: Int, clashes: List<Int> }

// How many letters had matched, if this is one of KMP's clues.
pub fn Clue.matched_count(self) -> Size? {
  match self {
    :matched(count) | :failed_after(count) => count
    :nothing | :ends_on(_) | :ends_on_other => none
  }
}

// How many of the word's first letters are known to match after the jump. Only KMP keeps any.
pub fn Entry.kept(self) -> Int {
  if @clue.matched_count() is some(count) { max(count - @shift, 0) } else { 0 }
}

// Whether the clue says that the passage's letter at `offset` differs from the word's letter that
// the slide would bring there.
pub fn is_clash(word: [Letter], clue: Clue, slide: Int, offset: Int) -> Bool {
  if not (1 <= slide <= offset < word.size) { return false }
  match clue {
    :nothing => false
    :failed_after(count) if offset == count => word[offset] == word[offset - slide]
    :matched(count) | :failed_after(count) =>
      offset < count and word[offset] != word[offset - slide]
    :ends_on(letter) => offset == word.size - 1 and letter != word[offset - slide]
    :ends_on_other => offset == word.size - 1
  }
}

// Every slide shorter than the entry's shift has a clash. The clash that's blamed is the leftmost,
// so a matched letter comes before the one that failed.
pub spec fn is_safe_slide(word: [Letter], entry: Entry) -> Bool {
  1 <= entry.shift <= max(word.size, 1)
    and entry.clashes.size == entry.shift - 1
    and (every i, offset in entry.clashes { is_clash(word, entry.clue, i + 1, offset) })
    and (every i, offset in entry.clashes {
      every earlier in 0..offset { not is_clash(word, entry.clue, i + 1, earlier) }
    })
}

// The shift itself has no clash, so no longer one would be safe.
pub spec fn is_shortest_slide(word: [Letter], entry: Entry) -> Bool {
  is_safe_slide(word, entry)
    and every offset in 0..word.size { not is_clash(word, entry.clue, entry.shift, offset) }
}

fn first_clash(word: [Letter], clue: Clue, slide: Int) -> Int? {
  for offset in 0..word.size {
    if is_clash(word, clue, slide, offset) { return offset }
  }

  none
}

fn entry_for(word: [Letter], clue: Clue) -> Entry {
  claim result.clue == clue and is_shortest_slide(word, result)

  var clashes = List<Int>()
  while first_clash(word, clue, clashes.size + 1) is some(offset) {
    decreases word.size - clashes.size

    clashes.push(offset)
  }

  Entry { clue, shift: clashes.size + 1, clashes }
}

// Whether a method can ever be left with this clue.
pub spec fn can_arise(method: Method, kmp_table: KmpTable, word: [Letter], clue: Clue) -> Bool {
  match clue {
    :nothing => method == :plain
    :matched(count) if kmp_table == :knuth => method == :kmp and count == word.size
    :matched(count) => method == :kmp and count <= word.size
    :failed_after(count) => method == :kmp and kmp_table == :knuth and count < word.size
    :ends_on(letter) => method == :horspool and any i in 0..word.size - 1 { word[i] == letter }
    :ends_on_other => method == :horspool
  }
}

// What KMP goes on, when an attempt ends with `count` letters matched.
pub fn kmp_clue(kmp_table: KmpTable, word: [Letter], count: Size) -> Clue {
  if kmp_table == :knuth and count < word.size { :failed_after(count) } else { :matched(count) }
}

fn clues_for(method: Method, kmp_table: KmpTable, word: [Letter]) -> List<Clue> {
  claim every clue: Clue { result.has(clue) == can_arise(method, kmp_table, word, clue) }

  var clues = List<Clue>()
  match method {
    :plain => clues.push(:nothing)
    :kmp => for count in 0..word.size + 1 {
      invariant every clue: Clue {
        clues.has(clue)
          == (can_arise(method, kmp_table, word, clue)
            and clue.matched_count() is some(earlier)
            and earlier < count)
      }

      clues.push(kmp_clue(kmp_table, word, count))
    }
    :horspool => {
      clues.push(:ends_on_other)
      for i in 0..word.size - 1 {
        clue = Clue.ends_on(word[i])
        if not clues.has(clue) { clues.push(clue) }
      }
    }
  }

  clues
}

// The table has a safe entry for each of the method's clues, and no others. Only Horspool may stop
// short of the book's shift, since KMP relies on what agrees after the slide.
pub spec fn is_safe_table(
  method: Method,
  kmp_table: KmpTable,
  word: [Letter],
  table: [Entry],
) -> Bool {
  (every entry in table {
    can_arise(method, kmp_table, word, entry.clue)
      and is_safe_slide(word, entry)
      and (method == :horspool or is_shortest_slide(word, entry))
  })
    and every clue: Clue {
      if can_arise(method, kmp_table, word, clue) {
        any entry in table { entry.clue == clue }
      }
    }
}

// Every entry is the book's.
pub spec fn is_book_table(
  method: Method,
  kmp_table: KmpTable,
  word: [Letter],
  table: [Entry],
) -> Bool {
  is_safe_table(method, kmp_table, word, table)
    and every entry in table { is_shortest_slide(word, entry) }
}

pub fn build(method: Method, kmp_table: KmpTable, word: [Letter]) -> List<Entry> {
  claim is_book_table(method, kmp_table, word, result)

  clues_for(method, kmp_table, word).map(clue => entry_for(word, clue))
}

// Each entry of a table has the shift that a textbook defines. The code and the claims above share
// `is_clash`, so this is worded without it.
pub proof fn shift_is_the_textbooks(
  method: Method,
  kmp_table: KmpTable,
  word: [Letter],
  table: [Entry],
  index: Size,
) {
  require word.size > 0 and is_book_table(method, kmp_table, word, table) and index < table.size

  spec shift = table[index].shift
  spec last = word.size - 1
  claim match table[index].clue {
    :nothing | :matched(0) => shift == 1
    :matched(count) => overlaps_itself(word, count, shift)
      and every shorter in 1..shift { not overlaps_itself(word, count, shorter) }
    :failed_after(count) => suits_knuth(word, count, shift)
      and every shorter in 1..shift { not suits_knuth(word, count, shorter) }
    :ends_on(letter) => shift <= last
      and word[last - shift] == letter
      and every shorter in 1..shift { word[last - shorter] != letter }
    :ends_on_other => shift == word.size
  }

  entry = table[index]
  prove every shorter in 1..shift {
    is_clash(word, entry.clue, shorter, entry.clashes[shorter - 1])
  }

  if entry.clue is :ends_on(letter) {
    prove every i in last - shift + 1..last { word[i] != letter } by {
      prove is_clash(word, entry.clue, last - i, entry.clashes[last - i - 1])
    }
  }
}

// Whether the word's first `count` letters agree with themselves after a slide that's no longer.
pub spec fn overlaps_itself(word: [Letter], count: Int, slide: Int) -> Bool {
  1 <= slide <= count and every i in slide..count { word[i] == word[i - slide] }
}

// The slide clears the failed character, or else it agrees with the matched ones and brings a
// different letter under the failed one.
pub spec fn suits_knuth(word: [Letter], count: Int, slide: Int) -> Bool {
  slide == count + 1 or (overlaps_itself(word, count, slide) and word[count - slide] != word[count])
}
