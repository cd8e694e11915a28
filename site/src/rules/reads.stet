// Which letters of the passage a search has read. Each comparison reads one.
import ./letters { Letter }
import ./steps { Place, Step, advance, compare, first_agreed, is_honest, is_justified }
import ./tables { Entry, KmpTable, Method, is_safe_table }

// How many times each letter was read. This is what the shading shows.
pub fn tally(made: [Step], letter_count: Size) -> List<Int> {
  require every step in made { step.position() < letter_count }
  claim result.size == letter_count and result.sum() == made.size
  claim every position, count in result { count == made.count(step => step.position() == position) }

  var counts = List.filled(letter_count, 0)
  for step in made { counts[step.position()] += 1 }
  counts
}

pub spec fn was_read(made: [Step], count: Int, position: Int) -> Bool {
  any i in 0..count { made[i].position() == position }
}

// If this step jumps, every letter that its entry blames has been read.
pub spec fn has_read_clashes(made: [Step], index: Int, table: [Entry]) -> Bool {
  entry = made[index].entry else return true
  every offset in table[entry].clashes { was_read(made, index + 1, made[index].start + offset) }
}

// If this step completes a match, each of the match's letters has been read.
pub spec fn has_read_match(made: [Step], index: Int, word: [Letter]) -> Bool {
  start = made[index].start
  if made[index].is_match() {
    every position in start..start + word.size { was_read(made, index + 1, position) }
  }
}

// Every letter that's known to agree has been read.
pub spec fn has_read_agreed(made: [Step], place: Place, method: Method, word: [Letter]) -> Bool {
  first = place.start + first_agreed(place, method, word)
  every position in first..first + place.agreed { was_read(made, made.size, position) }
}

// One more step keeps all three of those true.
pub proof fn after_step(
  made: [Step],
  step: Step,
  place: Place,
  method: Method,
  kmp_table: KmpTable,
  text: [Letter],
  word: [Letter],
  table: [Entry],
) {
  require is_safe_table(method, kmp_table, word, table) and is_justified(place, method, text, word)
  require place.start + word.size <= text.size
    and step == compare(method, kmp_table, text, word, table, place)
  require every earlier in made { is_honest(earlier, text, word, table) }
  require every i in 0..made.size { has_read_clashes(made, i, table) }
  require every i in 0..made.size { has_read_match(made, i, word) }
  require has_read_agreed(made, place, method, word)
  claim every i in 0..made.size + 1 { has_read_clashes(made + [step], i, table) }
  claim every i in 0..made.size + 1 { has_read_match(made + [step], i, word) }
  claim has_read_agreed(made + [step], advance(place, step, table), method, word)

  prove has_read_agreed(made + [step], place, method, word)
}
