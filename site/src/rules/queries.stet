// What someone asks the page to search, and the passages of theirs that it has set aside.
import json { Json }
import ../examples { Example }

pub data Query { passage: Text, word: Text, ignores_case: Bool = false }
pub Query is Json

pub fn Query.of(example: Example) -> Query {
  Query { passage: example.passage, word: example.word }
}

// Each passage keeps its place in the list, with the word that was last looked for in it.
pub fn set_aside(edit kept: List<Query>, query: Query, offered: [Example]) {
  spec is_theirs = query.passage != ""
    and every example in offered { example.passage != query.passage }

  // No passage of theirs is lost, whether it's this one or one from before.
  claim if is_theirs { kept.has(query) } else { kept == old kept }
  claim every i, earlier in old kept { kept.get(i)?.passage == earlier.passage }

  if query.passage == "" or offered.any(example => example.passage == query.passage) { return }
  match kept.find_where(earlier => earlier.passage == query.passage) {
    some(index) => kept[index] = query
    none => kept.push(query)
  }
}
