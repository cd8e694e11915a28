// What's being searched for, and the lesson that follows from it.
import json { Json }
import storage
import ./examples { Example }
import ./player
import ./rules/lesson { Lesson, Problem }

pub data Query { passage: Text, word: Text, ignores_case: Bool = false }
Query is Json

pub fn Query.of(example: Example) -> Query {
  Query { passage: example.passage, word: example.word }
}

pub type Prepared = ready(Lesson) | refused(Problem)

// Each tab keeps its own, so a reload doesn't lose a pasted passage, and no other tab can change it
// in the middle of a lesson.
live saved = storage.slot("query", Query.of(examples.all[0]), area: :tab)

pub live query = @saved.value
pub live prepared = prepare(@query)

fn prepare(asked: Query) -> Prepared {
  :ready(Lesson(asked.passage, asked.word, ignores_case: asked.ignores_case) catch problem {
    return :refused(problem)
  })
}

pub fn ask(asked: Query) {
  player.rewind()
  @saved.set(asked)
}
