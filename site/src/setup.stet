// What's being searched for, and the lesson that follows from it.
import storage
import ./examples
import ./player
import ./rules/lesson { Lesson, Problem }
import ./rules/queries { Query }

pub type Prepared = ready(Lesson) | refused(Problem)

// Each tab keeps its own, so a reload doesn't lose a pasted passage, and no other tab can change it
// in the middle of a lesson.
live saved = storage.slot("query", Query.of(examples.all[0]), area: :tab)
live saved_aside = storage.slot("aside", List<Query>(), area: :tab)

pub live query = @saved.value
pub live aside = @saved_aside.value
pub live prepared = prepare(@query)

fn prepare(asked: Query) -> Prepared {
  :ready(Lesson(asked.passage, asked.word, ignores_case: asked.ignores_case) catch problem {
    return :refused(problem)
  })
}

pub fn ask(asked: Query) {
  player.rewind()
  @saved.set(asked)
}

// Puts another passage in the form, and keeps the one that was there.
pub fn switch_to(chosen: Query) {
  current = @query
  @saved_aside.change(kept => queries.set_aside(edit kept, current, examples.all))
  ask(chosen)
}
