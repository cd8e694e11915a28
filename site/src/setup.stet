// What's being searched for, and the lesson that follows from it.
import storage
import ./examples
import ./player
import ./rules/lesson { Lesson, Problem }
import ./rules/queries { Query }
import ./rules/shifts { OwnShifts }
import ./rules/tables { Entry, KmpTable }

pub type Prepared = ready(Lesson) | refused(Problem)

// Each tab keeps its own, so a reload doesn't lose a pasted passage, and no other tab can change it
// in the middle of a lesson.
live saved =
  storage.slot("query", Query.of(examples.all[0]), area: :tab, on.outside_change: start_afresh())

live saved_aside =
  storage.slot("aside", List<Query>(), area: :tab, on.outside_change: start_afresh())

// The choice of table isn't part of a query, since it stays when another one is picked.
live saved_table =
  storage.slot("kmp_table", KmpTable.prefix_function, area: :tab, on.outside_change: start_afresh())

// These were checked against one word's table, so they have to go when the word changes.
var own_shifts = OwnShifts()

pub live query = @saved.value
pub live aside = @saved_aside.value
pub live kmp_table = @saved_table.value
pub live prepared = prepare(@query, @kmp_table, @own_shifts)

fn prepare(asked: Query, chosen: KmpTable, own: OwnShifts) -> Prepared {
  Query { passage, word, ignores_case } = asked
  ready = Lesson(
    passage,
    word,
    ignores_case: ignores_case,
    kmp_table: chosen,
    own_shifts: own,
  ) catch problem {
    return :refused(problem)
  }

  :ready(ready)
}

// When the browser's Back or Forward wakes the page, the slots take whatever another visit in this
// tab has saved since. Everything else then has to be as a reload would leave it.
fn start_afresh() {
  player.reset()
  @own_shifts.clear()
}

pub fn ask(asked: Query) {
  player.rewind()
  if asked.word != @query.word or asked.ignores_case != @query.ignores_case { @own_shifts.clear() }
  @saved.set(asked)
}

pub fn choose_table(chosen: KmpTable) {
  player.rewind()
  @saved_table.set(chosen)
}

// Puts another passage in the form, and keeps the one that was there.
pub fn switch_to(chosen: Query) {
  current = @query
  @saved_aside.change(kept => queries.set_aside(edit kept, current, examples.all))
  @own_shifts.clear()
  ask(chosen)
}

// This fails with the reason, if the shift can't be used.
pub fn change_shift(book: Entry, typed: Str) {
  var wanted = copy @own_shifts
  shifts.enter(edit wanted, book, typed)
  search_with(wanted)
}

pub fn restore_shifts() { search_with(OwnShifts()) }

fn search_with(wanted: OwnShifts) {
  if wanted == @own_shifts { return }
  player.go_to(:searching(1))
  @own_shifts = wanted
}
