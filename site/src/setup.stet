// What's being searched for, and the lesson that follows from it.
import storage
import ./examples
import ./player
import ./rules/lesson { Frame, Lesson, Problem }
import ./rules/queries { Query }
import ./rules/shifts { OwnShifts }
import ./rules/tables { Entry, KmpTable }

pub type Prepared = ready(Lesson) | refused(Problem)

// What starts over, and when. Whatever changes the lesson has a row here, and calls `reset_for`.
//
// The proofs take it for granted that the frame, the position that's pointed at and the student's
// shifts all belong to the current lesson. So every change goes to a frame that any lesson has,
// paused, with nothing pointed at. The shifts were checked against one word's table, so they can
// stay only while the word does.
table Change  | goes_to: Frame | keeps_shifts: Bool | keeps_speed: Bool {
  passage     | :building(1)   | true               | true
  kmp_table   | :building(1)   | true               | true
  // Ignore case counts as a change of word.
  word        | :building(1)   | false              | true
  // An example or a passage that was set aside is a new exercise, even with the same word.
  pick        | :building(1)   | false              | true
  // These two leave the book's tables as they were, so there's no need to build them again.
  own_shift   | :searching(1)  | true               | true
  book_shifts | :searching(1)  | false              | true
  // The browser's Back or Forward has woken the page, and the slots have taken what another visit
  // in this tab saved. Everything else has to be as a reload would leave it.
  visit       | :building(1)   | false              | false
}

fn reset_for(change: Change) {
  player.go_to(change.goes_to)
  if not change.keeps_shifts { @own_shifts.clear() }
  if not change.keeps_speed { player.set_speed(player.default_speed) }
}

// Each tab keeps its own, so a reload doesn't lose a pasted passage, and no other tab can change it
// in the middle of a lesson.
live saved =
  storage.slot("query", Query.of(examples.all[0]), area: :tab, on.outside_change: reset_for(:visit))

live saved_aside =
  storage.slot("aside", List<Query>(), area: :tab, on.outside_change: reset_for(:visit))

// The choice of table isn't part of a query, since it stays when another one is picked.
live saved_table = storage.slot(
  "kmp_table",
  KmpTable.prefix_function,
  area: :tab,
  on.outside_change: reset_for(:visit),
)

// `Change` says when these go.
var own_shifts = OwnShifts()

pub live query = @saved.value
pub live aside = @saved_aside.value
pub live kmp_table = @saved_table.value
pub live prepared = prepare(@query, @kmp_table, @own_shifts)

fn prepare(asked: Query, chosen: KmpTable, own: OwnShifts) -> Prepared {
  Query { passage, word, ignores_case } = asked
  ready = Lesson(
    passage,
    word,
    ignores_case: ignores_case,
    kmp_table: chosen,
    own_shifts: own,
  ) catch problem {
    return :refused(problem)
  }

  :ready(ready)
}

// The passage, the word or Ignore case has been edited.
pub fn ask(asked: Query) {
  is_same_word = asked.word == @query.word and asked.ignores_case == @query.ignores_case
  reset_for(if is_same_word { :passage } else { :word })
  @saved.set(asked)
}

pub fn choose_table(chosen: KmpTable) {
  reset_for(:kmp_table)
  @saved_table.set(chosen)
}

// Puts another passage in the form, and keeps the one that was there.
pub fn switch_to(chosen: Query) {
  current = @query
  @saved_aside.change(kept => queries.set_aside(edit kept, current, examples.all))
  reset_for(:pick)
  @saved.set(chosen)
}

pub fn is_in_form(kept: Query) -> Bool { kept.passage == @query.passage }

// A passage was set aside with the word that it had then. If it's in the form already, switching to
// it would lose a word that's been typed since. So that pick only puts the book's shifts back.
pub fn return_to(kept: Query) {
  if is_in_form(kept) { restore_shifts() } else { switch_to(kept) }
}

// This fails with the reason, if the shift can't be used.
pub fn change_shift(book: Entry, typed: Str) {
  var wanted = copy @own_shifts
  shifts.enter(edit wanted, book, typed)
  if wanted == @own_shifts { return }
  reset_for(:own_shift)
  @own_shifts = wanted
}

pub fn restore_shifts() {
  if not @own_shifts.is_empty() { reset_for(:book_shifts) }
}
