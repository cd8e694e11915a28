import extra/data_table { column }
import ../rules/lesson { Lesson }
import ../rules/summary
import ../rules/tables { Method }
import ../words/methods

pub view Scoreboard(lesson: Lesson) {
  live scores = lesson.searches.map(search => summary.score(search))
  live book_comparisons = summary.book_comparisons(lesson.searches[Int(Method.horspool)])
  live columns = [
    column("method", "Method"),
    column("comparisons", "Comparisons", numeric: true),
    column("tried", "Tried", numeric: true),
    column("skipped", "Skipped", numeric: true),
    column("unread", "Never read", numeric: true),
  ]
  live table = data_table.table(@scores, score => "{score.method.name}", @columns)

  positions = lesson.text.size - lesson.word.size + 1

  <section class="panel stack">
    <hgroup>
      <h2>"The same answer, for different work"</h2>
      <p class="extent">
        "The passage has {lesson.text.size.with_noun("character", "characters")}, and "
        "{positions.with_noun("position", "positions")} to try or skip."
      </p>
    </hgroup>
    <data_table.Table table={@table} label="The work that each method did">
      view cell(score, field) {
        match field {
          "comparisons" => "{score.comparisons.with_commas()}"
          "tried" => "{score.tried.with_commas()}"
          "skipped" => "{score.skipped.with_commas()}"
          "unread" => "{score.unread.with_commas()}"
          else => <strong class="method-{score.method.name}">{methods.title(score.method)}</strong>
        }
      }
    </data_table.Table>
    if @book_comparisons is some(count) {
      <p class="remark">
        "Horspool used your shifts. With the book’s, it makes "
        "{count.with_noun("comparison", "comparisons")}."
      </p>
    }
  </section>
}
