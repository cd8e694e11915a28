// The first chapter, in which the two tables are built.
import ../rules/lesson { Lesson }
import ../rules/search { Search }
import ../words/methods
import ./skip_table { SkipTable }

pub view Building(lesson: Lesson, entries: Int) {
  <div class="workshops">
    for search in lesson.searches key search.method.name {
      if search.method != :plain {
        <Workshop search={search} filled={min(entries, search.table.size)}/>
      }
    }
  </div>
}

view Workshop(search: Search, filled: Int) {
  <section class="panel workshop method-{search.method.name}">
    <h2>{methods.title(search.method)}</h2>
    <SkipTable search={search} filled={filled} current={filled - 1}/>
  </section>
}
