// The first chapter, in which the two tables are built.
import ../rules/lesson { Lesson }
import ../rules/search { Search }
import ../words/entries { answer, question }
import ../words/methods
import ./skip_table { BookTable }
import ./staircase_chart { Staircase }

pub view Building(lesson: Lesson, entries: Int) {
  <div class="workshops">
    for search in lesson.searches key search.method.name {
      if search.method != :plain {
        <Workshop search={search} filled={min(entries, search.book_table.size)}/>
      }
    }
  </div>
}

view Workshop(search: Search, filled: Int) {
  entry = search.book_table[filled - 1]

  <section class="panel workshop method-{search.method.name}">
    <hgroup>
      <div class="row">
        <h2>{methods.title(search.method)}</h2>
        if filled == search.book_table.size { <span class="badge success">"Complete"</span> }
      </div>
      <p>{methods.idea(search.method)}</p>
    </hgroup>
    <BookTable search={search} filled={filled}/>
    <p class="explanation" class.longer={search.method == :kmp and search.kmp_table == :knuth}>
      <strong>{question(entry, search.word)}</strong>" {answer(entry, search.word)}"
    </p>
    <Staircase key={filled} entry={entry} word={search.word}/>
  </section>
}
