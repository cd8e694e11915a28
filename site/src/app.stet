import ./setup
import ./views/building { Building }
import ./views/query_form { QueryForm }

view Page() {
  <main>
    <header>
      <h1>"Sliding a Search " <mark>"Word"</mark></h1>
      <p>"Three ways to find a word in a passage, and why two of them can safely jump."</p>
    </header>
    <QueryForm/>
    if setup.prepared is :ready(lesson) {
      <Building lesson={lesson} entries={lesson.most_entries()}/>
    }
  </main>
}
