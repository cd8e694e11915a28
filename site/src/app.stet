import widgets/tooltips
import ./setup
import ./views/query_form { QueryForm }
import ./views/stage { Stage }

view Page() {
  <main>
    <header>
      <h1>"Sliding a Search " <mark>"Word"</mark></h1>
      <p>"Three ways to find a word in a passage, and why two of them can safely jump."</p>
    </header>
    <QueryForm/>
    if setup.prepared is :ready(lesson) {
      <Stage lesson={lesson}/>
    }
    <tooltips.Tooltips/>
  </main>
}
