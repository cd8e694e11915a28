import widgets/shortcuts
import widgets/tooltips
import ./copier { BrowserCopier, Copier }
import ./keys
import ./setup
import ./views/query_form { QueryForm }
import ./views/stage { ScrollRoom, Stage }

with Copier = BrowserCopier {}

view Page() {
  <main on.keydown={if setup.prepared is :ready(lesson) { keys.press(event, lesson) }}>
    <header>
      <h1>"Sliding a Search " <mark>"Word"</mark></h1>
      <p>"Three ways to find a word in a passage, and why two of them can safely jump."</p>
    </header>
    <QueryForm/>
    <ScrollRoom>
      if setup.prepared is :ready(lesson) {
        <Stage lesson={lesson}/>
      }
      <footer>
        <p>"Positions count from 0, and ␣ is a space or a line break."</p>
        <shortcuts.Sheet commands={keys.commands}/>
      </footer>
    </ScrollRoom>
    <tooltips.Tooltips/>
  </main>
}
