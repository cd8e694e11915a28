// Each method's attempts, to check a written trace against.
import fields
import icons { Icon }
import extra/data_table
import extra/data_table/grid
import ../copier { Copier }
import ../player
import ../rules/attempts { Attempt, attempts_of }
import ../rules/lesson { Lesson }
import ../rules/search { Search }
import ../words/methods
import ../words/trace { Column }
import ./lane

pub view AttemptLists(lesson: Lesson) {
  <section class="panel stack attempts">
    <hgroup>
      <h2>"Attempts"</h2>
      <p>
        "Each row is a position where the word stood. To see its first comparison, click it, "
        "or use the arrow keys and Enter."
      </p>
    </hgroup>
    <div class="lists">
      for search in lesson.searches key search.method.name { <AttemptList search={search}/> }
    </div>
  </section>
}

// The grid finds each cell by its column's name.
data Row {
  first_step_number: Int,
  position: Text,
  comparisons: Text,
  outcome: Text,
  entry: Text,
  shift: Text,
}

Row is fields.Fields

fn Row.of(attempt: Attempt) -> Row {
  Row {
    first_step_number: attempt.first_step_number,
    position: trace.cell(attempt, :position),
    comparisons: trace.cell(attempt, :comparisons),
    outcome: trace.cell(attempt, :outcome),
    entry: trace.cell(attempt, :entry),
    shift: trace.cell(attempt, :shift),
  }
}

// A grid draws only the rows that are in view, and is one stop for the Tab key.
view AttemptList(search: Search) {
  live attempts = attempts_of(search)
  live rows = @attempts.map(attempt => Row.of(attempt))
  live columns =
    Column.all.map(column => data_table.column(column.name, column.heading, sortable: false))

  live table = data_table.table(@rows, row => row.position, @columns, is_paged: false)
  live cursor = grid.cursor(@table, can_edit: (_, _) => false, on.open: choose(value))

  fn choose(row: Row) {
    player.go_to(:searching(row.first_step_number))
    lane.bring_into_view(search.method)
  }

  <div class="method-{search.method.name}" role="group" aria-label={methods.title(search.method)}>
    <header>
      <h3>{methods.title(search.method)}</h3>
      <span class="count">{@rows.size.with_noun("attempt", "attempts")}</span>
    </header>
    <CopyButton attempts={@attempts}/>
    <grid.Grid
      class="rows"
      table={@table}
      cursor={@cursor}
      label="Attempts by {methods.title(search.method)}"
    >
      view cell(row, field) {
        // A press would make the grid scroll to its cell, and the click would then miss the button.
        <button
          class="plain"
          tabindex="-1"
          on.mousedown={event.stop_propagation()}
          on.click={choose(row)}
        >
          {@table.cell_text(row, field)}
        </button>
      }
    </grid.Grid>
  </div>
}

view CopyButton(attempts: List<Attempt>) {
  var notice = ""

  action copy_attempts() {
    restart if running

    @notice = ""
    if await Copier.write(trace.tab_separated(attempts)) is not :copied {
      @notice = "The browser didn’t allow it."
      return
    }

    // This fades, since the next copy may be another method's.
    @notice = "Copied."
    await sleep(5s)
    @notice = ""
  }

  <div class="copying">
    <button class="small" on.click={copy_attempts()}>
      <Icon name={icons.clipboard_copy}/>"Copy attempts"
    </button>
    <span role="status">{@notice}</span>
  </div>
}
