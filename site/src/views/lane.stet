// One method's search, as it stands after some steps.
import ../rules/camera
import ../rules/replay
import ../rules/search { Search }
import ../words/methods
import ../words/narration
import ./skip_table { SkipTable }
import ./tape { Tape }

pub view Lane(search: Search, steps: Int, columns: Int) {
  live now = replay.snapshot(search, steps)
  live left = camera.left_edge(@now.step.start, search.word.size, search.text.size, columns)

  <section class="panel lane method-{search.method.name}" aria-label={methods.title(search.method)}>
    <div class="top">
      <div class="story">
        <header>
          <h2>{methods.title(search.method)}</h2>
          <span class="comparisons" class.final={@now.is_done}>
            {@now.comparisons.with_noun("comparison", "comparisons")}
          </span>
          <span class="matches" class.some={not @now.matches.is_empty()}>
            {@now.matches.size.with_noun("match", "matches")}
          </span>
        </header>
        <p class="narration">{narration.describe(search, @now)}</p>
      </div>
      <SkipTable search={search} filled={search.table.size} current={@now.step.entry}/>
    </div>
    <Tape search={search} now={@now} left={@left} columns={columns}/>
  </section>
}
