// One method's search, as it stands after some steps.
import icons { Icon }
import ../player
import ../rules/camera
import ../rules/replay { Snapshot }
import ../rules/search { Search }
import ../rules/tables { Method }
import ../setup
import ../words/methods
import ../words/narration
import ./overview { Overview }
import ./skip_table { LaneTable }
import ./tape { Tape }

pub fn bring_into_view(method: Method) { Window.scroll_into_view("lane-{method.name}") }

pub view Lane(search: Search, step_number: Int, columns: Int) {
  var panned_to: Int? = none

  live now = replay.snapshot(search, step_number)
  live skip = player.skip_pointed_in(search)
  live left =
    @panned_to else camera.left_edge(@now.latest.start, search.word.size, search.text.size, columns)

  task return_to_the_word {
    restart on step_number, columns, search.table

    @panned_to = none
  }

  <section
    id="lane-{search.method.name}"
    class="panel lane method-{search.method.name}"
    aria-label={methods.title(search.method)}
  >
    <div class="top">
      <div class="story">
        <Heading search={search} now={@now}/>
        <p class="narration" aria-live={if player.is_playing { "off" } else { "polite" }}>
          if @skip is some(skip) {
            <mark>{narration.explain_skip(search, skip.position, skip.witness)}</mark>
          } else {
            {narration.describe(search, @now)}
          }
        </p>
      </div>
      <LaneTable
        search={search}
        current={if @skip is some(skip) { skip.entry } else { @now.latest.entry }}
      />
    </div>
    <Tape
      search={search}
      now={@now}
      skip={@skip}
      left={@left}
      columns={columns}
      on.reveal={@panned_to = max(@left, value + 1 - columns)}
    />
    <Overview
      search={search}
      now={@now}
      left={@left}
      columns={columns}
      on.pan={@panned_to = value}
    />
  </section>
}

view Heading(search: Search, now: Snapshot) {
  live next_skip = replay.next_skip(search, now)

  <header>
    <h2>{methods.title(search.method)}</h2>
    <span class="comparisons" class.final={now.is_done}>
      {now.comparisons.with_noun("comparison", "comparisons")}
    </span>
    <span class="matches" class.some={not now.matches.is_empty()}>
      {now.matches.size.with_noun("match", "matches")}
    </span>
    if search.method != :plain {
      <button
        class="small ghost"
        disabled={@next_skip is none}
        on.click={if @next_skip is some(number) { player.go_to(:searching(number)) }}
      >
        "Next skip"<Icon name={icons.redo}/>
      </button>
    }
    if search.has_own_shifts() {
      <button class="small" on.click={setup.restore_shifts()}>"Book’s shifts"</button>
    }
  </header>
}
