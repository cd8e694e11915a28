// The passage, with each character shaded by how often one method read it.
import ../player { Spot }
import ../rules/reads
import ../rules/search { Search }
import ../rules/summary
import ../rules/verdicts { verdict_at }
import ../words/methods
import ../words/narration
import ./lane

// Every method and every passage has the same scale, so that their shades can be compared.
table Shade | label: Str {
  unread    | "never"
  once      | "1"
  twice     | "2"
  few       | "3–4"
  several   | "5–8"
  many      | "9+"
}

table shade_of(count: Int) -> Shade {
  0     => :unread
  1     => :once
  2     => :twice
  3..=4 => :few
  5..=8 => :several
  else  => :many
}

pub view Shading(search: Search) {
  live counts = reads.tally(search.steps, search.text.size)

  <section
    class="panel shading method-{search.method.name}"
    aria-label={methods.title(search.method)}
  >
    <hgroup>
      <h2>{methods.title(search.method)}</h2>
      <p class="total">{@counts.sum().with_noun("read", "reads")}</p>
    </hgroup>
    <ShadedPassage search={search} counts={@counts}/>
    if narration.list_more_matches(search) is some(more) {
      <details class="found">
        <summary>{narration.list_matches(search)}</summary>
        <p>{more}</p>
      </details>
    } else {
      <p class="found">{narration.list_matches(search)}</p>
    }
    <Caption search={search} counts={@counts}/>
  </section>
}

// Only a move points at a character, since a browser also reports an entry whenever the page shifts
// under a pointer that's at rest.
view ShadedPassage(search: Search, counts: List<Int>) {
  live pointed = player.position_pointed_in(search.method)
  live witness = player.skip_pointed_in(search)?.witness

  fn spot(position: Int) -> Spot { Spot { method: search.method, position } }

  fn move_by(distance: Int, event: KeyEvent) {
    event.stop_propagation()
    position = @pointed.map(from => from + distance) else 0
    player.pin(spot(position.clamp(0, search.text.size - 1)))
    Window.scroll_into_view("pointed")
  }

  <div
    class="passage"
    class.long={search.text.size > 400}
    role="group"
    aria-label="The shaded passage. Left and Right go through its characters."
    tabindex="0"
    on.keydown.left.prevent={move_by(-1, event)}
    on.keydown.right.prevent={move_by(1, event)}
    on.pointerleave={player.hover(none)}
  >
    for position, letter in search.text key position {
      <span
        role="presentation"
        id={if @pointed == position { "pointed" } else { none }}
        class="shade-{shade_of(counts[position]).name}"
        class.matched={summary.is_in_match(search, position)}
        class.begins={summary.begins_match(search, position)}
        class.pointed={@pointed == position}
        class.witness={@witness == position}
        on.pointermove={player.hover(spot(position))}
        on.click={player.pin(spot(position))}
      >
        {letter}
      </span>
    }
  </div>
}

view Caption(search: Search, counts: List<Int>) {
  <p class="caption" class.has-pin={player.has_pin_in(search.method)} aria-live="polite">
    if player.position_pointed_in(search.method) is some(position) {
      <span>{narration.describe_position(search, position, counts[position])}</span>
      if player.is_pinned and verdict_at(search, position) is some(verdict) {
        " "
        <button
          class="link"
          on.click={
            player.go_to(:searching(verdict.step_number))
            lane.bring_into_view(search.method)
          }
        >
          "See that step"
        </button>
      }
    } else {
      <small>
        "Point at a character to see what happened there, or click it to find its step."
      </small>
    }
  </p>
}

pub view ShadeLegend() {
  <div class="legend">
    "Times read"
    <ul>
      for shade in Shade.all { <li class="shade-{shade.name}">{shade.label}</li> }
    </ul>
    <span class="matched">"Part of a match"</span>
    <span class="matched begins">"A match begins"</span>
  </div>
}
