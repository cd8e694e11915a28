// A stretch of the passage, with the word under it and the jumps over it.
import ../rules/letters { glyph }
import ../rules/replay { Snapshot }
import ../rules/search { Search }
import ../rules/verdicts { Fate }

pub view Tape(search: Search, now: Snapshot, left: Int, columns: Int) {
  live marks = replay.marks(search, now)

  <div class="tape" style.--columns={columns}>
    <div class="reel" style.--left={left}>
      // A screenful is drawn on each side too, so that there's no gap while the view moves.
      for position in max(left - columns, 0)..min(left + 2 * columns, search.text.size) {
        fate = replay.fate_at(search, now, position)
        mark = if now.is_done {
          :unknown
        } else {
          @marks.get(position - now.step.start) else :unknown
        }
        <div class="column" style.--at={position}>
          if replay.jump_from(search, now, position) is some(shift) {
            <span class="jump" class.latest={position == now.step.start} style.--shift={shift}>
              if shift > 1 { <b>"+{shift}"</b> }
            </span>
          }
          <span class="dot dot-{fate_name(fate)}"></span>
          <span class="index">"{position}"</span>
          <span
            class="tile mark-{mark.name}"
            class.compared={not now.is_done and position == now.step.position()}
          >
            {glyph(search.text[position])}
          </span>
        </div>
      }
      <div class="word" class.away={now.is_done} style.--at={now.step.start}>
        for offset, mark in @marks key offset {
          <span
            class="tile mark-{mark.name}"
            class.compared={not now.is_done and offset == now.step.offset}
          >
            {glyph(search.word[offset])}
          </span>
        }
      </div>
    </div>
  </div>
}

table fate_name(fate: Fate?) -> Str {
  none              => "waiting"
  some(:found)      => "found"
  some(:failed(_))  => "tried"
  some(:skipped(_)) => "skipped"
}

pub view TapeLegend() {
  <ul class="legend">
    <li><span class="dot dot-tried"></span>"Tried"</li>
    <li><span class="dot dot-found"></span>"Match"</li>
    <li><span class="swatch mark-remembered"></span>"Kept from before the jump"</li>
    <li><span class="dot dot-skipped"></span>"Skipped"</li>
  </ul>
}
