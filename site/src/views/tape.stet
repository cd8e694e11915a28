// A stretch of the passage, with the word under it and the jumps over it.
import ../player { Spot }
import ../rules/letters { Mark, glyph }
import ../rules/replay { Snapshot }
import ../rules/search { Search }
import ../rules/verdicts { Fate, Skip }

// While a `skip` is being explained, a phantom of the word takes the place of the comparison.
pub view Tape(search: Search, now: Snapshot, skip: Skip?, left: Int, columns: Int, on.reveal: Int) {
  live marks = replay.marks(search, now)
  live is_comparing = skip is none and not now.is_done

  // If there's room for only every fifth number, the character to blame has one of them.
  live numbered = skip?.witness else 0

  <div class="tape" class.four-digits={search.text.size > 1000} style.--columns={columns}>
    <div class="reel" style.--left={left}>
      // A screenful is drawn on each side too, so that there's no gap while the view moves.
      for position in max(left - columns, 0)..min(left + 2 * columns, search.text.size) {
        fate = replay.fate_at(search, now, position)
        <div
          class="column"
          class.pointed={skip?.position == position}
          class.witness={skip?.witness == position}
          style.--at={position}
        >
          if replay.jump_from(search, now, position) is some(shift) {
            <Jump shift={shift} is_latest={position == (skip?.from else now.latest.start)}/>
          }
          <span class="dot dot-{fate_name(fate)}"></span>
          <span class="index">
            <span class.minor={(position - @numbered) % 5 != 0}>"{position}"</span>
          </span>
          <Tile
            letter={search.text[position]}
            mark={if @is_comparing { @marks.get(position - now.latest.start) } else { none }}
            is_compared={@is_comparing and position == now.latest.position()}
          />
          if fate is some(:skipped(witness)) {
            <SkipButton
              spot={Spot { method: search.method, position }}
              is_in_view={left <= position < left + columns}
              on.press={on.reveal(witness)}
            />
          }
        </div>
      }
      <div
        class="word"
        class.done={now.is_done}
        class.away={skip is not none}
        style.--at={now.latest.start}
      >
        for offset, mark in @marks key offset {
          <Tile
            letter={search.word[offset]}
            mark={if @is_comparing { mark } else { none }}
            is_compared={@is_comparing and offset == now.latest.offset}
          />
        }
      </div>
      if skip is some(explained) { <Phantom search={search} skip={explained}/> }
    </div>
  </div>
}

view Tile(letter: Str, mark: Mark?, is_compared: Bool) {
  <span
    class="tile mark-{mark?.name else "none"}"
    class.compared={is_compared}
    class.space={letter == " "}
  >
    {glyph(letter)}
  </span>
}

view Jump(shift: Int, is_latest: Bool) {
  <span class="jump" class.latest={is_latest} style.--shift={shift}>
    if shift > 1 { <b>"+{shift}"</b> }
  </span>
}

// The word where it would have stood, had the search tried a position that it skipped.
view Phantom(search: Search, skip: Skip) {
  <div class="phantom" style.--at={skip.position}>
    for offset, letter in search.word key offset {
      is_clash = skip.position + offset == skip.witness
      <Tile
        letter={letter}
        mark={if is_clash { Mark.differs } else { none }}
        is_compared={is_clash}
      />
    }
  </div>
}

// This listens for a move and not an entry, since the tape can slide under a pointer that's at
// rest.
view SkipButton(spot: Spot, is_in_view: Bool, on.press) {
  <button
    class="plain"
    aria-label="Why was position {spot.position} skipped?"
    tabindex={if is_in_view { 0 } else { -1 }}
    on.pointermove={player.hover(spot)}
    on.pointerleave={player.hover(none)}
    on.focus={player.pin(spot)}
    on.blur={player.unpin()}
    on.click={
      player.pin(spot)
      on.press()
    }
  ></button>
}

table fate_name(fate: Fate?) -> Str {
  none              => "waiting"
  some(:found)      => "found"
  some(:failed(_))  => "tried"
  some(:skipped(_)) => "skipped"
}

pub view TapeLegend() {
  <ul class="legend">
    <li><span class="dot dot-tried"></span>"Tried"</li>
    <li><span class="dot dot-found"></span>"Match"</li>
    <li><span class="swatch mark-remembered"></span>"Kept from before the jump"</li>
    <li>
      <span class="dot dot-skipped"></span>
      <strong>"Skipped. Point at one to see what ruled it out."</strong>
    </li>
  </ul>
}
