import ../rules/letters { Letter, glyph }
import ../rules/staircase { is_known }
import ../rules/tables { Clue, Entry }

pub view Staircase(entry: Entry, word: List<Letter>) {
  <div class="frame" role="img" aria-label="The first slide that fits the clue is {entry.shift}.">
    <div class="staircase" style.--letters={word.size}>
      <div class="rung clue" style.--slide={0}>
        for offset in 0..word.size {
          if entry.clue == :failed_after(offset) {
            <span class="tile failed"><i>"not "</i>{glyph(word[offset])}</span>
          } else {
            <span class="tile" class.known={is_known(entry.clue, word.size, offset)}>
              {clue_glyph(entry.clue, word, offset)}
            </span>
          }
        }
        <small>"what’s known of the passage"</small>
      </div>
      <div class="rung" style.--slide={0}>
        for i, letter in word key i { <span class="tile">{glyph(letter)}</span> }
        <small>"where the word stands"</small>
      </div>
      for slide in 1..=entry.shift {
        <div class="rung slid" class.fits={slide == entry.shift} style.--slide={slide}>
          <b>"{slide}"</b>
          for i, mark in staircase.marks(entry, word.size, slide) key i {
            <span class="tile mark-{mark.name}">{glyph(word[i])}</span>
          }
          <small>
            if slide == entry.shift { "fits" } else { "✕" }
          </small>
        </div>
      }
    </div>
  </div>
}

fn clue_glyph(clue: Clue, word: [Letter], offset: Int) -> Text {
  if not is_known(clue, word.size, offset) { return "?" }
  match clue {
    :matched(_) | :failed_after(_) => glyph(word[offset])
    :ends_on(letter) => glyph(letter)
    :nothing | :ends_on_other => "◆"
  }
}
