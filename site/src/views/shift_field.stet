// A shift in Horspool's table, which a student can type over.
import browser
import widgets/floating
import ../rules/shifts { Refusal }
import ../rules/tables { Entry }
import ../setup
import ../words/methods { clue_label }
import ../words/refusals

pub view ShiftField(id: HtmlName, described_by: HtmlName?, shift: Int, book: Entry) {
  var draft: Text? = none
  var refusal: Refusal? = none

  live text = @draft else "{shift}"

  // Whatever is typed next then replaces the number.
  action select_number() {
    restart if running

    await next_draw()
    focused = document.query_selector("#{id}:focus") else return
    if focused.as<HTMLInputElement>() is some(field) { field.select() }
  }

  fn set_draft(typed: Text?) {
    @draft = typed
    @refusal = none
  }

  fn enter() {
    typed = @text
    set_draft(none)
    setup.change_shift(book, typed) catch reason { @refusal = reason }
    select_number()
  }

  // It doesn't ask for a keypad of digits, since an iPhone's has no Enter.
  <input
    id={id}
    aria-label="Shift for {clue_label(book.clue)}"
    aria-describedby={described_by}
    autocomplete="off"
    spellcheck="false"
    enterkeyhint="done"
    value={@text}
    on.input={set_draft(value)}
    on.focus={select_number()}
    on.click={select_number()}
    // Or else a click on a number that's already selected would unselect it, after `on.click`.
    on.mouseup={event.prevent_default()}
    on.blur={set_draft(none)}
    on.keydown.enter={enter()}
    on.keydown.escape={
      set_draft(none)
      select_number()
    }
  />

  // This floats, or else the tape would move from under a click as it went away.
  if @refusal is some(refusal) {
    <floating.Panel id="{id}-refusal" anchor={:element("#{id}")}>
      <p role="alert">{refusals.explain(refusal, book)}</p>
    </floating.Panel>
  }
}
