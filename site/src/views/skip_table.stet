import ../rules/search { Search }
import ../words/methods { fallback_label, fallback_number, clue_label, table_heading }
import ./shift_field { ShiftField }

// Draws the very table that the search uses, or else the book's, which can't be changed. Only its
// first `filled` entries have their numbers.
pub view SkipTable(search: Search, filled: Int, current: Int?, is_books: Bool = false) {
  live entries = if is_books { search.book_table } else { search.table }
  live can_change = search.method == :horspool and not is_books

  <figure class="skip-table">
    <figcaption>
      {table_heading(search.method)}
      if @can_change { " (try your own)" }
    </figcaption>
    <dl>
      if search.method == :kmp {
        <div class="labels">
          <dt>"matched"</dt>
          <dd>"shift"</dd>
          <dd data-tip="Characters matched, minus shift">{fallback_label(search.kmp_table)}</dd>
        </div>
      }
      for i, entry in @entries key i {
        book = search.book_table[i]
        <div class="entry" class.current={current == i} class.blank={i >= filled}>
          <dt>
            if @can_change {
              <label for="shift-{i}">{clue_label(entry.clue)}</label>
            } else {
              {clue_label(entry.clue)}
            }
          </dt>
          <dd class="shift">
            if i >= filled {
              "?"
            } else if @can_change {
              <ShiftField index={i} shift={entry.shift} book={book}/>
            } else {
              "{entry.shift}"
            }
          </dd>
          if entry.shift != book.shift {
            <dd class="own" id="own-{i}"><b>"yours"</b>" book {book.shift}"</dd>
          }
          if fallback_number(entry) is some(number) {
            <dd class="fallback">
              if i < filled { {number} } else { "?" }
            </dd>
          }
        </div>
      }
    </dl>
  </figure>
}
