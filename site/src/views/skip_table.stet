// A method's table, drawn as a strip of entries.
import ../rules/search { Search }
import ../rules/tables { Entry }
import ../words/methods { clue_label, fallback_label, fallback_number, table_heading }
import ./shift_field { ShiftField }

// The book's table as it's being built. Only its first `filled` entries have their numbers.
pub view BookTable(search: Search, filled: Int) {
  <Strip search={search}>
    for i, entry in search.book_table key i {
      <FixedEntry entry={entry} is_current={i == filled - 1} is_blank={i >= filled}/>
    }
  </Strip>
}

// The very table that the search uses. Only Horspool's shifts can be changed.
pub view LaneTable(search: Search, current: Int?) {
  if search.method == :horspool {
    <Strip search={search} hint=" (try your own)">
      for i, entry in search.table key i {
        <EditableEntry
          index={i}
          shift={entry.shift}
          book={search.book_table[i]}
          is_current={current == i}
        />
      }
    </Strip>
  } else {
    <Strip search={search}>
      for i, entry in search.table key i { <FixedEntry entry={entry} is_current={current == i}/> }
    </Strip>
  }
}

view Strip(search: Search, hint: Str = "", children: view()) {
  <figure class="skip-table">
    <figcaption>{table_heading(search.method)}{hint}</figcaption>
    <dl>
      if search.method == :kmp {
        <div class="labels">
          <dt>"matched"</dt>
          <dd>"shift"</dd>
          <dd data-tip="Characters matched, minus shift">{fallback_label(search.kmp_table)}</dd>
        </div>
      }
      children()
    </dl>
  </figure>
}

view FixedEntry(entry: Entry, is_current: Bool, is_blank: Bool = false) {
  <div class="entry" class.current={is_current} class.blank={is_blank}>
    <dt>{clue_label(entry.clue)}</dt>
    <dd class="shift">
      if is_blank { "?" } else { "{entry.shift}" }
    </dd>
    if fallback_number(entry) is some(number) {
      <dd class="fallback">
        if is_blank { "?" } else { {number} }
      </dd>
    }
  </div>
}

view EditableEntry(index: Int, shift: Int, book: Entry, is_current: Bool) {
  field_id: HtmlName = "shift-{index}"
  mark_id: HtmlName = "own-{index}"
  is_own = shift != book.shift

  <div class="entry" class.current={is_current}>
    <dt><label for={field_id}>{clue_label(book.clue)}</label></dt>
    <dd class="shift">
      <ShiftField
        id={field_id}
        described_by={if is_own { mark_id } else { none }}
        shift={shift}
        book={book}
      />
    </dd>
    if is_own {
      <dd class="own" id={mark_id}><b>"yours"</b>" book {book.shift}"</dd>
    }
  </div>
}
