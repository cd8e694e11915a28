import ../rules/search { Search }
import ../words/methods { clue_label, table_heading }

// Draws the very table that the search uses. Only its first `filled` entries have their shifts yet.
pub view SkipTable(search: Search, filled: Int, current: Int?) {
  <figure class="skip-table">
    <figcaption>{table_heading(search.method)}</figcaption>
    <dl>
      for i, entry in search.table key i {
        <div class="entry" class.current={current == i} class.blank={i >= filled}>
          <dt>{clue_label(entry.clue)}</dt>
          <dd>
            if i < filled { "{entry.shift}" } else { "?" }
          </dd>
        </div>
      }
    </dl>
  </figure>
}
