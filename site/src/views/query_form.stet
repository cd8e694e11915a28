import ../examples
import ../rules/lesson { Problem, max_passage, max_word }
import ../rules/queries { Query }
import ../rules/tables { KmpTable }
import ../setup
import ../words/methods

pub view QueryForm() {
  <section class="query" aria-label="What to search">
    <label class="passage">
      "Passage"
      <textarea
        spellcheck="false"
        placeholder="Paste any text"
        value={setup.query.passage}
        on.input={setup.ask(Query { ..setup.query, passage: value })}
      ></textarea>
    </label>
    <div class="word">
      <label>
        "Word to find"
        <input
          spellcheck="false"
          autocomplete="off"
          autocapitalize="none"
          value={setup.query.word}
          on.input={setup.ask(Query { ..setup.query, word: value })}
        />
      </label>
      <label>
        <input
          type="checkbox"
          checked={setup.query.ignores_case}
          on.change={setup.ask(Query { ..setup.query, ignores_case: checked })}
        />
        "Ignore case"
      </label>
    </div>
    <Examples/>
    <label class="kmp-table">
      "KMP table"
      <select value={setup.kmp_table} on.change={setup.choose_table(value)}>
        for choice in KmpTable.all {
          <option value={choice.name}>{methods.table_name(choice)}</option>
        }
      </select>
    </label>
  </section>
  match setup.prepared {
    :refused(problem) => <p class="alert warning" role="alert">{advice(problem)}</p>
    :ready(ready) => if ready.is_cut_short {
      <p class="alert warning" role="alert">
        "Only the first {max_passage.with_commas()} characters of the passage are searched."
      </p>
    }
  }
}

view Examples() {
  <div class="examples" role="group" aria-label="Examples">
    <span>"Or try"</span>
    for example in examples.all {
      <button
        class="small"
        aria-pressed={setup.query == Query.of(example)}
        on.click={setup.switch_to(Query.of(example))}
      >
        {example.name}
      </button>
    }
    for i, kept in setup.aside key i {
      <button class="small" aria-pressed={setup.is_in_form(kept)} on.click={setup.return_to(kept)}>
        if i == 0 { "Your passage" } else { "Your passage {i + 1}" }
      </button>
    }
  </div>
}

fn advice(problem: Problem) -> Text {
  match problem {
    :no_passage => "Paste a passage to search, or pick an example."
    :no_word => "Type a word to find."
    :word_too_long => "Shorten the word to {max_word} characters, so that it fits on the screen."
    :word_outruns_passage => "The word is longer than the passage, so it has nowhere to slide."
  }
}
