// What the page ought to show, worked out from the textbook's searches and not from the rules.
import test_tabs { BrowserTab }
import ./examples
import ./reading { open_with, try_shift }
import ./rules/tables { KmpTable, Method }
import ./rules/textbook

// Each of a sample's characters is one code point. `changed` has a student's shifts for Horspool,
// each under its letter or under "other".
pub data Sample {
  passage: Text,
  word: Text,
  kmp_table: KmpTable = :prefix_function,
  changed: List<(Text, Int)> = [],
}

pub const dna = Sample { passage: textbook.dna_passage, word: textbook.dna_word }

// This has the longest word and over a thousand characters, so that every figure on the page gets
// large. It ends with a dozen matches, and some of its characters take several bytes.
pub const large = Sample {
  word: "é".repeat(11) + " " + "é".repeat(11) + "z",
  passage: "é".repeat(30)
    + ("é".repeat(11) + " ").repeat(3)
    + "Ж, 🙂 or z? ".repeat(90)
    + ("é".repeat(11) + " " + "é".repeat(11) + "z").repeat(12)
    + " The end.",
}

const by_default: List<Sample> =
  examples.all.map(example => Sample { passage: example.passage, word: example.word }) + [large]

pub const samples: List<Sample> =
  by_default + by_default.map(sample => Sample { ..sample, kmp_table: :knuth })

pub fn Sample.open(self) -> BrowserTab {
  tab = open_with("", @word)
  if @kmp_table == :knuth { tab.type("KMP table", "Knuth’s") }
  tab.paste("Passage", @passage)
  for (label, shift) in @changed { try_shift(tab, visible(label), "{shift}") }
  tab
}

pub fn Sample.open_at_size(self, width: Int, height: Int) -> BrowserTab {
  tab = @open()
  tab.resize(width, height)
  tab
}

// `is_last` says that the word moves on after this comparison.
pub data Comparison { start: Int, position: Int, is_last: Bool }

pub data Run {
  method: Method,
  kmp_table: KmpTable,
  changed: Map<Text, Int>,
  text: List<Text>,
  word: List<Text>,
  comparisons: List<Comparison>,
}

pub fn Sample.runs(self) -> List<Run> {
  changed = Map.of(@changed, change => change)
  Method.all.map(
    method => Run(method, @kmp_table, changed, characters(@passage), characters(@word))
  )
}

fn characters(typed: Str) -> List<Text> {
  var found = List<Text>()
  for character in typed.chars { found.push("{character}") }
  found
}

fn Run.new(
  method: Method,
  kmp_table: KmpTable,
  changed: Map<Text, Int>,
  text: [Text],
  word: [Text],
) -> Run {
  compared = match method {
    :plain => textbook.plain(text, word)
    :kmp if kmp_table == :knuth => textbook.knuth(text, word)
    :kmp => textbook.kmp(text, word)
    :horspool => textbook.horspool(text, word, changed: changed)
  }

  starts = compared.map(((position, offset)) => position - offset)
  comparisons = List.filled_by(compared.size, i => {
    Comparison {
      start: starts[i],
      position: compared[i].0,
      is_last: starts.get(i + 1) != starts[i],
    }
  })

  Run { method, kmp_table, changed, text, word, comparisons }
}

pub fn most_steps(runs: [Run]) -> Int { runs.map(run => run.comparisons.size).max() else 0 }

pub data Row { label: Text, shift: Int }

pub fn Run.table(self) -> List<Row> {
  var rows = List<Row>()
  match @method {
    :plain => rows.push(Row { label: "always", shift: 1 })
    :kmp if @kmp_table == :knuth => for count, next in textbook.knuth_next(@word) {
      rows.push(Row { label: "{count}", shift: count - next })
    }
    :kmp => {
      rows.push(Row { label: "0", shift: 1 })
      for i, border in textbook.prefix_function(@word) {
        rows.push(Row { label: "{i + 1}", shift: i + 1 - border })
      }
    }
    :horspool => {
      rows.push(Row { label: "other", shift: @changed.get("other") else @word.size })
      for letter, shift in textbook.bad_character_shifts(@word) {
        rows.push(Row { label: visible(letter), shift: @changed.get(letter) else shift })
      }
    }
  }

  rows
}

// What's drawn for a row, from top to bottom.
pub fn Run.drawn(self, row: Row) -> Text {
  if @method != :kmp { return "{row.label} {row.shift}" }
  count = row.label.to_int() else panic("KMP's labels are counts")
  fallback = match @kmp_table {
    :prefix_function if count == 0 => "—"
    :prefix_function => "{textbook.prefix_function(@word)[count - 1]}"
    :knuth => "{textbook.knuth_next(@word)[count]}".replace("-", "−")
  }

  "{row.label} {row.shift} {fallback}"
}

// The row of the table that moves the word after this comparison, if it moves.
pub fn Run.row_for(self, made: Comparison) -> Row? {
  if not made.is_last { return none }
  rows = @table()
  last = visible(@text[made.start + @word.size - 1])
  match @method {
    :plain => rows[0]
    :kmp => rows[if @occurs_at(made.start) { @word.size } else { made.position - made.start }]
    :horspool => rows.first_where(row => row.label == last) else rows[0]
  }
}

pub fn Run.narration(self, made: Comparison) -> Text {
  seen = "{quoted(@text[made.position])} at {made.position}"
  row = @row_for(made) else return "{seen} matches."
  outcome = if @occurs_at(made.start) {
    "completes a match at {made.start}"
  } else {
    "isn’t {quoted(@word[made.position - made.start])}"
  }

  jump = match @method {
    :plain => "Slide 1"
    :kmp => {
      kept = (row.label.to_int() else panic("KMP's labels are counts")) - row.shift
      "With {row.label} matched, slide {row.shift}" + if kept > 0 { " and keep {kept}" } else { "" }
    }
    :horspool =>
      "With {quoted(@text[made.start + @word.size - 1])} over the word’s end, slide {row.shift}"
  }

  "{seen} {outcome}. {jump}."
}

// The position, comparisons, result, entry and shift of each attempt.
pub fn Run.attempts(self) -> List<List<Text>> {
  var counts = List.filled(@room(), 0)
  for made in @comparisons { counts[made.start] += 1 }
  @comparisons.filter_map(made => {
    row = try @row_for(made)
    outcome = if @occurs_at(made.start) { "match" } else { "failed at {made.position}" }
    cells: List<Text> = ["{made.start}", "{counts[made.start]}", outcome, row.label, "{row.shift}"]
    some(cells)
  })
}

// How many positions the word fits at.
pub fn Run.room(self) -> Int { @text.size - @word.size + 1 }

pub fn Run.occurs_at(self, start: Int) -> Bool {
  start < @room() and @text[start..start + @word.size] == @word
}

pub fn Run.matches(self) -> List<Int> {
  List.filled_by(@room(), start => Int(start)).filter(start => @occurs_at(start))
}

pub fn Run.reads(self) -> List<Int> {
  var counts = List.filled(@text.size, 0)
  for comparison in @comparisons { counts[comparison.position] += 1 }
  counts
}

// The comparison that ends the attempt at this position, unless there was no attempt.
pub fn Run.last_at(self, start: Int) -> Comparison? {
  @comparisons.last_where(comparison => comparison.start == start)
}

// Every character that could fairly be blamed for skipping this position.
pub fn Run.witnesses(self, skipped: Int) -> List<Int> {
  @comparisons
    .filter(made => made.start < skipped <= made.position)
    .map(made => made.position)
    .filter(position => @text[position] != @word[position - skipped])
}

// What became of a position. If it was skipped, `witness` has to be one of its witnesses.
pub fn Run.story(self, position: Int, witness: Int?) -> Text {
  count = @comparisons.count(made => made.position == position)
  times = if count < 3 {
    ["never read", "read once", "read twice"][count]
  } else {
    "read {count} times"
  }

  fate = if position >= @room() {
    "There’s no room for the word to begin here."
  } else if @occurs_at(position) {
    "A match begins here."
  } else if @last_at(position) is some(last) {
    "The word was tried here, and failed on {quoted(@text[last.position])} at {last.position}."
  } else {
    "Skipped. {@reason(position, witness else panic("no fair witness was given for {position}"))}"
  }

  "{quoted(@text[position])} at {position} was {times}. {fate}"
}

pub fn Run.reason(self, skipped: Int, witness: Int) -> Text {
  "A match at {skipped} would need {quoted(@word[witness - skipped])} at {witness}, "
    + "but the search had already read {quoted(@text[witness])} there."
}

pub fn visible(letters: Str) -> Text { letters.replace(" ", "␣") }

pub fn quoted(letters: Str) -> Text { "“{visible(letters)}”" }
