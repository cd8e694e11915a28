import ../model { samples }
import ../rules/reads

test how_often {
  0  => "never read"
  1  => "read once"
  2  => "read twice"
  3  => "read 3 times"
  24 => "read 24 times"
}

test "the story of every position in each sample is the textbook's" {
  for run in samples[each(0..samples.size)].runs() {
    search = Search(run.method, run.text, run.word, kmp_table: run.kmp_table)
    for position, count in reads.tally(search.steps, run.text.size) {
      blamed = verdicts.skip_at(search, position)?.witness
      witness = run.witnesses(position).first_where(fair => blamed == fair)
      expect describe_position(search, position, count) == run.story(position, witness)
    }
  }
}

test "every comparison in each sample is told as the textbook makes it" {
  for run in samples[each(0..samples.size)].runs() {
    search = Search(run.method, run.text, run.word, kmp_table: run.kmp_table)
    for i, made in run.comparisons {
      expect describe(search, replay.snapshot(search, i + 1)) == run.narration(made)
    }
  }
}
