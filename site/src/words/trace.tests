import ../model { Sample, samples }
import ../rules/attempts { attempts_of }
import ../rules/lesson { Lesson }
import ../rules/tables { KmpTable, Method }
import ../rules/textbook { Symbol, dna_passage, dna_word, spell }

fn cells(lesson: Lesson, method: Method) -> List<List<Text>> {
  attempts_of(lesson.searches[Int(method)])
    .map(attempt => Column.all.map(column => cell(attempt, column)))
}

fn rows(lesson: Lesson, method: Method) -> List<Text> {
  cells(lesson, method).map(row => row.join(", "))
}

fn totals(lesson: Lesson) -> List<Int> {
  lesson.searches.map(search => attempts_of(search).sum(attempt => attempt.comparisons))
}

test "Knuth's table spares two reads of the c in aaacaaab, and changes no other method" {
  (usual, knuths) = (Lesson("aaacaaab", "aaab"), Lesson("aaacaaab", "aaab", kmp_table: :knuth))
  expect totals(usual) == [14, 11, 5] and totals(knuths) == [14, 9, 5]
  expect [usual, knuths].map(lesson => lesson.searches[1].steps.count(step => step.position() == 3))
    == [4, 2]
  expect rows(usual, :kmp).size == 5
  expect rows(knuths, :kmp)
    == ["0, 4, failed at 3, 3, 1", "1, 1, failed at 3, 2, 3", "4, 4, match, 4, 4"]
  expect rows(each(usual, knuths), :plain)[0] == "0, 4, failed at 3, always, 1"
}

test "the DNA word's attempts are the published ones" {
  lesson = Lesson(dna_passage, dna_word, kmp_table: :knuth)
  expect cells(lesson, :kmp).map(row => row[0]).join(" ") == "0 4 5 12 13 14 15 16"
  expect rows(lesson, :horspool) == [
    "0, 1, failed at 7, A, 1", "1, 3, failed at 6, G, 2", "3, 5, failed at 6, G, 2",
    "5, 8, match, G, 2", "7, 1, failed at 14, A, 1", "8, 1, failed at 15, other, 8",
    "16, 2, failed at 22, G, 2",
  ]
}

test "Knuth's attempts follow Ignore case" {
  exact = Lesson("abaa", "aA", kmp_table: :knuth)
  expect totals(exact)[1] == 5 and exact.searches[1].matches == []
  expect rows(Lesson("abaa", "aA", ignores_case: true, kmp_table: :knuth), :kmp)
    == ["0, 2, failed at 1, 1, 2", "2, 2, match, 2, 1"]
}

test "Knuth's table saves one attempt on the spell" {
  (kmp_table, comparisons, count) =
    each((KmpTable.knuth, 103, 65), (KmpTable.prefix_function, 104, 66))
  lesson = Lesson(samples[0].passage, samples[0].word, kmp_table: kmp_table)
  expect totals(lesson)[1] == comparisons and rows(lesson, :kmp).size == count
}

fn check_attempts(sample: Sample) {
  lesson = Lesson(sample.passage, sample.word, kmp_table: sample.kmp_table)
  for run in sample.runs() { expect cells(lesson, run.method) == run.attempts() }
}

test "each sample's attempts are the textbook's" { check_attempts(samples[each(0..samples.size)]) }

test "any attempts are the textbook's" (
  noise: List<Symbol>,
  typed: [Symbol; 5],
  kmp_table: KmpTable,
) {
  (around, word) = (spell(noise).join(""), spell(typed[..each(1, 3, 5)]).join(""))
  check_attempts(Sample { passage: around + word + word + around, word, kmp_table })
}

test "a copy has an entry just as the table labels it" {
  (letter, label) = each(("\t", "␣"), ("\n", "␣"), ("=", "="), (",", ","), ("\"", "\""))
  horspool = Lesson("x{letter}", "{letter}y").searches[2]
  expect tab_separated(attempts_of(horspool)).lines()[1..] == ["0\t1\tfailed at 1\t{label}\t1"]
}
