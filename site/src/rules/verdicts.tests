import ./letters
import ./tables { KmpTable, Method }
import ./textbook { dna_passage, dna_word }

fn fates(
  method: Method,
  text: Str,
  word: Str,
  kmp_table: KmpTable = :prefix_function,
) -> List<Fate> {
  run = Search(method, letters.split(text), letters.split(word), kmp_table: kmp_table)
  List.filled_by(text.size, start => verdict_at(run, start)).filter_map(verdict => verdict?.fate)
}

test "the plain search skips nothing" {
  expect fates(:plain, "abxabc", "abc") == [:failed(2), :failed(1), :failed(2), :found]
}

test "KMP blames a letter that matched, and Horspool the letter at the word's end" {
  expect fates(:kmp, "abxabc", "abc") == [:failed(2), :skipped(1), :failed(2), :found]
  expect fates(:horspool, "abxabc", "abc") == [:failed(2), :skipped(2), :skipped(2), :found]
}

test "Knuth's table blames the leftmost matched letter that it can, or else the failed one" {
  expect fates(:kmp, "aaacaaab", "aaab", kmp_table: :knuth)
    == [:failed(3), :failed(3), :skipped(3), :skipped(3), :found]
  expect fates(:kmp, dna_passage, dna_word, kmp_table: :knuth)[1..4]
    == [:skipped(1), :skipped(2), :skipped(3)]
}

test "Horspool blames the last letter even when an earlier one ended the attempt" {
  expect fates(:horspool, "xbcab", "abc") == [:failed(0), :skipped(2), :skipped(2)]
}

test "a position is settled by the comparison that ends its attempt" {
  run = Search(:kmp, letters.split("abxabc"), letters.split("abc"))
  expect verdict_at(run, 1)?.step_number == 3 and verdict_at(run, 3)?.step_number == 7
}
