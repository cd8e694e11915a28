import ./search { Search }

fn reads_by(method: Method) -> List<Int> {
  tally(Search(method, letters.split("aaaab"), letters.split("aab")).steps, 5)
}

expect reads_by(:plain) == [1, 2, 3, 2, 1]
expect reads_by(:kmp) == [1, 1, 2, 2, 1]
expect reads_by(:horspool) == [0, 0, 2, 2, 1]
expect tally([], 2) == [0, 0]
