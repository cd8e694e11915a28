// Passages to begin with, each chosen to bring out something different.
pub data Example { key name: Text, word: Text, passage: Text }

pub const all: List<Example> = [
  Example {
    name: "A spell",
    word: "abracadabra",
    passage: "Not abracadabble, nor abra-cobra. The magician cried abracadabracadabra, "
      + "and the candelabra was gone.",
  },
  Example {
    name: "Ordinary prose",
    word: "conversations",
    passage: "Alice was beginning to get very tired of sitting by her sister on the bank, and of "
      + "having nothing to do: once or twice she had peeped into the book her sister was "
      + "reading, but it had no pictures or conversations in it, “and what is the use of a "
      + "book,” thought Alice, “without pictures or conversations?”",
  },
  Example {
    name: "DNA",
    word: "GCAGAGAG",
    passage: "GCATCGCAGAGAGTATACAGTACGGCAGAGCAGAGAGCAGAGAGTTCGCAGATAGCCTAGGCAGAGACT",
  },
  Example { name: "Overlaps", word: "anana", passage: "a bananananana, an ananas and a bandana" },
  Example { name: "Plain’s worst case", word: "aaaaaab", passage: "a".repeat(47) + "b" },
  Example { name: "Horspool’s worst case", word: "baaaaaa", passage: "b" + "a".repeat(47) },
]
