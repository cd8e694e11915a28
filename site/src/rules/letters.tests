expect split("") == []
expect split("Ab c") == ["A", "b", " ", "c"]
expect glyph(" ") == "␣" and glyph("a") == "a"

test "each line break, tab or unusual space is one space" {
  expect split("a\r\nb\n\tc\u{a0}").join("") == "a b  c "
}

test "a space is a space even with a joiner after it" { expect split(" \u{200d}") == [" "] }

test "a limit keeps the first letters" (typed: Text, limit: u8) {
  whole = split(typed)
  expect split(typed, limit: Size(limit)) == whole[..min(whole.size, Int(limit))]
}

test "an accent is the same letter however it was typed" { expect split("e\u{301}") == ["\u{e9}"] }

test "an emoji of several code points is one letter" { expect split("🇳🇿👍🏽") == ["🇳🇿", "👍🏽"] }

test "ignoring case reaches beyond ASCII, and keeps every position" {
  expect split("ÉßΣς", ignores_case: true) == ["é", "ß", "σ", "σ"]
}
