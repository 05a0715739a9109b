fn phrase(text: Str) -> Phrase {
  var input = scan.new(text)
  read_phrase(edit input) else panic("the test's text has no phrase")
}

test "a phrase runs to punctuation, a comment or the end of its line" {
  expect phrase("# seeds\n Trail \t Blazers  " + each(", x", "]", "# x", "\r\nx", ""))
    == Phrase { text: "Trail Blazers", is_quoted: false, start: 9, end: 24 }
}

test "quotes let a name hold punctuation, or look like something else" {
  expect phrase("\"#1 Miami (OH)\", x").text == "#1 Miami (OH)"
  expect phrase("Bye").is_bye() and not phrase("\"Bye\"").is_bye()
  expect phrase("\"3-1\"").score() is none
}

test "a name is closed, not empty and safe to print" {
  expect phrase(each("\"Miami\n\"", "\" \"", "Mi\u{1b}[ami")) fails Mistake { at: 0, .. }
}

test "scores and lengths" {
  expect phrase(each("3-1", "3–1")).score() == (3, 1)
  expect phrase(each("76ers", "3-", "-1", "3-1-1")).score() is none
  expect phrase("Best  of 7").length() == 7
  expect phrase(each("best of", "best of 7.5", "best of -1", "7")).length() is none
}

test "case and extra spaces don't make a different name, but a missing space or an accent does" {
  expect key(each(" TRAIL\u{a0}blazers", "trail   blazers")) == key("Trail Blazers")
  expect key("TrailBlazers") != key("Trail Blazers")
  expect key("Montréal") == key("Montre\u{301}al") and key("Montréal") != key("Montreal")
}
