import ./helpers { refusal }
import ./undoing

test "a clinching game that's sent twice doesn't spill into the next round" {
  text = record("[[A, B] best of 1, C] best of 3", GameResult { winner: "b", loser: "a" }).text
  expect text == "[[A, B] best of 1 (B), C] best of 3"
  expect refusal(record, text, "B", "A") == "A are out: they lost 1-0 to B (Round 1)"
}

test "a game is refused if it's too early, or isn't the next one" {
  text = "[[A, B] best of 3 (A), C] best of 3"
  expect refusal(record, text, "C", "A") == "C and A haven't both reached their series (Final)"
  expect refusal(record, text, "A", "B", 1) == "the next game of A v B is game 2, not game 1"
  expect refusal(record, text, "A", "B", 2) == "not refused"
}

table Spacing | text: Str {
  nothing     | ""
  spaces      | " \t\u{a0}"
  line        | "\n"
  windows     | "\r\n"
  back        | "\r"
  comment     | "# B, \"B) B \r \n"
}

test "a result can be added and taken back however the series is spaced" (
  gaps: [(Spacing, Spacing); 8],
  has_last_comma: Bool,
  is_started: Bool,
) {
  started = ["(", "1-0", ",", "\"#1\"", if has_last_comma { "," } else { "" }, ")"]
  written: List<Str> = if is_started {
    copy started
  } else if has_last_comma {
    ["(", ")"]
  } else {
    []
  }

  var text = ""
  for at, part in ["[\"#1\", B]", "best of 7"] + written {
    text.add("{part}{gaps[at].0.text}{gaps[at].1.text}")
  }

  updated = record(text, GameResult { winner: "B", loser: "#1" }).text
  :series(series) = checking.load(updated) else panic("the file is one series")
  expect (series.score.top, series.score.bottom) == (if is_started { 2 } else { 0 }, 1)

  // The text is as it was, but for any parentheses that the result brought with it.
  restored = undoing.undo(updated, GameResult { winner: "B", loser: "#1" }).text
  expect text == if written.is_empty() { restored.replace(" ()", "") } else { restored }

  if is_started {
    shorter = undoing.undo(text, GameResult { winner: "#1", loser: "B" }).text
    expect checking.load(shorter) == checking.load("[\"#1\", B] best of 7 (1-0)")
    expect comments(shorter) == comments(text)
  }
}
