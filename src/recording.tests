import ./undoing

fn after_b_beats_a(text: Str) -> Text { record(text, GameResult { winner: "b", loser: "a" }).text }

fn refusal(text: Str, played: GameResult) -> Text {
  _ = record(text, played) catch Refusal(refused) { return refused.message }
  "not refused"
}

test "a result joins a list that closes on the same line" {
  expect after_b_beats_a("[A, B] best of 7  # (soon)\n") == "[A, B] best of 7 (B)  # (soon)\n"
  expect after_b_beats_a("[A, B] best of 7 ()") == "[A, B] best of 7 (B)"
  expect after_b_beats_a("[A, B] best of 7 ( 2-1 ) # ok") == "[A, B] best of 7 ( 2-1, B ) # ok"
  expect after_b_beats_a("\u{feff}[A, B] best of 7 (\"A\",)")
    == "\u{feff}[A, B] best of 7 (\"A\", B,)"
}

test "in a list of lines, each comment stays with its game" {
  expect after_b_beats_a("[A, B] best of 7 (\n\tA # overtime\n)")
    == "[A, B] best of 7 (\n\tA # overtime\n\tB\n)"
  expect after_b_beats_a("[A, B] best of 7 (\r\n   A, # overtime\r\n ) # ok\r\n")
    == "[A, B] best of 7 (\r\n   A, # overtime\r\n   B,\r\n ) # ok\r\n"
  expect after_b_beats_a("[A, B] best of 7 ( # soon\n  )")
    == "[A, B] best of 7 ( # soon\n    B\n  )"
}

test "a name is quoted if it has to be" {
  name = each("Miami (OH)", "#1 Duke", "bye", "2-1")
  text = "[A, \"{name}\"] best of 3"
  expect record(text, GameResult { winner: name, loser: "A" }).text == "{text} (\"{name}\")"
}

test "a clinching game that's sent twice doesn't spill into the next round" {
  text = after_b_beats_a("[[A, B] best of 1, C] best of 3")
  expect text == "[[A, B] best of 1 (B), C] best of 3"
  expect refusal(text, GameResult { winner: "B", loser: "A" })
    == "A are out: they lost 1-0 to B (Round 1)"
}

test "a game is refused if it's too early, or isn't the next one" {
  text = "[[A, B] best of 3 (A), C] best of 3"
  expect refusal(text, GameResult { winner: "C", loser: "A" })
    == "C and A haven't both reached their series (Final)"
  expect refusal(text, GameResult { winner: "A", loser: "B", number: 1 })
    == "the next game of A v B is game 2, not game 1"
  expect refusal(text, GameResult { winner: "A", loser: "B", number: 2 }) == "not refused"
}

table Gap | text: Str {
  nothing | ""
  spaces  | " \t\u{a0}"
  line    | "\n"
  windows | "\r\n"
  back    | "\r"
  comment | "# B, \"B) B \r \n"
}

test "a result can be added and taken back however the series is spaced" (
  gaps: [(Gap, Gap); 8],
  has_last_comma: Bool,
  is_started: Bool,
) {
  started = ["(", "1-0", ",", "\"#1\"", if has_last_comma { "," } else { "" }, ")"]
  written: List<Str> = if is_started {
    copy started
  } else if has_last_comma {
    ["(", ")"]
  } else {
    []
  }

  var text = ""
  for at, part in ["[\"#1\", B]", "best of 7"] + written {
    text.add("{part}{gaps[at].0.text}{gaps[at].1.text}")
  }

  updated = record(text, GameResult { winner: "B", loser: "#1" }).text
  :series(series) = checking.load(updated) else panic("the file is one series")
  expect (series.score.top, series.score.bottom) == (if is_started { 2 } else { 0 }, 1)

  // The text is as it was, but for any parentheses that the result brought with it.
  restored = undoing.undo(updated, GameResult { winner: "B", loser: "#1" }).text
  expect text == if written.is_empty() { restored.replace(" ()", "") } else { restored }

  if is_started {
    shorter = undoing.undo(text, GameResult { winner: "#1", loser: "B" }).text
    expect checking.load(shorter) == checking.load("[\"#1\", B] best of 7 (1-0)")
    expect comments(shorter) == comments(text)
  }
}

test "a result goes after any dates and hosts" {
  details = each(
    "",
    " on (2027-04-18, ?)",
    " on ()",
    " # soon\n  on (\n    2027-04-18 # early\n  )",
  ) + each("", " home (B, 2-3-2)", "\n  home (\n    A # seeded\n    7\n  )")
  expect after_b_beats_a("[A, B] best of 7{details}  # ok\n")
    == "[A, B] best of 7{details} (B)  # ok\n"
  expect after_b_beats_a("[A, B] best of 7{details}\n(A)") == "[A, B] best of 7{details}\n(A, B)"
}
