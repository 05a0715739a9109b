fn after_b_beats_a(text: Str) -> Text { record(text, GameResult { winner: "b", loser: "a" }).text }

fn refusal(text: Str, played: GameResult) -> Text {
  _ = record(text, played) catch Refusal(refused) { return refused.message }
  "not refused"
}

test "a result joins a list that closes on the same line" {
  expect after_b_beats_a("[A, B] best of 7  # (soon)\n") == "[A, B] best of 7 (B)  # (soon)\n"
  expect after_b_beats_a("[A, B] best of 7 ()") == "[A, B] best of 7 (B)"
  expect after_b_beats_a("[A, B] best of 7 ( 2-1 ) # ok") == "[A, B] best of 7 ( 2-1, B ) # ok"
  expect after_b_beats_a("\u{feff}[A, B] best of 7 (\"A\",)")
    == "\u{feff}[A, B] best of 7 (\"A\", B,)"
}

test "in a list of lines, each comment stays with its game" {
  expect after_b_beats_a("[A, B] best of 7 (\n\tA # overtime\n)")
    == "[A, B] best of 7 (\n\tA # overtime\n\tB\n)"
  expect after_b_beats_a("[A, B] best of 7 (\r\n   A, # overtime\r\n ) # ok\r\n")
    == "[A, B] best of 7 (\r\n   A, # overtime\r\n   B,\r\n ) # ok\r\n"
  expect after_b_beats_a("[A, B] best of 7 ( # soon\n  )")
    == "[A, B] best of 7 ( # soon\n    B\n  )"
}

test "a name is quoted if it has to be" {
  name = each("Miami (OH)", "#1 Duke", "bye", "2-1")
  text = "[A, \"{name}\"] best of 3"
  expect record(text, GameResult { winner: name, loser: "A" }).text == "{text} (\"{name}\")"
}

test "a clinching game that's sent twice doesn't spill into the next round" {
  text = after_b_beats_a("[[A, B] best of 1, C] best of 3")
  expect text == "[[A, B] best of 1 (B), C] best of 3"
  expect refusal(text, GameResult { winner: "B", loser: "A" })
    == "A are out: they lost 1-0 to B (Round 1)"
}

test "a game is refused if it's too early, or isn't the next one" {
  text = "[[A, B] best of 3 (A), C] best of 3"
  expect refusal(text, GameResult { winner: "C", loser: "A" })
    == "C and A haven't both reached their series (Final)"
  expect refusal(text, GameResult { winner: "A", loser: "B", number: 1 })
    == "the next game of A v B is game 2, not game 1"
  expect refusal(text, GameResult { winner: "A", loser: "B", number: 2 }) == "not refused"
}
