import scan

// Returns the mistake as "column: message".
fn mistake_in(text: Str) -> Text {
  _ = load(text) catch e { return "{scan.position(text, e.at).column}: {e.message}" }
  "no mistake"
}

test "winners advance, by games or by a series score" {
  expect load("[A, B] best of 5 (A, b, A)").winner() is none
  expect load("[A, B] best of 5 " + each("(B, a, B, B)", "(1-3)", "(1-2, B)", "(0-0, B, B, B)"))
      .winner()
    == "B"
  expect load("[[A, bye], [B, C] best of 1 (C)] best of 3 (C, A, C)").winner() == "C"
}

test "a result after the series is decided is rejected, whoever won it" {
  expect mistake_in("[A, B] best of 3 (B, B, {each("A", "B")})")
    == "25: the series is already over: B won it 2-0"
  expect mistake_in("[A, B] best of 7 (4-1, B)") == "24: the series is already over: A won it 4-1"
  expect mistake_in("[A, B] best of 7 (5-1)") == "19: a best of 7 can't stand at 5-1"
  expect mistake_in("[A, B] best of 7 (4-4)") == "19: a best of 7 can't stand at 4-4"
}

test "a result before both teams are known is rejected" {
  expect mistake_in("[A, [B, C] best of 3 (B)] best of 3 ({each("A", "B", "1-0")})")
    == "38: this series can't have results until both its teams are known"
  expect mistake_in("[A, [B, C] best of 3 (B)] best of 3 " + each("()", "(0-0)")) == "no mistake"
}

test "only the two teams can win a game" {
  expect mistake_in("[A, [B, C] best of 1 (B)] best of 3 (C)")
    == "38: this series is between A and B, so C can't win a game"
  expect mistake_in("[A, B] best of 7 (A, 2-0)")
    == "22: a series score can only be the first result"
}

test "a team that's named like a score is told from one by its quotes" {
  expect load(`[A, "1-0"] best of 3 (1-0, "1-0", A)`).winner() == "A"
  expect load(`[A, "1-0"] best of 3 ("1-0", "1-0")`).winner() == "1-0"
}

test "a series without a name is called by its round" {
  :series(final) = load("[[A, B] best of 1, [C, In = [D, E] best of 1] best of 1] best of 1")
    else panic("a series")
  :series(semifinal) = final.top else panic("a series")
  expect final.title == "Final" and semifinal.title == "Round 2"
}
