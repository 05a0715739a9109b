import ./helpers { refusal }

fn undone(text: Str, winner: Str, loser: Str) -> Revision {
  undo(text, GameResult { winner, loser })
}

test "the last game goes, and the series stands as it did before" {
  (written, left, said) = each(
    ("(B)", "()", "game 1 (Final).\nNo games have been played."),
    ("(0-0, b)", "(0-0)", "game 1 (Final).\nNo games have been played."),
    ("(B, A, \"B\")", "(B, A)", "game 3 (Final).\nThe series is tied 1-1."),
    ("(2-1, B)", "(2-1)", "game 4 (Final).\nA lead 2-1."),
    ("(1-2, B)", "(1-2)", "game 4 (Final).\nB lead 2-1.\nA are back in."),
  )

  expect undone("[A, B] best of 5 {written}", "b", "a")
    == Revision { text: "[A, B] best of 5 {left}", announcement: "Undone: B beat A in {said}\n" }
}

test "teams that haven't met, or have yet to start, have no game to take back" {
  final = each("", "()", "(0-0)")
  (a, b) = each(("A", "C"), ("B", "C"), ("C", "B"))
  expect refusal(undo, "[[A, B] best of 1 (A), C] best of 3 {final}", a, b)
    == "{a} and {b} haven't played each other"

  // The final is where B would have met C, and C's win there isn't over B.
  expect refusal(undo, "[[A, B] best of 1 (A), C] best of 3 (C)", "C", "B")
    == "C and B haven't played each other"
}

test "only the last game can be taken back, by its winner's name and its number" {
  text = "[A, B] best of 7 (1-0, A, B)"
  expect refusal(undo, text, "A", "B") == "B won the last game against A, which is game 3 (Final)"
  expect refusal(undo, text, "B", "A", 3) == "not refused"

  number = each(-1, 0, 2, 4)
  expect refusal(undo, text, "B", "A", number)
    == "the last game of B v A is game 3, not game {number}"
}

test "an opening score isn't a game, even if a team is named like it" {
  expect refusal(undo, "[A, B] best of 3 (2-0)", "A", "B")
    == "game 2 (Final) is only in the opening score 2-0, which doesn't say who won it"
  expect refusal(undo, `[A, "0-1"] best of 3 (0-1)`, "0-1", "A")
    == "game 1 (Final) is only in the opening score 0-1, which doesn't say who won it"
  expect undone(`[A, "0-1"] best of 3 (0-1, "0-1")`, "0-1", "A").text
    == `[A, "0-1"] best of 3 (0-1)`
}

const sweep = "S = [A, B] best of 3 on (2027-09-19, 2027-09-21, 2027-09-24) (A, A)"

test "a series isn't reopened if a later one depends on its being over" {
  pair = each("[S, C]", "[C, [S, bye]]")
  (details, why) = each(
    (each("(C)", "(1-0)"), "this series can't have results until both its teams are known"),
    ("home (A, 3)", "A can't host a series that they haven't reached"),
    ("on (2027-09-24)", "this has to be a later day than game 3 (S), which is on 2027-09-24"),
  )

  expect refusal(undo, "{sweep}\n{pair} best of 3 {details}", "A", "B")
    == "taking back game 2 (S) would leave a mistake on line 2: {why}"
}

test "a later series that doesn't depend on it stays as it's written" {
  later = "\n[S, C] best of 3 " + each("(0-0)", "()", "home (C, 3)", "on (?, 2027-09-25)")
  expect undone(sweep + later, "A", "B").text == sweep.replace("(A, A)", "(A)") + later
}

test "a comment beside the result is found where it ends up" {
  expect undone("[A, B] best of 5 (A # early\n,\nB # late\n)", "B", "A").comment_line == 2
  expect undone("\u{feff}[A, B]\rbest of 5\u{2028}(A\r\nB # late\n)", "B", "A").comment_line == 2
}
