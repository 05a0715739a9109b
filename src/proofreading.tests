const original = "[S = [A, B] best of 7 (1-0, B, A), [[C, bye], D] best of 3] best of 3"

// Returns whether the check takes this edit for a win by A over B.
fn accepts(from: Str, to: Str) -> Bool {
  expect original.count(from) == 1
  adds_one_win(notation.parse(original), original.replace(from, to), "a", "b")
}

test "the one result is accepted, however it's laid out" {
  expect accepts("A)", each("A, A)", "A\n  a,\n)", "A, \"A\")"))
}

test "no result, two results, the loser's name or a result out of order is rejected" {
  expect not accepts("A)", each("A)", "A,)", "A, A, A)", "A, A, B)", "A, B)", "A # A\n)"))
  expect not accepts("1-0,", "1-0, A,")
}

test "a win in another series, or over another team, is rejected" {
  expect not accepts("D] best of 3", each("D] best of 3 (C)", "D] best of 3 (A)"))
  expect not adds_one_win(notation.parse(original), original.replace("A)", "A, A)"), "A", "C")
}

test "the right result is rejected if anything else has changed" {
  (from, to) = each(
    ("S =", "T ="),
    ("of 7", "of 9"),
    ("1-0", "0-1"),
    ("B, A,", "A, B,"),
    ("D]", "E]"),
    ("[C, bye]", "C"),
    ("D] best of 3", "D] best of 3 (0-0)"),
    ("] best of 7", "best of 7"),
  )

  updated = original.replace("A)", "A, A)").replace(from, to)
  expect not adds_one_win(notation.parse(original), updated, "A", "B")
}

test "a score isn't a win for a team that's named like it, and nor is a game too many" {
  text = "[A, \"0-1\"] best of 1"
  expect adds_one_win(notation.parse(text), "{text} (\"0-1\")", "0-1", "A")
  expect not adds_one_win(notation.parse(text), "{text} (0-1)", "0-1", "A")
  expect not adds_one_win(notation.parse("{text} (A)"), "{text} (A, A)", "A", "0-1")
}

test "a comment runs from a # outside quotes to the end of its line" {
  expect comments("# \"one\n[\"#1 Duke\", B] # two # \"\r\nbest of 1#")
    == ["# \"one", "# two # \"\r", "#"]
}

test "the right result is rejected if a date or a host has changed, but not if it has only moved" {
  text = "[[A, B] best of 3, C] best of 3 on (2027-04-18 19:30, ?) home (C, 2-1)"
  updated = text.replace("3, C", "3 (A), C")
  expect adds_one_win(notation.parse(text), updated, "A", "B")

  (from, to) = each(
    ("-18", "-19"),
    ("19:30", "19:31"),
    (" 19:30", ""),
    (", ?", ""),
    ("2-1", "1-2"),
    (" home (C, 2-1)", ""),
  )
  expect not adds_one_win(notation.parse(text), updated.replace(from, to), "A", "B")
  expect not adds_one_win(
    notation.parse("[A, B] best of 1 home (A, 1)"),
    "[A, B] best of 1 home (B, 1) (A)",
    "A",
    "B",
  )
}

test "a removal is accepted only if it's that one win, and leaves a valid file" {
  expect removes_one_win(original, original.replace("B, A)", "B)"), "a", "b")
  expect not removes_one_win(original, original.replace("B, A)", "B)"), "b", "a")

  wrong = each("(1-0, B, A)", "(1-0)", "(1-0, A)", "(B, A)", "(1-1)", "(1-0, B,,)")
  expect not removes_one_win(original, original.replace("(1-0, B, A)", wrong), "A", "B")

  hosted = "[[A, B] best of 1 (A), C] best of 1 home (A, 1)"
  expect not removes_one_win(hosted, hosted.replace("(A)", "()"), "A", "B")
}
