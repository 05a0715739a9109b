import ./checking

test "a bye has no title, even if it's named or comes last" {
  _ = checking.load(
    each(
      "[Round 1 = [[A, bye], B] best of 1, C] best of 1",
      "[Final = [A, bye], B] best of 1",
      "Round 1 = [[A, B] best of 1, bye]",
      "[Final = [A, B] best of 1, bye]",
    )
  )
}

test "a title is found past a bye, and is reported where the name is given" {
  expect checking.load(
    "\n\"final\" = [A, B] best of 1\n[[Final, bye], C] best of 1"
  ) fails Mistake { at: 1, .. }
}

test "a title can be on another branch too, or be a team's name" {
  _ = checking.load("[Round 1 = [A, B] best of 1, [Final, D] best of 1] best of 1")
}
