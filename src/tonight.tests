import ./checking

// Returns each game as its two teams, and then the series and the side that its winner faces.
fn games_in(text: Str) -> List<Text> {
  playoffs = checking.load(text)
  games(playoffs).map(game => {
    onward: Text = game.next.map(next => "{next.series.title}, {next.against}") else "the title"
    "{game.top}{game.bottom} to {onward}"
  })
}

test "each series under way has a game, whose winner goes on past any byes" {
  expect games_in("[[[[A, B] best of 1, bye], C] best of 1, [D, E] best of 3 (D)] best of 1")
    == ["AB to Round 3, bottom", "DE to Final, top"]
  expect games_in("[[[A, B] best of 1 (B), C] best of 1, bye]") == ["BC to the title"]
  expect games_in("[A, B] best of 1 (A)").is_empty()
}

test "an elimination game is one that either team, or both, can't afford to lose" {
  playoffs = checking.load("""
    [[[A, B] best of 3 (A), [C, D] best of 3 (D)] best of 1,
      [[E, F] best of 5 (1-1), [G, H] best of 1] best of 1] best of 1
    """)
  expect games(playoffs).map(game => game.at_risk().join("")) == ["B", "C", "", "GH"]
  expect elimination_games(playoffs).map(game => game.top) == ["A", "C", "G"]
}
