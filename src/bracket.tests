fn best_of_3(take top: Bracket, take bottom: Bracket, top_wins: Int, bottom_wins: Int) -> Bracket {
  score = Score.of(3, top_wins, bottom_wins) else panic("the test's score is impossible")
  :series(Series.new("a series", top, bottom, score))
}

test "a lead doesn't advance a team, and a majority does" {
  leading = best_of_3(:team("A"), :team("B"), 0, 1)
  expect leading.winner() is none and leading.survivors() == ["A", "B"]

  decided = best_of_3(:team("A"), :team("B"), 1, 2)
  expect decided.winner() == "B" and decided.survivors() == ["B"] and decided.teams() == ["A", "B"]
}

test "a team with a bye can play the next round at once" {
  final = best_of_3(:bye(:team("A")), best_of_3(:team("B"), :team("C"), 2, 0), 0, 2)
  expect final.winner() == "B"
}
