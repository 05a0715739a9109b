test "a best of 7 ends with the fourth win, and takes no more results" {
  var score = Score.new(7)
  games: List<Side> = [:top, :bottom, :top, :top]
  for side in games { score = score.after_win(side) }
  expect score.winner() is none
  expect score.faces_elimination(:bottom) and not score.faces_elimination(:top)

  score = score.after_win(:top)
  expect score.winner() == :top and score.games_played() == 5
  expect not score.faces_elimination(each(Side.all))
  expect score.after_win(each(Side.all)) fails AlreadyDecided {}
}

test "both teams face elimination in a single game" {
  expect Score.new(1).faces_elimination(each(Side.all))
}

test "a score is accepted only if a series could reach it" {
  expect Score.of(7, 4, 3) is not none and Score.of(7, 0, 4) is not none
  expect Score.of(7, 4, 4) is none and Score.of(7, 5, 0) is none and Score.of(7, -1, 0) is none
}

test "the longest series doesn't overflow" {
  half = Int.max_value() / 2
  score = Score.of(Int.max_value(), half, half) else panic("a level score is possible")
  expect score.after_win(:bottom).games_played() == Int.max_value()
}

test "a game is only played if necessary once the leader could have won" {
  (top, bottom, last_certain) = each((0, 0, 4), (3, 0, 4), (1, 2, 5), (3, 2, 6), (3, 3, 7))
  score = Score.of(7, top, bottom) else panic("a best of 7 can stand at that")
  expect not score.could_end_before(last_certain) and score.could_end_before(last_certain + 1)
}
