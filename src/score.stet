// The score of one series, and the majority rule.

pub type Side = top | bottom

pub fn Side.other(self) -> Side {
  claim result != self

  if self is :top { :bottom } else { :top }
}

// The number of scheduled games. It's odd, so that a series can't end level.
pub type Length = Int where it >= 1 and it % 2 == 1

pub type Score { pub readonly length: Length, pub readonly top: Int, pub readonly bottom: Int }
  // No more games are played than were scheduled, and nobody wins again after reaching a majority.
  claim @top >= 0 and @bottom >= 0 and @top + @bottom <= @length
  claim 2 * (@top - 1) < @length and 2 * (@bottom - 1) < @length

pub data AlreadyDecided {}

pub spec fn has_majority(score: Score, side: Side) -> Bool { 2 * score.wins(side) > score.length }

// The series could come to this score. Neither side loses a win, or goes past a majority.
spec fn can_reach(score: Score, top: Int, bottom: Int) -> Bool {
  top >= score.top
    and bottom >= score.bottom
    and 2 * (max(top, bottom) - 1) < score.length
    and top + bottom <= score.length
}

// The game with this number is yet to come, and the series could still be undecided before it.
pub spec fn can_be_played(score: Score, number: Int) -> Bool {
  claim result == (score.winner() is none and score.games_played() < number <= score.length)

  // One way to get there is for the top side to win all that it can without clinching.
  spec most = min(score.length / 2, number - 1 - score.bottom)
  prove if score.winner() is none and score.games_played() < number <= score.length {
    can_reach(score, most, number - 1 - most)
  }

  any top: Int, bottom: Int {
    can_reach(score, top, bottom)
      and top + bottom == number - 1
      and 2 * max(top, bottom) < score.length
  }
}

// Returns none if no series of this length could reach that score.
pub fn Score.of(length: Length, top: Int, bottom: Int) -> Score? {
  claim (result is not none)
    == (0 <= 2 * top <= length + 1 and 0 <= 2 * bottom <= length + 1 and top + bottom <= length)
  claim if result is some(score) {
    score.length == length and score.top == top and score.bottom == bottom
  }

  needed = length / 2 + 1
  if not (0 <= top <= needed and 0 <= bottom <= needed) { return none }
  if top == needed and bottom == needed { return none }
  Score { length, top, bottom }
}

pub fn Score.new(length: Length) -> Score { Score { length, top: 0, bottom: 0 } }

pub fn Score.wins(self, side: Side) -> Int {
  if side is :top { @top } else { @bottom }
}

pub fn Score.games_played(self) -> Int { @top + @bottom }

pub fn Score.next_game(self) -> Int { @games_played() + 1 }

pub fn Score.wins_needed(self) -> Int { @length / 2 + 1 }

// Returns the score as it's spoken, with the larger number first.
pub fn Score.tally(self) -> Text { "{max(@top, @bottom)}-{min(@top, @bottom)}" }

pub fn Score.winner(self) -> Side? {
  claim (result == :top) == (2 * @top > @length)
  claim (result == :bottom) == (2 * @bottom > @length)

  // The games never run out with nobody through.
  claim if result is none { @top + @bottom < @length }

  if @top == @wins_needed() { :top } else if @bottom == @wins_needed() { :bottom } else { none }
}

// Returns whether the game with this number is only played "if necessary".
pub fn Score.could_end_before(self, number: Int) -> Bool {
  claim result == any top: Int, bottom: Int {
    can_reach(self, top, bottom) and top + bottom < number and 2 * max(top, bottom) > @length
  }

  // The quickest end is that the leader wins every game.
  prove can_reach(self, @wins_needed(), @bottom) or @winner() == :bottom
  prove can_reach(self, @top, @wins_needed()) or @winner() == :top
  @wins_needed() + min(@top, @bottom) < number
}

// Returns the number of the last game that has been played or still could be.
pub fn Score.most_games(self) -> Int {
  if @winner() is none { @length } else { @games_played() }
}

// Returns the score after `side` wins the next game.
pub fn Score.after_win(self, side: Side) -> Score {
  claim fails == (has_majority(self, :top) or has_majority(self, :bottom))
  claim if succeeds {
    result.length == @length
      and result.wins(side) == @wins(side) + 1
      and result.wins(side.other()) == @wins(side.other())
  }

  if @winner() is not none { fail AlreadyDecided {} }
  match side {
    :top => Score { ..self, top: @top + 1 }
    :bottom => Score { ..self, bottom: @bottom + 1 }
  }
}

// Returns the score before the last game, which `side` won.
pub fn Score.before_win(self, side: Side) -> Score {
  require @wins(side) > 0
  claim result.length == @length
    and result.wins(side) == @wins(side) - 1
    and result.wins(side.other()) == @wins(side.other())

  match side {
    :top => Score { ..self, top: @top - 1 }
    :bottom => Score { ..self, bottom: @bottom - 1 }
  }
}

// Returns whether `side` is out if it loses the next game.
pub fn Score.faces_elimination(self, side: Side) -> Bool {
  claim result == (@winner() is none and 2 * (@wins(side.other()) + 1) > @length)

  @winner() is none and @wins(side.other()) == @wins_needed() - 1
}

// A team that's through couldn't have been caught, even by losing all the games that were left.
pub proof fn winner_cannot_be_caught(score: Score) {
  claim if score.winner() is some(side) {
    score.wins(side) > score.wins(side.other()) + (score.length - score.games_played())
  }
}
