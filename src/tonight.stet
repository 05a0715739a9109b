// The games that can be played next: one in each series that has both its teams and isn't over.
import ./bracket { Bracket, Series, has_advanced, has_series, is_eliminated, is_settled, survives }
import ./calendar { GameDate }
import ./score { Side }

// The series that a winner goes on to, and the side that it will face there.
pub data NextSeries { series: read Series, against: Side }

pub data Game { series: read Series, top: Str, bottom: Str, next: NextSeries? }

pub fn Game.team(self, side: Side) -> Str {
  if side is :top { @top } else { @bottom }
}

pub fn Game.date(self) -> GameDate? { @series.date(@series.score.next_game()) }

// Both its teams are known, and neither has won it.
pub spec fn is_under_way(series: Series) -> Bool {
  is_settled(series.top) and is_settled(series.bottom) and series.score.winner() is none
}

proof fn nothing_is_under_way_once_settled(part: Bracket, series: Series) {
  about has_series(part, series), is_under_way(series)
  claim if is_settled(part) and has_series(part, series) { not is_under_way(series) }
}

// Whoever wins the series comes through this part of the bracket, with only byes on the way.
pub spec fn ends_in(part: Bracket, last: Series) -> Bool {
  match part {
    :team(_) => false
    :bye(inner) => ends_in(inner, last)
    :series(series) => series == last
  }
}

// The game's winner goes straight on to its next series, and is on the side that it doesn't face.
pub spec fn leads_on(playoffs: Bracket, game: Game) -> Bool {
  game.next is some(next)
    and has_series(playoffs, next.series)
    and ends_in(next.series.side(next.against.other()), game.series)
}

// Returns the games from top to bottom. `next` is where the winner of `playoffs` goes, if anywhere.
pub fn games(playoffs: Bracket, next: NextSeries? = none) -> List<Game> {
  // Each series that's under way has one game, and no other series has any.
  claim every series: Series {
    result.count(game => game.series == series)
      == Int(has_series(playoffs, series) and is_under_way(series))
  }

  claim every game in result {
    game.series.score.winner() is none
      and has_advanced(game.series.top, game.top)
      and has_advanced(game.series.bottom, game.bottom)
  }

  claim every game in result {
    has_series(playoffs, game.series) and game.series.is_between(game.top, game.bottom)
  }

  // Each winner goes on to the very next series. Only the final leads out of `playoffs`.
  claim every game in result {
    if ends_in(playoffs, game.series) { game.next == next } else { leads_on(playoffs, game) }
  }

  // Whoever is left on the other side of that series hasn't gone out anywhere else.
  claim every game in result {
    if not ends_in(playoffs, game.series) and game.next is some(onward) {
      every rival: Text {
        if survives(onward.series.side(onward.against), rival) { survives(playoffs, rival) }
      }
    }
  }

  // The playoffs never get stuck, nobody has two games, and nobody plays after going out.
  claim result.is_empty() == is_settled(playoffs)
  claim every team: Text {
    result.count(game => game.top == team or game.bottom == team) <= Int(survives(playoffs, team))
  }

  match playoffs {
    :team(_) => []
    :bye(inner) => games(inner, next)
    :series(series) => {
      proof bracket.series_has_one_place(series)
      earlier = games(series.top, NextSeries { series, against: :bottom })
        + games(series.bottom, NextSeries { series, against: :top })
      (some(top), some(bottom)) = (series.top.winner(), series.bottom.winner()) else return earlier
      if series.score.winner() is none { [Game { series, top, bottom, next }] } else { [] }
    }
  }
}

// One more win would give this side a majority of the scheduled games.
pub spec fn can_clinch(series: Series, side: Side) -> Bool {
  series.score.winner() is none and 2 * (series.score.wins(side) + 1) > series.score.length
}

// Returns the teams that are out if they lose this game, with the top one first.
pub fn Game.at_risk(self) -> List<Str> {
  claim match (can_clinch(@series, :bottom), can_clinch(@series, :top)) {
    (true, true) => result == [@top, @bottom]
    (true, false) => result == [@top]
    (false, true) => result == [@bottom]
    (false, false) => result.is_empty()
  }

  var teams = List<Str>()
  if @series.score.faces_elimination(:top) { teams.push(@top) }
  if @series.score.faces_elimination(:bottom) { teams.push(@bottom) }
  teams
}

pub fn elimination_games(playoffs: Bracket) -> List<Game> {
  from playoffs
  claim every series: Series {
    result.count(game => game.series == series) == Int(
      has_series(playoffs, series)
        and is_under_way(series)
        and (can_clinch(series, :top) or can_clinch(series, :bottom))
    )
  }

  // Each is one of tonight's games, with the same teams and the same series to go on to.
  claim every game in result { games(playoffs).has(game) }

  games(playoffs).filter(game => not game.at_risk().is_empty())
}

// Nobody goes out without a warning, and nobody is warned who would still be in. `after` is the
// game's series once `loser` has lost it.
pub proof fn is_at_risk_exactly_if_a_loss_eliminates(game: Game, loser: Side, after: Series) {
  require has_advanced(game.series.top, game.top), has_advanced(game.series.bottom, game.bottom)
  require after.top == game.series.top, after.bottom == game.series.bottom
  require game.series.score.after_win(loser.other()) returns score and after.score == score

  claim game.at_risk().has(game.team(loser)) == is_eliminated(:series(after), game.team(loser))

  bracket.only_the_winner_survives(after.top, game.top, game.top)
  bracket.only_the_winner_survives(after.bottom, game.bottom, game.bottom)
}
