// The games that can be played next: one in each series that has both its teams and isn't over.
import ./bracket { Bracket, Series, has_advanced, is_settled }
import ./score { Side }

// The series that a winner goes on to, and the side that it will face there.
pub data NextSeries { series: read Series, against: Side }

pub data Game { series: read Series, top: Str, bottom: Str, next: NextSeries? }

pub fn Game.team(self, side: Side) -> Str {
  if side is :top { @top } else { @bottom }
}

pub fn Game.has_team(self, team: Str) -> Bool { team == @top or team == @bottom }

pub spec fn open_series_count(playoffs: Bracket) -> Int {
  match playoffs {
    :team(_) => 0
    :bye(inner) => open_series_count(inner)
    :series(series) => open_series_count(series.top)
      + open_series_count(series.bottom)
      + Int(is_settled(series.top) and is_settled(series.bottom) and not is_settled(playoffs))
  }
}

// Returns the games from top to bottom. `next` is where the winner of `playoffs` goes, if anywhere.
pub fn games(playoffs: Bracket, next: NextSeries? = none) -> List<Game> {
  claim result.size == open_series_count(playoffs)

  // The playoffs never get stuck.
  claim result.is_empty() == is_settled(playoffs)
  claim every game in result {
    game.series.score.winner() is none
      and has_advanced(game.series.top, game.top)
      and has_advanced(game.series.bottom, game.bottom)
  }

  match playoffs {
    :team(_) => []
    :bye(inner) => games(inner, next)
    :series(series) => {
      earlier = games(series.top, NextSeries { series, against: :bottom })
        + games(series.bottom, NextSeries { series, against: :top })
      (some(top), some(bottom)) = (series.top.winner(), series.bottom.winner()) else return earlier
      if series.score.winner() is none { [Game { series, top, bottom, next }] } else { [] }
    }
  }
}

pub fn Game.is_elimination(self) -> Bool {
  @series.score.faces_elimination(:top) or @series.score.faces_elimination(:bottom)
}
