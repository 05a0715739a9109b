// The games that are still to come, and their order.
import time { Date }
import ./bracket { Bracket, Series, has_series, is_entered, is_over_before, is_settled, survives }
import ./calendar { GameDate, goes_before }
import ./score { Side, can_be_played }
import ./tonight { Game, is_under_way }

// One game of a series. The first is number 1.
pub data Fixture { series: read Series, number: Int }

pub fn Fixture.date(self) -> GameDate? { @series.date(@number) }

// Returns who could play on one side of the game. If `chosen` could, it's the only one shown.
pub fn Fixture.teams(self, side: Side, chosen: Str?) -> List<Text> {
  claim every team: Text {
    result.has(team)
      == if chosen is some(own) and survives(@series.side(side), own) {
        team == own
      } else {
        survives(@series.side(side), team)
      }
  }

  teams = @series.side(side).survivors()
  if chosen is some(own) and teams.has(own) { [own] } else { teams }
}

// The game is the next one of a series that's under way.
pub spec fn is_next(series: Series, number: Int) -> Bool {
  is_under_way(series) and number == series.score.games_played() + 1
}

pub spec fn is_listed(series: Series, number: Int) -> Bool {
  (series.date(number) is not none and can_be_played(series.score, number))
    or is_next(series, number)
}

// Returns each dated game that may still be played, and then each next game that has no date.
pub fn fixtures(playoffs: Bracket) -> List<Fixture> {
  from playoffs
  claim every series: Series, number: Int {
    result.count(game => game.series == series and game.number == number)
      == Int(has_series(playoffs, series) and is_listed(series, number))
  }

  // Whoever is left on either side of a game hasn't gone out anywhere else.
  claim every game in result {
    every team: Text {
      if survives(game.series.top, team) or survives(game.series.bottom, team) {
        survives(playoffs, team)
      }
    }
  }

  claim every later in 0..result.size {
    every earlier in 0..later {
      not goes_before(result[later].date(), result[earlier].date())
    }
  }

  down_the_bracket(playoffs).sorted_by(game => calendar.sort_key(game.date()))
}

// Returns the part of the schedule that a team could play in.
pub fn fixtures_of(playoffs: Bracket, team: Str) -> List<Fixture> {
  from playoffs
  claim result == fixtures(playoffs)
    .filter(game => survives(game.series.top, team) or survives(game.series.bottom, team))

  fixtures(playoffs).filter(
    game => game.series.top.survivors().has(team) or game.series.bottom.survivors().has(team)
  )
}

// Returns those of tonight's games that are on this day, in the schedule's order.
pub fn games_on(take games: List<Game>, day: Date) -> List<Game> {
  proved require every game in games { game.series.score.winner() is none }
  claim every series: Series {
    result.count(game => game.series == series)
      == if series.score.winner() is none and series.date(series.score.next_game())?.day == day {
        (old games).count(game => game.series == series)
      } else {
        0
      }
  }

  claim every game in result { (old games).has(game) }

  games.filter(game => game.date()?.day == day).sorted_by(game => calendar.sort_key(game.date()))
}

// Returns the part of the schedule that has no date, or is due by this day but can't be previewed.
pub fn awaiting(playoffs: Bracket, day: Date) -> List<Fixture> {
  from playoffs
  claim every series: Series, number: Int {
    result.count(game => game.series == series and game.number == number) == Int(
      has_series(playoffs, series) and is_listed(series, number) and match series.date(number) {
        some(date) => date.day < day or (date.day == day and not is_next(series, number))
        none => true
      }
    )
  }

  fixtures(playoffs).filter(game => {
    date = game.date() else return true
    is_playable = game.series.has_both_teams() and game.number == game.series.score.next_game()
    if is_playable { date.day < day } else { date.day <= day }
  })
}

fn down_the_bracket(playoffs: Bracket) -> List<Fixture> {
  from playoffs
  claim every series: Series, number: Int {
    result.count(game => game.series == series and game.number == number)
      == Int(has_series(playoffs, series) and is_listed(series, number))
  }

  claim every game in result {
    every team: Text {
      if survives(game.series.top, team) or survives(game.series.bottom, team) {
        survives(playoffs, team)
      }
    }
  }

  match playoffs {
    :team(_) => []
    :bye(inner) => down_the_bracket(inner)
    :series(series) => {
      proof bracket.series_has_one_place(series)
      if series.score.winner() is not none { return [] }
      down_the_bracket(series.top) + games_left(series) + down_the_bracket(series.bottom)
    }
  }
}

fn games_left(series: Series) -> List<Fixture> {
  from series
  proved require series.score.winner() is none
  claim every game in result { game.series == series }
  claim every number: Int {
    result.count(game => game.number == number) == Int(is_listed(series, number))
  }

  next = series.score.next_game()
  var games = List<Fixture>()
  if series.has_both_teams() and series.date(next) is none {
    games.push(Fixture { series, number: next })
  }

  for at in next - 1..min(series.dates.size, series.score.length) {
    invariant every number: Int {
      games.count(game => game.number == number)
        == Int(is_listed(series, number) and (number <= at or series.date(number) is none))
    }

    if series.dates[at] is not none { games.push(Fixture { series, number: at + 1 }) }
  }

  games
}

proof fn nothing_is_listed_once_settled(part: Bracket, series: Series, number: Int) {
  about has_series(part, series), is_listed(series, number)
  claim if is_settled(part) and has_series(part, series) { not is_listed(series, number) }
}

// The game is dated this day, and it has been played or still could be.
spec fn is_on(series: Series, number: Int, day: Date) -> Bool {
  (number <= series.score.games_played() or can_be_played(series.score, number))
    and series.date(number)?.day == day
}

// The team has a game on this day, or would if it got that far.
spec fn may_play(playoffs: Bracket, team: Str, series: Series, number: Int, day: Date) -> Bool {
  has_series(playoffs, series)
    and (is_entered(series.top, team) or is_entered(series.bottom, team))
    and is_on(series, number, day)
}

proof fn nothing_is_on_once_over(part: Bracket, series: Series, number: Int, day: Date) {
  about has_series(part, series), is_on(series, number, day)
  claim if is_over_before(part, day) and has_series(part, series) { not is_on(series, number, day) }
}

// However the playoffs go, no team has two games dated the same day.
pub proof fn nobody_plays_twice_in_a_day(
  playoffs: Bracket,
  team: Str,
  day: Date,
  a: Fixture,
  b: Fixture,
) {
  claim if may_play(playoffs, team, a.series, a.number, day)
      and may_play(playoffs, team, b.series, b.number, day) {
    a.series == b.series and a.number == b.number
  }
}
