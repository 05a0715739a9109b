// A knockout bracket: who has advanced, and who is still in. A team is identified by its name.
import time { Date }
import ./calendar { GameDate, are_in_order }
import ./hosting { Hosts }
import ./score { Score, Side, has_majority }
import ./words

// A bracket, or the part of one that sends a single team on to the next round.
pub type Bracket = team(Text) | bye(Bracket) | series(Series)

pub type Series {
  pub readonly title: Text,
  pub readonly top: Bracket,
  pub readonly bottom: Bracket,
  pub readonly score: Score,
  pub readonly dates: List<GameDate?>,  // These count from game 1, and may stop short.
  pub readonly hosts: Hosts?,
}
  // No team is on both sides.
  claim every team: Text { not (is_entered(@top, team) and is_entered(@bottom, team)) }
  // No game is played until both teams are known.
  claim @score.top + @score.bottom == 0 or (is_settled(@top) and is_settled(@bottom))
  // Each game is on a later day than any that could come before it.
  claim are_in_order(@dates) and all_follow(@dates, @top) and all_follow(@dates, @bottom)

pub spec fn is_entered(bracket: Bracket, team: Str) -> Bool {
  match bracket {
    :team(name) => name == team
    :bye(inner) => is_entered(inner, team)
    :series(series) => is_entered(series.top, team) or is_entered(series.bottom, team)
  }
}

// The series is somewhere in the bracket.
pub spec fn has_series(bracket: Bracket, wanted: Series) -> Bool {
  match bracket {
    :team(_) => false
    :bye(inner) => has_series(inner, wanted)
    :series(series) => series == wanted or comes_before(wanted, series)
  }
}

// The earlier series is on the way to the later one, which can't begin until it's over.
pub spec fn comes_before(earlier: Series, later: Series) -> Bool {
  has_series(later.top, earlier) or has_series(later.bottom, earlier)
}

// Some series in the bracket has a title with this key.
pub spec fn has_title(bracket: Bracket, key: Str) -> Bool {
  match bracket {
    :team(_) => false
    :bye(inner) => has_title(inner, key)
    :series(series) =>
      words.key(series.title) == key or has_title(series.top, key) or has_title(series.bottom, key)
  }
}

// No series has the title of one that leads to it.
pub spec fn has_distinct_titles(bracket: Bracket) -> Bool {
  match bracket {
    :team(_) => true
    :bye(inner) => has_distinct_titles(inner)
    :series(series) => has_distinct_titles(series.top)
      and has_distinct_titles(series.bottom)
      and not has_title(series.top, words.key(series.title))
      and not has_title(series.bottom, words.key(series.title))
  }
}

// Some series that the team is in has been won by the other side.
pub spec fn is_eliminated(bracket: Bracket, team: Str) -> Bool {
  match bracket {
    :team(_) => false
    :bye(inner) => is_eliminated(inner, team)
    :series(series) => is_eliminated(series.top, team)
      or is_eliminated(series.bottom, team)
      or (is_entered(series.top, team) and has_majority(series.score, :bottom))
      or (is_entered(series.bottom, team) and has_majority(series.score, :top))
  }
}

pub spec fn survives(bracket: Bracket, team: Str) -> Bool {
  is_entered(bracket, team) and not is_eliminated(bracket, team)
}

// The team has won a majority of the scheduled games in every series on its way.
pub spec fn has_advanced(bracket: Bracket, team: Str) -> Bool {
  match bracket {
    :team(name) => name == team
    :bye(inner) => has_advanced(inner, team)
    :series(series) => (has_advanced(series.top, team) and has_majority(series.score, :top))
      or (has_advanced(series.bottom, team) and has_majority(series.score, :bottom))
  }
}

// Every series has been decided.
pub spec fn is_settled(bracket: Bracket) -> Bool {
  match bracket {
    :team(_) => true
    :bye(inner) => is_settled(inner)
    :series(series) => is_settled(series.top)
      and is_settled(series.bottom)
      and (has_majority(series.score, :top) or has_majority(series.score, :bottom))
  }
}

// Every dated game that has been played, or still could be, is on an earlier day.
pub spec fn is_over_before(bracket: Bracket, day: Date) -> Bool {
  match bracket {
    :team(_) => true
    :bye(inner) => is_over_before(inner, day)
    :series(series) => is_over_before(series.top, day)
      and is_over_before(series.bottom, day)
      and every at, date in series.dates {
        if at < series.score.most_games() and date is some(known) { known.day < day }
      }
  }
}

pub spec fn all_follow(dates: [GameDate?], earlier: Bracket) -> Bool {
  every date in dates {
    if date is some(known) { is_over_before(earlier, known.day) }
  }
}

pub fn Series.new(
  take title: Text,
  take top: Bracket,
  take bottom: Bracket,
  score: Score,
  take dates: List<GameDate?> = [],
  take hosts: Hosts? = none,
) -> Series {
  require not shares_a_team(top, bottom)
  proved require are_in_order(dates) and all_follow(dates, top) and all_follow(dates, bottom)
  proved require score.games_played() == 0
    or (top.winner() is not none and bottom.winner() is not none)

  Series { title, top, bottom, score, dates, hosts }
}

fn shares_a_team(top: Bracket, bottom: Bracket) -> Bool {
  claim if not result {
    every team: Text { not (is_entered(top, team) and is_entered(bottom, team)) }
  }

  top_teams = Set.of(top.teams())
  bottom.teams().any(team => top_teams.has(team))
}

pub fn Series.side(self, side: Side) -> read Bracket {
  if side is :top { @top } else { @bottom }
}

pub fn Series.has_both_teams(self) -> Bool {
  @top.winner() is not none and @bottom.winner() is not none
}

// Returns whether these are the two teams that have reached the series, in either order.
pub fn Series.is_between(self, a: Str, b: Str) -> Bool {
  (some(top), some(bottom)) = (@top.winner(), @bottom.winner()) else return false
  (top == a and bottom == b) or (top == b and bottom == a)
}

// Returns the date of the game with this number, if it's known. The first is number 1.
pub fn Series.date(self, number: Int) -> GameDate? {
  claim every at, written in @dates {
    if number == at + 1 { result == written }
  }

  claim if number < 1 or number > @dates.size { result is none }

  if 1 <= number <= @dates.size { @dates[number - 1] } else { none }
}

pub fn Series.host(self, number: Int) -> Side? { @hosts?.side(number) }

// Returns every team, from the top of the bracket to the bottom.
pub fn Bracket.teams(self) -> List<Text> {
  claim every team: Text { result.has(team) == is_entered(self, team) }

  match self {
    :team(name) => [name]
    :bye(inner) => inner.teams()
    :series(series) => series.top.teams() + series.bottom.teams()
  }
}

// Returns the team that has come through, if one has.
pub fn Bracket.winner(self) -> Str? {
  claim (result is not none) == is_settled(self)
  claim if result is some(team) { has_advanced(self, team) and survives(self, team) }

  match self {
    :team(name) => name
    :bye(inner) => inner.winner()
    :series(series) => match try series.score.winner() {
      :top => series.top.winner()
      :bottom => series.bottom.winner()
    }
  }
}

// Returns the teams that could still come through, from top to bottom.
pub fn Bracket.survivors(self) -> List<Text> {
  claim every team: Text { result.has(team) == survives(self, team) }
  claim every team: Text { result.count_of(team) <= 1 }
  claim not result.is_empty()

  match self {
    :team(name) => [name]
    :bye(inner) => inner.survivors()
    :series(series) => match series.score.winner() {
      some(:top) => series.top.survivors()
      some(:bottom) => series.bottom.survivors()
      none => series.top.survivors() + series.bottom.survivors()
    }
  }
}

// A game that has a date, as a message would name it.
pub data DatedGame { day: Date, title: Text, number: Int }

// Returns the latest dated game that has been played, or still could be.
pub fn Bracket.last_dated_game(self) -> DatedGame? {
  claim every day: Date { is_over_before(self, day) == is_before(result, day) }

  match self {
    :team(_) => none
    :bye(inner) => inner.last_dated_game()
    :series(series) => {
      // A series' own games come after all those that lead to it.
      dates = series.dates.first_items(series.score.most_games())
      for at, date in reverse dates {
        if date is some(known) {
          return DatedGame { day: known.day, title: series.title, number: at + 1 }
        }
      }

      later_of(series.top.last_dated_game(), series.bottom.last_dated_game())
    }
  }
}

pub spec fn is_before(game: DatedGame?, day: Date) -> Bool {
  if game is some(dated) { dated.day < day } else { true }
}

pub fn later_of(take a: DatedGame?, take b: DatedGame?) -> DatedGame? {
  if a is some(first) and b is some(second) and second.day > first.day { b } else { a else b }
}

proof fn stays_over(bracket: Bracket, day: Date, later: Date) {
  about is_over_before(bracket, day), is_over_before(bracket, later)
  claim if is_over_before(bracket, day) and day <= later { is_over_before(bracket, later) }
}

proof fn only_entrants_are_eliminated(bracket: Bracket, team: Str) {
  about is_eliminated
  claim if is_eliminated(bracket, team) { is_entered(bracket, team) }
}

// A team that has advanced is the only survivor of the series behind it.
pub proof fn only_the_winner_survives(bracket: Bracket, winner: Str, team: Str) {
  claim if has_advanced(bracket, winner) { survives(bracket, team) == (team == winner) }
}

pub proof fn has_a_team(bracket: Bracket) {
  claim any team: Text { is_entered(bracket, team) }

  match bracket {
    :team(name) => { prove is_entered(bracket, name) }
    :bye(inner) => has_a_team(inner)
    :series(series) => has_a_team(series.top)
  }
}

proof fn has_the_teams_of_its_series(bracket: Bracket, series: Series, team: Str) {
  about has_series(bracket, series), is_entered(bracket, team)
  claim if has_series(bracket, series)
      and (is_entered(series.top, team) or is_entered(series.bottom, team)) {
    is_entered(bracket, team)
  }
}

pub proof fn only_entrants_meet(bracket: Bracket, a: Str, b: Str) {
  claim every series: Series {
    if has_series(bracket, series) and series.is_between(a, b) {
      is_entered(bracket, a) and is_entered(bracket, b)
    }
  }
}

// No team has two places in a bracket, so no series does. It can't be in two of these three:
// `last` itself, and its two sides.
pub proof fn series_has_one_place(last: Series) {
  claim every other: Series {
    Int(last == other) + Int(has_series(last.top, other)) + Int(has_series(last.bottom, other)) <= 1
  } by {
    has_a_team(other.top)
    has_a_team(other.bottom)
  }
}
