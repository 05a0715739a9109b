// Answers the researchers' questions in words.
import time { Date }
import ./bracket { Bracket, Series, is_entered }
import ./meetings
import ./schedule { Fixture }
import ./score { Score, Side }
import ./tonight { Game }
import ./words

// Why a question can't be answered, or a result can't be recorded or taken back.
pub data Refusal { message: Text }

// Returns the team's name as the file spells it.
pub fn team_named(playoffs: Bracket, typed: Str) -> Text {
  claim if succeeds {
    is_entered(playoffs, result) and words.key(result) == words.key(typed)
  }

  claim if fails {
    every team: Text {
      if is_entered(playoffs, team) { words.key(team) != words.key(typed) }
    }
  }

  key = words.key(typed)
  teams = playoffs.teams()
  teams.first_where(team => words.key(team) == key)
    else fail Refusal { message: "there's no team called {typed}" }
}

pub fn two_teams_named(playoffs: Bracket, first: Str, second: Str) -> (Text, Text) {
  claim if team_named(playoffs, first) returns a
      and team_named(playoffs, second) returns b
      and a != b {
    succeeds and result == (a, b)
  } else {
    fails
  }

  a = team_named(playoffs, first)
  b = team_named(playoffs, second)
  if a == b { fail Refusal { message: "{a} can't play themselves" } }
  (a, b)
}

pub fn summary(playoffs: Bracket) -> Text {
  // Each series that's decided puts one team out.
  teams = playoffs.teams().size
  survivors = playoffs.survivors().size
  state = if playoffs.winner() is some(champion) {
    "Champions: {champion}."
  } else {
    "{survivors} of {teams} teams are still in."
  }

  "The results are valid. {teams - survivors} of {teams - 1} series decided. {state}\n"
}

// Lists the possible opponents of one team, or else of every survivor.
pub fn opponents(playoffs: Bracket, typed: Str?) -> Text {
  teams = if typed is some(name) { [team_named(playoffs, name)] } else { playoffs.survivors() }
  teams.map(team => road_ahead(playoffs, team)).join("\n")
}

fn road_ahead(playoffs: Bracket, team: Str) -> Text {
  road = meetings.road(playoffs, team) else return team_is_out(playoffs, team)
  if road.is_empty() { return "{team} are the champions.\n" }

  var text = "{team}\n"
  for ahead in road {
    text.add("  {ahead.series.title}: {either_of(ahead.opponents)}\n")
  }

  text
}

fn team_is_out(playoffs: Bracket, team: Str) -> Text { "{how_it_ended(playoffs, [team])}.\n" }

pub fn meeting(playoffs: Bracket, first: Str, second: Str) -> Text {
  (a, b) = two_teams_named(playoffs, first, second)
  series = meetings.meeting_place(playoffs, a, b)
    else return "{a} and {b} can't meet. {how_it_ended(playoffs, [a, b])}.\n"

  if series.top.winner() is some(top) and series.bottom.winner() is some(bottom) {
    "{a} and {b} meet now: {heading(series)}. {standing(series.score, top, bottom)}.\n"
  } else {
    "{a} and {b} could meet in one series: {heading(series)}.\n"
  }
}

// Lists the games that one team could play in, or else all of them.
pub fn scheduled_games(playoffs: Bracket, typed: Str?) -> Text {
  team = typed.map(name => team_named(playoffs, name))
  if team is some(name) and meetings.defeat(playoffs, name) is not none {
    return team_is_out(playoffs, name)
  }

  games = team.map(name => schedule.fixtures_of(playoffs, name)) else schedule.fixtures(playoffs)
  if games.is_empty() { return "No games are scheduled.\n" }
  games.map(game => "{schedule_line(game, team)}\n").join("")
}

fn schedule_line(game: Fixture, team: Str? = none) -> Text {
  series = game.series
  date: Text = game.date().map(known => "{known}") else "No date"
  var text = "{date}, {series.title}, game {game.number}"
  if series.score.could_end_before(game.number) { text.add(" (if necessary)") }

  top = either_of(game.teams(:top, team))
  bottom = either_of(game.teams(:bottom, team))
  text.add(": {top} v {bottom}")
  if series.host(game.number) is some(side) {
    text.add(", hosted by {if side is :top { top } else { bottom }}")
  }

  text
}

pub fn tonights_games(playoffs: Bracket, only_elimination: Bool, date: Date? = none) -> Text {
  if playoffs.winner() is some(champion) {
    return "No games are left. {champion} are the champions.\n"
  }

  var games = if only_elimination {
    tonight.elimination_games(playoffs)
  } else {
    tonight.games(playoffs)
  }

  var awaiting = List<Fixture>()
  if date is some(day) {
    games = schedule.games_on(games, day)
    awaiting = schedule.awaiting(playoffs, day)
  }

  var blocks = games.map(game => preview(game))
  if not awaiting.is_empty() {
    lines = awaiting.map(game => "  {schedule_line(game)}\n").join("")
    blocks.push("Awaiting results or dates:\n{lines}")
  }

  if not blocks.is_empty() { return blocks.join("\n") }
  if only_elimination {
    "There are no elimination games.\n"
  } else {
    "No games are left on that date.\n"
  }
}

fn preview(game: Game) -> Text {
  score = game.series.score
  number = score.next_game()
  var text = "{heading(game.series)}: {game.top} v {game.bottom}, game {number}."
  if score.games_played() > 0 { text.add(" {standing(score, game.top, game.bottom)}.") }
  text.add("\n")
  if game.series.date(number) is some(date) { text.add("  Date: {date}.\n") }
  if game.series.host(number) is some(side) { text.add("  Hosted by {game.team(side)}.\n") }

  at_risk = game.at_risk()
  if not at_risk.is_empty() {
    text.add("  Elimination game for {at_risk.join(" and ")}.\n")
  }

  for side in Side.all {
    text.add("  If {game.team(side)} win: {outcome(game, side).join("\n    ")}\n")
  }

  text
}

// Says what it means that `side` wins the game, in a sentence or two.
pub fn outcome(game: Game, side: Side) -> List<Text> {
  score = game.series.score.after_win(side) catch _ { panic("a game's series isn't over") }
  if score.winner() is none { return ["{standing(score, game.top, game.bottom)}."] }

  winner = game.team(side)
  decided = "{winner} take the series {score.tally()}, and {game.team(side.other())} are out."
  next = game.next else return [decided, "{winner} are the champions."]
  rivals = next.series.side(next.against).survivors()
  [decided, "{winner} go on to play {either_of(rivals)} ({next.series.title})."]
}

// Says how each of these teams went out, if it did.
pub fn how_it_ended(playoffs: Bracket, teams: [Str]) -> Text {
  teams
    .filter_map(team => {
      lost = try meetings.defeat(playoffs, team)
      series = lost.series
      winner = series.side(lost.side.other()).winner() else panic("a defeat is in a decided series")
      "{team} are out: they lost {series.score.tally()} to {winner} ({series.title})"
    })
    .join(". ")
}

pub fn heading(series: Series) -> Text { "{series.title}, best of {series.score.length}" }

pub fn standing(score: Score, top: Str, bottom: Str) -> Text {
  if score.games_played() == 0 { return "No games have been played" }
  if score.top == score.bottom { return "The series is tied {score.tally()}" }
  "{if score.top > score.bottom { top } else { bottom }} lead {score.tally()}"
}

// Returns "A", "A or B", or "A, B or C".
fn either_of(teams: [Text]) -> Text {
  last = teams.last() else panic("each side of a series has a survivor")
  if teams.size == 1 { last } else { "{teams[..teams.size - 1].join(", ")} or {last}" }
}
