// What each command should say, word for word, about the model's playoffs.
import ./almanac { When }
import ./model { Model, Sides, names }

// The playoffs at one moment, with every meeting that's still possible.
pub data Answers { season: read Model, meetings: Set<(Int, Int, Int)> }

pub fn Answers.of(season: Model) -> Answers { Answers { season, meetings: season.meetings() } }

// Returns the series in which a team could still play, and who against.
fn Answers.road(self, team: Int) -> List<(Text, Text)> {
  var road = List<(Text, Text)>()
  for index in 0..@season.series.size {
    var rivals = List<Text>()
    for other, name in names {
      if @meetings.has((index, team, other)) { rivals.push(name) }
    }

    if not rivals.is_empty() { road.push((@season.title(index), one_of(rivals))) }
  }

  road
}

fn one_of(take teams: List<Text>) -> Text {
  last = teams.pop() else panic("there's a team")
  if teams.is_empty() { last } else { "{teams.join(", ")} or {last}" }
}

fn Answers.defeat(self, team: Int) -> Text? {
  for index, series in @season.series {
    teams = @season.teams_in(index) else continue
    winner = @season.winner(@season.team_count + index) else continue
    if team != winner and (team == teams.top or team == teams.bottom) {
      lost = "they lost {tally(series.wins)} to {names[winner]}"
      return "{names[team]} are out: {lost} ({@season.title(index)})"
    }
  }

  none
}

fn Answers.survivors(self) -> List<Int> {
  List.filled_by(@season.team_count, team => team).filter(team => @defeat(team) is none)
}

fn Answers.champion(self) -> Text? { names[try @season.winner(@season.last_node())] }

fn tally(wins: Sides) -> Text {
  if wins.top > wins.bottom { "{wins.top}-{wins.bottom}" } else { "{wins.bottom}-{wins.top}" }
}

fn standing(wins: Sides, teams: Sides) -> Text {
  if wins.top > wins.bottom { return "{names[teams.top]} lead {tally(wins)}." }
  if wins.top < wins.bottom { return "{names[teams.bottom]} lead {tally(wins)}." }
  if wins.top == 0 { "No games have been played." } else { "The series is tied {tally(wins)}." }
}

pub fn Answers.check(self) -> Text {
  decided = @season.series.count(series => series.is_over())
  state = @champion().map(team => "Champions: {team}")
    else "{@survivors().size} of {@season.team_count} teams are still in"
  "The results are valid. {decided} of {@season.series.size} series decided. {state}.\n"
}

pub fn Answers.opponents(self, team: Int) -> Text {
  if @defeat(team) is some(ending) { return "{ending}.\n" }
  if @champion() == names[team] { return "{names[team]} are the champions.\n" }
  "{names[team]}\n" + @road(team).map(((title, rivals)) => "  {title}: {rivals}\n").join("")
}

pub fn Answers.all_opponents(self) -> Text { @survivors().map(team => @opponents(team)).join("\n") }

pub fn Answers.meet(self, a: Int, b: Int) -> Text {
  both = "{names[a]} and {names[b]}"
  places = @meetings.keys().filter(((_, team, other)) => team == a and other == b)
  endings = [a, b].filter_map(team => @defeat(team))
  expect places.size == Int(endings.is_empty())

  (index, _, _) = places.first() else return "{both} can't meet. {endings.join(". ")}.\n"
  heading = @season.heading(index)
  teams = @season.teams_in(index) else return "{both} could meet in one series: {heading}.\n"
  "{both} meet now: {heading}. {standing(@season.series[index].wins, teams)}\n"
}

// A line of the schedule. `highest` is the first team in its series, which places it in the
// bracket.
data Line { when: When?, highest: Int, index: Int, is_next: Bool, text: Text }

fn Answers.lines(self, chosen: Int?) -> List<Line> {
  var lines = List<Line>()
  for index, series in @season.series {
    // Teams are numbered down the bracket, so the top one of a pair has the lower number.
    pairs = @meetings.keys()
      .filter(((at, top, bottom)) => at == index and top < bottom)
      .filter(((_, top, bottom)) => chosen is none or chosen == top or chosen == bottom)
    if pairs.is_empty() { continue }
    tops = Set.of(pairs.map(pair => pair.1)).keys().sorted()
    bottoms = Set.of(pairs.map(pair => pair.2)).keys().sorted()
    (top, bottom) =
      (one_of(tops.map(team => names[team])), one_of(bottoms.map(team => names[team])))

    next = series.wins.top + series.wins.bottom + 1
    for number in next..=series.length() {
      when = series.date(number)
      is_next = number == next and @season.teams_in(index) is not none
      if when is none and not is_next { continue }

      var text = "{when?.spoken() else "No date"}, {@season.title(index)}, game {number}"
      if series.endings().any(games => games < number) { text.add(" (if necessary)") }
      text.add(": {top} v {bottom}")
      if series.top_hosts.get(number - 1) is some(is_top) {
        text.add(", hosted by {if is_top { top } else { bottom }}")
      }

      lines.push(Line { when, highest: tops[0], index, is_next, text })
    }
  }

  lines.sorted_by(line => match line.when {
    some(when) => (0, when.day, Int(when.hour), line.highest)
    none => (1, 0, 0, line.highest)
  })
}

pub fn Answers.schedule(self, chosen: Int?) -> Text {
  if chosen is some(team) and @defeat(team) is some(ending) { return "{ending}.\n" }
  lines = @lines(chosen)
  if lines.is_empty() { return "No games are scheduled.\n" }
  lines.map(line => "{line.text}\n").join("")
}

pub fn Answers.tonight(self, only_elimination: Bool, date: Int? = none) -> Text {
  if @champion() is some(team) { return "No games are left. {team} are the champions.\n" }

  var open = @season.open_series(), awaiting = ""
  if date is some(day) {
    open.clear()
    for line in @lines(none) {
      if line.is_next and line.when?.day == day {
        open.push((line.index, @season.teams_in(line.index) else panic("the series is under way")))
      } else if (line.when?.day else day) <= day {
        awaiting.add("  {line.text}\n")
      }
    }
  }

  var previews = List<Text>()
  for (index, teams) in open {
    wins = @season.series[index].wins
    var text = "{@season.heading(index)}: {names[teams.top]} v {names[teams.bottom]}"
    text.add(", game {wins.top + wins.bottom + 1}.")
    text.add(if wins.top + wins.bottom == 0 { "\n" } else { " {standing(wins, teams)}\n" })

    series = @season.series[index]
    if series.date(wins.top + wins.bottom + 1) is some(when) {
      text.add("  Date: {when.spoken()}.\n")
    }

    if series.top_hosts.get(wins.top + wins.bottom) is some(is_top) {
      text.add("  Hosted by {names[if is_top { teams.top } else { teams.bottom }]}.\n")
    }

    pairs = [(teams.top, teams.bottom), (teams.bottom, teams.top)]
    at_risk = pairs.filter_map(((team, other)) => {
      if @after(other, team).0.series[index].is_over() { names[team] } else { none }
    })

    if at_risk.is_empty() and only_elimination { continue }
    if not at_risk.is_empty() {
      text.add("  Elimination game for {at_risk.join(" and ")}.\n")
    }

    for (winner, loser) in pairs {
      text.add("  If {names[winner]} win: {@outcome(winner, loser).join("\n    ")}\n")
    }

    previews.push(text)
  }

  if not awaiting.is_empty() { previews.push("Awaiting results or dates:\n{awaiting}") }
  if previews.is_empty() and not only_elimination { return "No games are left on that date.\n" }
  if previews.is_empty() { "There are no elimination games.\n" } else { previews.join("\n") }
}

pub fn Answers.record(self, winner: Int, loser: Int) -> Text {
  (later, index) = @after(winner, loser)
  wins = later.series[index].wins
  game = "game {wins.top + wins.bottom} ({@season.title(index)})"
  sentences = @outcome(winner, loser).join("\n")
  "Recorded: {names[winner]} beat {names[loser]} in {game}.\n{sentences}\n"
}

pub fn Answers.undo(self, winner: Int, loser: Int) -> Text {
  var earlier = copy @season
  index = earlier.take_back(winner, loser) else panic("the two teams have played")
  wins = @season.series[index].wins
  game = "game {wins.top + wins.bottom} ({@season.title(index)})"
  teams = earlier.teams_in(index) else panic("the series has begun")
  back: Text = if @season.series[index].is_over() { "{names[loser]} are back in.\n" } else { "" }
  stands = standing(earlier.series[index].wins, teams)
  "Undone: {names[winner]} beat {names[loser]} in {game}.\n{stands}\n{back}"
}

// Returns the playoffs once this game has been played, and the series that it's in.
fn Answers.after(self, winner: Int, loser: Int) -> (Model, Int) {
  var later = copy @season
  index = later.play(winner, loser) else panic("the two teams are playing")
  (later, index)
}

fn Answers.outcome(self, winner: Int, loser: Int) -> List<Text> {
  (later, index) = @after(winner, loser)
  series = later.series[index]
  teams = later.teams_in(index) else panic("the series has begun")
  if not series.is_over() { return [standing(series.wins, teams)] }

  name = names[winner]
  onward = @road(winner).get(1).map(((title, rivals)) => "{name} go on to play {rivals} ({title}).")
  [
    "{name} take the series {tally(series.wins)}, and {names[loser]} are out.",
    onward else "{name} are the champions.",
  ]
}
