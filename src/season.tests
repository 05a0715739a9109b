// Plays generated playoffs through the file's text, and compares the answers with a plain model.
import ./drawing
import ./model { Model, Plan, Position, names }
import ./recording { GameResult }
import ./report { Refusal }
import ./results

// Either the next game of an open series, or a result between any two teams.
type Step = next_game(Position, Bool) | any_result(Position, Position)

// Returns the lines that `opponents` prints under a team's name.
fn opponent_lines(season: Model, team: Int) -> List<Text> {
  meetings = season.meetings()
  var lines = List<Text>()
  for index in 0..season.series.size {
    var rivals = List<Text>()
    for other, name in names {
      if meetings.has((index, team, other)) { rivals.push(name) }
    }

    last = rivals.pop() else continue
    others = if rivals.is_empty() { "" } else { "{rivals.join(", ")} or " }
    lines.push("  {season.title(index)}: {others}{last}")
  }

  lines
}

fn elimination_lines(season: Model) -> List<Text> {
  season.open_series().filter_map(((index, teams)) => {
    series = season.series[index]
    var at_risk = List<Text>()
    if series.wins.bottom + 1 == series.needed { at_risk.push(names[teams.top]) }
    if series.wins.top + 1 == series.needed { at_risk.push(names[teams.bottom]) }
    if at_risk.is_empty() { none } else { "  Elimination game for {at_risk.join(" and ")}." }
  })
}

fn expect_same_answers(season: Model) {
  playoffs = results.load(season.file())
  for team, name in names[..season.team_count] {
    expect report.opponents(playoffs, name).lines()[1..].join("\n")
      == opponent_lines(season, team).join("\n")
  }

  preview = report.tonights_games(playoffs, false)
  expect preview.count(" v ") == season.open_series().size
  expect preview.lines().filter(line => line.contains("Elimination")).join("\n")
    == elimination_lines(season).join("\n")
  expect drawing.draw(playoffs).lines().size == 2 * season.team_count - 1
}

fn take_step(edit season: Model, step: Step) {
  (winner, loser) = match step {
    :any_result(a, b) => (a % season.team_count, b % season.team_count)
    :next_game(position, top_wins) => {
      open = season.open_series()
      if open.is_empty() { return }
      (_, teams) = open[position % open.size]
      if top_wins { (teams.top, teams.bottom) } else { (teams.bottom, teams.top) }
    }
  }

  file = season.file()
  played = GameResult { winner: names[winner].lower_ascii(), loser: names[loser] }
  if season.play(winner, loser) is not none {
    expect recording.record(file, played).text == season.file()
    expect_same_answers(season)
  } else {
    expect recording.record(file, played) fails Refusal { .. }
  }
}

test "whole playoffs agree with the model" (plan: Plan, steps: List<Step>) {
  var season = Model.of(plan)
  expect_same_answers(season)
  for step in steps { take_step(edit season, step) }
  while not season.open_series().is_empty() { take_step(edit season, :next_game(0, true)) }
  count = season.series.size
  expect report.summary(results.load(season.file()))
    .contains("{count} of {count} series decided. Champions: ")
}

const example: [u8] = embed "../examples/playoffs.txt"

table Damage | text: Str {
  nothing    | ""
  open       | "["
  close      | "]"
  left       | "("
  right      | ")"
  comma      | ","
  equals     | "="
  comment    | "#"
  quote      | "\""
  line       | "\n"
  back       | "\r"
  space      | "\u{a0}"
  accent     | "\u{301}"
  digit      | "9"
  bye        | "bye"
}

test "a damaged file is refused, or else every command can use it" (changes: List<(u16, Damage)>) {
  var file: Text = example.utf8() else panic("the example is text")
  var characters = file.char_list().map(c => "{c}")
  for (position, damage) in changes.first_items(3) {
    characters[Int(position) % characters.size] = damage.text
  }

  file = characters.join("")
  playoffs = results.load(file) catch _ { return }
  expect drawing.draw(playoffs).lines().size == 2 * playoffs.teams().size - 1
  _ = report.opponents(playoffs, none)
  _ = report.tonights_games(playoffs, false)
  _ = recording.record(file, GameResult { winner: "Knicks", loser: "Celtics" }) catch Refusal(_) {
    return
  }
}
