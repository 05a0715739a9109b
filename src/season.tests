// Plays generated playoffs through the file's text, and compares the answers with a plain model.
import time { Date }
import ./almanac { When }
import ./answers { Answers }
import ./checking
import ./drawing
import ./helpers { dated_example, example }
import ./model { Model, Plan, Position, names }
import ./picture
import ./recording
import ./report { Refusal }
import ./revising { GameResult }
import ./undoing
import ./words

// Either the next game of an open series, or a result between any two teams.
type Step = next_game(Position, Bool) | any_result(Position, Position)

fn expect_same_answers(season: Model) {
  playoffs = checking.load(season.file())
  answers = Answers.of(season)
  expect report.summary(playoffs) == answers.check()
  expect report.opponents(playoffs, none) == answers.all_opponents()
  expect report.scheduled_games(playoffs, none) == answers.schedule(none)
  for only_elimination in [false, true] {
    expect report.tonights_games(playoffs, only_elimination) == answers.tonight(only_elimination)
  }

  for a in 0..season.team_count {
    expect report.opponents(playoffs, names[a]) == answers.opponents(a)
    expect report.scheduled_games(playoffs, names[a]) == answers.schedule(a)
    for b in 0..season.team_count {
      if a != b {
        expect report.meeting(playoffs, names[a], names[b]) == answers.meet(a, b)
      }
    }
  }

  picture.expect_drawing_of(season, drawing.draw(playoffs))
}

fn take_step(edit season: Model, step: Step) {
  (winner, loser) = match step {
    :any_result(a, b) => (a % season.team_count, b % season.team_count)
    :next_game(position, top_wins) => {
      open = season.open_series()
      if open.is_empty() { return }
      (_, teams) = open[position % open.size]
      if top_wins { (teams.top, teams.bottom) } else { (teams.bottom, teams.top) }
    }
  }

  before = copy season
  played = GameResult { winner: names[winner].lower_ascii(), loser: names[loser] }
  if season.play(winner, loser) is not none {
    recorded = recording.record(before.file(), played)
    expect recorded.text == season.file()
    expect recorded.announcement == Answers.of(before).record(winner, loser)
    expect_same_answers(season)
    expect checking.load(undoing.undo(recorded.text, played).text) == checking.load(before.file())
  } else {
    expect recording.record(before.file(), played) fails Refusal { .. }
  }
}

test "whole playoffs agree with the model" (plan: Plan, steps: List<Step>) {
  var season = Model.of(plan)
  expect_same_answers(season)
  for step in steps { take_step(edit season, step) }
  while not season.open_series().is_empty() { take_step(edit season, :next_game(0, true)) }
  expect report.summary(checking.load(season.file())).contains("Champions: ")
}

// Tries to take back a game between every two teams, and returns the playoffs after each that
// works.
fn try_every_undo(season: Model) -> List<Model> {
  file = season.file()
  answers = Answers.of(season)
  var outcomes = List<Model>()
  for winner in 0..season.team_count {
    for loser in 0..season.team_count {
      var earlier = copy season
      played = GameResult { winner: names[winner], loser: names[loser].lower_ascii() }
      if earlier.take_back(winner, loser) is none or not earlier.is_valid() {
        expect undoing.undo(file, played) fails Refusal { .. }
        continue
      }

      undone = undoing.undo(file, played)
      expect undone.text == earlier.file()
      expect undone.announcement == answers.undo(winner, loser)
      outcomes.push(earlier)
    }
  }

  outcomes
}

test "games are taken back as the model says, between others that are recorded" (
  plan: Plan,
  turns: List<(Step?, Position)>,
) {
  var season = Model.of(plan)
  for (step, choice) in turns.first_items(12) {
    if step is some(game) { take_step(edit season, game) }
    outcomes = try_every_undo(season)
    if not outcomes.is_empty() { season = copy outcomes[choice % outcomes.size] }
  }

  expect_same_answers(season)
}

test "each day's games agree with the model" (plan: Plan, steps: List<Step>) {
  var season = Model.of(plan)
  for step in steps.first_items(5) { take_step(edit season, step) }

  playoffs = checking.load(season.file())
  answers = Answers.of(season)
  last_day =
    season.series.flat_map(series => series.dates.filter_map(date => date?.day)).max() else 0
  for day in 0..=last_day + 1 {
    date = Date.parse(almanac.day_text(day))
    for only_elimination in [false, true] {
      expect report.tonights_games(playoffs, only_elimination, date)
        == answers.tonight(only_elimination, day)
    }
  }
}

type Shift = Int where -4 <= it <= 2

test "a moved game is refused if it's out of order, or else nobody plays twice in a day" (
  plan: Plan,
  moved: Position,
  shift: Shift,
  steps: List<Step>,
) {
  var season = Model.of(plan), dated = List<(Int, Int, When)>()
  for index, series in season.series {
    for game, date in series.dates {
      if date is some(when) { dated.push((index, game, when)) }
    }
  }

  if dated.is_empty() { return }
  (index, game, when) = dated[moved % dated.size]
  season.series[index].dates[game] = When { ..when, day: when.day + shift }
  if not season.has_days_in_order() {
    expect checking.load(season.file()) fails words.Mistake { .. }
    return
  }

  for step in steps.first_items(5) { take_step(edit season, step) }
  while not season.open_series().is_empty() { take_step(edit season, :next_game(moved, true)) }
  for team in 0..season.team_count {
    days = season.days_played(team)
    expect Set.of(days).size == days.size
  }
}

test "a series can be named like a round, unless some team would have that title twice" (
  plan: Plan,
  renamed: Position,
) {
  var season = Model.of(plan)
  if season.series.is_empty() { return }
  index = renamed % season.series.size
  season.series[index].placement = each(:nested, :separate)

  for title in ["Final"] + List.filled_by(season.series.size, at => "Round {season.round(at)}") {
    name = title.upper_ascii().replace(" ", "  ")
    season.series[index].name = name
    ways = List.filled_by(season.team_count, team => season.way_from(team))
    file = season.file()
    if ways.any(way => way.has(index) and way.any(other => season.title(other) == title)) {
      expect checking.load(file) fails words.Mistake { at, .. }
        and file[at..].starts_with("{name} =")
    } else {
      _ = checking.load(file)
    }
  }
}

// Unicode's line breaks. Some editor shows each of these as the end of a line.
table LineEnd | text: Str  | must_work: Bool {
  unix        | "\n"       | true
  windows     | "\r\n"     | true
  old_mac     | "\r"       | false
  vertical    | "\u{b}"    | false
  page        | "\u{c}"    | false
  next_line   | "\u{85}"   | false
  line        | "\u{2028}" | false
  paragraph   | "\u{2029}" | false
}

test "however a file's lines end, it means the same or is refused" (
  plan: Plan,
  usual: LineEnd,
  exceptions: List<(Position, LineEnd)>,
) {
  file = Model.of(plan).file()
  lines = file.lines()
  var ends = List.filled(lines.size, usual)
  for (position, end) in exceptions.first_items(3) { ends[position % lines.size] = end }

  var rewritten = ""
  for at, line in lines { rewritten.add("{line}{ends[at].text}") }

  playoffs = checking.load(rewritten) catch _ {
    expect ends.any(end => not end.must_work)
    return
  }

  expect playoffs == checking.load(file)
}

table Damage | text: Str {
  nothing    | ""
  open       | "["
  close      | "]"
  left       | "("
  right      | ")"
  comma      | ","
  equals     | "="
  comment    | "#"
  quote      | "\""
  line       | "\n"
  back       | "\r"
  space      | "\u{a0}"
  accent     | "\u{301}"
  digit      | "9"
  bye        | "bye"
  hyphen     | "-"
  unknown    | "?"
  dates      | " on ("
  hosts      | " home ("
}

test "a damaged file is refused, or else every command can use it" (changes: List<(u16, Damage)>) {
  (original, loser) = each((example, "Celtics"), (dated_example, "Heat"))
  var file: Text = original.utf8() else panic("the example is text")
  var characters = file.char_list().map(c => "{c}")
  for (position, damage) in changes.first_items(3) {
    characters[Int(position) % characters.size] = damage.text
  }

  file = characters.join("")
  playoffs = checking.load(file) catch _ { return }
  expect drawing.draw(playoffs).lines().size == 2 * playoffs.teams().size - 1
  _ = report.opponents(playoffs, none)
  _ = report.scheduled_games(playoffs, none)
  _ = report.tonights_games(playoffs, false)
  _ = report.tonights_games(playoffs, false, Date.of(2027, 4, 25))
  _ = recording.record(file, GameResult { winner: "Knicks", loser }) catch Refusal(_) {}
  for (a, b) in [("Knicks", loser), (loser, "Knicks")] {
    _ = undoing.undo(file, GameResult { winner: a, loser: b }) catch Refusal(_) {}
  }
}
