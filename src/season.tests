// Plays generated playoffs through the file's text, and compares the answers with a plain model.
// The model finds who could meet by trying every way that the remaining series could end.
import ./drawing
import ./recording { GameResult }
import ./report { Refusal }
import ./results

const names: List<Text> = ["A", "B b", "76ers", "Miami (OH)", "Montréal", "bye"]

type Team = Int where 0 <= it < 6
type Position = Int where 0 <= it < 60
type WinsNeeded = Int where 1 <= it <= 3

table Ending | text: Str {
  bare       | ""
  empty      | " ()"
  own_lines  | " ( # (a), [b]\n)"
  windows    | " (\r\n  0-0, # none yet\r\n  )"
}

// How to write one more series, which joins two neighbors among those not yet joined.
data Join { position: Position, needed: WinsNeeded, ending: Ending, has_bye: Bool, is_nested: Bool }

// Either the next game of an open series, or a result between any two teams.
type Step = next_game(Position, Bool) | any_result(Team, Team)

// The teams are nodes 0 to 5, and series n is node 6 + n.
data ModelSeries { top: Int, bottom: Int, needed: Int, top_wins: Int = 0, bottom_wins: Int = 0 }
data Model { series: List<ModelSeries> }

fn build(joins: [Join; 5]) -> (Model, Text) {
  var model = Model { series: [] }, file = "# The playoffs\n"
  var loose = List.filled_by(6, team => (team, "\"{names[team]}\""))
  for index, join in joins {
    at = join.position % (loose.size - 1)
    (top, top_text) = loose.remove(at)
    (bottom, bottom_text) = loose.remove(at)
    model.series.push(ModelSeries { top, bottom, needed: join.needed })

    upper = if join.has_bye { "[{top_text}, bye]" } else { top_text }
    var text = "S{index} = [{upper}, # or {index}\n {bottom_text}] best of {2 * join.needed - 1}"
    text.add("{join.ending.text} # series {index}\n")
    if index == 4 or not join.is_nested {
      file.add(text)
      text = "S{index}"
    }

    loose.insert(at, (6 + index, text))
  }

  (model, file)
}

// Returns the two teams of each series, in the future where bit n settles series n if it's open.
fn Model.future(self, bits: Int) -> List<(Int, Int)> {
  var winners = List.filled_by(6, team => team), pairs = List<(Int, Int)>()
  for index, series in @series {
    pairs.push((winners[series.top], winners[series.bottom]))
    top_wins = if series.is_over() {
      series.top_wins > series.bottom_wins
    } else {
      (bits >> index) % 2 == 0
    }

    winners.push(winners[if top_wins { series.top } else { series.bottom }])
  }

  pairs
}

fn ModelSeries.is_over(self) -> Bool { max(@top_wins, @bottom_wins) == @needed }

// Returns each series that's under way, with its two teams.
fn Model.open_series(self) -> List<(Int, Int, Int)> {
  var open = List<(Int, Int, Int)>()
  for index, (top, bottom) in @future(0) {
    series = @series[index]
    has_teams = [series.top, series.bottom].all(node => node < 6 or @series[node - 6].is_over())
    if has_teams and not series.is_over() { open.push((index, top, bottom)) }
  }

  open
}

fn Model.play(edit self, winner: Int, loser: Int) -> Bool {
  for (index, top, bottom) in @open_series() {
    if (winner, loser) == (top, bottom) {
      @series[index].top_wins += 1
      return true
    }

    if (winner, loser) == (bottom, top) {
      @series[index].bottom_wins += 1
      return true
    }
  }

  false
}

// Returns the lines that `opponents` prints under a team's name.
fn Model.opponent_lines(self, team: Int) -> List<Text> {
  futures = List.filled_by(32, bits => @future(bits))
  var lines = List<Text>()
  for index, series in @series {
    var rivals = List<Text>()
    for other, name in names {
      if futures.any(pairs => pairs[index] == (team, other) or pairs[index] == (other, team)) {
        rivals.push(name)
      }
    }

    if series.is_over() { continue }
    last = rivals.pop() else continue
    lines.push("  S{index}: {rivals.join(", ")}{if rivals.is_empty() { "" } else { " or " }}{last}")
  }

  lines
}

fn Model.elimination_lines(self) -> List<Text> {
  @open_series().filter_map(((index, top, bottom)) => {
    series = @series[index]
    var at_risk = List<Text>()
    if series.bottom_wins + 1 == series.needed { at_risk.push(names[top]) }
    if series.top_wins + 1 == series.needed { at_risk.push(names[bottom]) }
    if at_risk.is_empty() { none } else { "  Elimination game for {at_risk.join(" and ")}." }
  })
}

fn expect_same_answers(model: Model, file: Str) {
  playoffs = results.load(file)
  for team, name in names {
    expect report.opponents(playoffs, name).lines()[1..].join("\n")
      == model.opponent_lines(team).join("\n")
  }

  preview = report.tonights_games(playoffs, false)
  expect preview.count(" v ") == model.open_series().size
  expect preview.lines().filter(line => line.contains("Elimination")).sorted().join("\n")
    == model.elimination_lines().sorted().join("\n")
  expect drawing.draw(playoffs).lines().size == 11
}

fn comments(file: Str) -> List<Str> { file.lines().filter_map(line => line.cut('#').1) }

fn take_step(edit model: Model, edit file: Text, step: Step) {
  (winner, loser) = match step {
    :any_result(a, b) => (Int(a), Int(b))
    :next_game(position, top_wins) => {
      open = model.open_series()
      if open.is_empty() { return }
      (_, top, bottom) = open[position % open.size]
      if top_wins { (top, bottom) } else { (bottom, top) }
    }
  }

  played = GameResult { winner: names[winner], loser: names[loser] }
  if model.play(winner, loser) {
    updated = recording.record(file, played).text
    expect comments(updated) == comments(file)
    file = updated
    expect_same_answers(model, file)
  } else {
    expect recording.record(file, played) fails Refusal { .. }
  }
}

test "whole playoffs agree with the model" (joins: [Join; 5], steps: List<Step>) {
  (built, written) = build(joins)
  var model = built, file = written
  expect_same_answers(model, file)
  for step in steps { take_step(edit model, edit file, step) }
  while not model.open_series().is_empty() { take_step(edit model, edit file, :next_game(0, true)) }
  expect report.summary(results.load(file)).contains("5 of 5 series decided. Champions: ")
}

const example: [u8] = embed "../examples/playoffs.txt"

table Damage | text: Str {
  nothing    | ""
  open       | "["
  close      | "]"
  left       | "("
  right      | ")"
  comma      | ","
  equals     | "="
  comment    | "#"
  quote      | "\""
  line       | "\n"
  back       | "\r"
  space      | "\u{a0}"
  accent     | "\u{301}"
  digit      | "9"
  bye        | "bye"
}

test "a damaged file is refused, or else every command can use it" (changes: List<(u16, Damage)>) {
  var file: Text = example.utf8() else panic("the example is text")
  var characters = file.char_list().map(c => "{c}")
  for (position, damage) in changes.first_items(3) {
    characters[Int(position) % characters.size] = damage.text
  }

  file = characters.join("")
  playoffs = results.load(file) catch _ { return }
  expect drawing.draw(playoffs).lines().size == 2 * playoffs.teams().size - 1
  _ = report.opponents(playoffs, none)
  _ = report.tonights_games(playoffs, false)
  _ = recording.record(file, GameResult { winner: "Knicks", loser: "Celtics" }) catch Refusal(_) {
    return
  }
}
