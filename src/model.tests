// A plain model of the playoffs, which writes its own file. It uses none of the program's code, and
// finds who could meet by trying every way that the remaining series could end.
import ./almanac { Hour, When }

pub const names: List<Text> = ["A", "B b", "76ers", "Miami (OH)", "Montréal", "bye", "東京", "1-0"]
const needs_quotes: List<Text> = ["Miami (OH)", "bye", "1-0"]

pub type Position = Int where 0 <= it < 840  // Each count up to 8 divides this.
type WinsNeeded = Int where 1 <= it <= 3
type GameCount = Int where 0 <= it <= 5
type DaysLater = Int where 1 <= it <= 2

// How a series' dates, hosts and results are written.
type Layout = bare | empty | own_lines | windows

// A series that has a name can stand by itself, ahead of the one that it leads to.
pub type Placement = unnamed | nested | separate

pub table Byes | count: Int | before: Str | after: Str {
  no_bye       | 0          | ""          | ""
  below        | 1          | "["         | ", bye]"
  above        | 1          | "[bye, "    | "]"
  two          | 2          | "[[bye, "   | "], BYE]"
}

// The first host, if it's known in time, and whether the host changes after each game.
data Hosting { top_first: Bool, changes: [Bool; 4] }

// One more series, which joins two neighbors among those not yet joined.
data Join {
  position: Position,
  needed: WinsNeeded,
  layout: Layout,
  placement: Placement,
  top_byes: Byes,
  bottom_byes: Byes,
  top_won: [Bool; 5],  // The file begins with as many of these games as there's room for,
  left_out: GameCount,  // but for the last few,
  summed: GameCount,  // and the first few are written as a series score.
  dates: [(DaysLater, Hour)?; 5],  // Each is as soon as it can be, or a day later.
  undated: GameCount,  // The last few are left out.
  hosting: Hosting?,
}

type Joins = List<Join> where it.size < 8

pub data Plan { joins: Joins, final_byes: Byes }

pub data Sides { top: Int, bottom: Int }

pub data ModelSeries {
  from: Sides,  // These are nodes.
  needed: Int,
  layout: Layout,
  placement: Placement,
  name: Text,  // It isn't used if the series is unnamed.
  wins: Sides = Sides { top: 0, bottom: 0 },
  opening: Text? = none,
  games: List<Text> = [],
  winners: List<Int> = [],    // This has the team that won each of `games`.
  was_emptied: Bool = false,  // If so, it still has its parentheses.
  dates: List<When?> = [],
  first_host: Int? = none,     // This is a team.
  top_hosts: List<Bool> = [],  // This has an item for each game, if there are hosts.
}

// The teams are the first nodes, and the series follow. `byes` has those that come after each node.
pub data Model { team_count: Int, series: List<ModelSeries> = [], byes: List<Byes> }

pub fn Model.of(plan: Plan) -> Model {
  team_count = plan.joins.size + 1
  var model = Model { team_count, byes: List.filled(2 * team_count - 1, Byes.no_bye) }
  var loose = List.filled_by(team_count, team => team)
  for index, join in plan.joins {
    at = join.position % (loose.size - 1)
    from = Sides { top: loose[at], bottom: loose.remove(at + 1) }
    loose[at] = team_count + index
    model.byes[from.top] = join.top_byes
    model.byes[from.bottom] = join.bottom_byes
    model.series.push(ModelSeries {
      from,
      needed: join.needed,
      layout: join.layout,
      placement: join.placement,
      name: "S{index}",
    })

    model.begin_series(index, join)
    model.set_dates(index, join)
    if join.hosting is some(hosting) { model.set_hosts(index, hosting) }
  }

  // A file has at least one pair.
  is_bare_team = team_count == 1 and plan.final_byes is :no_bye
  model.byes[loose[0]] = if is_bare_team { :below } else { plan.final_byes }
  model
}

fn Model.begin_series(edit self, index: Int, join: Join) {
  teams = @teams_in(index) else return
  edit series = @series[index]
  for game, top_won in join.top_won[..5 - join.left_out] {
    if series.is_over() { return }
    if top_won { series.wins.top += 1 } else { series.wins.bottom += 1 }
    if game < join.summed {
      series.opening = "{series.wins.top}-{series.wins.bottom}"
    } else {
      winner = if top_won { teams.top } else { teams.bottom }
      series.games.push("\"{names[winner].upper_ascii()}\"")
      series.winners.push(winner)
    }
  }
}

fn Model.set_dates(edit self, index: Int, join: Join) {
  var day = @days_before(index).max() else 0
  edit series = @series[index]
  for date in join.dates[..min(series.length(), 5 - join.undated)] {
    if date is some((days_later, _)) { day += days_later }
    series.dates.push(date.map(((_, hour)) => When { day, hour }))
  }
}

fn Model.set_hosts(edit self, index: Int, hosting: Hosting) {
  from = @series[index].from
  host = @winner(if hosting.top_first { from.top } else { from.bottom }) else return
  edit series = @series[index]
  series.first_host = host
  for game in 0..series.length() {
    changes = hosting.changes[..game].count(is_change => is_change)
    series.top_hosts.push(hosting.top_first == (changes % 2 == 0))
  }
}

// Returns the days of the games that are played or possible, in each series that leads to this one.
fn Model.days_before(self, index: Int) -> List<Int> {
  var days = List<Int>()
  for node in [@series[index].from.top, @series[index].from.bottom] {
    if node < @team_count { continue }
    earlier = @series[node - @team_count]
    days += @days_before(node - @team_count)
    for game, date in earlier.dates {
      if date is some(when) and earlier.endings().any(games => game < games) { days.push(when.day) }
    }
  }

  days
}

pub fn Model.has_days_in_order(self) -> Bool {
  for index, series in @series {
    var earlier = @days_before(index)
    for day in series.dates.filter_map(date => date?.day) {
      if earlier.any(other => other >= day) { return false }
      earlier.push(day)
    }
  }

  true
}

// Returns the day of each dated game that a team has played.
pub fn Model.days_played(self, team: Int) -> List<Int> {
  var days = List<Int>()
  for index, series in @series {
    if @teams_in(index) is some(teams) and (team == teams.top or team == teams.bottom) {
      days += series.dates.first_items(series.wins.top + series.wins.bottom)
        .filter_map(date => date?.day)
    }
  }

  days
}

pub fn ModelSeries.length(self) -> Int { 2 * @needed - 1 }

// Returns the number of games that the series would have in all, for each way that it could go.
pub fn ModelSeries.endings(self) -> List<Int> { endings_from(@wins.top, @wins.bottom, @needed) }

fn endings_from(top: Int, bottom: Int, needed: Int) -> List<Int> {
  if top == needed or bottom == needed { return [top + bottom] }
  endings_from(top + 1, bottom, needed) + endings_from(top, bottom + 1, needed)
}

pub fn ModelSeries.date(self, number: Int) -> When? { try @dates.get(number - 1) }

pub fn ModelSeries.is_over(self) -> Bool { max(@wins.top, @wins.bottom) == @needed }

pub fn Model.last_node(self) -> Int { @byes.size - 1 }

// Returns the team that has come through a node.
pub fn Model.winner(self, node: Int) -> Int? {
  if node < @team_count { return node }
  series = @series[node - @team_count]
  if not series.is_over() { return none }
  @winner(if series.wins.top > series.wins.bottom { series.from.top } else { series.from.bottom })
}

pub fn Model.teams_in(self, index: Int) -> Sides? {
  from = @series[index].from
  Sides { top: try @winner(from.top), bottom: try @winner(from.bottom) }
}

// Returns each series that's under way, with its two teams, from top to bottom.
pub fn Model.open_series(self) -> List<(Int, Sides)> {
  var open = List<(Int, Sides)>()
  for index, series in @series {
    if not series.is_over() and @teams_in(index) is some(teams) { open.push((index, teams)) }
  }

  open.sorted_by(((_, teams)) => teams.top)
}

// Returns the series that the game was in, or none if the two teams aren't playing.
pub fn Model.play(edit self, winner: Int, loser: Int) -> Int? {
  for (index, teams) in @open_series() {
    edit series = @series[index]
    if (winner, loser) == (teams.top, teams.bottom) {
      series.wins.top += 1
    } else if (winner, loser) == (teams.bottom, teams.top) {
      series.wins.bottom += 1
    } else {
      continue
    }

    name = names[winner]
    series.games.push(if needs_quotes.has(name) { "\"{name}\"" } else { name })
    series.winners.push(winner)
    return index
  }

  none
}

// Takes back the two teams' last game, if it's written as a win for `winner`. Returns its series.
pub fn Model.take_back(edit self, winner: Int, loser: Int) -> Int? {
  for index in 0..@series.size {
    teams = @teams_in(index) else continue
    if [teams.top, teams.bottom].sorted() != [winner, loser].sorted() { continue }

    edit series = @series[index]
    if series.winners.last() != winner { return none }
    if winner == teams.top { series.wins.top -= 1 } else { series.wins.bottom -= 1 }
    _ = series.games.pop()
    _ = series.winners.pop()
    series.was_emptied = series.games.is_empty()
    return index
  }

  none
}

// Returns whether no series has games or a host too early, and the days are in order.
pub fn Model.is_valid(self) -> Bool {
  for index, series in @series {
    if series.wins.top + series.wins.bottom > 0 and @teams_in(index) is none { return false }
    if series.first_host is some(host)
        and @winner(series.from.top) != host
        and @winner(series.from.bottom) != host {
      return false
    }
  }

  @has_days_in_order()
}

// Returns each (series, team, opponent) that some future holds. In a future, bit n says who wins
// series n if it isn't over.
pub fn Model.meetings(self) -> Set<(Int, Int, Int)> {
  var meetings = Set<(Int, Int, Int)>()
  for bits in 0..1 << @series.size {
    var winners = List.filled_by(@team_count, team => team)
    for index, series in @series {
      (top, bottom) = (winners[series.from.top], winners[series.from.bottom])
      if not series.is_over() {
        meetings.extend([(index, top, bottom), (index, bottom, top)])
      }

      winners.push(@winner(winners.size) else if (bits >> index) % 2 == 0 { top } else { bottom })
    }
  }

  meetings
}

// Counts the series and byes that come after a node.
fn Model.rounds_after(self, node: Int) -> Int {
  next = @series.find_where(series => node == series.from.top or node == series.from.bottom)
  @byes[node].count + (next.map(index => @rounds_after(@team_count + index) + 1) else 0)
}

// Returns the series that a team, or a series' winner, has to win to be the champions.
pub fn Model.way_from(self, node: Int) -> List<Int> {
  next = @series.find_where(series => node == series.from.top or node == series.from.bottom)
    else return []
  [next] + @way_from(@team_count + next)
}

pub fn Model.round(self, index: Int) -> Int {
  rounds = List.filled_by(@team_count, team => @rounds_after(team)).max() else panic("a team")
  rounds - @rounds_after(@team_count + index)
}

pub fn Model.title(self, index: Int) -> Text {
  if @series[index].placement is not :unnamed { return @series[index].name }
  if @rounds_after(@team_count + index) == 0 { "Final" } else { "Round {@round(index)}" }
}

pub fn Model.heading(self, index: Int) -> Text {
  "{@title(index)}, best of {2 * @series[index].needed - 1}"
}

pub fn Model.file(self) -> Text {
  var earlier = "# The playoffs\n"
  final = @write(@last_node(), edit earlier)
  earlier + final
}

// Returns a node as it's written in a pair. A series that stands by itself goes in `earlier`.
fn Model.write(self, node: Int, edit earlier: Text) -> Text {
  byes = @byes[node]
  if node < @team_count { return "{byes.before}\"{names[node]}\"{byes.after}" }

  index = node - @team_count
  series = @series[index]
  top = @write(series.from.top, edit earlier)
  bottom = @write(series.from.bottom, edit earlier)
  var text: Text = if series.placement is :unnamed { "" } else { "{series.name} = " }
  text.add("[{top}, # or {index}\n {bottom}] best of {2 * series.needed - 1}")
  text.add("{series.written_dates()}{series.written_hosts()}")
  text.add("{series.written_results()} # series {index}\n")
  if series.placement is :separate and @rounds_after(node) > 0 {
    earlier.add(text)
    text = series.name.lower_ascii()
  }

  "{byes.before}{text}{byes.after}"
}

fn ModelSeries.written_dates(self) -> Text {
  if @dates.is_empty() and @layout is not :empty { return "" }
  @written_list("on", @dates.map(date => date?.written() else "?"))
}

fn ModelSeries.written_hosts(self) -> Text {
  host = @first_host else return ""
  var runs = List<Text>()
  for run in @top_hosts.chunks_by(is_top => is_top) { runs.push("{run.size}") }
  @written_list("home", ["\"{names[host].upper_ascii()}\"", runs.join("-")])
}

fn ModelSeries.written_list(self, keyword: Str, items: [Text]) -> Text {
  match @layout {
    :bare | :empty => " {keyword} ({items.join(", ")})"
    :own_lines => "\n  {keyword} ( # (a), [b]\n{items.map(item => "  {item} # ?\n").join("")})"
    :windows => " {keyword.upper_ascii()}\r\n({items.map(item => "{item},\r\n").join("")})"
  }
}

fn ModelSeries.written_results(self) -> Text {
  results: List<Text> = if @opening is some(score) { [score] + @games } else { @games }
  match @layout {
    :bare if results.is_empty() and not @was_emptied => ""
    :bare | :empty => " ({results.join(", ")})"
    :own_lines => " ( # (a), [b]\n{results.map(line => "  {line}\n").join("")})"
    :windows => {
      lines = @games.map(line => "  {line},\r\n").join("")
      " (\r\n  {@opening else "0-0"}, # so far\r\n{lines}  )"
    }
  }
}
