// Reads a drawing as a person would, by following its lines back from the champion's place, and
// expects to find the model's playoffs there. Each mark is rubbed out once it has been read.
import ./model { Model, names }

// A wide character has a second cell, which is none. `joints` has the column of each round's ├.
type Picture { cells: List<List<Char?>>, joints: Map<Int, Int> = Map() }

pub fn expect_drawing_of(season: Model, drawn: Str) {
  rows = drawn.lines()
  expect rows.size == 2 * season.team_count - 1

  var picture = Picture { cells: rows.map(row => cells_of(row)) }
  last = rows.find_where(row => not row.contains("┐") and not row.contains("┘"))
    else panic("the champion's line has no corner")
  picture.follow(season, season.last_node(), last, picture.cells[last].size, "")
  expect picture.cells.all(row => row.all(cell => cell == ' '))
}

fn cells_of(row: Str) -> List<Char?> {
  var cells = List<Char?>()
  for c in row.chars {
    cells.push(c)
    if c is '東' | '京' { cells.push(none) }
  }

  cells
}

// Reads the node whose line is on this row, and runs up to the column `end`.
fn Picture.follow(edit self, season: Model, node: Int, row: Int, end: Int, ending: Str) {
  name: Text = season.winner(node).map(team => names[team]) else "?"
  line = name + " ─ bye ─ {name}".repeat(season.byes[node].count) + ending
  if node < season.team_count {
    expect @rub_out(row, end) == line
    return
  }

  index = node - season.team_count
  joint = @cells[row].find('├') else panic("a series has a joint")
  expect @rub_out(row, end) == "{season.heading(index)} ├─ {line}"
  expect @joints.get_or_insert(season.round(index), joint) == joint

  series = season.series[index]
  for (side, wins, step, corner) in [
    (series.from.top, series.wins.top, -1, Char('┐')),
    (series.from.bottom, series.wins.bottom, 1, Char('┘')),
  ] {
    var at = row + step
    while @cells[at][joint] == '│' {
      @cells[at][joint] = ' '
      at += step
    }

    expect @cells[at][joint] == corner
    @cells[at][joint] = ' '
    @follow(
      season,
      side,
      at,
      joint,
      if season.teams_in(index) is none { " ─" } else { " ─ {wins} " },
    )
  }
}

// Returns a row's text up to the column `end`, with no indent, and each run of ─ cut down to one.
fn Picture.rub_out(edit self, row: Int, end: Int) -> Text {
  var text = ""
  for edit cell in @cells[row][..end] {
    if cell is some(c) and not (c == '─' and text.ends_with("─")) { text.push_char(c) }
    cell = ' '
  }

  text.trim_start()
}
