// Draws a bracket from left to right. Each team has a row, and each series has the row between its
// two sides. Column n holds whoever has come through n rounds.
import unicode
import ./bracket { Bracket }
import ./report

// A line with a team's name on it. `note` is its wins in the series that the line leads to.
data Line { column: Int, start: Str = "", name: Text, note: Text = "", corner: Str = "" }

// From left to right, a row has a series' heading, some lines, and the uprights of later series.
data Row { heading: Text = "", lines: List<Line>, uprights: List<Int> = [] }

// The columns that come between a corner and the next name, as in "├─ ".
const start_width = 3

pub fn draw(playoffs: Bracket) -> Text {
  rounds = round_count(playoffs)
  var rows = List<Row>()
  _ = lay_out(edit rows, playoffs, rounds)
  edges = right_edges(rows, rounds)
  rows.map(row => draw_row(row, edges)).join("")
}

fn round_count(playoffs: Bracket) -> Int {
  match playoffs {
    :team(_) => 0
    :bye(inner) => round_count(inner) + 1
    :series(series) => max(round_count(series.top), round_count(series.bottom)) + 1
  }
}

// Adds the rows for this part of the bracket, and returns the one that its winner comes out on.
fn lay_out(edit rows: List<Row>, part: Bracket, column: Int) -> Int {
  name: Text = part.winner() else "?"
  match part {
    :team(_) => {
      rows.push(Row { lines: [Line { column, name }] })
      rows.size - 1
    }
    :bye(inner) => {
      at = lay_out(edit rows, inner, column - 1)
      rows[at].end_line("bye", "")
      rows[at].lines.push(Line { column, start: "── ", name })
      at
    }
    :series(series) => {
      top = lay_out(edit rows, series.top, column - 1)
      joint = rows.size
      rows.push(Row {
        heading: report.heading(series),
        lines: [Line { column, start: "├─ ", name }],
      })

      bottom = lay_out(edit rows, series.bottom, column - 1)

      has_teams = series.has_both_teams()
      rows[top].end_line(if has_teams { "{series.score.top}" } else { "" }, "┐")
      rows[bottom].end_line(if has_teams { "{series.score.bottom}" } else { "" }, "┘")
      for at in top + 1..bottom {
        if at != joint { rows[at].uprights.push(column - 1) }
      }

      joint
    }
  }
}

fn Row.end_line(edit self, take note: Text, corner: Str) {
  from corner

  edit line = @lines[@lines.size - 1]
  line.note = note
  line.corner = corner
}

// Returns the position of each column's corners and uprights.
fn right_edges(rows: [Row], rounds: Int) -> List<Int> {
  var widths = List.filled(rounds + 1, 0), headings = List.filled(rounds + 1, 0)
  for row in rows {
    for line in row.lines {
      widths[line.column] = max(widths[line.column], width(line.name) + width(line.ending()) + 2)
    }

    // A heading ends at its series' joint, and may reach back across all the earlier columns.
    if not row.heading.is_empty() {
      column = row.lines[0].column - 1
      headings[column] = max(headings[column], width(row.heading) + 1)
    }
  }

  var edges = List<Int>()
  for column in 0..=rounds {
    edges.push(max(name_position(edges, column) + widths[column], headings[column]))
  }

  edges
}

fn name_position(edges: [Int], column: Int) -> Int {
  if column == 0 { 0 } else { edges[column - 1] + start_width }
}

fn Line.ending(self) -> Text {
  if @note.is_empty() { "" } else { " {@note} " }
}

fn width(text: Str) -> Int { unicode.display_width(text) }

// Writes one row, and keeps count of its width on a terminal.
type Pen { text: Text = "", position: Int = 0 }

fn Pen.write(edit self, text: Str) {
  @text.add(text)
  @position += width(text)
}

// Writes `text` so that it ends at `end`, after filling the gap before it.
fn Pen.write_up_to(edit self, end: Int, text: Str, fill: Str = " ") {
  @text.add(fill.repeat(end - width(text) - @position))
  @text.add(text)
  @position = end
}

fn draw_row(row: Row, edges: [Int]) -> Text {
  var pen = Pen {}
  if not row.heading.is_empty() {
    pen.write_up_to(edges[row.lines[0].column - 1], "{row.heading} ")
  }

  for line in row.lines {
    pen.write_up_to(name_position(edges, line.column), line.start)
    pen.write(line.name)
    is_final_winner = line.column == edges.size - 1
    if not is_final_winner {
      pen.write(" ")
      pen.write_up_to(edges[line.column], line.ending(), fill: "─")
      pen.write(line.corner)
    }
  }

  for column in row.uprights { pen.write_up_to(edges[column] + 1, "│") }
  pen.text + "\n"
}
