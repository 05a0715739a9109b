// The note that record and undo give when a result shares its line with a comment.
import server/scenarios { CommandResult, read_file, run_command, write_file }
import ../main { with_file }

test "a result that shares its line with a comment gets a note" with scenarios {
  with_file("[Knicks, Heat] best of 5 (\n  Knicks, Heat  # overtime\n)\n", () => {
    expect run_command("undo p Heat Knicks") == CommandResult {
      stdout: "Undone: Heat beat Knicks in game 2 (Final).\nKnicks lead 1-0.\n",
      stderr: "p:2: check that the comment on this line still fits\n",
    }

    expect read_file("p") == "[Knicks, Heat] best of 5 (\n  Knicks  # overtime\n)\n"

    before = "[Knicks, Heat] best of 5 (\n  Knicks  # overtime\n  Heat)  # two overtimes\n"
    write_file("p", before)
    expect run_command("record p Knicks Heat") == CommandResult {
      stdout: "Recorded: Knicks beat Heat in game 3 (Final).\nKnicks lead 2-1.\n",
      stderr: "p:3: check that the comment on this line still fits\n",
    }

    expect read_file("p") == before.replace("Heat)", "Heat, Knicks)")
  })
}

// What comes between two parts of a series. Each comment has its own number.
type Gap = space | line | windows | comment

test "there's a note exactly when the result has a comment on its line, and it finds that comment" (
  gaps: [Gap; 9],
  shape: u8,
  is_undo: Bool,
) with scenarios {
  // The result that's added or taken back is the only "#8 B".
  shapes = if is_undo {
    [`|(|1-0|,|"#8 B"|)`, `|(|"#1 A"|,|"#8 B"|,|)`, `|(|"#8 B"|)`, `|(|"#8 B"|,|)`]
  } else {
    ["", "|(|)", `|(|"#1 A"|)`, "|(|1-0|,|)"]
  }

  var text = ""
  for at, part in (`|["#1 A", "#8 B"]|best of 7` + shapes[shape % 4]).split('|').list() {
    text.add(
      part + match gaps[at] {
        :space => " "
        :line => "\n"
        :windows => "\r\n"
        :comment => " # note {at}\n"
      }
    )
  }

  with_file(text, () => {
    outcome = run_command("{if is_undo { "undo" } else { "record" }} p '#8 B' '#1 A'")
    expect outcome.exit_code == 0

    saved = read_file("p") else panic("the file is there")
    lines = if is_undo { text.lines() } else { saved.lines() }
    line = lines.last_where(written => written.contains("#8 B")) else panic("the result is there")
    if line.cut_text("# note").1 is some(id) {
      index = saved.lines().find_where(kept => kept.ends_with("# note{id}")) else panic("it's kept")
      expect outcome.stderr == "p:{index + 1}: check that the comment on this line still fits\n"
    } else {
      expect outcome.stderr == ""
    }
  })
}
