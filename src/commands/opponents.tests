import server/scenarios { CommandResult, run_command, write_file }
import ../helpers { example, midway }
import ../main { with_file }

test "opponents lists a team's road, or says how it ended" with scenarios {
  with_file(example, () => {
    expect run_command("opponents p celtics").stdout
      == "Celtics\n  East: Knicks\n  Finals: Thunder, Nuggets or Trail Blazers\n"
    expect run_command("opponents p Heat").stdout
      == "Heat are out: they lost 3-1 to Knicks (Round 1).\n"
    expect run_command("opponents p Lakers")
      == CommandResult { exit_code: 1, stderr: "bracket: there's no team called Lakers\n" }

    write_file("p", "[A, [B, C] best of 1 (C)] best of 1")
    expect run_command("opponents p").stdout == "A\n  Final: C\n\nC\n  Final: A\n"
    write_file("p", "[A, B] best of 1 (B)")
    expect run_command("opponents p").stdout == "B are the champions.\n"
  })
}

test "opponents lists every survivor's road, down the bracket" with scenarios {
  with_file(midway, () => {
    expect run_command("opponents p") == CommandResult {
      stdout: """
        Celtics
          East: Knicks
          Final: Suns or Lakers

        Knicks
          East: Celtics
          Final: Suns or Lakers

        Suns
          Round 2: Lakers
          Final: Celtics or Knicks

        Lakers
          Round 2: Suns
          Final: Celtics or Knicks

        """,
    }
  })
}
