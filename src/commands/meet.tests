import server/scenarios { CommandResult, run_command }
import ../helpers { example, midway }
import ../main { with_file }

test "meet names the one series where two teams could play" with scenarios {
  with_file(example, () => {
    expect run_command("meet p 'trail blazers' Thunder").stdout
      == "Trail Blazers and Thunder could meet in one series: West, best of 7.\n"
    expect run_command("meet p Knicks Celtics").stdout
      == "Knicks and Celtics meet now: East, best of 7. Celtics lead 3-1.\n"
    expect run_command("meet p Celtics Heat").stdout
      == "Celtics and Heat can't meet. Heat are out: they lost 3-1 to Knicks (Round 1).\n"
    expect run_command("meet p Heat heat")
      == CommandResult { exit_code: 1, stderr: "bracket: Heat can't play themselves\n" }
  })
}

test "meet names the teams in the order that they were given" with scenarios {
  with_file(midway, () => {
    expect run_command("meet p lakers Knicks")
      == CommandResult { stdout: "Lakers and Knicks could meet in one series: Final, best of 7.\n" }
  })
}
