import server/scenarios { CommandResult, run_command, write_file }
import ../helpers { dated_example, midway }
import ../main { with_file }

test "schedule lists the dated games in order, and then the next games with no date"
    with scenarios {
  with_file(dated_example, () => {
    expect run_command("schedule p") == CommandResult {
      stdout: """
        Sun 2027-04-25 13:00, Round 1, game 1: Thunder v Suns, hosted by Suns
        Sun 2027-04-25 19:30, Round 1, game 4: Knicks v Heat, hosted by Heat
        Tue 2027-04-27 21:00, Round 1, game 2: Thunder v Suns, hosted by Thunder
        Tue 2027-04-27, Round 1, game 5 (if necessary): Knicks v Heat, hosted by Knicks
        Thu 2027-04-29, East, game 1: Celtics v Knicks or Heat, hosted by Celtics
        Sat 2027-05-01, East, game 2: Celtics v Knicks or Heat, hosted by Knicks or Heat
        Mon 2027-05-03, East, game 3 (if necessary): Celtics v Knicks or Heat, hosted by Celtics
        Sun 2027-05-09 20:00, Finals, game 1: Celtics, Knicks or Heat v Thunder, Suns, Nuggets or Lakers
        No date, Round 1, game 2: Nuggets v Lakers

        """,
    }

    write_file("p", "[A, B] best of 3 on (2027-04-18, 2027-04-20, 2027-04-22) (B, B)")
    expect run_command("schedule p") == CommandResult { stdout: "No games are scheduled.\n" }
  })
}

test "a team's schedule has it alone on its side, and follows the results" with scenarios {
  with_file(dated_example, () => {
    expect run_command("record p Knicks Heat --game 4").stdout == """
      Recorded: Knicks beat Heat in game 4 (Round 1).
      Knicks take the series 3-1, and Heat are out.
      Knicks go on to play Celtics (East).

      """
    expect scenarios.read_file_bytes("p")
      == dated_example.replace("(1-1, Knicks)", "(1-1, Knicks, Knicks)")
    expect run_command("schedule p knicks").stdout == """
      Thu 2027-04-29, East, game 1: Celtics v Knicks, hosted by Celtics
      Sat 2027-05-01, East, game 2: Celtics v Knicks, hosted by Knicks
      Mon 2027-05-03, East, game 3 (if necessary): Celtics v Knicks, hosted by Celtics
      Sun 2027-05-09 20:00, Finals, game 1: Knicks v Thunder, Suns, Nuggets or Lakers

      """

    team = each("heat", "Bulls", "East")
    expect run_command("schedule p {team}") == run_command("opponents p {team}")

    write_file("p", "[A, B] best of 1 on (2027-04-18) (B)")
    expect run_command("schedule p B") == CommandResult { stdout: "No games are scheduled.\n" }
  })
}

test "an eliminated team's schedule says how it went out" with scenarios {
  with_file(midway, () => {
    expect run_command("schedule p Heat")
      == CommandResult { stdout: "Heat are out: they lost 2-1 to Knicks (Round 1).\n" }
  })
}
