import server/scenarios { CommandResult, read_file, run_command, write_file }
import ../helpers { example }
import ../main { with_file }

test "undo reopens a series once, and keeps the comment beside the result" with scenarios {
  before = """
    # Conference playoffs
    Semi = [Knicks, Heat] best of 5
      on (2027-04-18, 2027-04-20, 2027-04-23, 2027-04-25 19:30, 2027-04-27)
      home (Knicks, 2-2-1) (
        1-1
        Knicks  # overtime
        knicks  # from the wire
      )
    [[Celtics, bye], Semi] best of 1 on (2027-04-29)

    """

  with_file(before, () => {
    expect run_command("undo p Knicks Heat --game 4") == CommandResult {
      stdout: "Undone: Knicks beat Heat in game 4 (Semi).\nKnicks lead 2-1.\nHeat are back in.\n",
      stderr: "p:7: check that the comment on this line still fits\n",
    }

    expect run_command("undo p Knicks Heat --game 4") == CommandResult {
      exit_code: 1,
      stderr: "bracket: the last game of Knicks v Heat is game 3, not game 4\n",
    }

    expect read_file("p") == before.replace("knicks  # from", "# from")
    expect run_command("schedule p").stdout == """
      Sun 2027-04-25 19:30, Semi, game 4: Knicks v Heat, hosted by Heat
      Tue 2027-04-27, Semi, game 5 (if necessary): Knicks v Heat, hosted by Knicks
      Thu 2027-04-29, Final, game 1: Celtics v Knicks or Heat

      """
  })
}

test "a title that went the wrong way can be taken back and recorded again" with scenarios {
  with_file("[Aces, Lynx] best of 1 (Aces)  # one game for the title\n", () => {
    expect run_command("undo p Aces Lynx").stdout == """
      Undone: Aces beat Lynx in game 1 (Final).
      No games have been played.
      Lynx are back in.

      """
    expect run_command("record p Lynx Aces --game 1").stdout == """
      Recorded: Lynx beat Aces in game 1 (Final).
      Lynx take the series 1-0, and Aces are out.
      Lynx are the champions.

      """
    expect read_file("p") == "[Aces, Lynx] best of 1 (Lynx)  # one game for the title\n"
  })
}

test "undo needs the last game's winner, and a refusal leaves the file alone" with scenarios {
  before =
    `[[Aces, Storm] best of 3 (2-1), ["Miami (OH)", Lynx] best of 3 (Lynx, "miami (oh)")] best of 3`
  (teams, why) = each(
    (
      "Aces Storm",
      "game 3 (Round 1) is only in the opening score 2-1, which doesn't say who won it",
    ),
    ("Lynx 'Miami (OH)'", "Miami (OH) won the last game against Lynx, which is game 2 (Round 1)"),
    ("Aces Lynx", "Aces and Lynx haven't played each other"),
    ("Aces Sky", "there's no team called Sky"),
    ("Lynx lynx", "Lynx can't play themselves"),
  )

  with_file(before, () => {
    expect run_command("undo p {teams}")
      == CommandResult { exit_code: 1, stderr: "bracket: {why}\n" }
    expect read_file("p") == before

    expect run_command("undo p 'MIAMI (OH)' lynx") == CommandResult {
      stdout: "Undone: Miami (OH) beat Lynx in game 2 (Round 1).\nLynx lead 1-0.\n",
    }

    expect read_file("p") == before.replace(`, "miami (oh)"`, "")
  })
}

test "undo won't reopen a series whose winner hosts the next" with scenarios {
  before = "Semi = [Knicks, Heat] best of 3 (Knicks, Knicks)\n[Semi, Celtics] best of 3 home (Knicks, 1-1-1)\n"
  with_file(before, () => {
    expect run_command("undo p Knicks Heat") == CommandResult {
      exit_code: 1,
      stderr: "bracket: taking back game 2 (Semi) would leave a mistake on line 2: "
        + "Knicks can't host a series that they haven't reached\n",
    }

    expect read_file("p") == before
  })
}

test "a series can be reopened once the next round's results are taken back" with scenarios {
  with_file(example, () => {
    before = read_file("p")
    expect run_command("undo p Knicks Heat") == CommandResult {
      exit_code: 1,
      stderr: "bracket: taking back game 4 (Round 1) would leave a mistake on line 7: "
        + "this series can't have results until both its teams are known\n",
    }

    expect read_file("p") == before
    for teams in ["Celtics Knicks", "Celtics Knicks", "Knicks Celtics", "Celtics Knicks"] {
      expect run_command("undo p {teams}").exit_code == 0
    }

    expect run_command("undo p Knicks Heat").stdout.ends_with("Heat are back in.\n")
  })
}

test "undo exits with 2 for a file that can't be read, or a wrong command line" with scenarios {
  with_file(example, () => {
    expect run_command("undo x A B").exit_code == 2 and read_file("x") is none
    expect run_command(each("undo p Celtics", "undo p Celtics Knicks --game x")).exit_code == 2

    write_file("p", [0xff])
    expect run_command("undo p A B").exit_code == 2
    expect scenarios.read_file_bytes("p") == [0xff]
  })
}
