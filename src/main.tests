// These tests run the real main on a simulated machine.
import server/scenarios {
  CommandResult, check_all_or_nothing, check_concurrent, main_host, read_file, run_command,
  write_file,
}
import ./helpers { dated_example, example }

// Runs a test's commands on a machine that has this text in a file named p.
fn with_file(contents: [u8], scene: fn()) {
  scenarios.run(main, autostart: false, () => {
    write_file("p", contents)
    scene()
  })
}

test "check sums up a valid file" with scenarios {
  with_file(example, () => {
    expect run_command("check p").stdout
      == "The results are valid. 1 of 5 series decided. 5 of 6 teams are still in.\n"
    write_file("p", "[A, B] best of 1 (B)")
    expect run_command("check p")
      == CommandResult { stdout: "The results are valid. 1 of 1 series decided. Champions: B.\n" }
  })
}

test "a mistake in the file is located, and exits with 1" with scenarios {
  with_file("[A, B] best of 1 (\n  B\n  A\n)", () => {
    expect run_command("check p")
      == CommandResult { exit_code: 1, stderr: "p:3:3: the series is already over: B won it 1-0\n" }
  })
}

test "a byte-order mark doesn't count as a column" with scenarios {
  with_file("\u{feff}[A, B] best of 3 (C)", () => {
    expect run_command(each("check p", "record p A B", "undo p A B")).stderr
      == "p:1:19: this series is between A and B, so C can't win a game\n"
  })
}

test "any piece of the example reads the same when it's saved as Windows would" (
  from: u16,
  size: u16,
) with scenarios {
  piece = example[Int(from) % example.size..].first_items(Int(size))
  command = each("check p", "record p Celtics Knicks", "undo p Celtics Knicks")
  with_file(piece, () => {
    plain = run_command(command)
    write_file("p", concat(["\u{feff}", piece.replace("\n", "\r\n")]))
    expect run_command(command) == plain
  })
}

test "a comment that would hide the lines after it is a mistake" with scenarios {
  message = "a comment has to end with LF or CR LF, and this is another kind of line break\n"
  with_file("East = [A, B] best of 3 (A, A) # swept\rFinal = [East, C] best of 3\r", () => {
    expect run_command("check p") == CommandResult { exit_code: 1, stderr: "p:1:39: {message}" }

    pasted = "[A, B] best of 3 (\nA # overtime\u{2028}A\n)\n"
    write_file("p", pasted)
    expect run_command("record p B A")
      == CommandResult { exit_code: 1, stderr: "p:2:13: {message}" }
    expect read_file("p") == pasted
  })
}

test "a result that's written with its seed, and no quotes, is a mistake" with scenarios {
  (command, text, place) = each(
    (
      "tonight p",
      "[\"#1 Knicks\", \"#8 Heat\"] best of 3 (\n  \"#1 Knicks\"\n  #8 Heat\n)\n",
      "3:3",
    ),
    ("record p Knicks Heat", "[Knicks, Heat] best of 5 (Knicks, #10 Heat\n)\n", "1:35"),
  )

  with_file(text, () => {
    expect run_command(command) == CommandResult {
      exit_code: 1,
      stderr: "p:{place}: this could be a result or a comment: "
        + "quote the name, or put a space after the #\n",
    }

    expect read_file("p") == text
  })
}

test "other comments can begin with a number" with scenarios {
  text = """
    #1 seeds host
    Round 1 = [Knicks, Heat] best of 5 (
      Knicks  #2OT
      # 8 turnovers
    )  #1 v #8
    Final = [Round 1, [Celtics, Hawks] best of 5] best of 7

    """

  with_file(text, () => {
    expect run_command("opponents p Hawks")
      == CommandResult { stdout: "Hawks\n  Round 1: Celtics\n  Final: Knicks or Heat\n" }
  })
}

test "a series can't have the title of an unnamed one before or after it" with scenarios {
  advice = "so rename this series or name the other\n"
  text = "Round 1 = [[Hawks, Bulls] best of 1, Celtics] best of 7\n[Round 1, Knicks] best of 7\n"
  with_file(text, () => {
    expect run_command("opponents p Hawks") == CommandResult {
      exit_code: 1,
      stderr: "p:1:1: Round 1 is the title of an unnamed series that leads to this one, {advice}",
    }

    write_file(
      "p",
      "# The title game has no name\n[[final = [Aces, Storm] best of 1, Sky] best of 1, Lynx] best of 1\n",
    )
    expect run_command(each("draw p", "record p Aces Storm", "undo p Aces Storm"))
      == CommandResult {
        exit_code: 1,
        stderr: "p:2:3: Final is the title of an unnamed series that this one leads to, {advice}",
      }
  })
}

test "a series that's named like a length can follow a bye" with scenarios {
  text = "Top = [Celtics, bye]\nBest of 3 = [Knicks, Heat] best of 3\n[Top, Best of 3] best of 7\n"
  with_file(text, () => {
    expect run_command("check p") == CommandResult {
      stdout: "The results are valid. 0 of 2 series decided. 3 of 3 teams are still in.\n",
    }
  })
}

test "a file that can't be read, or a wrong command line, exits with 2" with scenarios {
  with_file(example, () => {
    expect run_command("check x")
      == CommandResult { exit_code: 2, stderr: "bracket: \"x\": no such file or folder\n" }
    write_file("p", [0xff])
    expect run_command("check p").exit_code == 2
    expect run_command("check").exit_code == 2
  })
}

test "opponents lists a team's road, or says how it ended" with scenarios {
  with_file(example, () => {
    expect run_command("opponents p celtics").stdout
      == "Celtics\n  East: Knicks\n  Finals: Thunder, Nuggets or Trail Blazers\n"
    expect run_command("opponents p Heat").stdout
      == "Heat are out: they lost 3-1 to Knicks (Round 1).\n"
    expect run_command("opponents p Lakers")
      == CommandResult { exit_code: 1, stderr: "bracket: there's no team called Lakers\n" }

    write_file("p", "[A, [B, C] best of 1 (C)] best of 1")
    expect run_command("opponents p").stdout == "A\n  Final: C\n\nC\n  Final: A\n"
    write_file("p", "[A, B] best of 1 (B)")
    expect run_command("opponents p").stdout == "B are the champions.\n"
  })
}

test "meet names the one series where two teams could play" with scenarios {
  with_file(example, () => {
    expect run_command("meet p 'trail blazers' Thunder").stdout
      == "Trail Blazers and Thunder could meet in one series: West, best of 7.\n"
    expect run_command("meet p Knicks Celtics").stdout
      == "Knicks and Celtics meet now: East, best of 7. Celtics lead 3-1.\n"
    expect run_command("meet p Celtics Heat").stdout
      == "Celtics and Heat can't meet. Heat are out: they lost 3-1 to Knicks (Round 1).\n"
    expect run_command("meet p Heat heat")
      == CommandResult { exit_code: 1, stderr: "bracket: Heat can't play themselves\n" }
  })
}

test "tonight says what each next game decides" with scenarios {
  with_file(example, () => {
    expect run_command("tonight p").stdout == """
      East, best of 7: Celtics v Knicks, game 5. Celtics lead 3-1.
        Elimination game for Knicks.
        If Celtics win: Celtics take the series 4-1, and Knicks are out.
          Celtics go on to play Thunder, Nuggets or Trail Blazers (Finals).
        If Knicks win: Celtics lead 3-2.

      Round 1, best of 5: Nuggets v Trail Blazers, game 5. The series is tied 2-2.
        Elimination game for Nuggets and Trail Blazers.
        If Nuggets win: Nuggets take the series 3-2, and Trail Blazers are out.
          Nuggets go on to play Thunder (West).
        If Trail Blazers win: Trail Blazers take the series 3-2, and Nuggets are out.
          Trail Blazers go on to play Thunder (West).

      """
  })
}

test "tonight can list just the elimination games, up to the title" with scenarios {
  with_file("[A, B] best of 3", () => {
    expect run_command("tonight p").stdout
      == "Final, best of 3: A v B, game 1.\n  If A win: A lead 1-0.\n  If B win: B lead 1-0.\n"
    expect run_command("tonight p --elimination").stdout == "There are no elimination games.\n"

    write_file("p", "[A, B] best of 3 (B)")
    expect run_command("tonight p --elimination").stdout == """
      Final, best of 3: A v B, game 2. B lead 1-0.
        Elimination game for A.
        If A win: The series is tied 1-1.
        If B win: B take the series 2-0, and A are out.
          B are the champions.

      """

    write_file("p", "[A, B] best of 3 (B, B)")
    expect run_command("tonight p").stdout == "No games are left. B are the champions.\n"
  })
}

test "tonight gives a game's date and its host, each if it's known" with scenarios {
  (details, lines) = each(
    ("on (2027-05-09 19:30) home (B, 3)", "  Date: Sun 2027-05-09 19:30.\n  Hosted by B.\n"),
    ("on (2027-05-09)", "  Date: Sun 2027-05-09.\n"),
    ("on (?, 2027-05-09) home (A, 1-2)", "  Hosted by A.\n"),
  )

  with_file("[A, B] best of 3 {details}", () => {
    expect run_command("tonight p").stdout
      == "Final, best of 3: A v B, game 1.\n{lines}  If A win: A lead 1-0.\n  If B win: B lead 1-0.\n"
  })
}

test "draw shows the example's bracket" with scenarios {
  with_file(example, () => {
    expect run_command("draw p").stdout == """
      Celtics ────── bye ── Celtics ─ 3 ┐
                        East, best of 7 ├─ ? ─┐
      Knicks ───────── 3 ┐              │     │
      Round 1, best of 5 ├─ Knicks ── 1 ┘     │
      Heat ─────────── 1 ┘                    │
                            Finals, best of 7 ├─ ?
      Thunder ────── bye ── Thunder ────┐     │
                        West, best of 7 ├─ ? ─┘
      Nuggets ──────── 2 ┐              │
      Round 1, best of 5 ├─ ? ──────────┘
      Trail Blazers ── 2 ┘

      """
  })
}

test "record adds the result to the file, and says what it decided" with scenarios {
  with_file(example, () => {
    before = read_file("p") else panic("the example is there")
    expect run_command("record p celtics knicks --game 5").stdout == """
      Recorded: Celtics beat Knicks in game 5 (East).
      Celtics take the series 4-1, and Knicks are out.
      Celtics go on to play Thunder, Nuggets or Trail Blazers (Finals).

      """
    expect read_file("p") == before.replace("points down\n", "points down\n  Celtics\n")
  })
}

test "a result that's refused leaves the file alone" with scenarios {
  with_file(example, () => {
    before = read_file("p")
    expect run_command("record p Heat Knicks") == CommandResult {
      exit_code: 1,
      stderr: "bracket: Heat are out: they lost 3-1 to Knicks (Round 1)\n",
    }

    expect run_command("record p Celtics Knicks --game 4").exit_code == 1
    expect read_file("p") == before

    expect run_command("record x A B").exit_code == 2 and read_file("x") is none
    write_file("p", "[A, B] best of 3 (C)")
    expect run_command("record p A B") == CommandResult {
      exit_code: 1,
      stderr: "p:1:19: this series is between A and B, so C can't win a game\n",
    }

    expect read_file("p") == "[A, B] best of 3 (C)"

    write_file("p", [0xff])
    expect run_command("record p A B").exit_code == 2
    expect scenarios.read_file_bytes("p") == [0xff]
  })
}

table Concurrent | arguments: Str {
  clinch         | "record p Celtics Knicks"
  extend         | "record p Knicks Celtics --game 5"
  elsewhere      | "record p Nuggets 'Trail Blazers'"
  take_back      | "undo p Celtics Knicks"
  take_back_once | "undo p Celtics Knicks --game 4"
  look           | "tonight p"
}

test "two researchers at once act as if one went after the other" (
  first: Concurrent,
  second: Concurrent,
) with scenarios {
  with_file(example, () => check_concurrent(first.arguments, second.arguments))
}

test "after a crash or a disk fault, the file has the whole result or none of it" with scenarios {
  command = each("record p Knicks Celtics", "undo p Celtics Knicks")
  with_file(example, () => check_all_or_nothing(command))
}

test "a save that fails at its very end exits with 4, and says to look" with scenarios {
  (command, results) = each(("record", "(2-1, Knicks, Knicks)"), ("undo", "(2-1)"))
  with_file("[Knicks, Heat] best of 7 (2-1, Knicks)", () => {
    main_host().edit_disk(disk => { disk.syncs_before_failure = 1 })
    expect run_command("{command} p Knicks Heat") == CommandResult {
      exit_code: 4,
      stderr: "bracket: \"p\": the system reported an error; "
        + "the change may have been saved, so look at the file before trying again\n",
    }

    expect read_file("p") == "[Knicks, Heat] best of 7 {results}"
  })
}

// Has `attempt` run a command that changes the file, and checks the file against its exit code.
fn expect_truthful_exit(attempt: fn(Str) -> CommandResult) {
  before = "[A, B] best of 7 (B, A)"
  (command, after) =
    each(("record p A B", "[A, B] best of 7 (B, A, A)"), ("undo p A B", "[A, B] best of 7 (B)"))

  with_file(before, () => {
    exit_code = attempt(command).exit_code
    if read_file("p") == before {
      expect exit_code is 2 | 4
    } else {
      expect read_file("p") == after and exit_code is 0 | 3 | 4
    }
  })
}

test "whichever call to the disk fails, the exit code is true of the file" with scenarios {
  most_calls = 60
  good_calls = each(0..=most_calls)
  later_faults = List.filled(each(0, most_calls), 0)  // The disk recovers, or stays broken.
  expect_truthful_exit(command => {
    main_host().edit_disk(disk => { disk.failing_calls = [good_calls] + later_faults })
    outcome = run_command(command)
    unused = main_host().edit_disk(disk => replace(edit disk.failing_calls, []))

    // The last fault comes too late, so no call was left out.
    if good_calls == most_calls { expect unused.size > later_faults.size }
    outcome
  })
}

test "if the disk fills, fails or stalls, the exit code is true of the file" with scenarios {
  // A run that's killed has no exit code of its own.
  expect_truthful_exit(command => {
    simulate(except: [:crash, :power_loss], () => run_command(command))
  })
}

test "a save that's known not to have been made exits with 2" with scenarios {
  command = each("record p Celtics Knicks", "undo p Celtics Knicks")
  with_file(example, () => {
    main_host().edit_disk(disk => { disk.free_bytes = 0 })
    expect run_command(command)
      == CommandResult { exit_code: 2, stderr: "bracket: \"p\": the disk is full\n" }

    // This disk fails before the file has been read.
    main_host().edit_disk(disk => { disk.failing_calls = List.filled(60, 0) })
    expect run_command(command)
      == CommandResult { exit_code: 2, stderr: "bracket: \"p\": the system reported an error\n" }
    expect scenarios.read_file_bytes("p") == example
  })
}

test "schedule lists the dated games in order, and then the next games with no date"
    with scenarios {
  with_file(dated_example, () => {
    expect run_command("schedule p") == CommandResult {
      stdout: """
        Sun 2027-04-25 13:00, Round 1, game 1: Thunder v Suns, hosted by Suns
        Sun 2027-04-25 19:30, Round 1, game 4: Knicks v Heat, hosted by Heat
        Tue 2027-04-27 21:00, Round 1, game 2: Thunder v Suns, hosted by Thunder
        Tue 2027-04-27, Round 1, game 5 (if necessary): Knicks v Heat, hosted by Knicks
        Thu 2027-04-29, East, game 1: Celtics v Knicks or Heat, hosted by Celtics
        Sat 2027-05-01, East, game 2: Celtics v Knicks or Heat, hosted by Knicks or Heat
        Mon 2027-05-03, East, game 3 (if necessary): Celtics v Knicks or Heat, hosted by Celtics
        Sun 2027-05-09 20:00, Finals, game 1: Celtics, Knicks or Heat v Thunder, Suns, Nuggets or Lakers
        No date, Round 1, game 2: Nuggets v Lakers

        """,
    }

    write_file("p", "[A, B] best of 3 on (2027-04-18, 2027-04-20, 2027-04-22) (B, B)")
    expect run_command("schedule p") == CommandResult { stdout: "No games are scheduled.\n" }
  })
}

test "a team's schedule has it alone on its side, and follows the results" with scenarios {
  with_file(dated_example, () => {
    expect run_command("record p Knicks Heat --game 4").stdout == """
      Recorded: Knicks beat Heat in game 4 (Round 1).
      Knicks take the series 3-1, and Heat are out.
      Knicks go on to play Celtics (East).

      """
    expect scenarios.read_file_bytes("p")
      == dated_example.replace("(1-1, Knicks)", "(1-1, Knicks, Knicks)")
    expect run_command("schedule p knicks").stdout == """
      Thu 2027-04-29, East, game 1: Celtics v Knicks, hosted by Celtics
      Sat 2027-05-01, East, game 2: Celtics v Knicks, hosted by Knicks
      Mon 2027-05-03, East, game 3 (if necessary): Celtics v Knicks, hosted by Celtics
      Sun 2027-05-09 20:00, Finals, game 1: Knicks v Thunder, Suns, Nuggets or Lakers

      """

    team = each("heat", "Bulls", "East")
    expect run_command("schedule p {team}") == run_command("opponents p {team}")

    write_file("p", "[A, B] best of 1 on (2027-04-18) (B)")
    expect run_command("schedule p B") == CommandResult { stdout: "No games are scheduled.\n" }
  })
}

test "tonight can preview one day, and lists what's awaiting results or dates" with scenarios {
  with_file(dated_example, () => {
    matinee = """
      Round 1, best of 3: Thunder v Suns, game 1.
        Date: Sun 2027-04-25 13:00.
        Hosted by Suns.
        If Thunder win: Thunder lead 1-0.
        If Suns win: Suns lead 1-0.

      """
    rest = """
      Round 1, best of 5: Knicks v Heat, game 4. Knicks lead 2-1.
        Date: Sun 2027-04-25 19:30.
        Hosted by Heat.
        Elimination game for Heat.
        If Knicks win: Knicks take the series 3-1, and Heat are out.
          Knicks go on to play Celtics (East).
        If Heat win: The series is tied 2-2.

      Awaiting results or dates:
        No date, Round 1, game 2: Nuggets v Lakers

      """
    expect run_command("tonight p --date 2027-04-25").stdout == "{matinee}\n{rest}"
    expect run_command("tonight p --date 2027-04-25 --elimination").stdout == rest
  })
}

test "a game isn't previewed while an earlier result is missing" with scenarios {
  text = """
    Semi = [Aces, Storm] best of 3 on (2027-09-19, 2027-09-21, 2027-09-24) (Aces, Aces)
    [Semi, Lynx] best of 3
      on (2027-09-23, 2027-09-25 15:00, 2027-09-27)
      home (Lynx, 1-1-1)  # the better record

    """

  with_file(text, () => {
    expect run_command("record p Aces Lynx").stdout
      == "Recorded: Aces beat Lynx in game 1 (Final).\nAces lead 1-0.\n"
    expect run_command("tonight p --date 2027-09-27 --elimination").stdout == """
      Awaiting results or dates:
        Sat 2027-09-25 15:00, Final, game 2: Aces v Lynx, hosted by Aces
        Mon 2027-09-27, Final, game 3 (if necessary): Aces v Lynx, hosted by Lynx

      """
  })
}

test "a day with nothing left says so" with scenarios {
  (results, flag, message) = each(
    ("(A)", "", "No games are left on that date."),
    ("(A)", "--elimination", "There are no elimination games."),
    ("(A, A)", "--elimination", "No games are left. A are the champions."),
  )

  with_file("[A, B] best of 3 on (2027-04-18, 2027-04-20) {results}", () => {
    expect run_command("tonight p --date 2027-04-18 {flag}")
      == CommandResult { stdout: "{message}\n" }
  })
}

test "a bad --date exits with 2" with scenarios {
  date = each(
    "2027-02-29",
    "2027-4-25",
    "'2027-04-25 19:30'",
    "2027-04-25T00:00:00Z",
    "20270425",
    "today",
    "''",
    "",
  )
  with_file(example, () => {
    expect run_command("tonight p --date {date}") is CommandResult { exit_code: 2, stdout: "", .. }
  })
}

test "every command refuses a wrong date or host" with scenarios {
  command = each(
    "check p",
    "draw p",
    "opponents p",
    "meet p Aces Lynx",
    "schedule p",
    "tonight p",
    "record p Aces Storm",
    "undo p Aces Storm",
  )
  text = """
    Play-in = [Aces, Storm] best of 3 on (2027-09-19, 2027-09-21, 2027-09-24) (Aces)
    Semi = [[Play-in, bye], Sky] best of 1
    [Semi, Lynx] best of 3 on (2027-09-24 22:00, 2027-09-26)
    """

  with_file(text, () => {
    expect run_command(command) == CommandResult {
      exit_code: 1,
      stderr: "p:3:28: this has to be a later day than game 3 (Play-in), which is on 2027-09-24\n",
    }

    write_file(
      "p",
      "Semi = [Aces, Storm] best of 3 (Aces)\n[Semi, Lynx] best of 5 home (Aces, 2-2-1)\n",
    )
    expect run_command(command) == CommandResult {
      exit_code: 1,
      stderr: "p:2:30: Aces can't host a series that they haven't reached\n",
    }
  })
}

test "undo reopens a series once, and keeps the comment beside the result" with scenarios {
  before = """
    # Conference playoffs
    Semi = [Knicks, Heat] best of 5
      on (2027-04-18, 2027-04-20, 2027-04-23, 2027-04-25 19:30, 2027-04-27)
      home (Knicks, 2-2-1) (
        1-1
        Knicks  # overtime
        knicks  # from the wire
      )
    [[Celtics, bye], Semi] best of 1 on (2027-04-29)

    """

  with_file(before, () => {
    expect run_command("undo p Knicks Heat --game 4") == CommandResult {
      stdout: "Undone: Knicks beat Heat in game 4 (Semi).\nKnicks lead 2-1.\nHeat are back in.\n",
      stderr: "p:7: check that the comment on this line still fits\n",
    }

    expect run_command("undo p Knicks Heat --game 4") == CommandResult {
      exit_code: 1,
      stderr: "bracket: the last game of Knicks v Heat is game 3, not game 4\n",
    }

    expect read_file("p") == before.replace("knicks  # from", "# from")
    expect run_command("schedule p").stdout == """
      Sun 2027-04-25 19:30, Semi, game 4: Knicks v Heat, hosted by Heat
      Tue 2027-04-27, Semi, game 5 (if necessary): Knicks v Heat, hosted by Knicks
      Thu 2027-04-29, Final, game 1: Celtics v Knicks or Heat

      """
  })
}

test "undo needs the last game's winner, and a refusal leaves the file alone" with scenarios {
  before =
    `[[Aces, Storm] best of 3 (2-1), ["Miami (OH)", Lynx] best of 3 (Lynx, "miami (oh)")] best of 3`
  (teams, why) = each(
    (
      "Aces Storm",
      "game 3 (Round 1) is only in the opening score 2-1, which doesn't say who won it",
    ),
    ("Lynx 'Miami (OH)'", "Miami (OH) won the last game against Lynx, which is game 2 (Round 1)"),
    ("Aces Lynx", "Aces and Lynx haven't played each other"),
    ("Aces Sky", "there's no team called Sky"),
    ("Lynx lynx", "Lynx can't play themselves"),
  )

  with_file(before, () => {
    expect run_command("undo p {teams}")
      == CommandResult { exit_code: 1, stderr: "bracket: {why}\n" }
    expect read_file("p") == before

    expect run_command("undo p 'MIAMI (OH)' lynx") == CommandResult {
      stdout: "Undone: Miami (OH) beat Lynx in game 2 (Round 1).\nLynx lead 1-0.\n",
    }

    expect read_file("p") == before.replace(`, "miami (oh)"`, "")
  })
}

test "a title that went the wrong way can be taken back and recorded again" with scenarios {
  with_file("[Aces, Lynx] best of 1 (Aces)  # one game for the title\n", () => {
    expect run_command("undo p Aces Lynx").stdout == """
      Undone: Aces beat Lynx in game 1 (Final).
      No games have been played.
      Lynx are back in.

      """
    expect run_command("record p Lynx Aces --game 1").stdout == """
      Recorded: Lynx beat Aces in game 1 (Final).
      Lynx take the series 1-0, and Aces are out.
      Lynx are the champions.

      """
    expect read_file("p") == "[Aces, Lynx] best of 1 (Lynx)  # one game for the title\n"
  })
}

test "a series can be reopened once the next round's results are taken back" with scenarios {
  with_file(example, () => {
    before = read_file("p")
    expect run_command("undo p Knicks Heat") == CommandResult {
      exit_code: 1,
      stderr: "bracket: taking back game 4 (Round 1) would leave a mistake on line 7: "
        + "this series can't have results until both its teams are known\n",
    }

    expect read_file("p") == before
    for teams in ["Celtics Knicks", "Celtics Knicks", "Knicks Celtics", "Celtics Knicks"] {
      expect run_command("undo p {teams}").exit_code == 0
    }

    expect run_command("undo p Knicks Heat").stdout.ends_with("Heat are back in.\n")
  })
}

test "undo exits with 2 for a file that can't be read, or a wrong command line" with scenarios {
  with_file(example, () => {
    expect run_command("undo x A B").exit_code == 2 and read_file("x") is none
    expect run_command(each("undo p Celtics", "undo p Celtics Knicks --game x")).exit_code == 2

    write_file("p", [0xff])
    expect run_command("undo p A B").exit_code == 2
    expect scenarios.read_file_bytes("p") == [0xff]
  })
}

test "a result that shares its line with a comment gets a note" with scenarios {
  with_file("[Knicks, Heat] best of 5 (\n  Knicks, Heat  # overtime\n)\n", () => {
    expect run_command("undo p Heat Knicks") == CommandResult {
      stdout: "Undone: Heat beat Knicks in game 2 (Final).\nKnicks lead 1-0.\n",
      stderr: "p:2: check that the comment on this line still fits\n",
    }

    expect read_file("p") == "[Knicks, Heat] best of 5 (\n  Knicks  # overtime\n)\n"

    before = "[Knicks, Heat] best of 5 (\n  Knicks  # overtime\n  Heat)  # two overtimes\n"
    write_file("p", before)
    expect run_command("record p Knicks Heat") == CommandResult {
      stdout: "Recorded: Knicks beat Heat in game 3 (Final).\nKnicks lead 2-1.\n",
      stderr: "p:3: check that the comment on this line still fits\n",
    }

    expect read_file("p") == before.replace("Heat)", "Heat, Knicks)")
  })
}

// What comes between two parts of a series. Each comment has its own number.
type Gap = space | line | windows | comment

test "there's a note exactly when the result has a comment on its line, and it finds that comment" (
  gaps: [Gap; 9],
  shape: u8,
  is_undo: Bool,
) with scenarios {
  // The result that's added or taken back is the only "#8 B".
  shapes = if is_undo {
    [`|(|1-0|,|"#8 B"|)`, `|(|"#1 A"|,|"#8 B"|,|)`, `|(|"#8 B"|)`, `|(|"#8 B"|,|)`]
  } else {
    ["", "|(|)", `|(|"#1 A"|)`, "|(|1-0|,|)"]
  }

  var text = ""
  for at, part in (`|["#1 A", "#8 B"]|best of 7` + shapes[shape % 4]).split('|').list() {
    text.add(
      part + match gaps[at] {
        :space => " "
        :line => "\n"
        :windows => "\r\n"
        :comment => " # note {at}\n"
      }
    )
  }

  with_file(text, () => {
    outcome = run_command("{if is_undo { "undo" } else { "record" }} p '#8 B' '#1 A'")
    expect outcome.exit_code == 0

    saved = read_file("p") else panic("the file is there")
    lines = if is_undo { text.lines() } else { saved.lines() }
    line = lines.last_where(written => written.contains("#8 B")) else panic("the result is there")
    if line.cut_text("# note").1 is some(id) {
      index = saved.lines().find_where(kept => kept.ends_with("# note{id}")) else panic("it's kept")
      expect outcome.stderr == "p:{index + 1}: check that the comment on this line still fits\n"
    } else {
      expect outcome.stderr == ""
    }
  })
}

const midway = """
  East = [[Celtics, bye], [Knicks, Heat] best of 3 (Heat, Knicks, Knicks)] best of 5 (1-2)
  [East, [Suns, Lakers] best of 5 (Suns)] best of 7

  """

test "draw shows a series that starts a round late" with scenarios {
  with_file(midway, () => {
    expect run_command("draw p") == CommandResult {
      stdout: """
        Celtics ────── bye ── Celtics ─ 1 ┐
                          East, best of 5 ├─ ? ─┐
        Knicks ───────── 2 ┐              │     │
        Round 1, best of 3 ├─ Knicks ── 2 ┘     │
        Heat ─────────── 1 ┘                    │
                               Final, best of 7 ├─ ?
                              Suns ──── 1 ┐     │
                       Round 2, best of 5 ├─ ? ─┘
                              Lakers ── 0 ┘

        """,
    }
  })
}

test "opponents lists every survivor's road, down the bracket" with scenarios {
  with_file(midway, () => {
    expect run_command("opponents p") == CommandResult {
      stdout: """
        Celtics
          East: Knicks
          Final: Suns or Lakers

        Knicks
          East: Celtics
          Final: Suns or Lakers

        Suns
          Round 2: Lakers
          Final: Celtics or Knicks

        Lakers
          Round 2: Suns
          Final: Celtics or Knicks

        """,
    }
  })
}

test "meet names the teams in the order that they were given" with scenarios {
  with_file(midway, () => {
    expect run_command("meet p lakers Knicks")
      == CommandResult { stdout: "Lakers and Knicks could meet in one series: Final, best of 7.\n" }
  })
}

test "tonight --elimination leaves out a game that puts nobody at risk" with scenarios {
  with_file(midway, () => {
    expect run_command("tonight p --elimination") == CommandResult {
      stdout: """
        East, best of 5: Celtics v Knicks, game 4. Knicks lead 2-1.
          Elimination game for Celtics.
          If Celtics win: The series is tied 2-2.
          If Knicks win: Knicks take the series 3-1, and Celtics are out.
            Knicks go on to play Suns or Lakers (Final).

        """,
    }
  })
}

test "an eliminated team's schedule says how it went out" with scenarios {
  with_file(midway, () => {
    expect run_command("schedule p Heat")
      == CommandResult { stdout: "Heat are out: they lost 2-1 to Knicks (Round 1).\n" }
  })
}

test "a mistake is located past CR LF line endings and a comment" with scenarios {
  with_file("[Aces, Lynx] best of 3 (\r\n  Aces\r\n  Aces  # the title\r\n  Lynx\r\n)\r\n", () => {
    expect run_command("check p") == CommandResult {
      exit_code: 1,
      stderr: "p:4:3: the series is already over: Aces won it 2-0\n",
    }
  })
}

test "a wrong title is reported before a wrong result that's above it" with scenarios {
  text =
    "Semi = [Aces, Storm] best of 1 (Sky)\nFinal = [Semi, Sky] best of 1\n[Final, Lynx] best of 1\n"
  with_file(text, () => {
    expect run_command(each("check p", "record p Aces Storm", "undo p Aces Storm"))
      == CommandResult {
        exit_code: 1,
        stderr: "p:2:1: Final is the title of an unnamed series that this one leads to, "
          + "so rename this series or name the other\n",
      }
  })
}

test "undo won't reopen a series whose winner hosts the next" with scenarios {
  before = "Semi = [Knicks, Heat] best of 3 (Knicks, Knicks)\n[Semi, Celtics] best of 3 home (Knicks, 1-1-1)\n"
  with_file(before, () => {
    expect run_command("undo p Knicks Heat") == CommandResult {
      exit_code: 1,
      stderr: "bracket: taking back game 2 (Semi) would leave a mistake on line 2: "
        + "Knicks can't host a series that they haven't reached\n",
    }

    expect read_file("p") == before
  })
}
