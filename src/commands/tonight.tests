import server/scenarios { CommandResult, run_command, write_file }
import ../helpers { dated_example, example, midway }
import ../main { with_file }

test "tonight says what each next game decides" with scenarios {
  with_file(example, () => {
    expect run_command("tonight p").stdout == """
      East, best of 7: Celtics v Knicks, game 5. Celtics lead 3-1.
        Elimination game for Knicks.
        If Celtics win: Celtics take the series 4-1, and Knicks are out.
          Celtics go on to play Thunder, Nuggets or Trail Blazers (Finals).
        If Knicks win: Celtics lead 3-2.

      Round 1, best of 5: Nuggets v Trail Blazers, game 5. The series is tied 2-2.
        Elimination game for Nuggets and Trail Blazers.
        If Nuggets win: Nuggets take the series 3-2, and Trail Blazers are out.
          Nuggets go on to play Thunder (West).
        If Trail Blazers win: Trail Blazers take the series 3-2, and Nuggets are out.
          Trail Blazers go on to play Thunder (West).

      """
  })
}

test "tonight gives a game's date and its host, each if it's known" with scenarios {
  (details, lines) = each(
    ("on (2027-05-09 19:30) home (B, 3)", "  Date: Sun 2027-05-09 19:30.\n  Hosted by B.\n"),
    ("on (2027-05-09)", "  Date: Sun 2027-05-09.\n"),
    ("on (?, 2027-05-09) home (A, 1-2)", "  Hosted by A.\n"),
  )

  with_file("[A, B] best of 3 {details}", () => {
    expect run_command("tonight p").stdout
      == "Final, best of 3: A v B, game 1.\n{lines}  If A win: A lead 1-0.\n  If B win: B lead 1-0.\n"
  })
}

test "tonight can list just the elimination games, up to the title" with scenarios {
  with_file("[A, B] best of 3", () => {
    expect run_command("tonight p").stdout
      == "Final, best of 3: A v B, game 1.\n  If A win: A lead 1-0.\n  If B win: B lead 1-0.\n"
    expect run_command("tonight p --elimination").stdout == "There are no elimination games.\n"

    write_file("p", "[A, B] best of 3 (B)")
    expect run_command("tonight p --elimination").stdout == """
      Final, best of 3: A v B, game 2. B lead 1-0.
        Elimination game for A.
        If A win: The series is tied 1-1.
        If B win: B take the series 2-0, and A are out.
          B are the champions.

      """

    write_file("p", "[A, B] best of 3 (B, B)")
    expect run_command("tonight p").stdout == "No games are left. B are the champions.\n"
  })
}

test "tonight --elimination leaves out a game that puts nobody at risk" with scenarios {
  with_file(midway, () => {
    expect run_command("tonight p --elimination") == CommandResult {
      stdout: """
        East, best of 5: Celtics v Knicks, game 4. Knicks lead 2-1.
          Elimination game for Celtics.
          If Celtics win: The series is tied 2-2.
          If Knicks win: Knicks take the series 3-1, and Celtics are out.
            Knicks go on to play Suns or Lakers (Final).

        """,
    }
  })
}

test "tonight can preview one day, and lists what's awaiting results or dates" with scenarios {
  with_file(dated_example, () => {
    matinee = """
      Round 1, best of 3: Thunder v Suns, game 1.
        Date: Sun 2027-04-25 13:00.
        Hosted by Suns.
        If Thunder win: Thunder lead 1-0.
        If Suns win: Suns lead 1-0.

      """
    rest = """
      Round 1, best of 5: Knicks v Heat, game 4. Knicks lead 2-1.
        Date: Sun 2027-04-25 19:30.
        Hosted by Heat.
        Elimination game for Heat.
        If Knicks win: Knicks take the series 3-1, and Heat are out.
          Knicks go on to play Celtics (East).
        If Heat win: The series is tied 2-2.

      Awaiting results or dates:
        No date, Round 1, game 2: Nuggets v Lakers

      """
    expect run_command("tonight p --date 2027-04-25").stdout == "{matinee}\n{rest}"
    expect run_command("tonight p --date 2027-04-25 --elimination").stdout == rest
  })
}

test "a game isn't previewed while an earlier result is missing" with scenarios {
  text = """
    Semi = [Aces, Storm] best of 3 on (2027-09-19, 2027-09-21, 2027-09-24) (Aces, Aces)
    [Semi, Lynx] best of 3
      on (2027-09-23, 2027-09-25 15:00, 2027-09-27)
      home (Lynx, 1-1-1)  # the better record

    """

  with_file(text, () => {
    expect run_command("record p Aces Lynx").stdout
      == "Recorded: Aces beat Lynx in game 1 (Final).\nAces lead 1-0.\n"
    expect run_command("tonight p --date 2027-09-27 --elimination").stdout == """
      Awaiting results or dates:
        Sat 2027-09-25 15:00, Final, game 2: Aces v Lynx, hosted by Aces
        Mon 2027-09-27, Final, game 3 (if necessary): Aces v Lynx, hosted by Lynx

      """
  })
}

test "a day with nothing left says so" with scenarios {
  (results, flag, message) = each(
    ("(A)", "", "No games are left on that date."),
    ("(A)", "--elimination", "There are no elimination games."),
    ("(A, A)", "--elimination", "No games are left. A are the champions."),
  )

  with_file("[A, B] best of 3 on (2027-04-18, 2027-04-20) {results}", () => {
    expect run_command("tonight p --date 2027-04-18 {flag}")
      == CommandResult { stdout: "{message}\n" }
  })
}

test "a bad --date exits with 2" with scenarios {
  date = each(
    "2027-02-29",
    "2027-4-25",
    "'2027-04-25 19:30'",
    "2027-04-25T00:00:00Z",
    "20270425",
    "today",
    "''",
    "",
  )
  with_file(example, () => {
    expect run_command("tonight p --date {date}") is CommandResult { exit_code: 2, stdout: "", .. }
  })
}
