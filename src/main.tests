// These tests run the real main on a simulated machine. They cover how every command reads its
// file and reports a mistake, and commands/ has the tests of each one's own work.
import server/scenarios { CommandResult, read_file, run_command, write_file }
import ./helpers { example }

// Runs a test's commands on a machine that has this text in a file named p.
pub fn with_file(contents: [u8], scene: fn()) {
  scenarios.run(main, autostart: false, () => {
    write_file("p", contents)
    scene()
  })
}

test "a file that can't be read, or a wrong command line, exits with 2" with scenarios {
  with_file(example, () => {
    expect run_command("check x")
      == CommandResult { exit_code: 2, stderr: "bracket: \"x\": no such file or folder\n" }
    write_file("p", [0xff])
    expect run_command("check p").exit_code == 2
    expect run_command("check").exit_code == 2
  })
}

test "a mistake in the file is located, and exits with 1" with scenarios {
  with_file("[A, B] best of 1 (\n  B\n  A\n)", () => {
    expect run_command("check p")
      == CommandResult { exit_code: 1, stderr: "p:3:3: the series is already over: B won it 1-0\n" }
  })
}

test "a mistake is located past CR LF line endings and a comment" with scenarios {
  with_file("[Aces, Lynx] best of 3 (\r\n  Aces\r\n  Aces  # the title\r\n  Lynx\r\n)\r\n", () => {
    expect run_command("check p") == CommandResult {
      exit_code: 1,
      stderr: "p:4:3: the series is already over: Aces won it 2-0\n",
    }
  })
}

test "a byte-order mark doesn't count as a column" with scenarios {
  with_file("\u{feff}[A, B] best of 3 (C)", () => {
    expect run_command(each("check p", "record p A B", "undo p A B")).stderr
      == "p:1:19: this series is between A and B, so C can't win a game\n"
  })
}

test "any piece of the example reads the same when it's saved as Windows would" (
  from: u16,
  size: u16,
) with scenarios {
  piece = example[Int(from) % example.size..].first_items(Int(size))
  command = each("check p", "record p Celtics Knicks", "undo p Celtics Knicks")
  with_file(piece, () => {
    plain = run_command(command)
    write_file("p", concat(["\u{feff}", piece.replace("\n", "\r\n")]))
    expect run_command(command) == plain
  })
}

test "a comment that would hide the lines after it is a mistake" with scenarios {
  message = "a comment has to end with LF or CR LF, and this is another kind of line break\n"
  with_file("East = [A, B] best of 3 (A, A) # swept\rFinal = [East, C] best of 3\r", () => {
    expect run_command("check p") == CommandResult { exit_code: 1, stderr: "p:1:39: {message}" }

    pasted = "[A, B] best of 3 (\nA # overtime\u{2028}A\n)\n"
    write_file("p", pasted)
    expect run_command("record p B A")
      == CommandResult { exit_code: 1, stderr: "p:2:13: {message}" }
    expect read_file("p") == pasted
  })
}

test "a result that's written with its seed, and no quotes, is a mistake" with scenarios {
  (command, text, place) = each(
    (
      "tonight p",
      "[\"#1 Knicks\", \"#8 Heat\"] best of 3 (\n  \"#1 Knicks\"\n  #8 Heat\n)\n",
      "3:3",
    ),
    ("record p Knicks Heat", "[Knicks, Heat] best of 5 (Knicks, #10 Heat\n)\n", "1:35"),
  )

  with_file(text, () => {
    expect run_command(command) == CommandResult {
      exit_code: 1,
      stderr: "p:{place}: this could be a result or a comment: "
        + "quote the name, or put a space after the #\n",
    }

    expect read_file("p") == text
  })
}

test "other comments can begin with a number" with scenarios {
  text = """
    #1 seeds host
    Round 1 = [Knicks, Heat] best of 5 (
      Knicks  #2OT
      # 8 turnovers
    )  #1 v #8
    Final = [Round 1, [Celtics, Hawks] best of 5] best of 7

    """

  with_file(text, () => {
    expect run_command("opponents p Hawks")
      == CommandResult { stdout: "Hawks\n  Round 1: Celtics\n  Final: Knicks or Heat\n" }
  })
}

test "a series can't have the title of an unnamed one before or after it" with scenarios {
  advice = "so rename this series or name the other\n"
  text = "Round 1 = [[Hawks, Bulls] best of 1, Celtics] best of 7\n[Round 1, Knicks] best of 7\n"
  with_file(text, () => {
    expect run_command("opponents p Hawks") == CommandResult {
      exit_code: 1,
      stderr: "p:1:1: Round 1 is the title of an unnamed series that leads to this one, {advice}",
    }

    write_file(
      "p",
      "# The title game has no name\n[[final = [Aces, Storm] best of 1, Sky] best of 1, Lynx] best of 1\n",
    )
    expect run_command(each("draw p", "record p Aces Storm", "undo p Aces Storm"))
      == CommandResult {
        exit_code: 1,
        stderr: "p:2:3: Final is the title of an unnamed series that this one leads to, {advice}",
      }
  })
}

test "a wrong title is reported before a wrong result that's above it" with scenarios {
  text =
    "Semi = [Aces, Storm] best of 1 (Sky)\nFinal = [Semi, Sky] best of 1\n[Final, Lynx] best of 1\n"
  with_file(text, () => {
    expect run_command(each("check p", "record p Aces Storm", "undo p Aces Storm"))
      == CommandResult {
        exit_code: 1,
        stderr: "p:2:1: Final is the title of an unnamed series that this one leads to, "
          + "so rename this series or name the other\n",
      }
  })
}

test "every command refuses a wrong date or host" with scenarios {
  command = each(
    "check p",
    "draw p",
    "opponents p",
    "meet p Aces Lynx",
    "schedule p",
    "tonight p",
    "record p Aces Storm",
    "undo p Aces Storm",
  )
  text = """
    Play-in = [Aces, Storm] best of 3 on (2027-09-19, 2027-09-21, 2027-09-24) (Aces)
    Semi = [[Play-in, bye], Sky] best of 1
    [Semi, Lynx] best of 3 on (2027-09-24 22:00, 2027-09-26)
    """

  with_file(text, () => {
    expect run_command(command) == CommandResult {
      exit_code: 1,
      stderr: "p:3:28: this has to be a later day than game 3 (Play-in), which is on 2027-09-24\n",
    }

    write_file(
      "p",
      "Semi = [Aces, Storm] best of 3 (Aces)\n[Semi, Lynx] best of 5 home (Aces, 2-2-1)\n",
    )
    expect run_command(command) == CommandResult {
      exit_code: 1,
      stderr: "p:2:30: Aces can't host a series that they haven't reached\n",
    }
  })
}
