import server/scenarios { CommandResult, read_file, run_command, write_file }
import ../helpers { example }
import ../main { with_file }

test "record adds the result to the file, and says what it decided" with scenarios {
  with_file(example, () => {
    before = read_file("p") else panic("the example is there")
    expect run_command("record p celtics knicks --game 5").stdout == """
      Recorded: Celtics beat Knicks in game 5 (East).
      Celtics take the series 4-1, and Knicks are out.
      Celtics go on to play Thunder, Nuggets or Trail Blazers (Finals).

      """
    expect read_file("p") == before.replace("points down\n", "points down\n  Celtics\n")
  })
}

test "a result that's refused leaves the file alone" with scenarios {
  with_file(example, () => {
    before = read_file("p")
    expect run_command("record p Heat Knicks") == CommandResult {
      exit_code: 1,
      stderr: "bracket: Heat are out: they lost 3-1 to Knicks (Round 1)\n",
    }

    expect run_command("record p Celtics Knicks --game 4").exit_code == 1
    expect read_file("p") == before

    expect run_command("record x A B").exit_code == 2 and read_file("x") is none
    write_file("p", "[A, B] best of 3 (C)")
    expect run_command("record p A B") == CommandResult {
      exit_code: 1,
      stderr: "p:1:19: this series is between A and B, so C can't win a game\n",
    }

    expect read_file("p") == "[A, B] best of 3 (C)"

    write_file("p", [0xff])
    expect run_command("record p A B").exit_code == 2
    expect scenarios.read_file_bytes("p") == [0xff]
  })
}
