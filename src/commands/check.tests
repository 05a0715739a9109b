import server/scenarios { CommandResult, run_command, write_file }
import ../helpers { example }
import ../main { with_file }

test "check sums up a valid file" with scenarios {
  with_file(example, () => {
    expect run_command("check p").stdout
      == "The results are valid. 1 of 5 series decided. 5 of 6 teams are still in.\n"
    write_file("p", "[A, B] best of 1 (B)")
    expect run_command("check p")
      == CommandResult { stdout: "The results are valid. 1 of 1 series decided. Champions: B.\n" }
  })
}

test "a series that's named like a length can follow a bye" with scenarios {
  text = "Top = [Celtics, bye]\nBest of 3 = [Knicks, Heat] best of 3\n[Top, Best of 3] best of 7\n"
  with_file(text, () => {
    expect run_command("check p") == CommandResult {
      stdout: "The results are valid. 0 of 2 series decided. 3 of 3 teams are still in.\n",
    }
  })
}
