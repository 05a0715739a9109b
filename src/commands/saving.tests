// How record and undo save the file: among other runs, and on a disk that fails.
import server/scenarios {
  CommandResult, check_all_or_nothing, check_concurrent, main_host, read_file, run_command,
}
import ../helpers { example }
import ../main { with_file }

table Concurrent | arguments: Str {
  clinch         | "record p Celtics Knicks"
  extend         | "record p Knicks Celtics --game 5"
  elsewhere      | "record p Nuggets 'Trail Blazers'"
  take_back      | "undo p Celtics Knicks"
  take_back_once | "undo p Celtics Knicks --game 4"
  look           | "tonight p"
}

test "two researchers at once act as if one went after the other" (
  first: Concurrent,
  second: Concurrent,
) with scenarios {
  with_file(example, () => check_concurrent(first.arguments, second.arguments))
}

test "after a crash or a disk fault, the file has the whole result or none of it" with scenarios {
  command = each("record p Knicks Celtics", "undo p Celtics Knicks")
  with_file(example, () => check_all_or_nothing(command))
}

test "a save that's known not to have been made exits with 2" with scenarios {
  command = each("record p Celtics Knicks", "undo p Celtics Knicks")
  with_file(example, () => {
    main_host().edit_disk(disk => { disk.free_bytes = 0 })
    expect run_command(command)
      == CommandResult { exit_code: 2, stderr: "bracket: \"p\": the disk is full\n" }

    // This disk fails before the file has been read.
    main_host().edit_disk(disk => { disk.failing_calls = List.filled(60, 0) })
    expect run_command(command)
      == CommandResult { exit_code: 2, stderr: "bracket: \"p\": the system reported an error\n" }
    expect scenarios.read_file_bytes("p") == example
  })
}

test "a save that fails at its very end exits with 4, and says to look" with scenarios {
  (command, results) = each(("record", "(2-1, Knicks, Knicks)"), ("undo", "(2-1)"))
  with_file("[Knicks, Heat] best of 7 (2-1, Knicks)", () => {
    main_host().edit_disk(disk => { disk.syncs_before_failure = 1 })
    expect run_command("{command} p Knicks Heat") == CommandResult {
      exit_code: 4,
      stderr: "bracket: \"p\": the system reported an error; "
        + "the change may have been saved, so look at the file before trying again\n",
    }

    expect read_file("p") == "[Knicks, Heat] best of 7 {results}"
  })
}

// Has `attempt` run a command that changes the file, and checks the file against its exit code.
fn expect_truthful_exit(attempt: fn(Str) -> CommandResult) {
  before = "[A, B] best of 7 (B, A)"
  (command, after) =
    each(("record p A B", "[A, B] best of 7 (B, A, A)"), ("undo p A B", "[A, B] best of 7 (B)"))

  with_file(before, () => {
    exit_code = attempt(command).exit_code
    if read_file("p") == before {
      expect exit_code is 2 | 4
    } else {
      expect read_file("p") == after and exit_code is 0 | 3 | 4
    }
  })
}

test "whichever call to the disk fails, the exit code is true of the file" with scenarios {
  most_calls = 60
  good_calls = each(0..=most_calls)
  later_faults = List.filled(each(0, most_calls), 0)  // The disk recovers, or stays broken.
  expect_truthful_exit(command => {
    main_host().edit_disk(disk => { disk.failing_calls = [good_calls] + later_faults })
    outcome = run_command(command)
    unused = main_host().edit_disk(disk => replace(edit disk.failing_calls, []))

    // The last fault comes too late, so no call was left out.
    if good_calls == most_calls { expect unused.size > later_faults.size }
    outcome
  })
}

test "if the disk fills, fails or stalls, the exit code is true of the file" with scenarios {
  // A run that's killed has no exit code of its own.
  expect_truthful_exit(command => {
    simulate(except: [:crash, :power_loss], () => run_command(command))
  })
}
