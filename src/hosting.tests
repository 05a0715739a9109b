test "the two sides take turns to host each run" {
  hosts = Hosts { first: :bottom, runs: Runs.of([2, 2, 1, 1, 1], 7) else panic("the runs total 7") }
  expect List.filled_by(7, at => hosts.side(at + 1))
    == [:bottom, :bottom, :top, :top, :bottom, :top, :bottom]
}

test "runs are positive, and total the length" {
  most = Int.max_value()
  expect Runs.of([5], 5) is not none and Runs.of([most - 1, 1], most) is not none
  expect Runs.of([2, 2], 5) is none and Runs.of([2, 2, 2], 5) is none
  expect Runs.of([2, 0, 3], 5) is none and Runs.of([most, most, 7], 5) is none
}
