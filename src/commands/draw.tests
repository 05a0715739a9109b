import server/scenarios { CommandResult, run_command }
import ../helpers { example, midway }
import ../main { with_file }

test "draw shows the example's bracket" with scenarios {
  with_file(example, () => {
    expect run_command("draw p").stdout == """
      Celtics ────── bye ── Celtics ─ 3 ┐
                        East, best of 7 ├─ ? ─┐
      Knicks ───────── 3 ┐              │     │
      Round 1, best of 5 ├─ Knicks ── 1 ┘     │
      Heat ─────────── 1 ┘                    │
                            Finals, best of 7 ├─ ?
      Thunder ────── bye ── Thunder ────┐     │
                        West, best of 7 ├─ ? ─┘
      Nuggets ──────── 2 ┐              │
      Round 1, best of 5 ├─ ? ──────────┘
      Trail Blazers ── 2 ┘

      """
  })
}

test "draw shows a series that starts a round late" with scenarios {
  with_file(midway, () => {
    expect run_command("draw p") == CommandResult {
      stdout: """
        Celtics ────── bye ── Celtics ─ 1 ┐
                          East, best of 5 ├─ ? ─┐
        Knicks ───────── 2 ┐              │     │
        Round 1, best of 3 ├─ Knicks ── 2 ┘     │
        Heat ─────────── 1 ┘                    │
                               Final, best of 7 ├─ ?
                              Suns ──── 1 ┐     │
                       Round 2, best of 5 ├─ ? ─┘
                              Lakers ── 0 ┘

        """,
    }
  })
}
