import ./checking

test "a finished series ends in its winner" {
  expect draw(checking.load("[A, B] best of 1 (B)")) == """
    A ──────────── 0 ┐
    Final, best of 1 ├─ B
    B ──────────── 1 ┘

    """
}

test "late starts, byes, long scores and wide characters all line up" {
  playoffs = checking.load("""
    Upper = [[A, [東京, Montréal] best of 21 (11-9)] best of 1 (東京), bye]
    [Upper, [[E, F] best of 3 (0-2), [[G, H] best of 1, bye]] best of 1] best of 3
    """)
  expect draw(playoffs) == """
                           A ──── 0 ┐
                 Round 2, best of 1 ├─ 東京 ─ bye ── 東京 ─┐
    東京 ─────────── 11 ┐           │                      │
    Round 1, best of 21 ├─ 東京 ─ 1 ┘                      │
    Montréal ──────── 9 ┘                                  │
                                          Final, best of 3 ├─ ?
                           E ──── 0 ┐                      │
                 Round 2, best of 3 ├─ F ─────────┐        │
                           F ──── 2 ┘             │        │
                               Round 3, best of 1 ├─ ? ────┘
    G ─────────────── 0 ┐                         │
     Round 1, best of 1 ├─ ? ── bye ── ? ─────────┘
    H ─────────────── 0 ┘

    """
}
