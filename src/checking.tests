import ./helpers { mistake_in }

test "winners advance, by games or by a series score" {
  expect load("[A, B] best of 5 (A, b, A)").winner() is none
  expect load("[A, B] best of 5 " + each("(B, a, B, B)", "(1-3)", "(1-2, B)", "(0-0, B, B, B)"))
      .winner()
    == "B"
  expect load("[[A, bye], [B, C] best of 1 (C)] best of 3 (C, A, C)").winner() == "C"
}

test "a result after the series is decided is rejected, whoever won it" {
  expect mistake_in("[A, B] best of 3 (B, B, {each("A", "B")})")
    == "25: the series is already over: B won it 2-0"
  expect mistake_in("[A, B] best of 7 (4-1, B)") == "24: the series is already over: A won it 4-1"
  expect mistake_in("[A, B] best of 7 (5-1)") == "19: a best of 7 can't stand at 5-1"
  expect mistake_in("[A, B] best of 7 (4-4)") == "19: a best of 7 can't stand at 4-4"
}

test "a result before both teams are known is rejected" {
  expect mistake_in("[A, [B, C] best of 3 (B)] best of 3 ({each("A", "B", "1-0")})")
    == "38: this series can't have results until both its teams are known"
  expect mistake_in("[A, [B, C] best of 3 (B)] best of 3 " + each("()", "(0-0)")) == "no mistake"
}

test "only the two teams can win a game" {
  expect mistake_in("[A, [B, C] best of 1 (B)] best of 3 (C)")
    == "38: this series is between A and B, so C can't win a game"
  expect mistake_in("[A, B] best of 7 (A, 2-0)")
    == "22: a series score can only be the first result"
}

test "a team that's named like a score is told from one by its quotes" {
  expect load(`[A, "1-0"] best of 3 (1-0, "1-0", A)`).winner() == "A"
  expect load(`[A, "1-0"] best of 3 ("1-0", "1-0")`).winner() == "1-0"
}

test "a series without a name is called by its round" {
  :series(final) = load("[[A, B] best of 1, [C, In = [D, E] best of 1] best of 1] best of 1")
    else panic("a series")
  :series(semifinal) = final.top else panic("a series")
  expect final.title == "Final" and semifinal.title == "Round 2"
}

test "a series has no more dates than games" {
  expect mistake_in("[A, B] best of 3 on (?, ?, 2027-04-20)") == "no mistake"
  expect mistake_in("[A, B] best of 3 on (?, ?, ?, {each("?", "2027-04-20")})")
    == "31: a best of 3 has no game 4"
}

test "each game is on a later day than its series' earlier ones, even if it's never played" {
  third = each("2027-04-18 23:00", "2027-04-17", "2026-12-31")
  expect mistake_in("[A, B] best of 3 on (2027-04-18 12:00, ?, {third})" + each("", " (2-0)"))
    == "43: this has to be a later day than game 1 (Final), which is on 2027-04-18"
}

const dated_series = "S = [A, B] best of 3 on (2027-09-19, 2027-09-21, 2027-09-24)"

test "a series comes after each game that could be played on the way to it" {
  results = each("", "(A)", "(A, B)", "(A, B, A)", "(1-2)")
  pair = each("[S, C]", "[C, S]", "[[S, bye], C]", "[C, [D, [S, bye]] best of 1 on (?)]")
  expect mistake_in("{dated_series} {results}\n{pair} best of 3\non (?, 2027-09-24 22:00)")
    == "8: this has to be a later day than game 3 (S), which is on 2027-09-24"
  expect mistake_in("{dated_series} {results}\n{pair} best of 3\non (?, 2027-09-25)")
    == "no mistake"
}

test "a round can move up after a sweep, but not onto a game that was played" {
  swept = "{dated_series} {each("(A, A)", "(0-2)")}\n[S, C] best of 1"
  expect mistake_in("{swept} on (2027-09-22)") == "no mistake"
  expect mistake_in("{swept} on (2027-09-21)")
    == "22: this has to be a later day than game 2 (S), which is on 2027-09-21"
}

test "the two sides of a series can share days, and the later one holds it up" {
  other = "[C, D] best of 3 on (2027-09-24, 2027-09-26)"
  pair = each("[S, {other}]", "[{other}, S]")
  expect mistake_in("{dated_series}\n{pair} best of 1\non (2027-09-25)")
    == "5: this has to be a later day than game 2 (Round 1), which is on 2027-09-26"
}

test "a host has reached the series, though its opponent needn't have" {
  text = "[[A, bye], S = [B, C] best of 3 (B)] best of 1 home"
  expect load("{text} (a, 1)") is :series(final) and final.hosts?.first == :top

  host = each("B", "S", "nobody")
  expect mistake_in("{text} ({host}, 1)")
    == "54: {host} can't host a series that they haven't reached"
}

test "a team that lost a series is still its host, but can't host the next" {
  text = "[[B, C] best of 1 home (C, 1) (B), A] best of 1 home"
  expect mistake_in("{text} (B, 1)") == "no mistake"
  expect mistake_in("{text} (C, 1)") == "55: C can't host a series that they haven't reached"
}
