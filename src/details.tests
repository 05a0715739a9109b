import ./helpers { mistake_in }

test "mistakes in lengths and byes" {
  expect mistake_in(each("[A, B]", "[A, B] (A)", "[A, B] best of 99999999999999999999"))
    == "7: expected a length, such as best of 7"
  expect mistake_in(each("[A, B] best of 0", "[A, B] best of 2"))
    == "8: a series needs an odd number of games, so that it can't end level"
  expect mistake_in("[bye, bye]") == "1: a series can't have two byes"
  expect mistake_in(each("[A, bye] best of 3", "[A, bye] (A)") + each("", "\nS = [B, bye]"))
    == "10: a bye has no games, so it takes no length or results"
}

// Returns the final's dates, with ? for one that's unknown.
fn dates_in(text: Str) -> Text {
  :series(final) = parse(text) else panic("the test's file ends with a series")
  final.dates.map(written => written.date.map(date => "{date.day}") else "?").join(" ")
}

test "dates follow the length, and are separated as results are" {
  expect dates_in(
    "[A, B] best of 5" + each(
      " on (2027-04-18 19:30, ?, 2027-04-25)",
      "\u{a0}ON(2027-04-18 \t 19:30,?,2027-04-25,) (1-0, A)",
      " # (\n  On # )\n  (\n  2027-04-18 # early\n  ?\r\n  2027-04-25\n)\n(A)",
    )
  ) == "2027-04-18 ? 2027-04-25"
  expect dates_in("[A, B] best of 5 on ()") == ""
}

test "mistakes in dates" {
  expect mistake_in("[A, B] best of 3 on (?, {each("2027-02-29", "2027-04-18 24:00", "A", `"?"`)})")
    == "25: expected a real date, such as 2027-04-18 or 2027-04-18 19:30, or ? if it's unknown"
  expect mistake_in("[A, B] best of 3 on (?,, ?)") == "24: expected a date, or )"
  expect mistake_in("[A, B] best of 3 on (? (A)") == "24: expected a comma, or ) after the dates"
  expect mistake_in("[A, B] " + each("on (?)", "best of 3on (?)", "best of 3 on ?", "best of 3 on"))
    == "7: expected a length, such as best of 7"
  expect mistake_in("[A, B] best of 3 {each("(A, B)", "on (?)")} on (?)")
    == "25: a series has its length, dates, hosts and results once each, in that order"
  expect mistake_in("[A, bye] on (2027-04-18)")
    == "10: a bye has no games, so it takes no dates or hosts"
  expect mistake_in("[A, bye] best of 1 on (2027-04-18)")
    == "10: a bye has no games, so it takes no length or results"
}

test "hosts follow any dates, and are separated as results are" {
  dates = each("", " on (?)")
  hosts = each(" home (B, 2-2-1)", " HOME(\"B\",2–2–1,) (A)", "\n Home # (\n(\nB # )\r\n2-2-1\n)")
  expect parse("[A, B] best of 5{dates}{hosts}") is :series(final)
    and final.hosts?.first.text == "B"
    and final.hosts?.runs == Runs.of([2, 2, 1], 5)
}

test "mistakes in hosts" {
  runs = each("1-1", "2-2", "0-3", "3-0", "-3", "4--1", "1-2-", "B", `"3"`, "99999999999999999999")
  expect mistake_in("[A, B] best of 3 home (A, {runs})")
    == "27: expected runs of one or more games that total 3, with a - between them"
  expect mistake_in("[A, B] best of 3 home " + each("(      )", "(A     )", "(A, 2, 1)"))
    == "30: expected just the first host and the runs of games, as in home (Celtics, 2-2-1)"
  expect mistake_in("[A, B] best of 3 " + each("home (A, 3) on (?)", "(A, B, A)   home (A, 3)"))
    == "30: a series has its length, dates, hosts and results once each, in that order"
  expect mistake_in("[A, bye] home (A, 1)")
    == "10: a bye has no games, so it takes no dates or hosts"
}
