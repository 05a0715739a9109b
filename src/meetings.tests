import ./checking

const five_teams =
  "[[[A, B] best of 3 (1-0), [C, D] best of 3 (0-2)] best of 3, [E, bye]] best of 3"

fn opponents_of(team: Str) -> Text? {
  playoffs = checking.load(five_teams)
  (try road(playoffs, team))
    .map(ahead => "{ahead.series.title} {ahead.opponents.join("")}")
    .join(", ")
}

test "a team's road lists the survivors that it could play in each series" {
  expect opponents_of("A") == "Round 1 B, Round 2 D, Final E"
  expect opponents_of("D") == "Round 2 AB, Final E"
  expect opponents_of("E") == "Final ABD"
  expect opponents_of(each("C", "nobody")) is none
}

test "two survivors have a meeting place, and an eliminated team has a defeat" {
  playoffs = checking.load(five_teams)
  expect meeting_place(playoffs, "D", "B")?.title == "Round 2"
  expect meeting_place(playoffs, "D", each("C", "D")) is none
  expect defeat(playoffs, "C") is some(lost)
    and lost.side == :top
    and lost.series.title == "Round 1"
  expect defeat(playoffs, "B") is none
}
