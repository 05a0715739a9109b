import ./recording { record }
import ./revising { GameResult }

fn after_b_beats_a(text: Str) -> Text { record(text, GameResult { winner: "b", loser: "a" }).text }

test "a result joins a list that closes on the same line" {
  expect after_b_beats_a("[A, B] best of 7  # (soon)\n") == "[A, B] best of 7 (B)  # (soon)\n"
  expect after_b_beats_a("[A, B] best of 7 ()") == "[A, B] best of 7 (B)"
  expect after_b_beats_a("[A, B] best of 7 ( 2-1 ) # ok") == "[A, B] best of 7 ( 2-1, B ) # ok"
  expect after_b_beats_a("\u{feff}[A, B] best of 7 (\"A\",)")
    == "\u{feff}[A, B] best of 7 (\"A\", B,)"
}

test "a result goes after any dates and hosts" {
  details = each(
    "",
    " on (2027-04-18, ?)",
    " on ()",
    " # soon\n  on (\n    2027-04-18 # early\n  )",
  ) + each("", " home (B, 2-3-2)", "\n  home (\n    A # seeded\n    7\n  )")
  expect after_b_beats_a("[A, B] best of 7{details}  # ok\n")
    == "[A, B] best of 7{details} (B)  # ok\n"
  expect after_b_beats_a("[A, B] best of 7{details}\n(A)") == "[A, B] best of 7{details}\n(A, B)"
}

test "in a list of lines, each comment stays with its game" {
  expect after_b_beats_a("[A, B] best of 7 (\n\tA # overtime\n)")
    == "[A, B] best of 7 (\n\tA # overtime\n\tB\n)"
  expect after_b_beats_a("[A, B] best of 7 (\r\n   A, # overtime\r\n ) # ok\r\n")
    == "[A, B] best of 7 (\r\n   A, # overtime\r\n   B,\r\n ) # ok\r\n"
  expect after_b_beats_a("[A, B] best of 7 ( # soon\n  )")
    == "[A, B] best of 7 ( # soon\n    B\n  )"
}

test "a name is quoted if it has to be" {
  name = each("Miami (OH)", "#1 Duke", "bye", "2-1")
  text = "[A, \"{name}\"] best of 3"
  expect record(text, GameResult { winner: name, loser: "A" }).text == "{text} (\"{name}\")"
}
