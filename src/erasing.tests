import ./notation

// Returns a series' list of results, with the last one erased.
fn erased(list: Str) -> Text {
  pair = "[A, \"#1, é\"] best of 7 "
  text = "{pair}{list}"
  :series(final) = notation.parse(text) else panic("the file is one series")
  last = final.results.last() else panic("the test's list has a result")
  without_result(text, last, final.results.get(final.results.size - 2)).trim_prefix(pair)
}

test "a result goes with one comma" {
  expect erased("(A, A)  # ok") == "(A)  # ok"
  expect erased("( 2-1,\u{a0}\"#1, é\" )") == "( 2-1 )"
  expect erased("(1-0, A,)") == "(1-0,)"
  expect erased(each("(A)", "(A,)", "( A ,)")) == "()"
  expect erased("(1-0,\n  A)") == "(1-0\n  )"
}

test "a line that's left blank goes too, and no other does" {
  expect erased("(\n\n\t1-0\n\n\tA \n\n)") == "(\n\n\t1-0\n\n\n)"
  expect erased("(\r\n  1-0,\r\n  A,\r\n)") == "(\r\n  1-0,\r\n)"
  expect erased("(\r\n  1-0,\r\n  A\r\n)") == "(\r\n  1-0\r\n)"
  expect erased(each("(1-0\n, A\n)", "(1-0\n,\nA\n)", "(1-0\nA\n,\n)")) == "(1-0\n)"
  expect erased("(1-0, A\r\n)") == "(1-0\r\n)"
}

test "a comment beside the result stays, with any commas that it has" {
  expect erased("(\n  A  # one, two\n  A  # three, four\n)")
    == "(\n  A  # one, two\n  # three, four\n)"
  expect erased("(\n  1-0, # so far\n  A, # late\r\n)") == "(\n  1-0, # so far\n  # late\r\n)"
  expect erased("(1-0, A  # late\n)") == "(1-0  # late\n)"
  expect erased("(A # one,\n, # two,\n)") == "( # one,\n# two,\n)"
}
