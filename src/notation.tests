import ./helpers { mistake_in }

fn Entry.outline(self) -> Text {
  match self {
    :team(name) => name
    :bye(inner) => "bye<{inner.outline()}>"
    :series(pairing) => {
      results = pairing.results.map(result => result.text).join(";")
      sides = "{pairing.top.outline()}|{pairing.bottom.outline()}"
      "{pairing.name?.text else ""}<{sides}>{pairing.length}:{results}"
    }
  }
}

test "series nest, or are named by later ones" {
  expected = "Final<bye<A>|Semi<B|C>3:1-0;C>5:"
  expect parse("Final = [[A, bye], Semi = [B, C] best of 3 (1-0, C)] best of 5").outline()
    == expected
  expect parse("Semi = [B, C] best of 3 (1-0, C)\nFree = [bye, A]\nFinal = [Free, semi] best of 5")
      .outline()
    == expected
}

test "comments and line breaks can go between any two parts" {
  text = "\u{feff}#\r\nF #\n= #\n[ #\nA #\n, #\nB #\n] #\nbest of 7 #\n( #\nA #\r\nB, #\nA,\n) #"
  expect parse(text).outline() == "F<A|B>7:A;B;A"
}

test "another kind of line break can come at the end of a comment, but not inside it" {
  expect mistake_in("[A, B] best of 7 # B" + each("\r", "\r\r\n(A)", "\u{2028} \n(A)"))
    == "no mistake"
  expect mistake_in("[A, B] best of 7 # B, \"B) \r B\n")
    == "27: a comment has to end with LF or CR LF, and this is another kind of line break"
}

// What can follow a # and a number. A name can have any kind of space in it.
table AfterNumber | text: Str           | is_like_result: Bool {
  team            | " Heat"             | true
  more            | "  Heat, A) # late" | true
  space           | " "                 | true
  tab             | "\tHeat"            | true
  no_break        | "\u{a0}Heat"        | true
  nothing         | ""                  | false
  windows         | "\r"                | false
  letters         | "OT #8 Heat"        | false
  score           | "-0 run"            | false
}

test "a comment is refused exactly when it's among the results and reads like one" (seed: u64) {
  // A comment can go at each |.
  ahead = `|S|=|[|A|,|"#8 (B"|]|best of 7 |on|(|?|)|home|(|A|,|7|)|`
  results = each("(|)", `(|1-0|,|"#8 (B"|` + "\n|A|)", "(|A|,|)")
  file = "{ahead}{results}|\n[|S|,|C|]|best of 1|"
  gap = each(0..file.count("|"))
  parts = file.split('|').list()
  (before, after) = (parts[..gap + 1].join(""), parts[gap + 1..].join(""))
  is_in_results = 0 <= gap - ahead.count("|") < results.count("|")

  plain = parse(before + after).outline()
  for start in ["#", "#0", "# ", "##"] {
    for ending in AfterNumber.all {
      text = "{before}{start}{seed}{ending.text}\n{after}"
      if is_in_results and start is "#" | "#0" and ending.is_like_result {
        expect parse(text) fails Mistake { at, .. } and at == before.size
      } else {
        expect parse(text).outline() == plain
      }
    }
  }
}

test "mistakes in the punctuation" {
  expect mistake_in("# nothing")
    == "10: expected a series, such as [Celtics, Heat] best of 7, but the file ends here"
  expect mistake_in("[A vs B] best of 1") == "8: expected a comma between the two sides"
  expect mistake_in("[A, B, C] best of 1") == "6: expected ] after the two sides"
  expect mistake_in("[A, ] best of 1") == "5: expected a team, a series or a bye"
  expect mistake_in("[A, B] best of 1]") == "17: expected another series, or the end of the file"
  expect mistake_in("East [A, B] best of 1") == "1: expected a series, or = after the name East"
  expect mistake_in("[A, B] best of 3 (A,, B)") == "21: expected a game's winner, or )"
  expect mistake_in("[A, B] best of 3 (A")
    == "20: expected a comma, or ) after the results, but the file ends here"
}

test "mistakes in lengths and byes" {
  expect mistake_in(each("[A, B]", "[A, B] (A)", "[A, B] best of 99999999999999999999"))
    == "7: expected a length, such as best of 7"
  expect mistake_in(each("[A, B] best of 0", "[A, B] best of 2"))
    == "8: a series needs an odd number of games, so that it can't end level"
  expect mistake_in("[bye, bye]") == "1: a series can't have two byes"
  expect mistake_in(each("[A, bye] best of 3", "[A, bye] (A)") + each("", "\nS = [B, bye]"))
    == "10: a bye has no games, so it takes no length or results"
}

test "each team and series has one place, and leads to the final" {
  expect mistake_in("[Heat, HEAT] best of 1")
    == "8: HEAT already has a place in the bracket, on line 1"
  expect mistake_in("S = [A, B] best of 1\n[S, S] best of 1")
    == "5: S already has a place in the bracket, on line 1"
  expect mistake_in("S = [S, B] best of 1") == "6: S already has a place in the bracket, on line 1"
  expect mistake_in("East = [A, B] best of 1\n[Eats, C] best of 1")
    == "1: no later series has East in its pair, so it leads nowhere"
  expect mistake_in("[A, B] best of 1\n[C, D] best of 1")
    == "1: this series isn't the last, so it needs a name, as in East = [Celtics, Heat]"
  expect mistake_in("[A, 3-1] best of 7") == "5: 3-1 can only be a name if it's in quotes"
}

test "too many rounds are refused, whether they're nested or named" {
  expect mistake_in("[".repeat(100_000)) == "1001: a bracket can't have more than 1,000 rounds"

  var chain = ""
  for round in 1..=1000 { chain.add("R{round} = [R{round - 1}, bye]\n") }
  expect parse(chain).rounds() == 1000
  expect mistake_in(chain + "[R1000, bye]") == "1: a bracket can't have more than 1,000 rounds"
}

// Returns the final's dates, with ? for one that's unknown.
fn dates_in(text: Str) -> Text {
  :series(final) = parse(text) else panic("the test's file ends with a series")
  final.dates.map(written => written.date.map(date => "{date.day}") else "?").join(" ")
}

test "dates follow the length, and are separated as results are" {
  expect dates_in(
    "[A, B] best of 5" + each(
      " on (2027-04-18 19:30, ?, 2027-04-25)",
      "\u{a0}ON(2027-04-18 \t 19:30,?,2027-04-25,) (1-0, A)",
      " # (\n  On # )\n  (\n  2027-04-18 # early\n  ?\r\n  2027-04-25\n)\n(A)",
    )
  ) == "2027-04-18 ? 2027-04-25"
  expect dates_in("[A, B] best of 5 on ()") == ""
}

test "a team or a series can be named on or home" {
  name = each("on", "home", "On Time", "home2")
  expect parse("S = [A, B] best of 1\n{name} = [S, C] best of 1").outline()
    == "{name}<S<A|B>1:|C>1:"
  expect parse("S = [A, bye]\n{name} # (\n = [S, C] best of 1").outline() == "{name}<bye<A>|C>1:"
  expect parse("[A, {name}] best of 3 ({name}\n{name})").outline() == "<A|{name}>3:{name};{name}"
  expect parse("S = [A, B] best of 1 on (?) {name} = [S, C] best of 1").outline()
    == "{name}<S<A|B>1:|C>1:"
}

// The notation's own words, which a name may be made of too.
table Keyword | text: Str {
  length      | "Best of 3"
  even_length | "best of 2"
  dates       | "on"
  hosts       | "home"
  bye         | "bye"
  score       | "2-1"
  date        | "2027-04-18"
  unknown     | "?"
}

test "a series' name is read as one, whatever it's made of and whatever it follows" (
  first: Keyword,
  more: List<Keyword>,
) {
  name = ([first] + more.first_items(3)).map(word => word.text).join(" ")
  if name is "bye" | "2-1" { return }  // These need quotes, wherever they are.

  earlier = "S = " + each(
    "[A, bye]\n",
    "[bye, [A, bye]] ",
    "[A, B] best of 1\n",
    "[A, B] best of 1 on (?) ",
    "[A, B] best of 1 home (A, 1) ",
    "[A, B] best of 1 (A) ",
  )

  named = "{name}{each("", " # (\n")}= [C, D] best of 1\n"
  final = "[S, {name}] best of 1"
  expect parse(earlier + named + final).outline() == parse(named + earlier + final).outline()
}

test "mistakes in dates" {
  expect mistake_in("[A, B] best of 3 on (?, {each("2027-02-29", "2027-04-18 24:00", "A", `"?"`)})")
    == "25: expected a real date, such as 2027-04-18 or 2027-04-18 19:30, or ? if it's unknown"
  expect mistake_in("[A, B] best of 3 on (?,, ?)") == "24: expected a date, or )"
  expect mistake_in("[A, B] best of 3 on (? (A)") == "24: expected a comma, or ) after the dates"
  expect mistake_in("[A, B] " + each("on (?)", "best of 3on (?)", "best of 3 on ?", "best of 3 on"))
    == "7: expected a length, such as best of 7"
  expect mistake_in("[A, B] best of 3 {each("(A, B)", "on (?)")} on (?)")
    == "25: a series has its length, dates, hosts and results once each, in that order"
  expect mistake_in("[A, bye] on (2027-04-18)")
    == "10: a bye has no games, so it takes no dates or hosts"
  expect mistake_in("[A, bye] best of 1 on (2027-04-18)")
    == "10: a bye has no games, so it takes no length or results"
}

test "hosts follow any dates, and are separated as results are" {
  dates = each("", " on (?)")
  hosts = each(" home (B, 2-2-1)", " HOME(\"B\",2–2–1,) (A)", "\n Home # (\n(\nB # )\r\n2-2-1\n)")
  expect parse("[A, B] best of 5{dates}{hosts}") is :series(final)
    and final.hosts?.first.text == "B"
    and final.hosts?.runs == Runs.of([2, 2, 1], 5)
}

test "mistakes in hosts" {
  runs = each("1-1", "2-2", "0-3", "3-0", "-3", "4--1", "1-2-", "B", `"3"`, "99999999999999999999")
  expect mistake_in("[A, B] best of 3 home (A, {runs})")
    == "27: expected runs of one or more games that total 3, with a - between them"
  expect mistake_in("[A, B] best of 3 home " + each("(      )", "(A     )", "(A, 2, 1)"))
    == "30: expected just the first host and the runs of games, as in home (Celtics, 2-2-1)"
  expect mistake_in("[A, B] best of 3 " + each("home (A, 3) on (?)", "(A, B, A)   home (A, 3)"))
    == "30: a series has its length, dates, hosts and results once each, in that order"
  expect mistake_in("[A, bye] home (A, 1)")
    == "10: a bye has no games, so it takes no dates or hosts"
}
