import ./helpers { mistake_in }

fn Entry.outline(self) -> Text {
  match self {
    :team(name) => name
    :bye(inner) => "bye<{inner.outline()}>"
    :series(pairing) => {
      results = pairing.results.map(result => result.text).join(";")
      sides = "{pairing.top.outline()}|{pairing.bottom.outline()}"
      "{pairing.name?.text else ""}<{sides}>{pairing.length}:{results}"
    }
  }
}

test "series nest, or are named by later ones" {
  expected = "Final<bye<A>|Semi<B|C>3:1-0;C>5:"
  expect parse("Final = [[A, bye], Semi = [B, C] best of 3 (1-0, C)] best of 5").outline()
    == expected
  expect parse("Semi = [B, C] best of 3 (1-0, C)\nFree = [bye, A]\nFinal = [Free, semi] best of 5")
      .outline()
    == expected
}

test "comments and line breaks can go between any two parts" {
  text = "\u{feff}#\r\nF #\n= #\n[ #\nA #\n, #\nB #\n] #\nbest of 7 #\n( #\nA #\r\nB, #\nA,\n) #"
  expect parse(text).outline() == "F<A|B>7:A;B;A"
}

test "another kind of line break can come at the end of a comment, but not inside it" {
  expect mistake_in("[A, B] best of 7 # B" + each("\r", "\r\r\n(A)", "\u{2028} \n(A)"))
    == "no mistake"
  expect mistake_in("[A, B] best of 7 # B, \"B) \r B\n")
    == "27: a comment has to end with LF or CR LF, and this is another kind of line break"
}

// What can follow a # and a number. A name can have any kind of space in it.
table AfterNumber | text: Str           | is_like_result: Bool {
  team            | " Heat"             | true
  more            | "  Heat, A) # late" | true
  space           | " "                 | true
  tab             | "\tHeat"            | true
  no_break        | "\u{a0}Heat"        | true
  nothing         | ""                  | false
  windows         | "\r"                | false
  letters         | "OT #8 Heat"        | false
  score           | "-0 run"            | false
}

test "a comment is refused exactly when it's among the results and reads like one" (seed: u64) {
  // A comment can go at each |.
  ahead = `|S|=|[|A|,|"#8 (B"|]|best of 7 |on|(|?|)|home|(|A|,|7|)|`
  results = each("(|)", `(|1-0|,|"#8 (B"|` + "\n|A|)", "(|A|,|)")
  file = "{ahead}{results}|\n[|S|,|C|]|best of 1|"
  gap = each(0..file.count("|"))
  parts = file.split('|').list()
  (before, after) = (parts[..gap + 1].join(""), parts[gap + 1..].join(""))
  is_in_results = 0 <= gap - ahead.count("|") < results.count("|")

  plain = parse(before + after).outline()
  for start in ["#", "#0", "# ", "##"] {
    for ending in AfterNumber.all {
      text = "{before}{start}{seed}{ending.text}\n{after}"
      if is_in_results and start is "#" | "#0" and ending.is_like_result {
        expect parse(text) fails Mistake { at, .. } and at == before.size
      } else {
        expect parse(text).outline() == plain
      }
    }
  }
}

test "mistakes in the punctuation" {
  expect mistake_in("# nothing")
    == "10: expected a series, such as [Celtics, Heat] best of 7, but the file ends here"
  expect mistake_in("[A vs B] best of 1") == "8: expected a comma between the two sides"
  expect mistake_in("[A, B, C] best of 1") == "6: expected ] after the two sides"
  expect mistake_in("[A, ] best of 1") == "5: expected a team, a series or a bye"
  expect mistake_in("[A, B] best of 1]") == "17: expected another series, or the end of the file"
  expect mistake_in("East [A, B] best of 1") == "1: expected a series, or = after the name East"
  expect mistake_in("[A, B] best of 3 (A,, B)") == "21: expected a game's winner, or )"
  expect mistake_in("[A, B] best of 3 (A")
    == "20: expected a comma, or ) after the results, but the file ends here"
}

test "each team and series has one place, and leads to the final" {
  expect mistake_in("[Heat, HEAT] best of 1")
    == "8: HEAT already has a place in the bracket, on line 1"
  expect mistake_in("S = [A, B] best of 1\n[S, S] best of 1")
    == "5: S already has a place in the bracket, on line 1"
  expect mistake_in("S = [S, B] best of 1") == "6: S already has a place in the bracket, on line 1"
  expect mistake_in("East = [A, B] best of 1\n[Eats, C] best of 1")
    == "1: no later series has East in its pair, so it leads nowhere"
  expect mistake_in("[A, B] best of 1\n[C, D] best of 1")
    == "1: this series isn't the last, so it needs a name, as in East = [Celtics, Heat]"
  expect mistake_in("[A, 3-1] best of 7") == "5: 3-1 can only be a name if it's in quotes"
}

test "a team or a series can be named on or home" {
  name = each("on", "home", "On Time", "home2")
  expect parse("S = [A, B] best of 1\n{name} = [S, C] best of 1").outline()
    == "{name}<S<A|B>1:|C>1:"
  expect parse("S = [A, bye]\n{name} # (\n = [S, C] best of 1").outline() == "{name}<bye<A>|C>1:"
  expect parse("[A, {name}] best of 3 ({name}\n{name})").outline() == "<A|{name}>3:{name};{name}"
  expect parse("S = [A, B] best of 1 on (?) {name} = [S, C] best of 1").outline()
    == "{name}<S<A|B>1:|C>1:"
}

// The notation's own words, which a name may be made of too.
table Keyword | text: Str {
  length      | "Best of 3"
  even_length | "best of 2"
  dates       | "on"
  hosts       | "home"
  bye         | "bye"
  score       | "2-1"
  date        | "2027-04-18"
  unknown     | "?"
}

test "a series' name is read as one, whatever it's made of and whatever it follows" (
  first: Keyword,
  more: List<Keyword>,
) {
  name = ([first] + more.first_items(3)).map(word => word.text).join(" ")
  if name is "bye" | "2-1" { return }  // These need quotes, wherever they are.

  earlier = "S = " + each(
    "[A, bye]\n",
    "[bye, [A, bye]] ",
    "[A, B] best of 1\n",
    "[A, B] best of 1 on (?) ",
    "[A, B] best of 1 home (A, 1) ",
    "[A, B] best of 1 (A) ",
  )

  named = "{name}{each("", " # (\n")}= [C, D] best of 1\n"
  final = "[S, {name}] best of 1"
  expect parse(earlier + named + final).outline() == parse(named + earlier + final).outline()
}

test "too many rounds are refused, whether they're nested or named" {
  expect mistake_in("[".repeat(100_000)) == "1001: a bracket can't have more than 1,000 rounds"

  var chain = ""
  for round in 1..=1000 { chain.add("R{round} = [R{round - 1}, bye]\n") }
  expect parse(chain).rounds() == 1000
  expect mistake_in(chain + "[R1000, bye]") == "1: a bracket can't have more than 1,000 rounds"
}
