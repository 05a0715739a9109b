// Parses a playoff file into a tree of pairings. The results are kept as they were written.
//
//     file    = series+
//     series  = (name "=")? "[" entry "," entry "]" (length dates? hosts? results?)?
//     entry   = series | name | "bye"
//     dates   = "on" "(" a date or "?" for each game ")"
//     hosts   = "home" "(" the first host, then runs of games such as 2-2-1 ")"
//     results = "(" a series score or a game's winner, then more winners ")"
import scan { Scanner }
import ./calendar { GameDate }
import ./hosting { Runs }
import ./score { Length }
import ./titles
import ./words {
  Mistake, Phrase, eat_mark, eat_opening, read_phrase, read_phrase_until, skip_blanks,
}

// Everything that walks a bracket recurses once for each round, so the stack needs a limit.
pub const max_rounds = 1000

const byte_order_mark = "\u{feff}"

pub type Entry = team(Text) | bye(Entry) | series(Pairing)

pub data Pairing {
  name: Phrase?,
  top: Entry,
  bottom: Entry,
  rounds: Int,  // This counts the pairing itself, and the longest chain that leads to it.
  length: Length,
  dates: List<WrittenDate>,
  hosts: WrittenHosts?,
  results: List<Phrase>,
  parentheses: Parentheses,
}

// The date is none if it's written as ?.
pub data WrittenDate { date: GameDate?, at: Size }

pub data WrittenHosts { first: Phrase, runs: Runs }

// The part of the file that's between the parentheses of a series' results, or where they would go.
pub type Parentheses = around(start: Size, end: Size) | missing(at: Size)

pub fn Entry.rounds(self) -> Int {
  match self {
    :team(_) => 0
    :bye(inner) => inner.rounds() + 1
    :series(pairing) => pairing.rounds
  }
}

// A series that stands by itself in the file, until a later one names it.
data Waiting { entry: Entry, name: Phrase }

type Parser {
  input: Scanner,
  // Teams and series share their names. This has each one's key, and where it was first written.
  names: Map<Text, Size> = Map(),
  waiting: Map<Text, Waiting> = Map(),
}

// Returns the final, which is the last series in the file.
pub fn parse(text: Str) -> Entry {
  claim if succeeds { titles.are_distinct(result, result.rounds(), true) }
  claim every Parser.file returned final {
    if titles.are_distinct(final, final.rounds(), true) { succeeds and result == final }
  }

  var parser = Parser { input: scan.new(text) }
  _ = parser.input.eat(byte_order_mark)
  final = parser.file()
  titles.check(final)
  final
}

// Returns the line and column of an offset as an editor would, which hides a byte-order mark.
pub fn position(text: Str, at: Size) -> scan.Position {
  before = text[..at].trim_prefix(byte_order_mark)
  scan.position(before, before.size)
}

fn Parser.file(edit self) -> Entry {
  loop {
    skip_blanks(edit @input)
    start = @input.offset()
    name = read_phrase(edit @input)
    if name is some(written) { @name_series(written) }
    entry = @series(name, 1)

    skip_blanks(edit @input)
    if @input.is_at_end() {
      if @waiting.values().min_by(each_one => each_one.name.start) is some(unused) {
        fail Mistake {
          at: unused.name.start,
          message: "no later series has {unused.name.text} in its pair, so it leads nowhere",
        }
      }

      return entry
    }

    if @input.peek() is some(']' | '(' | ')' | ',' | '=') {
      fail @expected("another series, or the end of the file")
    }

    written = name else fail Mistake {
      at: start,
      message: "this series isn't the last, so it needs a name, as in East = [Celtics, Heat]",
    }

    @waiting[words.key(written.text)] = Waiting { entry, name: written }
  }
}

// Reads from the opening bracket on. `depth` is the number of brackets that will then be open.
fn Parser.series(edit self, name: Phrase?, depth: Int) -> Entry {
  if not eat_mark(edit @input, "[") {
    fail @expected("a series, such as [Celtics, Heat] best of 7")
  }

  start = @input.offset() - 1
  check_rounds(depth, start)

  top = @entry(depth)
  if not eat_mark(edit @input, ",") { fail @expected("a comma between the two sides") }
  bottom = @entry(depth)
  if not eat_mark(edit @input, "]") { fail @expected("] after the two sides") }

  rounds = max(top?.rounds() else 0, bottom?.rounds() else 0) + 1
  check_rounds(rounds, start)
  match take (top, bottom) {
    (none, none) => fail Mistake { at: start, message: "a series can't have two byes" }
    (some(entry), none) | (none, some(entry)) => {
      @refuse_games()
      :bye(entry)
    }
    (some(upper), some(lower)) => {
      length = @length()
      dates = @dates()
      hosts = @hosts(length)
      (results, parentheses) = @results()
      @refuse_details("a series has its length, dates, hosts and results once each, in that order")
      :series(Pairing {
        name,
        top: upper,
        bottom: lower,
        rounds,
        length,
        dates,
        hosts,
        results,
        parentheses,
      })
    }
  }
}

fn check_rounds(rounds: Int, at: Size) {
  if rounds > max_rounds {
    fail Mistake { at, message: "a bracket can't have more than {max_rounds.with_commas()} rounds" }
  }
}

// Reads one side of a pair, and returns none if it's a bye.
fn Parser.entry(edit self, depth: Int) -> Entry? {
  name = read_phrase(edit @input) else {
    if @input.peek() != '[' { fail @expected("a team, a series or a bye") }
    return @series(none, depth + 1)
  }

  skip_blanks(edit @input)
  if @input.peek() == '=' {
    @name_series(name)
    return @series(name, depth + 1)
  }

  if name.is_bye() { return none }
  if @waiting.swap_remove(words.key(name.text)) is some(earlier) { return take earlier.entry }
  @add_name(name)
  :team(name.text)
}

// Takes the name for a series, and consumes the = after it.
fn Parser.name_series(edit self, name: Phrase) {
  if not eat_mark(edit @input, "=") {
    fail Mistake { at: name.start, message: "expected a series, or = after the name {name.text}" }
  }

  @add_name(name)
}

fn Parser.add_name(edit self, name: Phrase) {
  if name.is_reserved() {
    fail Mistake { at: name.start, message: "{name.text} can only be a name if it's in quotes" }
  }

  key = words.key(name.text)
  if @names.get(key) is some(first) {
    line = position(@input.text, first).line
    fail Mistake {
      at: name.start,
      message: "{name.text} already has a place in the bracket, on line {line}",
    }
  }

  @names[key] = name.start
}

fn Parser.length(edit self) -> Length {
  missing = Mistake { at: @input.offset(), message: "expected a length, such as best of 7" }
  phrase = read_phrase_until(edit @input, begins_details) else fail missing
  games = phrase.length() else fail missing
  Length.of(games) else fail Mistake {
    at: phrase.start,
    message: "a series needs an odd number of games, so that it can't end level",
  }
}

// Returns whether a length comes next. With = after them, the same words name a series.
fn begins_length(input: Scanner) -> Bool {
  var ahead = input
  read_phrase_until(edit ahead, begins_details)?.length() is not none
    and not eat_mark(edit ahead, "=")
}

// Returns whether a series' dates or hosts come next.
fn begins_details(input: Scanner) -> Bool {
  var ahead = input
  eat_opening(edit ahead, "on") or eat_opening(edit ahead, "home")
}

fn Parser.dates(edit self) -> List<WrittenDate> {
  if not eat_opening(edit @input, "on") { return [] }
  @list("a date", "the dates", skip_blanks).map(phrase => written_date(phrase))
}

fn written_date(phrase: Phrase) -> WrittenDate {
  date = GameDate.parse(phrase.text)
  if phrase.is_quoted or (date is none and phrase.text != "?") {
    fail Mistake {
      at: phrase.start,
      message: "expected a real date, such as 2027-04-18 or 2027-04-18 19:30, or ? if it's unknown",
    }
  }

  WrittenDate { date, at: phrase.start }
}

fn Parser.hosts(edit self, length: Length) -> WrittenHosts? {
  if not eat_opening(edit @input, "home") { return none }
  phrases = @list("a host or its runs", "the hosts", skip_blanks)
  [first, written] = phrases else fail Mistake {
    at: phrases.get(2)?.start else @input.offset() - 1,
    message: "expected just the first host and the runs of games, as in home (Celtics, 2-2-1)",
  }

  wrong_runs = Mistake {
    at: written.start,
    message: "expected runs of one or more games that total {length}, with a - between them",
  }

  sizes = written.run_sizes() else fail wrong_runs
  WrittenHosts { first, runs: Runs.of(sizes, length) else fail wrong_runs }
}

fn Parser.results(edit self) -> (List<Phrase>, Parentheses) {
  at = @input.offset()
  if not eat_mark(edit @input, "(") { return ([], :missing(at)) }

  start = @input.offset()
  results = @list("a game's winner", "the results", words.skip_blanks_among_results)
  (results, :around(start, @input.offset() - 1))
}

// Reads phrases that are separated by commas or by line breaks, and the ) after them. `item` and
// `items` are what a message calls them, and `skip_gap` passes the blanks around each.
fn Parser.list(
  edit self,
  item: Str,
  items: Str,
  skip_gap: fn(edit Scanner) fails Mistake,
) -> List<Phrase> {
  var phrases = List<Phrase>()
  skip_gap(edit @input)
  while not @input.eat(")") {
    phrases.push(read_phrase(edit @input) else fail @expected("{item}, or )"))

    gap_start = @input.offset()
    skip_gap(edit @input)
    is_on_new_line = @input.text_since(gap_start).has('\n')
    if not (@input.eat(",") or is_on_new_line or @input.peek() == ')') {
      fail @expected("a comma, or ) after {items}")
    }

    skip_gap(edit @input)
  }

  phrases
}

// Looks ahead for a length, dates, hosts or results after a bye.
fn Parser.refuse_games(self) {
  @refuse_details("a bye has no games, so it takes no dates or hosts")

  var ahead = @input
  skip_blanks(edit ahead)
  at = ahead.offset()
  if ahead.eat("(") or begins_length(ahead) {
    fail Mistake { at, message: "a bye has no games, so it takes no length or results" }
  }
}

// Looks ahead for dates or hosts where there can't be any.
fn Parser.refuse_details(self, message: Str) {
  var ahead = @input
  skip_blanks(edit ahead)
  if begins_details(ahead) { fail Mistake { at: ahead.offset(), message } }
}

fn Parser.expected(self, what: Str) -> Mistake {
  ending = if @input.is_at_end() { ", but the file ends here" } else { "" }
  Mistake { at: @input.offset(), message: "expected {what}{ending}" }
}
