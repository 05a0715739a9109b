// Parses a playoff file into a tree of pairings. The results are kept as they were written.
//
//     file    = series+
//     series  = (name "=")? "[" entry "," entry "]" (length dates? hosts? results?)?
//     entry   = series | name | "bye"
//     dates   = "on" "(" a date or "?" for each game ")"
//     hosts   = "home" "(" the first host, then runs of games such as 2-2-1 ")"
//     results = "(" a series score or a game's winner, then more winners ")"
part details

import scan { Scanner }
import unicode
import ./calendar { GameDate }
import ./hosting { Runs }
import ./score { Length }
import ./words { Mistake, Phrase, eat_mark, eat_opening, read_phrase, skip_blanks }

// Everything that walks a bracket recurses once for each round, so the stack needs a limit.
pub const max_rounds = 1000

const byte_order_mark = "\u{feff}"

pub type Entry = team(Text) | bye(Entry) | series(Pairing)

pub data Pairing {
  name: Phrase?,
  top: Entry,
  bottom: Entry,
  rounds: Int,  // This counts the pairing itself, and the longest chain that leads to it.
  length: Length,
  dates: List<WrittenDate>,
  hosts: WrittenHosts?,
  results: List<Phrase>,
  parentheses: Parentheses,
}

// The date is none if it's written as ?.
pub data WrittenDate { date: GameDate?, at: Size }

pub data WrittenHosts { first: Phrase, runs: Runs }

// The part of the file that's between the parentheses of a series' results, or where they would go.
pub type Parentheses = around(start: Size, end: Size) | missing(at: Size)

pub fn Entry.rounds(self) -> Int {
  match self {
    :team(_) => 0
    :bye(inner) => inner.rounds() + 1
    :series(pairing) => pairing.rounds
  }
}

// A series that stands by itself in the file, until a later one names it.
data Waiting { entry: Entry, name: Phrase }

type Parser {
  input: Scanner,
  // Teams and series share their names. This has each one's key, and where it was first written.
  names: Map<Text, Size> = Map(),
  waiting: Map<Text, Waiting> = Map(),
}

// Returns the final, which is the last series in the file.
pub fn parse(text: Str) -> Entry {
  var parser = Parser { input: scan.new(text) }
  _ = parser.input.eat(byte_order_mark)
  parser.file()
}

// Returns the line and column of an offset as an editor would, which hides a byte-order mark.
pub fn position(text: Str, at: Size) -> scan.Position {
  before = text[..at].trim_prefix(byte_order_mark)
  scan.position(before, before.size)
}

fn Parser.file(edit self) -> Entry {
  loop {
    skip_blanks(edit @input)
    start = @input.offset()
    name = read_phrase(edit @input)
    if name is some(written) { @name_series(written) }
    entry = @series(name, 1)

    skip_blanks(edit @input)
    if @input.is_at_end() {
      if @waiting.values().min_by(each_one => each_one.name.start) is some(unused) {
        fail Mistake {
          at: unused.name.start,
          message: "no later series has {unused.name.text} in its pair, so it leads nowhere",
        }
      }

      return entry
    }

    if @input.peek() is some(']' | '(' | ')' | ',' | '=') {
      fail @expected("another series, or the end of the file")
    }

    written = name else fail Mistake {
      at: start,
      message: "this series isn't the last, so it needs a name, as in East = [Celtics, Heat]",
    }

    @waiting[words.key(written.text)] = Waiting { entry, name: written }
  }
}

// Reads from the opening bracket on. `depth` is the number of brackets that will then be open.
fn Parser.series(edit self, name: Phrase?, depth: Int) -> Entry {
  if not eat_mark(edit @input, "[") {
    fail @expected("a series, such as [Celtics, Heat] best of 7")
  }

  start = @input.offset() - 1
  check_rounds(depth, start)

  top = @entry(depth)
  if not eat_mark(edit @input, ",") { fail @expected("a comma between the two sides") }
  bottom = @entry(depth)
  if not eat_mark(edit @input, "]") { fail @expected("] after the two sides") }

  rounds = max(top?.rounds() else 0, bottom?.rounds() else 0) + 1
  check_rounds(rounds, start)
  match take (top, bottom) {
    (none, none) => fail Mistake { at: start, message: "a series can't have two byes" }
    (some(entry), none) | (none, some(entry)) => {
      @refuse_details_after_bye()
      :bye(entry)
    }
    (some(upper), some(lower)) => :series(@details(name, upper, lower, rounds))
  }
}

fn check_rounds(rounds: Int, at: Size) {
  if rounds > max_rounds {
    fail Mistake { at, message: "a bracket can't have more than {max_rounds.with_commas()} rounds" }
  }
}

// Reads one side of a pair, and returns none if it's a bye.
fn Parser.entry(edit self, depth: Int) -> Entry? {
  name = read_phrase(edit @input) else {
    if @input.peek() != '[' { fail @expected("a team, a series or a bye") }
    return @series(none, depth + 1)
  }

  skip_blanks(edit @input)
  if @input.peek() == '=' {
    @name_series(name)
    return @series(name, depth + 1)
  }

  if name.is_bye() { return none }
  if @waiting.swap_remove(words.key(name.text)) is some(earlier) { return take earlier.entry }
  @add_name(name)
  :team(name.text)
}

// Takes the name for a series, and consumes the = after it.
fn Parser.name_series(edit self, name: Phrase) {
  if not eat_mark(edit @input, "=") {
    fail Mistake { at: name.start, message: "expected a series, or = after the name {name.text}" }
  }

  @add_name(name)
}

fn Parser.add_name(edit self, name: Phrase) {
  if name.is_reserved() {
    fail Mistake { at: name.start, message: "{name.text} can only be a name if it's in quotes" }
  }

  key = words.key(name.text)
  if @names.get(key) is some(first) {
    line = position(@input.text, first).line
    fail Mistake {
      at: name.start,
      message: "{name.text} already has a place in the bracket, on line {line}",
    }
  }

  @names[key] = name.start
}

fn Parser.expected(self, what: Str) -> Mistake {
  ending = if @input.is_at_end() { ", but the file ends here" } else { "" }
  Mistake { at: @input.offset(), message: "expected {what}{ending}" }
}
