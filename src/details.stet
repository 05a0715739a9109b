// Parses what follows a pair: its length, dates, hosts and results.
part of notation

// Reads on from the ] of a pair that has no bye.
fn Parser.details(
  edit self,
  name: Phrase?,
  take top: Entry,
  take bottom: Entry,
  rounds: Int,
) -> Pairing {
  length = @length()
  dates = @dates()
  hosts = @hosts(length)
  (results, parentheses) = @results()
  @refuse_dates_and_hosts(
    "a series has its length, dates, hosts and results once each, in that order"
  )

  Pairing { name, top, bottom, rounds, length, dates, hosts, results, parentheses }
}

// A detail that's out of place would be taken for the start of the next series, which makes for a
// poor message. So these look ahead for one, and consume nothing.
fn Parser.refuse_details_after_bye(self) {
  @refuse_dates_and_hosts("a bye has no games, so it takes no dates or hosts")

  var ahead = @input
  skip_blanks(edit ahead)
  at = ahead.offset()
  if ahead.eat("(") or begins_length(ahead) {
    fail Mistake { at, message: "a bye has no games, so it takes no length or results" }
  }
}

fn Parser.refuse_dates_and_hosts(self, message: Str) {
  var ahead = @input
  skip_blanks(edit ahead)
  if begins_dates_or_hosts(ahead) { fail Mistake { at: ahead.offset(), message } }
}

// With = after them, the words of a length are the next series' name.
fn begins_length(input: Scanner) -> Bool {
  var ahead = input
  read_length_phrase(edit ahead)?.length() is not none and not eat_mark(edit ahead, "=")
}

fn begins_dates_or_hosts(input: Scanner) -> Bool {
  var ahead = input
  eat_opening(edit ahead, "on") or eat_opening(edit ahead, "home")
}

fn Parser.length(edit self) -> Length {
  missing = Mistake { at: @input.offset(), message: "expected a length, such as best of 7" }
  phrase = read_length_phrase(edit @input) else fail missing
  games = phrase.length() else fail missing
  Length.of(games) else fail Mistake {
    at: phrase.start,
    message: "a series needs an odd number of games, so that it can't end level",
  }
}

// A phrase runs on to the next punctuation, so in `best of 7 on (`, it takes in the `on`. This
// gives the last word back if it's one that opens the dates or the hosts.
fn read_length_phrase(edit input: Scanner) -> Phrase? {
  skip_blanks(edit input)
  var shorter = input
  phrase = try read_phrase(edit input)
  if phrase.is_quoted { return phrase }

  written = input.text[phrase.start..phrase.end]
  (first_words, _) = unicode.split_suffix_where(written, c => not c.is_space())
  if not (shorter.eat(first_words) and begins_dates_or_hosts(shorter)) { return phrase }

  input = shorter
  end = phrase.start + unicode.trim(first_words).size
  Phrase { ..phrase, text: words.single_spaced(first_words), end }
}

fn Parser.dates(edit self) -> List<WrittenDate> {
  if not eat_opening(edit @input, "on") { return [] }
  @list("a date", "the dates", skip_blanks).map(phrase => written_date(phrase))
}

fn written_date(phrase: Phrase) -> WrittenDate {
  date = GameDate.parse(phrase.text)
  if phrase.is_quoted or (date is none and phrase.text != "?") {
    fail Mistake {
      at: phrase.start,
      message: "expected a real date, such as 2027-04-18 or 2027-04-18 19:30, or ? if it's unknown",
    }
  }

  WrittenDate { date, at: phrase.start }
}

fn Parser.hosts(edit self, length: Length) -> WrittenHosts? {
  if not eat_opening(edit @input, "home") { return none }
  phrases = @list("a host or its runs", "the hosts", skip_blanks)
  [first, written] = phrases else fail Mistake {
    at: phrases.get(2)?.start else @input.offset() - 1,
    message: "expected just the first host and the runs of games, as in home (Celtics, 2-2-1)",
  }

  wrong_runs = Mistake {
    at: written.start,
    message: "expected runs of one or more games that total {length}, with a - between them",
  }

  sizes = written.run_sizes() else fail wrong_runs
  WrittenHosts { first, runs: Runs.of(sizes, length) else fail wrong_runs }
}

fn Parser.results(edit self) -> (List<Phrase>, Parentheses) {
  at = @input.offset()
  if not eat_mark(edit @input, "(") { return ([], :missing(at)) }

  start = @input.offset()
  results = @list("a game's winner", "the results", words.skip_blanks_among_results)
  (results, :around(start, @input.offset() - 1))
}

// Reads phrases that are separated by commas or by line breaks, and the ) after them. `item` and
// `items` are what a message calls them, and `skip_gap` passes the blanks around each.
fn Parser.list(
  edit self,
  item: Str,
  items: Str,
  skip_gap: fn(edit Scanner) fails Mistake,
) -> List<Phrase> {
  var phrases = List<Phrase>()
  skip_gap(edit @input)
  while not @input.eat(")") {
    phrases.push(read_phrase(edit @input) else fail @expected("{item}, or )"))

    gap_start = @input.offset()
    skip_gap(edit @input)
    is_on_new_line = @input.text_since(gap_start).has('\n')
    if not (@input.eat(",") or is_on_new_line or @input.peek() == ')') {
      fail @expected("a comma, or ) after {items}")
    }

    skip_gap(edit @input)
  }

  phrases
}
