// Reads a file back before it's saved, to check that one win came or went and nothing else changed.
// It mustn't use the helpers that edit, or one slip could get into both the edit and its check.
import ./bracket { Bracket, Series }
import ./checking
import ./notation { Entry, Pairing }
import ./rulebook { is_valid_file }
import ./words { Phrase }

// A result that's only in the new file, and the series that it's in.
data NewResult { written: read Phrase, series: read Series }

// Returns whether `updated` is a valid file that says all that `before` did, and has one more
// result: a win for `winner`, at the end of its series with `loser`.
pub fn adds_one_win(before: Entry, updated: Str, winner: Str, loser: Str) -> Bool {
  claim if result {
    notation.parse(updated) returns after and is_valid_file(after)
  }

  after = checking.check(updated) catch _ { return false }
  some([added]) = new_results(before, after.final, after.playoffs) else return false
  (some(top), some(bottom)) =
    (added.series.top.winner(), added.series.bottom.winner()) else return false

  added.written.score() is none
    and is_same_name(added.written.text, winner)
    and ((is_same_name(top, winner) and is_same_name(bottom, loser))
      or (is_same_name(top, loser) and is_same_name(bottom, winner)))
}

// Returns whether `updated` is a valid file that says all that `text` did, but for that one result.
pub fn removes_one_win(text: Str, updated: Str, winner: Str, loser: Str) -> Bool {
  claim if result {
    notation.parse(updated) returns after and is_valid_file(after)
  }

  after = checking.check(updated) catch _ { return false }
  adds_one_win(after.final, text, winner, loser)
}

fn is_same_name(a: Str, b: Str) -> Bool { words.key(a) == words.key(b) }

// Returns the results that come after the old ones, or none if anything else is different.
// `playoffs` is the bracket of `after`.
fn new_results(before: Entry, after: Entry, playoffs: Bracket) -> List<NewResult>? {
  from after, playoffs

  match (before, after, playoffs) {
    (:team(was), :team(now), _) => if was == now { [] } else { none }
    (:bye(was), :bye(now), :bye(part)) => new_results(was, now, part)
    (:series(was), :series(now), :series(series)) => {
      if was.name?.text != now.name?.text or was.length != now.length { return none }
      if not has_same_dates_and_hosts(was, now) { return none }
      if not begins_with(now.results, was.results) { return none }

      top = try new_results(was.top, now.top, series.top)
      bottom = try new_results(was.bottom, now.bottom, series.bottom)
      top + bottom + now.results[was.results.size..].map(written => NewResult { written, series })
    }
    else => none
  }
}

// These two ignore where things are, since an insertion moves all that comes after it.
fn has_same_dates_and_hosts(was: Pairing, now: Pairing) -> Bool {
  was.dates.map(written => written.date) == now.dates.map(written => written.date)
    and was.hosts?.first.text == now.hosts?.first.text
    and was.hosts?.runs == now.hosts?.runs
}

fn begins_with(phrases: [Phrase], first: [Phrase]) -> Bool {
  first.size <= phrases.size and every at, phrase in first {
    phrases[at].text == phrase.text and phrases[at].is_quoted == phrase.is_quoted
  }
}

// Returns a valid file's comments, in order.
pub fn comments(text: Str) -> List<Str> {
  text.split('\n').filter_map(line => words.comment_in(line))
}
