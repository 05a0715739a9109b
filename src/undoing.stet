// Takes back the last game between two teams.
import ./bracket { Bracket, Series }
import ./erasing
import ./meetings
import ./notation { Entry, Pairing }
import ./proofreading { comments, removes_one_win }
import ./recording { GameResult, Revision }
import ./report { Refusal }
import ./results
import ./words

// A series as it's written, and as it stands.
data Matchup { pairing: read Pairing, series: read Series }

pub fn undo(text: Str, played: GameResult) -> Revision {
  final = notation.parse(text)
  playoffs = results.play(final)
  (winner, loser) = report.two_teams_named(playoffs, played.winner, played.loser)
  unplayed = Refusal { message: "{winner} and {loser} haven't played each other" }
  Matchup { pairing, series } = find_matchup(final, playoffs, winner, loser) else fail unplayed

  number = series.score.games_played()
  if number == 0 { fail unplayed }
  if played.number is some(given) and given != number {
    fail Refusal {
      message: "the last game of {winner} v {loser} is game {number}, not game {given}",
    }
  }

  game = "game {number} ({series.title})"
  last = pairing.results.last() else panic("a game that was played is written down")
  if last.score() is not none {
    fail Refusal {
      message: "{game} is only in the opening score {last.text}, which doesn't say who won it",
    }
  }

  if words.key(last.text) != words.key(winner) {
    fail Refusal { message: "{loser} won the last game against {winner}, which is {game}" }
  }

  // A later series' results, dates or host may be right only because this one is over.
  reopened = results.play(without_last_game(final, playoffs, winner, loser)) catch mistake {
    line = notation.position(text, mistake.at).line
    fail Refusal {
      message: "taking back {game} would leave a mistake on line {line}: {mistake.message}",
    }
  }

  updated = erasing.without_result(text, last, pairing.results.get(pairing.results.size - 2))
  if not removes_one_win(text, updated, played.winner, played.loser)
      or comments(updated) != comments(text) {
    panic("taking back the result would have spoiled the file")
  }

  var announcement = "Undone: {winner} beat {loser} in {game}.\n"
  announcement.add("{standing(reopened, winner, loser)}.\n")
  if series.score.winner() is not none { announcement.add("{loser} are back in.\n") }
  Revision { text: updated, announcement }
}

fn standing(playoffs: Bracket, a: Str, b: Str) -> Text {
  series = meetings.meeting_place(playoffs, a, b) else panic("both teams are in again")
  if series.top.winner() == a {
    report.standing(series.score, a, b)
  } else {
    report.standing(series.score, b, a)
  }
}

// Finds the series that both teams have reached. `playoffs` is the bracket of `entry`.
fn find_matchup(entry: Entry, playoffs: Bracket, a: Str, b: Str) -> Matchup? {
  from entry, playoffs

  match (entry, playoffs) {
    (:bye(inner), :bye(part)) => find_matchup(inner, part, a, b)
    (:series(pairing), :series(series)) => {
      if series.is_between(a, b) { return Matchup { pairing, series } }
      find_matchup(pairing.top, series.top, a, b)
        else find_matchup(pairing.bottom, series.bottom, a, b)
    }
    else => none
  }
}

// Returns the entry without that series' last result. The rest keep their places in the file.
fn without_last_game(entry: Entry, playoffs: Bracket, a: Str, b: Str) -> Entry {
  match (entry, playoffs) {
    (:bye(inner), :bye(part)) => :bye(without_last_game(inner, part, a, b))
    (:series(pairing), :series(series)) => {
      var kept = copy pairing.results
      if series.is_between(a, b) { _ = kept.pop() }
      :series(Pairing {
        ..pairing,
        top: without_last_game(pairing.top, series.top, a, b),
        bottom: without_last_game(pairing.bottom, series.bottom, a, b),
        results: kept,
      })
    }
    else => entry
  }
}
