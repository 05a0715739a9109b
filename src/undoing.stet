// Takes back the last game between two teams.
import ./bracket { Bracket }
import ./erasing
import ./notation { Entry, Pairing }
import ./proofreading { comments, removes_one_win }
import ./report { Refusal }
import ./results
import ./revising { GameResult, Revision, find_matchup }
import ./rulebook {
  games_played, has_pairing, is_between, is_bracket_of, is_undecided_between, is_valid, is_win_for,
  lacks_last_game,
}
import ./words

// The two teams' last game is written as a win for `winner`, and has the number, if one is given.
spec fn is_last_game(final: Entry, winner: Str, loser: Str, number: Int?) -> Bool {
  any pairing: Pairing {
    has_pairing(final, pairing)
      and is_between(pairing, winner, loser)
      and pairing.results.last() is some(last)
      and is_win_for(last, winner)
      and (number is none or number == games_played(pairing))
  }
}

pub fn undo(text: Str, played: GameResult) -> Revision {
  // A game is taken back exactly when it's the two teams' last, and the rest is valid without it.
  claim if notation.parse(text) returns final
      and results.play(final) returns playoffs
      and report.two_teams_named(playoffs, played.winner, played.loser) returns (winner, loser) {
    succeeds
      == (is_last_game(final, winner, loser, played.number)
        and is_valid(without_last_game(final, playoffs, winner, loser)))
  } else {
    fails
  }

  // These hold because every call checks them, since the parser has no proof.
  claim if succeeds {
    notation.parse(result.text) returns after and is_valid(after)
  }

  claim if succeeds {
    removes_one_win(text, result.text, played.winner, played.loser)
  }

  claim if succeeds { comments(result.text) == comments(text) }

  final = notation.parse(text)
  playoffs = results.play(final)
  (winner, loser) = report.two_teams_named(playoffs, played.winner, played.loser)
  unplayed = Refusal { message: "{winner} and {loser} haven't played each other" }
  matchup = find_matchup(final, playoffs, winner, loser) else fail unplayed
  pairing = matchup.pairing
  series = matchup.series
  prove every other: Pairing {
    if has_pairing(final, other) and is_between(other, winner, loser) { other == pairing }
  } by {
    rulebook.teams_are_paired_once(final, playoffs, other, pairing, winner, loser)
  }

  last = pairing.results.last() else fail unplayed
  if last.score() == (0, 0) { fail unplayed }

  number = series.score.games_played()
  if played.number is some(given) and given != number {
    fail Refusal {
      message: "the last game of {winner} v {loser} is game {number}, not game {given}",
    }
  }

  game = "game {number} ({series.title})"
  if last.score() is not none {
    fail Refusal {
      message: "{game} is only in the opening score {last.text}, which doesn't say who won it",
    }
  }

  if words.key(last.text) != words.key(winner) {
    fail Refusal { message: "{loser} won the last game against {winner}, which is {game}" }
  }

  // A later series' results, dates or host may be right only because this one is over.
  _ = results.play(without_last_game(final, playoffs, winner, loser)) catch mistake {
    line = notation.position(text, mistake.at).line
    fail Refusal {
      message: "taking back {game} would leave a mistake on line {line}: {mistake.message}",
    }
  }

  updated = erasing.without_result(text, last, pairing.results.get(pairing.results.size - 2))
  if not removes_one_win(text, updated, played.winner, played.loser)
      or comments(updated) != comments(text) {
    panic("taking back the result would have spoiled the file")
  }

  var announcement = "Undone: {winner} beat {loser} in {game}.\n"
  score = series.score.before_win(matchup.side_of(winner))
  announcement.add("{report.standing(score, matchup.top, matchup.bottom)}.\n")
  if series.score.winner() is not none { announcement.add("{loser} are back in.\n") }

  comment_line = revising.comment_line(text, last.start, updated)
  Revision { text: updated, announcement, comment_line }
}

// Returns the entry without that series' last result. The rest keep their places in the file.
fn without_last_game(entry: Entry, playoffs: Bracket, a: Str, b: Str) -> Entry {
  proved require is_bracket_of(entry, playoffs)
  claim lacks_last_game(entry, result, a, b)

  // So only the game that ended a series can be refused for the sake of the rest of the file.
  claim if is_valid(entry) and is_undecided_between(entry, a, b) { is_valid(result) } by {
    rulebook.open_series_can_spare_a_game(entry, result, a, b)
  }

  match (entry, playoffs) {
    (:bye(inner), :bye(part)) => :bye(without_last_game(inner, part, a, b))
    (:series(pairing), :series(series)) => {
      proof rulebook.bracket_has_the_files_winner(pairing.top, series.top)
      var kept = copy pairing.results
      if series.is_between(a, b) { _ = kept.pop() }
      :series(Pairing {
        ..pairing,
        top: without_last_game(pairing.top, series.top, a, b),
        bottom: without_last_game(pairing.bottom, series.bottom, a, b),
        results: kept,
      })
    }
    else => entry
  }
}
