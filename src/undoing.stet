// Takes back the last game between two teams.
import ./bracket { Bracket }
import ./checking { CheckedFile }
import ./erasing
import ./notation { Entry, Pairing }
import ./proofreading { comments, removes_one_win }
import ./report { Refusal }
import ./revising { GameResult, Matchup, Revision, find_matchup }
import ./rulebook {
  games_played, has_pairing, is_between, is_bracket_of, is_undecided_between, is_valid,
  is_valid_file, is_win_for, lacks_last_game,
}
import ./words { Phrase }

// The game to take back.
data LastGame {
  matchup: Matchup,
  name: Text,  // This is what a message calls it, such as "game 4 (East)".
  written: read Phrase,
  previous: read Phrase?,  // This is the result before it, if there is one.
}

// The two teams' last game is written as a win for `winner`, and has the number, if one is given.
spec fn is_last_game(final: Entry, winner: Str, loser: Str, number: Int?) -> Bool {
  any pairing: Pairing {
    has_pairing(final, pairing)
      and is_between(pairing, winner, loser)
      and pairing.results.last() is some(last)
      and is_win_for(last, winner)
      and (number is none or number == games_played(pairing))
  }
}

pub fn undo(text: Str, played: GameResult) -> Revision {
  // A game is taken back exactly when it's the two teams' last, and the rest is valid without it.
  claim if checking.check(text) returns file
      and report.two_teams_named(file.playoffs, played.winner, played.loser) returns (won, lost) {
    succeeds
      == (is_last_game(file.final, won, lost, played.number)
        and is_valid(without_last_game(file.final, file.playoffs, won, lost)))
  } else {
    fails
  }

  // These hold because every call checks them, since the parser has no proof.
  claim if succeeds {
    notation.parse(result.text) returns after and is_valid_file(after)
  }

  claim if succeeds {
    removes_one_win(text, result.text, played.winner, played.loser)
  }

  claim if succeeds { comments(result.text) == comments(text) }

  file = checking.check(text)
  (winner, loser) = report.two_teams_named(file.playoffs, played.winner, played.loser)
  game = last_game(file, winner, loser, played.number)
  check_rest(text, without_last_game(file.final, file.playoffs, winner, loser), game)

  updated = erasing.without_result(text, game.written, game.previous)
  if not removes_one_win(text, updated, played.winner, played.loser)
      or comments(updated) != comments(text) {
    panic("taking back the result would have spoiled the file")
  }

  Revision {
    text: updated,
    announcement: announcement(game, winner, loser),
    comment_line: revising.comment_line(text, game.written.start, updated),
  }
}

// Finds the two teams' last game, and refuses unless it's the one that was asked for.
fn last_game(file: CheckedFile, winner: Str, loser: Str, number: Int?) -> LastGame {
  from file
  claim succeeds == is_last_game(file.final, winner, loser, number)

  unplayed = Refusal { message: "{winner} and {loser} haven't played each other" }
  matchup = find_matchup(file.final, file.playoffs, winner, loser) else fail unplayed
  listed = matchup.pairing.results
  written = listed.last() else fail unplayed
  if written.score() == (0, 0) { fail unplayed }

  last = matchup.series.score.games_played()
  if number is some(given) and given != last {
    fail Refusal { message: "the last game of {winner} v {loser} is game {last}, not game {given}" }
  }

  name = "game {last} ({matchup.series.title})"
  if written.score() is not none {
    fail Refusal {
      message: "{name} is only in the opening score {written.text}, which doesn't say who won it",
    }
  }

  if words.key(written.text) != words.key(winner) {
    fail Refusal { message: "{loser} won the last game against {winner}, which is {name}" }
  }

  LastGame { matchup, name, written, previous: listed.get(listed.size - 2) }
}

// A later series' results, dates or host may be right only because the game ended its series.
// `rest` is what the text says without that game.
fn check_rest(text: Str, rest: Entry, game: LastGame) {
  claim succeeds == is_valid(rest)

  _ = checking.play(rest) catch mistake {
    line = notation.position(text, mistake.at).line
    fail Refusal {
      message: "taking back {game.name} would leave a mistake on line {line}: {mistake.message}",
    }
  }
}

fn announcement(game: LastGame, winner: Str, loser: Str) -> Text {
  matchup = game.matchup
  reopened = matchup.series.score.before_win(matchup.side_of(winner))
  var text = "Undone: {winner} beat {loser} in {game.name}.\n"
  text.add("{report.standing(reopened, matchup.top, matchup.bottom)}.\n")
  if matchup.series.score.winner() is not none { text.add("{loser} are back in.\n") }
  text
}

// Returns the entry without that series' last result. The rest keep their places in the file.
fn without_last_game(entry: Entry, playoffs: Bracket, a: Str, b: Str) -> Entry {
  proved require is_bracket_of(entry, playoffs)
  claim lacks_last_game(entry, result, a, b)

  // So only the game that ended a series can be refused for the sake of the rest of the file.
  claim if is_valid(entry) and is_undecided_between(entry, a, b) { is_valid(result) } by {
    rulebook.open_series_can_spare_a_game(entry, result, a, b)
  }

  match (entry, playoffs) {
    (:bye(inner), :bye(part)) => :bye(without_last_game(inner, part, a, b))
    (:series(pairing), :series(series)) => {
      proof rulebook.bracket_has_the_files_winner(pairing.top, series.top)
      var kept = copy pairing.results
      if series.is_between(a, b) { _ = kept.pop() }
      :series(Pairing {
        ..pairing,
        top: without_last_game(pairing.top, series.top, a, b),
        bottom: without_last_game(pairing.bottom, series.bottom, a, b),
        results: kept,
      })
    }
    else => entry
  }
}
