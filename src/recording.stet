// Records the next game between two teams.
import ./bracket { Bracket }
import ./checking { CheckedFile }
import ./inserting { has_one_insertion }
import ./meetings
import ./notation
import ./proofreading { adds_one_win, comments }
import ./report { Refusal }
import ./revising { GameResult, Matchup, Revision, find_matchup }
import ./tonight { Game }

// One of the games is between the two teams, and has the number, if one is given.
spec fn is_next_game(games: [Game], a: Str, b: Str, number: Int?) -> Bool {
  any game in games {
    ((game.top, game.bottom) == (a, b) or (game.top, game.bottom) == (b, a))
      and (number is none or number == game.series.score.games_played() + 1)
  }
}

pub fn record(text: Str, played: GameResult) -> Revision {
  claim if succeeds { has_one_insertion(text.bytes, result.text.bytes) }

  // A result is taken exactly when it's the next game of a series under way.
  claim if checking.check(text) returns file
      and report.two_teams_named(file.playoffs, played.winner, played.loser) returns (won, lost) {
    succeeds == is_next_game(tonight.games(file.playoffs), won, lost, played.number)
  } else {
    fails
  }

  // These hold because every call checks them, since the parser has no proof.
  claim if succeeds {
    notation.parse(text) returns before
      and adds_one_win(before, result.text, played.winner, played.loser)
  }

  claim if succeeds { comments(result.text) == comments(text) }

  file = checking.check(text)
  (winner, loser) = report.two_teams_named(file.playoffs, played.winner, played.loser)
  matchup = next_to_play(file, winner, loser, played.number)

  slot = inserting.next_slot(text, matchup.pairing)
  updated = inserting.with_result(text, slot, winner)
  if not adds_one_win(file.final, updated, played.winner, played.loser)
      or comments(updated) != comments(text) {
    panic("the new result would have spoiled the file")
  }

  Revision {
    text: updated,
    announcement: announcement(matchup, winner, loser),
    comment_line: revising.comment_line(updated, slot.at, updated),
  }
}

// Finds the two teams' series, and refuses unless it's under way and `number` is its next game's.
fn next_to_play(file: CheckedFile, a: Str, b: Str, number: Int?) -> Matchup {
  from file
  claim succeeds == is_next_game(tonight.games(file.playoffs), a, b, number)

  playoffs = file.playoffs
  matchup = find_matchup(file.final, playoffs, a, b) else fail not_playing(playoffs, a, b)
  if matchup.series.score.winner() is not none { fail not_playing(playoffs, a, b) }
  prove tonight.games(playoffs).count(game => game.series == matchup.series) == 1

  next = matchup.series.score.next_game()
  if number is some(given) and given != next {
    fail Refusal {
      message: "the next game of {matchup.top} v {matchup.bottom} is game {next}, not game {given}",
    }
  }

  matchup
}

fn not_playing(playoffs: Bracket, a: Str, b: Str) -> Refusal {
  message = if meetings.meeting_place(playoffs, a, b) is some(series) {
    "{a} and {b} haven't both reached their series ({series.title})"
  } else {
    report.how_it_ended(playoffs, [a, b])
  }

  Refusal { message }
}

fn announcement(matchup: Matchup, winner: Str, loser: Str) -> Text {
  game = "game {matchup.series.score.next_game()} ({matchup.series.title})"
  sentences = report.outcome(matchup.next_game(), matchup.side_of(winner)).join("\n")
  "Recorded: {winner} beat {loser} in {game}.\n{sentences}\n"
}
