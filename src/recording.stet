// Adds a result to a file's text. It only ever inserts, so the comments and the layout are kept.
import ./bracket { Bracket }
import ./meetings
import ./notation { Entry, Slot }
import ./proofreading { adds_one_win, comment_lines, comments }
import ./report { Refusal }
import ./results
import ./score { Side }
import ./tonight { Game }
import ./words

// The names are as they were typed. If there's a game number, it has to be this game's.
pub data GameResult { winner: Text, loser: Text, number: Int? = none }

// A file's new text, and what to say about the change.
pub data Revision {
  text: Text,
  announcement: Text,
  // If a comment is or was beside the result, this is its line in `text`.
  comment_line: Int? = none,
}

// `after` is `before` with something added in one place.
pub spec fn has_one_insertion(before: [u8], after: [u8]) -> Bool {
  after.size >= before.size and any at in 0..=before.size {
    after[..at] == before[..at] and after[at + after.size - before.size..] == before[at..]
  }
}

pub fn record(text: Str, played: GameResult) -> Revision {
  claim if succeeds { has_one_insertion(text.bytes, result.text.bytes) }

  // A result is taken exactly when it's the next game of a series under way.
  claim if results.load(text) returns playoffs
      and report.two_teams_named(playoffs, played.winner, played.loser) returns (winner, loser) {
    succeeds == any game in tonight.games(playoffs) {
      ((game.top, game.bottom) == (winner, loser) or (game.top, game.bottom) == (loser, winner))
        and (played.number is none or played.number == game.series.score.games_played() + 1)
    }
  } else {
    fails
  }

  // These hold because every call checks them, since the parser has no proof.
  claim if succeeds {
    notation.parse(text) returns before
      and adds_one_win(before, result.text, played.winner, played.loser)
  }

  claim if succeeds { comments(result.text) == comments(text) }

  final = notation.parse(text)
  playoffs = results.play(final)
  (winner, loser) = report.two_teams_named(playoffs, played.winner, played.loser)
  games = tonight.games(playoffs)
  game = games.first_where(open => open.has_team(winner) and open.has_team(loser))
    else fail not_playing(playoffs, winner, loser)

  // A team has one game at most, so no other game could have had the number that was given.
  proof has_one_game(games, winner)

  number = game.series.score.next_game()
  if played.number is some(given) and given != number {
    fail Refusal {
      message: "the next game of {game.top} v {game.bottom} is game {number}, not game {given}",
    }
  }

  slot = slot_for(final, winner, loser)
  updated = insert(text, slot.at, "{slot.before}{words.spelled(winner)}{slot.after}")
  if not adds_one_win(final, updated, played.winner, played.loser)
      or comments(updated) != comments(text) {
    panic("the new result would have spoiled the file")
  }

  side: Side = if winner == game.top { :top } else { :bottom }
  sentences = report.outcome(game, side).join("\n")
  headline = "Recorded: {winner} beat {loser} in game {number} ({game.series.title})."
  line = notation.position(updated, slot.at).line
  Revision {
    text: updated,
    announcement: "{headline}\n{sentences}\n",
    comment_line: if comment_lines(updated).has(line) { line } else { none },
  }
}

proof fn has_one_game(games: [Game], team: Str) {
  require games.count(game => game.top == team or game.bottom == team) <= 1
  claim every i in 0..games.size {
    every j in 0..i { not (games[i].has_team(team) and games[j].has_team(team)) }
  }
}

fn not_playing(playoffs: Bracket, a: Str, b: Str) -> Refusal {
  message = if meetings.meeting_place(playoffs, a, b) is some(series) {
    "{a} and {b} haven't both reached their series ({series.title})"
  } else {
    report.how_it_ended(playoffs, [a, b])
  }

  Refusal { message }
}

// Finds the pairing that has one of the two teams on each side.
fn slot_for(entry: Entry, a: Str, b: Str) -> read Slot {
  from entry

  match entry {
    :team(_) => panic("two different teams part at some pairing")
    :bye(inner) => slot_for(inner, a, b)
    :series(pairing) => match (has_team(pairing.top, a), has_team(pairing.top, b)) {
      (true, true) => slot_for(pairing.top, a, b)
      (false, false) => slot_for(pairing.bottom, a, b)
      else => pairing.next_result
    }
  }
}

fn has_team(entry: Entry, team: Str) -> Bool {
  match entry {
    :team(name) => name == team
    :bye(inner) => has_team(inner, team)
    :series(pairing) => has_team(pairing.top, team) or has_team(pairing.bottom, team)
  }
}

fn insert(text: Str, at: Size, added: Str) -> Text {
  claim has_one_insertion(text.bytes, result.bytes)

  "{text[..at]}{added}{text[at..]}"
}
