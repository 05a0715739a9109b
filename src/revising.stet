// What `record` and `undo` have in common: the request, the series that it's about, and the answer.
import ./bracket { Bracket, Series, has_series }
import ./notation { Entry, Pairing }
import ./rulebook { games_played, has_pairing, is_between, is_bracket_of }
import ./score { Side }
import ./tonight { Game, NextSeries, ends_in, leads_on }
import ./words

// The names are as they were typed. If there's a game number, it has to be this game's.
pub data GameResult { winner: Text, loser: Text, number: Int? = none }

// A file's new text, and what to say about the change.
pub data Revision {
  text: Text,
  announcement: Text,
  // If a comment is or was beside the result, this is its line in `text`.
  comment_line: Int? = none,
}

// A series that has both its teams, as it's written and as it stands. It may be over.
pub data Matchup {
  pairing: read Pairing,
  series: read Series,
  top: Str,
  bottom: Str,
  next: NextSeries?,
}

pub fn Matchup.side_of(self, team: Str) -> Side {
  if team == @top { :top } else { :bottom }
}

// Returns the game that the two teams play next, if the series isn't over.
pub fn Matchup.next_game(self) -> Game {
  Game { series: @series, top: @top, bottom: @bottom, next: @next }
}

// Finds the series that both teams have reached. `playoffs` is the bracket of `entry`, and `next`
// is where its winner goes, if anywhere.
pub fn find_matchup(
  entry: Entry,
  playoffs: Bracket,
  a: Str,
  b: Str,
  next: NextSeries? = none,
) -> Matchup? {
  from entry, playoffs, next
  proved require is_bracket_of(entry, playoffs)

  // It's the one pairing between the two teams, and the one series.
  claim every pairing: Pairing {
    (has_pairing(entry, pairing) and is_between(pairing, a, b))
      == (result is some(found) and found.pairing == pairing)
  }

  claim every series: Series {
    (has_series(playoffs, series) and series.is_between(a, b))
      == (result is some(found) and found.series == series)
  }

  claim if result is some(found) {
    found.series.score.games_played() == games_played(found.pairing)
  }

  // Its teams, and the series that it leads to, are those that `tonight` would give.
  claim if result is some(found) {
    found.series.top.winner() == found.top
      and found.series.bottom.winner() == found.bottom
      and if ends_in(playoffs, found.series) {
        found.next == next
      } else {
        leads_on(playoffs, found.next_game())
      }
  }

  match (entry, playoffs) {
    (:bye(inner), :bye(part)) => find_matchup(inner, part, a, b, next)
    (:series(pairing), :series(series)) => {
      proof rulebook.bracket_has_the_files_winner(pairing.top, series.top)
      proof rulebook.paired_teams_are_entered(pairing.top, series.top, a, b)
      proof rulebook.paired_teams_are_entered(pairing.bottom, series.bottom, a, b)
      proof bracket.only_entrants_meet(series.top, a, b)
      if series.is_between(a, b) {
        (some(top), some(bottom)) = (series.top.winner(), series.bottom.winner())
          else panic("both teams have reached the series")
        return Matchup { pairing, series, top, bottom, next }
      }

      find_matchup(pairing.top, series.top, a, b, NextSeries { series, against: :bottom })
        else find_matchup(pairing.bottom, series.bottom, a, b, NextSeries { series, against: :top })
    }
    else => none
  }
}

// If the result at `at` in `text` has a comment on its line, returns that comment's line in
// `saved`. The two texts have the same comments, but one moves up if `undo` removes a line.
pub fn comment_line(text: Str, at: Size, saved: Str) -> Int? {
  index = try comment_lines(text).find(notation.position(text, at).line)
  comment_lines(saved)[index]
}

// Returns the number of each line that has a comment.
fn comment_lines(text: Str) -> List<Int> {
  var numbers = List<Int>()
  for index, line in text.split('\n').list() {
    if words.comment_in(line) is not none { numbers.push(index + 1) }
  }

  numbers
}
