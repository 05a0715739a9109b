// Checks a file's results by playing them in order, which turns its pairings into a bracket.
import ./bracket { Bracket, Series }
import ./notation { Entry, Pairing }
import ./score { Score, Side }
import ./words { Mistake, Phrase }

pub fn load(text: Str) -> Bracket { play(notation.parse(text)) }

// Rounds are counted back from the final, so a team that starts late doesn't renumber its series.
pub fn play(final: Entry) -> Bracket { play_entry(final, final.rounds(), is_final: true) }

fn play_entry(entry: Entry, round: Int, is_final: Bool = false) -> Bracket {
  match entry {
    :team(name) => :team(name)
    :bye(inner) => :bye(play_entry(inner, round - 1))
    :series(pairing) => {
      top = play_entry(pairing.top, round - 1)
      bottom = play_entry(pairing.bottom, round - 1)
      score = play_games(pairing, top.winner(), bottom.winner())
      title = pairing.name else if is_final { "Final" } else { "Round {round}" }
      :series(Series.new(title, top, bottom, score) catch _ { panic("play_games refuses that") })
    }
  }
}

fn play_games(pairing: Pairing, top: Str?, bottom: Str?) -> Score {
  var score = Score.new(pairing.length)
  for index, written in pairing.results {
    if index == 0 and written.score() == (0, 0) { continue }
    (some(top_team), some(bottom_team)) = (top, bottom)
      else fail mistake(written, "this series can't have results until both its teams are known")

    if written.score() is some((top_wins, bottom_wins)) {
      if index > 0 {
        fail mistake(written, "a series score can only be the first result")
      }

      score = Score.of(pairing.length, top_wins, bottom_wins)
        else fail mistake(written, "a best of {pairing.length} can't stand at {written.text}")
    } else {
      side = side_named(written, top_team, bottom_team)
      score = score.after_win(side) catch _ {
        winner = if score.winner() == :top { top_team } else { bottom_team }
        fail mistake(written, "the series is already over: {winner} won it {score.tally()}")
      }
    }
  }

  score
}

fn side_named(name: Phrase, top: Str, bottom: Str) -> Side {
  key = words.key(name.text)
  if key == words.key(top) { return :top }
  if key == words.key(bottom) { return :bottom }
  fail mistake(name, "this series is between {top} and {bottom}, so {name.text} can't win a game")
}

fn mistake(phrase: Phrase, take message: Text) -> Mistake { Mistake { at: phrase.start, message } }
