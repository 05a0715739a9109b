// Checks a file, and turns it into a bracket. The first mistake ends the check, in this order:
//
// 1. The notation, which notation.stet parses.
// 2. The titles, which titles.stet compares.
// 3. Each series' dates, hosts and results, after those of the series that lead to it.
import time { Date }
import ./bracket {
  Bracket, DatedGame, Series, all_follow, has_distinct_titles, has_title, is_before, is_over_before,
  later_of,
}
import ./calendar { GameDate, are_in_order }
import ./hosting { Hosts }
import ./notation { Entry, Pairing }
import ./rulebook {
  are_allowed, games_in, is_allowed, is_bracket_of, is_valid, is_valid_file, wins, wins_in,
}
import ./score { Score, Side }
import ./titles { Round }
import ./words { Mistake, Phrase }

// A file that has no mistakes: what it says, and the bracket that comes of it.
pub type CheckedFile { pub readonly final: Entry, pub readonly playoffs: Bracket }
  claim is_bracket_of(@final, @playoffs)

pub fn check(text: Str) -> CheckedFile {
  // A file is accepted exactly when all that it says is allowed, and the bracket is the one
  // written.
  claim if notation.parse(text) returns final and is_valid_file(final) {
    succeeds and result.final == final and is_bracket_of(final, result.playoffs)
  } else {
    fails
  }

  // No two series on one team's way to the championship have the same title.
  claim if succeeds { has_distinct_titles(result.playoffs) }

  final = notation.parse(text)
  titles.check(final)
  playoffs = play(final)
  CheckedFile { final, playoffs }
}

// Checks a file, for a command that only needs its bracket.
pub fn load(text: Str) -> Bracket {
  claim if check(text) returns file { succeeds and result == file.playoffs } else { fails }

  file = check(text)
  take file.playoffs
}

// Checks the dates, hosts and results, by playing the series in order.
pub fn play(final: Entry) -> Bracket {
  claim if is_valid(final) { succeeds and is_bracket_of(final, result) } else { fails }
  claim if succeeds {
    has_distinct_titles(result) == titles.are_all_distinct(final)
  }

  play_entry(final, Round.of_final(final))
}

fn play_entry(entry: Entry, round: Round) -> Bracket {
  claim succeeds == is_valid(entry)
  claim if succeeds {
    is_bracket_of(entry, result) and result.winner() == rulebook.winner(entry)
  }

  // The bracket has the titles that were checked.
  claim if succeeds {
    has_distinct_titles(result) == titles.are_distinct(entry, round) and every key: Text {
      has_title(result, key) == titles.has_title(entry, round, key)
    }
  }

  match entry {
    :team(name) => :team(name)
    :bye(inner) => :bye(play_entry(inner, round.previous()))
    :series(pairing) => {
      top = play_entry(pairing.top, round.previous())
      bottom = play_entry(pairing.bottom, round.previous())
      title = titles.of(pairing, round).text
      dates = check_dates(pairing, title, top, bottom)
      hosts = check_hosts(pairing, top.winner(), bottom.winner())
      score = play_games(pairing, top.winner(), bottom.winner())
      :series(Series.new(title, top, bottom, score, dates, hosts))
    }
  }
}

fn check_dates(pairing: Pairing, title: Str, top: Bracket, bottom: Bracket) -> List<GameDate?> {
  spec dates_written = rulebook.dates_of(pairing)
  claim succeeds
    == (dates_written.size <= pairing.length
      and are_in_order(dates_written)
      and all_follow(dates_written, top)
      and all_follow(dates_written, bottom))
  claim if succeeds { result == dates_written }

  dates = pairing.dates.map(written => written.date)
  if dates.is_empty() { return dates }

  var latest = later_of(top.last_dated_game(), bottom.last_dated_game())
  for at, written in pairing.dates {
    invariant at <= pairing.length
    invariant are_in_order(dates[..at])
      and all_follow(dates[..at], top)
      and all_follow(dates[..at], bottom)
    invariant every day: Date {
      is_before(latest, day)
        == (is_over_before(top, day) and is_over_before(bottom, day) and every earlier in 0..at {
          if dates[earlier] is some(known) { known.day < day }
        })
    }

    if at >= pairing.length {
      fail Mistake { at: written.at, message: "a best of {pairing.length} has no game {at + 1}" }
    }

    date = written.date else continue
    if latest is some(earlier) and date.day <= earlier.day {
      game = "game {earlier.number} ({earlier.title})"
      fail Mistake {
        at: written.at,
        message: "this has to be a later day than {game}, which is on {earlier.day}",
      }
    }

    latest = DatedGame { day: date.day, title, number: at + 1 }
  }

  dates
}

fn check_hosts(pairing: Pairing, top: Str?, bottom: Str?) -> Hosts? {
  claim succeeds == rulebook.are_hosts_allowed(pairing, top, bottom)
  claim if succeeds { rulebook.are_hosts_of(pairing, result, top, bottom) }

  written = try pairing.hosts
  key = words.key(written.first.text)
  if top is some(team) and words.key(team) == key {
    return Hosts { first: :top, runs: written.runs }
  }

  if bottom is some(team) and words.key(team) == key {
    return Hosts { first: :bottom, runs: written.runs }
  }

  fail mistake(written.first, "{written.first.text} can't host a series that they haven't reached")
}

fn play_games(pairing: Pairing, top: Str?, bottom: Str?) -> Score {
  claim succeeds == are_allowed(pairing, top, bottom)
  claim if succeeds {
    result.length == pairing.length
      and result.top == wins(pairing.results, :top, top)
      and result.bottom == wins(pairing.results, :bottom, bottom)
  }

  // No result is passed over or counted twice, and a series' winner won its last game.
  claim if succeeds {
    result.games_played() == pairing.results.sum(written => games_in(written))
  }

  claim if succeeds and result.winner() is some(side) {
    pairing.results.last() is some(last)
      and wins_in(last, side, if side is :top { top } else { bottom }) > 0
  }

  var score = Score.new(pairing.length)
  for index, written in pairing.results {
    invariant score.length == pairing.length
    invariant score.top == wins(pairing.results[..index], :top, top)
    invariant score.bottom == wins(pairing.results[..index], :bottom, bottom)
    invariant score.games_played() == pairing.results[..index].sum(earlier => games_in(earlier))
    invariant if score.winner() is some(side) {
      index > 0
        and wins_in(pairing.results[index - 1], side, if side is :top { top } else { bottom }) > 0
    }

    invariant every at in 0..index {
      is_allowed(pairing.results[at], pairing.results[..at], pairing.length, top, bottom)
    }

    if index == 0 and written.score() == (0, 0) { continue }
    (some(top_team), some(bottom_team)) = (top, bottom)
      else fail mistake(written, "this series can't have results until both its teams are known")

    if written.score() is some((top_wins, bottom_wins)) {
      if index > 0 {
        fail mistake(written, "a series score can only be the first result")
      }

      score = Score.of(pairing.length, top_wins, bottom_wins)
        else fail mistake(written, "a best of {pairing.length} can't stand at {written.text}")
    } else {
      side = side_named(written, top_team, bottom_team)
      score = score.after_win(side) catch _ {
        winner = if score.winner() == :top { top_team } else { bottom_team }
        fail mistake(written, "the series is already over: {winner} won it {score.tally()}")
      }
    }
  }

  score
}

fn side_named(name: Phrase, top: Str, bottom: Str) -> Side {
  key = words.key(name.text)
  match (key == words.key(top), key == words.key(bottom)) {
    (true, false) => :top
    (false, true) => :bottom
    (true, true) => panic("the parser refuses two teams with the same name")
    (false, false) => fail mistake(
      name,
      "this series is between {top} and {bottom}, so {name.text} can't win a game",
    )
  }
}

fn mistake(phrase: Phrase, take message: Text) -> Mistake { Mistake { at: phrase.start, message } }
