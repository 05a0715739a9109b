// What a file's results, dates and hosts mean, and which are allowed. Only claims use this, and it
// counts the results as they were written, where checking.stet plays them one at a time.
import time { Date }
import ./bracket { Bracket, is_entered, is_over_before }
import ./calendar { GameDate, are_in_order }
import ./hosting { Hosts }
import ./notation { Entry, Pairing }
import ./score { Side }
import ./titles
import ./words { Phrase }

pub spec fn is_win_for(written: Phrase, team: Str) -> Bool {
  written.score() is none and words.key(written.text) == words.key(team)
}

pub spec fn games_in(written: Phrase) -> Int {
  if written.score() is some((top, bottom)) { top + bottom } else { 1 }
}

// The wins that one result gives to the team on this side.
pub spec fn wins_in(written: Phrase, side: Side, team: Str?) -> Int {
  if written.score() is some((top, bottom)) {
    return if side is :top { top } else { bottom }
  }

  Int(team is some(name) and is_win_for(written, name))
}

pub spec fn wins(results: [Phrase], side: Side, team: Str?) -> Int {
  results.sum(written => wins_in(written, side, team))
}

// The result can follow the earlier ones. `top` and `bottom` are the teams, if they're known.
pub spec fn is_allowed(
  written: Phrase,
  earlier: [Phrase],
  length: Int,
  top: Str?,
  bottom: Str?,
) -> Bool {
  if written.score() is some((top_wins, bottom_wins)) {
    return earlier.is_empty()
      and ((top_wins, bottom_wins) == (0, 0) or (top is not none and bottom is not none))
      and 0 <= 2 * top_wins <= length + 1
      and 0 <= 2 * bottom_wins <= length + 1
      and top_wins + bottom_wins <= length
  }

  top is some(top_team)
    and bottom is some(bottom_team)
    and (is_win_for(written, top_team) or is_win_for(written, bottom_team))
    and 2 * wins(earlier, :top, top) < length
    and 2 * wins(earlier, :bottom, bottom) < length
}

pub spec fn are_allowed(pairing: Pairing, top: Str?, bottom: Str?) -> Bool {
  every at, written in pairing.results {
    is_allowed(written, pairing.results[..at], pairing.length, top, bottom)
  }
}

// The team that the written results take through this part of the bracket.
pub spec fn winner(entry: Entry) -> Str? {
  claim if result is some(team) { team.size <= Size.max_items() }

  match entry {
    :team(name) => name
    :bye(inner) => winner(inner)
    :series(pairing) => {
      top = winner(pairing.top)
      bottom = winner(pairing.bottom)
      if 2 * wins(pairing.results, :top, top) > pairing.length { return top }
      if 2 * wins(pairing.results, :bottom, bottom) > pairing.length { return bottom }
      none
    }
  }
}

pub spec fn dates_of(pairing: Pairing) -> [GameDate?] { pairing.dates.map(written => written.date) }

// The game has been played, or its series isn't over. The first is number 1.
spec fn is_played_or_possible(pairing: Pairing, number: Int) -> Bool {
  top = wins(pairing.results, :top, winner(pairing.top))
  bottom = wins(pairing.results, :bottom, winner(pairing.bottom))
  number <= top + bottom or (number <= pairing.length and 2 * max(top, bottom) < pairing.length)
}

// In this part of the file, every dated game that's played or possible is on an earlier day.
pub spec fn ends_before(entry: Entry, day: Date) -> Bool {
  match entry {
    :team(_) => true
    :bye(inner) => ends_before(inner, day)
    :series(pairing) => ends_before(pairing.top, day)
      and ends_before(pairing.bottom, day)
      and every at, date in dates_of(pairing) {
        if is_played_or_possible(pairing, at + 1) and date is some(known) { known.day < day }
      }
  }
}

pub spec fn are_dates_allowed(pairing: Pairing) -> Bool {
  pairing.dates.size <= pairing.length
    and are_in_order(dates_of(pairing))
    and every date in dates_of(pairing) {
      if date is some(known) {
        ends_before(pairing.top, known.day) and ends_before(pairing.bottom, known.day)
      }
    }
}

spec fn is_named(written: Phrase, team: Str?) -> Bool {
  team is some(name) and words.key(written.text) == words.key(name)
}

// Any host is a team that has reached the series.
pub spec fn are_hosts_allowed(pairing: Pairing, top: Str?, bottom: Str?) -> Bool {
  written = pairing.hosts else return true
  is_named(written.first, top) or is_named(written.first, bottom)
}

// The hosts have the written runs, and begin on the side of the team that was named.
pub spec fn are_hosts_of(pairing: Pairing, hosts: Hosts?, top: Str?, bottom: Str?) -> Bool {
  written = pairing.hosts else return hosts is none
  hosts is some(found)
    and found.runs == written.runs
    and is_named(written.first, if found.first is :top { top } else { bottom })
}

pub spec fn is_valid(entry: Entry) -> Bool {
  match entry {
    :team(_) => true
    :bye(inner) => is_valid(inner)
    :series(pairing) => is_valid(pairing.top)
      and is_valid(pairing.bottom)
      and are_dates_allowed(pairing)
      and are_hosts_allowed(pairing, winner(pairing.top), winner(pairing.bottom))
      and are_allowed(pairing, winner(pairing.top), winner(pairing.bottom))
  }
}

// A whole file also needs titles that tell a team's series apart.
pub spec fn is_valid_file(final: Entry) -> Bool {
  titles.are_all_distinct(final) and is_valid(final)
}

// The bracket has the file's teams, byes, names, lengths, dates and hosts, and each score is the
// sum of its results.
pub spec fn is_bracket_of(entry: Entry, playoffs: Bracket) -> Bool {
  match entry {
    :team(name) => playoffs is :team(team) and team == name
    :bye(inner) => playoffs is :bye(part) and is_bracket_of(inner, part)
    :series(pairing) => playoffs is :series(series)
      and is_bracket_of(pairing.top, series.top)
      and is_bracket_of(pairing.bottom, series.bottom)
      and (pairing.name is none or pairing.name?.text == series.title)
      and series.dates == dates_of(pairing)
      and are_hosts_of(pairing, series.hosts, winner(pairing.top), winner(pairing.bottom))
      and series.score.length == pairing.length
      and series.score.top == wins(pairing.results, :top, winner(pairing.top))
      and series.score.bottom == wins(pairing.results, :bottom, winner(pairing.bottom))
  }
}

// The pairing is somewhere in this part of the file.
pub spec fn has_pairing(entry: Entry, wanted: Pairing) -> Bool {
  match entry {
    :team(_) => false
    :bye(inner) => has_pairing(inner, wanted)
    :series(pairing) =>
      pairing == wanted or has_pairing(pairing.top, wanted) or has_pairing(pairing.bottom, wanted)
  }
}

// The written results take the two teams to this pairing.
pub spec fn is_between(pairing: Pairing, a: Str, b: Str) -> Bool {
  (winner(pairing.top) == a and winner(pairing.bottom) == b)
    or (winner(pairing.top) == b and winner(pairing.bottom) == a)
}

pub spec fn games_played(pairing: Pairing) -> Int {
  wins(pairing.results, :top, winner(pairing.top))
    + wins(pairing.results, :bottom, winner(pairing.bottom))
}

// Neither team has won a majority in a series with the other.
pub spec fn is_undecided_between(entry: Entry, a: Str, b: Str) -> Bool {
  match entry {
    :team(_) => true
    :bye(inner) => is_undecided_between(inner, a, b)
    :series(pairing) => is_undecided_between(pairing.top, a, b)
      and is_undecided_between(pairing.bottom, a, b)
      and (not is_between(pairing, a, b) or winner(entry) is none)
  }
}

// `after` is `before` without the last result between the two teams.
pub spec fn lacks_last_game(before: Entry, after: Entry, a: Str, b: Str) -> Bool {
  match before {
    :team(_) => after == before
    :bye(was) => after is :bye(now) and lacks_last_game(was, now, a, b)
    :series(was) => after is :series(now)
      and lacks_last_game(was.top, now.top, a, b)
      and lacks_last_game(was.bottom, now.bottom, a, b)
      and now.name == was.name
      and now.length == was.length
      and now.dates == was.dates
      and now.hosts == was.hosts
      and if is_between(was, a, b) and not was.results.is_empty() {
        now.results == was.results[..was.results.size - 1]
      } else {
        now.results == was.results
      }
  }
}

proof fn bracket_ends_when_the_file_does(entry: Entry, playoffs: Bracket, day: Date) {
  about is_bracket_of(entry, playoffs), ends_before(entry, day)
  claim if is_bracket_of(entry, playoffs) {
    ends_before(entry, day) == is_over_before(playoffs, day)
  }
}

pub proof fn bracket_has_the_files_winner(entry: Entry, playoffs: Bracket) {
  claim if is_bracket_of(entry, playoffs) { playoffs.winner() == winner(entry) }
}

pub proof fn paired_teams_are_entered(entry: Entry, playoffs: Bracket, a: Str, b: Str) {
  claim every pairing: Pairing {
    if is_bracket_of(entry, playoffs)
        and has_pairing(entry, pairing)
        and is_between(pairing, a, b) {
      is_entered(playoffs, a) and is_entered(playoffs, b)
    }
  }

  match (entry, playoffs) {
    (:bye(inner), :bye(part)) => paired_teams_are_entered(inner, part, a, b)
    (:series(last), :series(series)) => {
      bracket_has_the_files_winner(last.top, series.top)
      paired_teams_are_entered(last.top, series.top, a, b)
      paired_teams_are_entered(last.bottom, series.bottom, a, b)
    }
    else => {}
  }
}

// Nothing else in a file depends on the last game of a series that isn't over.
pub proof fn open_series_can_spare_a_game(before: Entry, after: Entry, a: Str, b: Str) {
  require is_valid(before), lacks_last_game(before, after, a, b), is_undecided_between(before, a, b)
  claim winner(after) == winner(before)
  claim every day: Date { ends_before(after, day) == ends_before(before, day) }
  claim is_valid(after)

  match (before, after) {
    (:bye(was), :bye(now)) => open_series_can_spare_a_game(was, now, a, b)
    (:series(was), :series(now)) => {
      open_series_can_spare_a_game(was.top, now.top, a, b)
      open_series_can_spare_a_game(was.bottom, now.bottom, a, b)
    }
    else => {}
  }
}
