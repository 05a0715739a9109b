// Who can still meet whom, and where.
import ./bracket {
  Bracket, Series, comes_before, has_advanced, has_series, is_eliminated, is_entered, survives,
}
import ./score { Side, has_majority }

// A series that's ahead of a team, and the teams that it could play there.
pub data Meeting { series: read Series, opponents: List<Text> }

// The series that put a team out, and the side that the team was on.
pub data Defeat { series: read Series, side: Side }

// One team could still come through each side of the series.
pub spec fn could_meet_in(series: Series, a: Str, b: Str) -> Bool {
  (survives(series.top, a) and survives(series.bottom, b))
    or (survives(series.top, b) and survives(series.bottom, a))
}

// Counts the series, anywhere in the bracket, in which the two teams could meet.
pub spec fn meeting_places(playoffs: Bracket, a: Str, b: Str) -> Int {
  match playoffs {
    :team(_) => 0
    :bye(inner) => meeting_places(inner, a, b)
    :series(series) => Int(could_meet_in(series, a, b))
      + meeting_places(series.top, a, b)
      + meeting_places(series.bottom, a, b)
  }
}

proof fn outsiders_meet_nobody(playoffs: Bracket, a: Str, b: Str) {
  about meeting_places
  claim if not (is_entered(playoffs, a) and is_entered(playoffs, b)) {
    meeting_places(playoffs, a, b) == 0
  }
}

pub proof fn survivors_have_one_meeting_place(playoffs: Bracket, a: Str, b: Str) {
  claim if a != b and survives(playoffs, a) and survives(playoffs, b) {
    meeting_places(playoffs, a, b) == 1
  }
}

// Returns the series that a team has yet to win, soonest first, or none if it isn't a survivor.
pub fn road(playoffs: Bracket, team: Str) -> List<Meeting>? {
  from playoffs
  claim (result is not none) == survives(playoffs, team)

  // Every other survivor is listed in exactly one series, and nobody else is listed at all.
  claim if result is some(meetings) {
    every other: Text {
      meetings.count(ahead => ahead.opponents.has(other))
        == Int(survives(playoffs, other) and other != team)
    }
  }

  claim if result is some(meetings) {
    every ahead in meetings {
      ahead.series.score.winner() is none and every other in ahead.opponents {
        could_meet_in(ahead.series, team, other) and not is_eliminated(playoffs, other)
      }
    }
  }

  // Each series is one of this bracket's, and lists at least one opponent and none twice.
  claim if result is some(meetings) {
    every ahead in meetings {
      has_series(playoffs, ahead.series)
        and not ahead.opponents.is_empty()
        and every other: Text { ahead.opponents.count_of(other) <= 1 }
    }
  }

  claim if result is some(meetings) {
    every at in 1..meetings.size { comes_before(meetings[at - 1].series, meetings[at].series) }
  }

  match playoffs {
    :team(name) => if name == team { [] } else { none }
    :bye(inner) => road(inner, team)
    :series(series) => {
      winner = series.score.winner()
      if winner != :bottom and road(series.top, team) is some(earlier) {
        if winner == :top { return earlier }
        return earlier + [Meeting { series, opponents: series.bottom.survivors() }]
      }

      if winner == :top { return none }
      earlier = try road(series.bottom, team)
      if winner == :bottom { return earlier }
      earlier + [Meeting { series, opponents: series.top.survivors() }]
    }
  }
}

// Returns the one series in which two teams could meet, or none if either isn't a survivor.
pub fn meeting_place(playoffs: Bracket, a: Str, b: Str) -> read Series? {
  from playoffs
  claim (result is not none) == (a != b and survives(playoffs, a) and survives(playoffs, b))
  claim if result is some(series) {
    has_series(playoffs, series) and could_meet_in(series, a, b) and series.score.winner() is none
  }

  for ahead in try road(playoffs, a) {
    if ahead.opponents.has(b) { return ahead.series }
  }

  none
}

// Returns where a team went out, or none if it hasn't.
pub fn defeat(playoffs: Bracket, team: Str) -> Defeat? {
  from playoffs
  claim (result is not none) == is_eliminated(playoffs, team)

  // The team had reached this series, and the other side won it.
  claim if result is some(lost) {
    has_series(playoffs, lost.series)
      and has_advanced(lost.series.side(lost.side), team)
      and has_majority(lost.series.score, lost.side.other())
  }

  match playoffs {
    :team(_) => none
    :bye(inner) => defeat(inner, team)
    :series(series) => {
      if series.score.winner() is some(winner) {
        side = winner.other()
        loser = series.side(side).winner() else panic("a decided series has both its teams")
        proof bracket.only_the_winner_survives(series.side(side), loser, team)
        if loser == team { return Defeat { series, side } }
      }

      defeat(series.top, team) else defeat(series.bottom, team)
    }
  }
}
