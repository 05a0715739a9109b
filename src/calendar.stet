// When a game is played.
import time { Date, TimeOfDay }

pub data GameDate { day: Date, time: TimeOfDay? = none }

// Reads YYYY-MM-DD, with an optional HH:MM after one space.
pub fn GameDate.parse(text: Str) -> GameDate? {
  (written_day, written_time) = text.cut(' ')
  day = try Date.parse(written_day)
  clock = written_time else return GameDate { day }

  // TimeOfDay would also take seconds.
  if clock.size != "HH:MM".size { return none }
  GameDate { day, time: try TimeOfDay.parse(clock) }
}

// Each game that has a date is on a later day than all the games before it.
pub spec fn are_in_order(dates: [GameDate?]) -> Bool {
  every later in 0..dates.size {
    every earlier in 0..later {
      if dates[earlier] is some(first) and dates[later] is some(second) { first.day < second.day }
    }
  }
}
